// Types generated keys into the view, and compares the screen with a plain model after each one.
import extra/term_ui as ui
import extra/tui
import ./app { App }
import ./model { Choice, Edit, ModelClue, ModelStory, ModelTimeline, ModelWay, Report, Slot }
import ./samples { app_for, story_of }
import ./screens { Driver, squeezed }
import /test/key_codes { back_tab, down, escape, left, right, up }

table Key | typed: Str {
  left    | left
  right   | right
  up      | up
  down    | down
  enter   | "\r"
  escape  | escape
  start   | "s"
  end     | "e"
  insert  | "i"
  remove  | "x"
  undo    | "u"
  history | "h"
  ways    | "w"
  reload  | "l"
}

data ModelPage { ways: List<ModelWay>, row: Int = 0 }

data ModelScreen {
  timeline: ModelTimeline,
  row: Int = 0,
  // This is none unless the keys go to the explanation.
  clue: Int? = none,
  is_full: Bool = false,
  page: ModelPage? = none,
  // The line that each change opened, if it was a way, by how many changes came before it.
  opened: Map<Int, Choice> = Map(),
  // The story's file, which is none while it can't be read.
  saved: ModelStory?,
  notice: Text? = none,
}

fn ModelScreen.choice(self, row: Int) -> Choice {
  Choice { place: @timeline.world().place, slot: Slot.all[row] }
}

fn ModelScreen.is_locked(self, row: Int) -> Bool {
  not @timeline.world().offers(@timeline.story, @choice(row))
}

fn ModelScreen.clues(self) -> List<ModelClue> {
  @timeline.world().explain(@timeline.story, Slot.all[@row], @is_full)
}

fn ModelScreen.row_of(self, line: Choice?) -> Int? {
  try Slot.all.find_where(slot => line == @choice(Int(slot)))
}

fn ModelScreen.select_next_choice(edit self) {
  next = @timeline.choices.get(@timeline.position)
  undone = @opened.swap_remove(@timeline.change_count())
  @row = @row_of(undone) else @row_of(next) else 0
  @clue = if @clue is not none and @is_locked(@row) { 0 } else { none }
}

fn ModelScreen.press(edit self, key: Key) {
  @notice = none
  if @page is not none { return @press_on_page(key) }
  before = (@timeline.position, @timeline.change_count())
  match key {
    :left => @timeline.go_to(@timeline.position - 1)
    :right => @timeline.go_to(@timeline.position + 1)
    :start => @timeline.go_to(0)
    :end => @timeline.go_to(@timeline.choices.size)
    :up => @move_selection(-1)
    :down => @move_selection(1)
    :enter => @press_enter()
    :escape => @clue = none
    :insert => if not @is_locked(@row) { @timeline.insert(@choice(@row)) }
    :remove => @timeline.remove()
    :undo => @timeline.undo()
    :history => (@is_full, @clue) = (not @is_full, @clue.map(_ => 0))
    :reload => return @reload()
    :ways => if @is_locked(@row) {
      @page = ModelPage { ways: @timeline.ways(@choice(@row)).first_items(20) }
    }
  }

  if (@timeline.position, @timeline.change_count()) != before { @select_next_choice() }
}

fn ModelScreen.reload(edit self) {
  @notice = if @saved is none { "Not reloaded: it's gone" } else { "Story reloaded." }
  selected = @choice(@row)
  @timeline.reload(@saved else return)
  @row = @row_of(selected) else @row_of(@timeline.choices.get(@timeline.position)) else 0
  @clue = none
}

fn ModelScreen.press_on_page(edit self, key: Key) {
  edit page = @page else panic("the page is open")
  match key {
    :up => page.row = max(page.row - 1, 0)
    :down => if page.row + 1 < page.ways.size { page.row += 1 }
    :escape | :ways => @page = none
    :enter => if page.ways.get(page.row) is some(way) {
      @opened[@timeline.change_count()] = @choice(@row)
      @timeline.take_way(way)
      (@page, @clue) = (none, none)
    }
    else => {}
  }
}

fn ModelScreen.move_selection(edit self, by: Int) {
  if @clue is some(at) {
    @clue = (at + by).clamp(0, @clues().size - 1)
  } else {
    @row = (@row + by).clamp(0, Slot.all.size - 1)
  }
}

fn ModelScreen.press_enter(edit self) {
  clues = @clues()
  if @clue is some(at) {
    @timeline.go_to(clues[at].position else return)
    @clue = none
  } else if @is_locked(@row) {
    @clue = clues.find_where(clue => clue.is_closing and clue.position is not none)
      else clues.find_where(clue => clue.position is not none)
      else 0
  } else {
    @timeline.choose(@choice(@row))
  }
}

// What `l` does, given the story's file.
fn reload_from(edit app: App, saved: ModelStory?) {
  match saved {
    some(story) => app.reload(story_of(story.written()))
    none => app.refuse_reload("it's gone")
  }
}

fn expect_same_screen(frame: tui.Frame, app: App, screen: ModelScreen) {
  expect app.timeline.choices.value.map(id => app.line(id).name)
    == screen.timeline.choices.map(choice => choice.name())
  expect app.timeline.position() == screen.timeline.position

  if screen.page is some(page) {
    expect frame.text().contains("╭ What would open it ─")
    expect squeezed(ui.highlighted_text(frame)) == (page.ways.get(page.row)?.text else "")
    expect frame.text().contains("No change to three") == page.ways.is_empty()
    return
  }

  (text, world) = (squeezed(frame.text()), screen.timeline.world())
  expect text.contains("╭ {world.place.title()} ─")
  for name in ["trust", "fear", "lied", "paid", "visits(dock)", "visits(boat)", "visits(shore)"] {
    expect text.contains("│{world.shown(name)} │")
  }

  notices = frame.text().lines().map(row => squeezed(row)).filter(row => row.contains("reloaded"))
  expect notices == if screen.notice is some(notice) { [notice] } else { [] }

  position = screen.timeline.position
  next = screen.timeline.choices.get(position)
  for row, slot in Slot.all {
    expect text.contains("{slot.name}? locked") == screen.is_locked(row)
    expect text.contains("▸ {slot.name}?") == (next == screen.choice(row))
  }

  expect text.contains("Dead end") == Slot.all.all(slot => screen.is_locked(Int(slot)))
  expect not text.contains("✓ {position + 1} ")
  if next is some(choice) {
    is_stop = position == screen.timeline.playable()
    expect text.contains("│{if is_stop { "✗" } else { "" }} {position + 1} {choice.name()} ")
  }

  selected = if screen.clue is some(at) {
    screen.clues()[at].text
  } else {
    "{Slot.all[screen.row].name}?"
  }

  expect squeezed(ui.highlighted_text(frame)).contains(selected)
}

// A trace goes to a line, presses Enter, moves among its clues, and presses Enter again. Random
// keys would seldom do that, or take a way, and then perhaps undo it. A save edits the story's file
// or deletes it, and is perhaps followed by `l`.
type Stroke = key(Key) | trace(Slot, Moves) | take_way(Slot, Moves, Bool) | save(Edit?, Bool)
type Moves = Int where -2 <= it <= 2
type Strokes = List<Stroke> where it.size <= 12

fn Stroke.keys(self) -> List<Key> {
  match self {
    :key(key) => [key]
    :trace(slot, moves) => pick_from(slot, :enter, moves)
    :take_way(slot, moves, false) => pick_from(slot, :ways, moves)
    :take_way(slot, moves, true) => pick_from(slot, :ways, moves) + [Key.undo]
    :save(_, false) => []
    :save(_, true) => [Key.reload]
  }
}

fn pick_from(slot: Slot, opener: Key, moves: Moves) -> List<Key> {
  to_line: List<Key> = [:escape, :up, :up]
  to_item = List.filled(moves.abs(), if moves < 0 { Key.up } else { Key.down })
  to_line + List.filled(Int(slot), Key.down) + [opener] + to_item + [Key.enter]
}

test "the keys and the screen agree with a plain model" (
  story: ModelStory,
  report: Report,
  strokes: Strokes,
) {
  set_time_limit(120s)  // The model plays the whole story again for each way that it tries.
  var screen = ModelScreen { timeline: ModelTimeline.new(story, report), saved: story }
  var driver = Driver.sized(app_for(screen.timeline), 140, 40)  // Every variable fits.
  screen.select_next_choice()
  opening = driver.frame_after("")
  expect_same_screen(opening, driver.app, screen)

  for stroke in [Stroke.key(:end)] + strokes {
    if stroke is :save(change, _) {
      screen.saved = change.map(it => screen.timeline.story.edited(it))
    }

    for key in stroke.keys() {
      screen.press(key)
      frame = driver.frame_after(key.typed, (edit app) => reload_from(edit app, screen.saved))
      expect_same_screen(frame, driver.app, screen)
    }
  }
}

test "every choice can be selected, and x never removes one that isn't" (
  story: ModelStory,
  report: Report,
) {
  set_time_limit(120s)  // It draws two screens for each choice, and a list can have thousands.
  timeline = ModelTimeline.new(story, report)
  var driver = Driver { app: app_for(timeline) }
  (choices, playable) = (copy driver.app.timeline.choices.value, timeline.playable())
  for row, choice in timeline.choices {
    // The first keys go from the lines to the choices.
    frame = driver.frame_after(if row == 0 { back_tab.repeat(3) } else { down })
    expect " {ui.highlighted_text(frame)}".ends_with(" {row + 1} {choice.name()}")
    expect driver.app.timeline.position() == min(row, playable)

    var other = copy driver
    _ = other.frame_after(Key.remove.typed)
    expect other.app.timeline.choices.value
      == if row <= playable { choices[..row] + choices[row + 1..] } else { choices }
  }
}
