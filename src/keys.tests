// Types generated keys into the view, and compares the screen with a plain model after each one.
import extra/term_ui as ui
import extra/tui
import ./app { App }
import ./model { Choice, Edit, ModelClue, ModelStory, ModelTimeline, ModelWay, Report, Slot }
import ./samples { app_for, story_of }
import ./view
import /test/key_codes { back_tab, down, escape, left, right, up }

table Key | typed: Str {
  left    | left
  right   | right
  up      | up
  down    | down
  enter   | "\r"
  escape  | escape
  start   | "s"
  end     | "e"
  insert  | "i"
  remove  | "x"
  undo    | "u"
  history | "h"
  ways    | "w"
  reload  | "l"
}

data Page { ways: List<ModelWay>, row: Int = 0 }

data Screen {
  timeline: ModelTimeline,
  row: Int = 0,
  // This is none unless the keys go to the explanation.
  clue: Int? = none,
  is_full: Bool = false,
  page: Page? = none,
  // The line that each change opened, if it was a way, by how many changes came before it.
  opened: Map<Int, Choice> = Map(),
  // The story's file, which is none while it can't be read.
  saved: ModelStory?,
  notice: Text? = none,
}

fn Screen.choice(self, row: Int) -> Choice {
  Choice { place: @timeline.world().place, slot: Slot.all[row] }
}

fn Screen.is_locked(self, row: Int) -> Bool {
  not @timeline.world().offers(@timeline.story, @choice(row))
}

fn Screen.clues(self) -> List<ModelClue> {
  @timeline.world().explain(@timeline.story, Slot.all[@row], @is_full)
}

fn Screen.row_of(self, line: Choice?) -> Int? {
  try Slot.all.find_where(slot => line == @choice(Int(slot)))
}

fn Screen.select_next_choice(edit self) {
  next = @timeline.choices.get(@timeline.position)
  undone = @opened.swap_remove(@timeline.change_count())
  @row = @row_of(undone) else @row_of(next) else 0
  @clue = if @clue is not none and @is_locked(@row) { 0 } else { none }
}

fn Screen.press(edit self, key: Key) {
  @notice = none
  if @page is not none { return @press_on_page(key) }
  before = (@timeline.position, @timeline.change_count())
  match key {
    :left => @timeline.go_to(@timeline.position - 1)
    :right => @timeline.go_to(@timeline.position + 1)
    :start => @timeline.go_to(0)
    :end => @timeline.go_to(@timeline.choices.size)
    :up => @move_selection(-1)
    :down => @move_selection(1)
    :enter => @press_enter()
    :escape => @clue = none
    :insert => if not @is_locked(@row) { @timeline.insert(@choice(@row)) }
    :remove => @timeline.remove()
    :undo => @timeline.undo()
    :history => (@is_full, @clue) = (not @is_full, @clue.map(_ => 0))
    :reload => return @reload()
    :ways => if @is_locked(@row) {
      @page = Page { ways: @timeline.ways(@choice(@row)).first_items(20) }
    }
  }

  if (@timeline.position, @timeline.change_count()) != before { @select_next_choice() }
}

fn Screen.reload(edit self) {
  @notice = if @saved is none { "Not reloaded: it's gone" } else { "Story reloaded." }
  selected = @choice(@row)
  @timeline.reload(@saved else return)
  @row = @row_of(selected) else @row_of(@timeline.choices.get(@timeline.position)) else 0
  @clue = none
}

fn Screen.press_on_page(edit self, key: Key) {
  edit page = @page else panic("the page is open")
  match key {
    :up => page.row = max(page.row - 1, 0)
    :down => if page.row + 1 < page.ways.size { page.row += 1 }
    :escape | :ways => @page = none
    :enter => if page.ways.get(page.row) is some(way) {
      @opened[@timeline.change_count()] = @choice(@row)
      @timeline.take_way(way)
      (@page, @clue) = (none, none)
    }
    else => {}
  }
}

fn Screen.move_selection(edit self, by: Int) {
  if @clue is some(at) {
    @clue = (at + by).clamp(0, @clues().size - 1)
  } else {
    @row = (@row + by).clamp(0, Slot.all.size - 1)
  }
}

fn Screen.press_enter(edit self) {
  clues = @clues()
  if @clue is some(at) {
    @timeline.go_to(clues[at].position else return)
    @clue = none
  } else if @is_locked(@row) {
    @clue = clues.find_where(clue => clue.is_closing and clue.position is not none)
      else clues.find_where(clue => clue.position is not none)
      else 0
  } else {
    @timeline.choose(@choice(@row))
  }
}

fn render(edit session: ui.Session, edit app: App, saved: ModelStory? = none) -> tui.Frame {
  session.render((edit provider) => with ui.View = edit provider {
    view.show(edit app, (edit current) => match saved {
      some(story) => current.reload(story_of(story.written()))
      none => current.refuse_reload("it's gone")
    })
  })
}

// Makes each run of spaces into one.
fn squeezed(text: Str) -> Text { text.words().map(word => copy word).join(" ") }

fn expect_same_screen(frame: tui.Frame, app: App, screen: Screen) {
  expect app.timeline.choices.value.map(id => app.line(id).name)
    == screen.timeline.choices.map(choice => choice.name())
  expect app.timeline.position() == screen.timeline.position

  if screen.page is some(page) {
    expect frame.text().contains("╭ What would open it ─")
    expect squeezed(ui.highlighted_text(frame)) == (page.ways.get(page.row)?.text else "")
    expect frame.text().contains("No change to three") == page.ways.is_empty()
    return
  }

  (text, world) = (squeezed(frame.text()), screen.timeline.world())
  expect text.contains("╭ {world.place.title()} ─")
  for name in ["trust", "fear", "lied", "paid", "visits(dock)", "visits(boat)", "visits(shore)"] {
    expect text.contains("│{world.shown(name)} │")
  }

  notices = frame.text().lines().map(row => squeezed(row)).filter(row => row.contains("reloaded"))
  expect notices == if screen.notice is some(notice) { [notice] } else { [] }

  position = screen.timeline.position
  next = screen.timeline.choices.get(position)
  for row, slot in Slot.all {
    expect text.contains("{slot.name}? locked") == screen.is_locked(row)
    expect text.contains("▸ {slot.name}?") == (next == screen.choice(row))
  }

  expect text.contains("Dead end") == Slot.all.all(slot => screen.is_locked(Int(slot)))
  expect not text.contains("✓ {position + 1} ")
  if next is some(choice) {
    is_stop = position == screen.timeline.playable()
    expect text.contains("│{if is_stop { "✗" } else { "" }} {position + 1} {choice.name()} ")
  }

  selected = if screen.clue is some(at) {
    screen.clues()[at].text
  } else {
    "{Slot.all[screen.row].name}?"
  }

  expect squeezed(ui.highlighted_text(frame)).contains(selected)
}

// A trace goes to a line, presses Enter, moves among its clues, and presses Enter again. Random
// keys would seldom do that, or take a way, and then perhaps undo it. A save edits the story's file
// or deletes it, and is perhaps followed by `l`.
type Stroke = key(Key) | trace(Slot, Moves) | take_way(Slot, Moves, Bool) | save(Edit?, Bool)
type Moves = Int where -2 <= it <= 2
type Strokes = List<Stroke> where it.size <= 12

fn Stroke.keys(self) -> List<Key> {
  match self {
    :key(key) => [key]
    :trace(slot, moves) => pick_from(slot, :enter, moves)
    :take_way(slot, moves, false) => pick_from(slot, :ways, moves)
    :take_way(slot, moves, true) => pick_from(slot, :ways, moves) + [Key.undo]
    :save(_, false) => []
    :save(_, true) => [Key.reload]
  }
}

fn pick_from(slot: Slot, opener: Key, moves: Moves) -> List<Key> {
  to_line: List<Key> = [:escape, :up, :up]
  to_item = List.filled(moves.abs(), if moves < 0 { Key.up } else { Key.down })
  to_line + List.filled(Int(slot), Key.down) + [opener] + to_item + [Key.enter]
}

test "the keys and the screen agree with a plain model" (
  story: ModelStory,
  report: Report,
  strokes: Strokes,
) {
  set_time_limit(120s)  // The model plays the whole story again for each way that it tries.
  var screen = Screen { timeline: ModelTimeline.new(story, report), saved: story }
  var app = app_for(screen.timeline), session = ui.Session.new((140, 40))  // Every variable fits.
  screen.select_next_choice()
  expect_same_screen(render(edit session, edit app), app, screen)

  for stroke in [Stroke.key(:end)] + strokes {
    if stroke is :save(change, _) {
      screen.saved = change.map(it => screen.timeline.story.edited(it))
    }

    for key in stroke.keys() {
      screen.press(key)
      session.send_keys(key.typed)
      expect_same_screen(render(edit session, edit app, screen.saved), app, screen)
    }
  }
}

test "every choice can be selected, and x never removes one that isn't" (
  story: ModelStory,
  report: Report,
) {
  set_time_limit(120s)  // It draws two screens for each choice, and a list can have thousands.
  timeline = ModelTimeline.new(story, report)
  var app = app_for(timeline), session = ui.Session.new((80, 24))
  (choices, playable) = (copy app.timeline.choices.value, timeline.playable())
  session.send_keys(back_tab.repeat(3))  // This goes from the lines to the choices.
  for row, choice in timeline.choices {
    highlighted = ui.highlighted_text(render(edit session, edit app))
    expect " {highlighted}".ends_with(" {row + 1} {choice.name()}")
    expect app.timeline.position() == min(row, playable)

    var other_app = copy app, other_session = copy session
    other_session.send_keys(Key.remove.typed)
    _ = render(edit other_session, edit other_app)
    expect other_app.timeline.choices.value
      == if row <= playable { choices[..row] + choices[row + 1..] } else { choices }

    session.send_keys(Key.down.typed)
  }
}
