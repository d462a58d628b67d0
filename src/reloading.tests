// Reloading the story: reading its file, what the screen then shows, and what the app and the
// timeline keep. The tests that compare the program with its model reload too, among other steps.
import file_details
import io
import ./app { App }
import ./main { Desk, run_program, save_rows }
import ./samples {
  app_of, boat_story, crowded_ferryman, lines_named, overflowing_app, report_with_confession,
  story_of,
}
import ./screens { Driver, name_of, panel_rows }
import ./search { Deadline, StepLimit }
import ./timeline { Timeline }
import ./wording
import /test/examples { ferryman, report }
import /test/key_codes { back_tab, click, down, end, escape, left, right, up }

with main

// These tests edit the story's file, which `l` then reads.

const confession = `"You can tell me what happened."`

// The tester's report, after choice 8, with the confession selected.
fn at_the_confession() -> Desk {
  var desk = Desk.open(ferryman, report)
  _ = desk.press("e{left}{up}{up}")
  desk
}

fn edit_story(from: Str, to: Str) {
  expect Fs.files["a.story"].contains(from)
  Fs.files["a.story"] = Fs.files["a.story"].replace(from, to)
}

test "l shows the edited story at the same place and line, and nothing does before it" {
  var desk = at_the_confession()
  edit_story("if trust >= 4 and not lied", "if trust >= 3")
  expect desk.press("{left}{right}{up}{up}").contains("if trust >= 4 and not lied")
  expect desk.driver.place() == "8 of 9: midstream.confession locked"

  screen = desk.press("l")
  expect desk.driver.place() == "8 of 9: midstream.confession offered"
  expect desk.driver.highlighted() == confession
  expect panel_rows(screen, "Variables")[0] == "trust 3" and screen.contains("╭ Choices ─")
  expect screen.contains("Story reloaded.") and screen.contains("Every choice replays.")
  expect not screen.contains("trust >= 4")
  expect not desk.press(down).contains("Story reloaded.")
}

test "the explanation and the ways come from the edited story" {
  var desk = at_the_confession()
  _ = desk.press("ww")
  edit_story("set trust -= 2", "set trust -= 4")
  screen = desk.press("l")
  expect desk.driver.place() == "8 of 9: midstream.confession locked"
  expect screen.contains("trust >= 4 (trust is 1)") and screen.contains("trust 0 → 1")
  expect panel_rows(desk.press("w"), "What would open it")[3..]
    == ["replace 6 toll.plead with toll.pay"]
}

test "altered choices are kept, and u undoes the change that came before the reload" {
  var desk = at_the_confession()
  _ = desk.press("w{down}{down}\r")
  edit_story("score trust = 1", "score fear = 7\nscore trust = 2")
  screen = desk.press("l")
  expect panel_rows(screen, "Choices (altered)").has("✓ 6 toll.pay")
  expect panel_rows(screen, "Variables")[..2] == ["fear 7", "trust 7"]

  undone = desk.press("u")
  expect undone.contains("╭ Choices ─") and undone.contains("✓ 6 toll.plead")
  expect desk.driver.place() == "8 of 9: midstream.confession locked"
  expect panel_rows(undone, "Variables")[..2] == ["fear 7", "trust 4"]
}

test "a reload that fails says why, and changes nothing else, from any panel" {
  var desk = at_the_confession()
  before = desk.press("\r" + "\t".repeat(each(0..5)))
  (app, focus) = (copy desk.driver.app, desk.driver.session.focused_name())

  edit_story("go toll", "go tol")
  screen = desk.press("l")
  expect screen.contains("Not reloaded: a.story:19: the story has no scene `tol`")
  expect screen.contains("Every choice replays.")

  _ = Fs.files.swap_remove("a.story")
  expect desk.press("l").contains(`Not reloaded: "a.story": no such file or folder`)
  expect desk.driver.app.selection == app.selection
  expect desk.driver.session.focused_name() == focus
  expect desk.press("z") == before  // This key does nothing else.

  Fs.files["a.story"] = copy ferryman.bytes
  expect desk.press("l").contains("Story reloaded.")
}

test "once its message has gone, a failed reload has left the lists where they were" {
  var desk = Desk.open(ferryman, report)
  if each(false, true) {
    Fs.files["a.story"] = copy crowded_ferryman().bytes
    _ = desk.press("l{right.repeat(7)}{down.repeat(4)}")
    expect desk.driver.highlighted() == "Look at the stars."
  } else {
    _ = desk.press(right.repeat(7))
  }

  before = desk.press("")
  expect before.contains("✓ 1 landing.greet") and before.contains("8 midstream.mara")
  row = each("oops", "x".repeat(400))
  Fs.files["a.story"].extend(row)
  expect desk.press("l").contains("Not reloaded: ")
  expect desk.press("z") == before
}

test "a click does its work, but only a key clears the message of a failed reload" {
  var desk = Desk.open(ferryman, report)
  _ = desk.press("e{left}")
  edit_story("go toll", "go tol")
  rows = desk.press("l").lines().map(row => copy row)
  row = rows.find_where(it => it.contains("3 chapel.plaque")) else panic("the choice is in view")

  expect desk.press(click(10, row + 1))
    .contains("Not reloaded: a.story:19: the story has no scene `tol`")
  expect desk.driver.app.timeline.position() == 2
  expect not desk.press("z").contains("Not reloaded")
}

test "mending a line's name lets the choices replay, but doesn't bring the old place back" {
  var desk = at_the_confession()
  edit_story("line plaque", "line plaqe")
  expect desk.press("l")
    .contains("The replay stops at choice 3 of 9: chapel.plaque is no longer in the story.")
  expect desk.driver.app.timeline.position() == 2

  edit_story("line plaqe", "line plaque")
  expect desk.press("l").contains("Every choice replays.")
  expect desk.driver.place() == "2 of 9: chapel.plaque offered"
  expect desk.driver.highlighted() == "▸ Read the plaque under the candle."
}

test "a replay that had stopped goes on in the edited story" {
  var desk = Desk.open(ferryman, report_with_confession())
  expect desk.press("e").contains("The replay stops at choice 9")
  edit_story("if trust >= 4 and not lied", "if trust >= 3")
  screen = desk.press("l")
  expect desk.driver.place() == "8 of 10: midstream.confession offered"
  expect not screen.contains("✗") and screen.contains("Every choice replays.")

  ending = desk.press("e")
  expect ending.contains("╭ The Far Bank ─") and ending.contains("✓ 10 confession.forgive")
  expect panel_rows(ending, "Variables")[0] == "trust 5"
}

test "l works from any panel but not on a page, and doesn't read the tester's list" {
  var desk = at_the_confession()
  Fs.files["a.choices"] = []
  edit_story("Say nothing.", "Keep quiet.")
  for key in ["r", "w"] {
    page = desk.press(key)
    expect desk.press("l") == page and desk.press(escape).contains("Say nothing.")
  }

  screen = desk.press("\t".repeat(each(0..5)) + "l")
  expect screen.contains("Keep quiet.") and not screen.contains("Say nothing.")
  expect desk.driver.place() == "8 of 9: midstream.confession locked"
  _ = desk.press(down)
  expect desk.driver.place() == "8 of 9: midstream.haggle offered"
}

test "a story that came through a pipe isn't waited for again" {
  var desk = at_the_confession()
  io.remove("a.story")
  file_details.make_pipe("a.story", 0o600)
  expect desk.press("l").contains("Not reloaded: a.story is a pipe, and can't be read again")
}

test "a failed reload has the words that a start would, whatever they quote" {
  var desk = at_the_confession()
  save_rows("a.story", each("", "scene a: A / > It<92>s", "\"Hi\\\x07\" there", "go \{x}"))
  screen = desk.press("l")
  expect run_program() == 1
  expect screen.words().list().join(" ").contains(Log.lines[0].replace("whylocked", "Not reloaded"))
}

// These read the screen, after edits that move or take out what's on it.

// Presses l with these rows saved as the story, and returns the screen.
fn Driver.reload(edit self, rows: Str) -> Text {
  story = story_of(rows)
  @press("l", (edit app) => app.reload(story))
}

const door = "flag key / scene a: A / line open: Open. / if key / line look: Look. / set key = true"

// The second of three choices names a line that has just been taken out.
fn after_a_deletion() -> Driver {
  rows = "{door} / line wait: Wait. / line sing: Old words."
  var driver = Driver { app: app_of(rows, "a.wait a.sing a.wait") }
  _ = driver.press("e")
  _ = driver.reload("{door} / line wait: Wait. / line hum: Hum.")
  driver
}

test "the replay stops at a choice whose line is gone, and doesn't take the one in its place" {
  var driver = after_a_deletion()
  screen = driver.press("e")
  expect panel_rows(screen, "Choices") == ["✓ 1 a.wait", "✗ 2 a.sing", "· 3 a.wait", "(end)"]
  expect screen.contains("The replay stops at choice 2 of 3: a.sing is no longer in the story.")
  expect not screen.contains(each("Old words.", "▸"))
  expect driver.press("r").contains("✗ 2 a.sing")
}

test "a choice whose line is gone can be removed or replaced, and undo brings it back" {
  var driver = after_a_deletion()
  before = driver.press("e")
  expect driver.press(each("x", "{down.repeat(3)}\r")).contains("Every choice replays.")
  expect driver.press("u") == before
}

test "a way says if it would stop at a choice whose line is gone" {
  var driver = after_a_deletion()
  _ = driver.press("w")
  expect driver.highlighted() == "insert a.look after 1 a.wait (then stops at a.sing)"
  expect driver.press("\r").contains("✗ 3 a.sing")
}

// The lines that a scene has, in order, and whether each leads to the other scene.
type Lines = List<(Letter, Bool)> where it.size <= 6
type Letter = x | y | z
data Draft { a: Lines, b: Lines, opens_in_b: Bool }
type Drafts = List<Draft> where it.size <= 4
type Picks = List<u8> where it.size <= 6

// `edition` is in all of its text, and in the name of its score.
fn Draft.rows(self, edition: Int) -> Text {
  scenes = [("a", "b", copy @a), ("b", "a", copy @b)].map(((name, other, lines)) => {
    var rows = " / scene {name}: Title {edition} / > Prose {edition}", seen = List<Letter>()
    for (letter, leaves) in lines {
      if seen.has(letter) { continue }
      seen.push(letter)
      rows.add(" / line {letter.name}: {letter.name} {edition} / > Reply {edition}")
      rows.add(" / if n{edition} < 4 / set n{edition} += 1")
      if leaves { rows.add(" / go {other}") }
    }

    rows
  })

  "score n{edition}" + (if @opens_in_b { scenes.reversed() } else { scenes }).join("")
}

// All but the Choices panel and the rows below the panels, with this line selected.
fn Driver.story_panels(edit self, row: Size) -> List<Text> {
  @app.select(row)
  screen = @press("z")  // This key only clears the message.
  panel_rows(screen, "Variables")
    + screen.lines().filter_map(line => { (try line.split_text("│").get(3)).replace("▸", " ") })
}

test "after lines are moved, added and taken out, the panels are as a new start would draw them" (
  first: Draft,
  picks: Picks,
  later: Drafts,
) {
  var driver = Driver { app: app_of(first.rows(0)) }, names = List<Text>()
  for pick in picks {
    offered = driver.app.scene().lines.filter(id => driver.app.is_offered(id))
    if offered.is_empty() { break }
    names.push(driver.app.line(offered[pick % offered.size]).name)
    driver.app.choose(offered[pick % offered.size])
  }

  for at, draft in later + [first] {
    rows = draft.rows(at + 1)
    _ = driver.reload(rows)
    expect panel_rows(driver.press("e"), "Choices (altered)").filter_map(row => {
      row.words().first_where(word => word.has('.')).map(word => copy word)
    }) == names

    // A new start refuses a list that names a missing line, so it gets the choices before that.
    known = story_of(rows).line_ids()
    count = names.find_where(name => not known.has(name)) else names.size
    var fresh = Driver { app: app_of(rows, names[..count].join(" ")) }
    _ = fresh.press("e")
    expect driver.app.timeline.position() == fresh.app.timeline.position()
    for row in 0..max(fresh.app.scene().lines.size, 1) {
      expect driver.story_panels(row) == fresh.story_panels(row)
    }
  }
}

// Scene a has 30 paragraphs and 30 scores, and `lines` come before its line that waits.
fn tall_story(lines: Str) -> Text {
  rows = List.filled_by(30, at => "score n{at} / > Paragraph {at}.").join(" / ")
  "scene a: A / {rows} / {lines} / line wait: Wait."
}

test "the scene's text stays scrolled through a reload, unless the scene changes" {
  var driver = Driver { app: app_of(tall_story("line old: Old."), "a.wait") }
  expect driver.press("{each("", right)}{back_tab}{end}").lines()[1].contains("Paragraph 25.")
  screen = driver.reload(tall_story("line one: One. / line two: Two."))
  expect screen.lines()[1].contains("Paragraph 25.")

  renamed = tall_story("line old: Old.").replace("scene a", "scene b")
  expect driver.reload(renamed).contains("Paragraph 0.")
}

test "panels that were scrolled past the end of the edited story still show it" {
  var driver = Driver { app: app_of(tall_story("line old: Old.")) }
  expect driver.press("{end}{back_tab}{end}{back_tab}{end}").contains("n29")
  screen = driver.reload("scene a: A / > Short. / line new: New.")
  expect panel_rows(screen, "Variables") == ["visits(a) 1"] and screen.contains("Short.")
  expect driver.highlighted() == "New."
}

test "a long message wraps, and hides neither the one about the replay nor the help" {
  name = name_of("x", each(1, 3000))
  story = "flag key / scene a: A / line {name}: Open. / if key"
  var driver = Driver { app: app_of(story, "a.{name}") }
  before = driver.press("\t".repeat(each(0..5)))

  size = each(300, 3000)
  screen = driver.press("l", (edit app) => app.refuse_reload(name_of("r", size)))
  expect screen.replace("\n", "").contains(name_of("r", 300))
  expect screen.contains("The replay stops at choice 1") and screen.contains("l reload")
  expect driver.press("z") == before
}

type ReasonSize = Int where 1 <= it <= 600
type Steps = List<(u8, ReasonSize?)> where it.size <= 30

test "each screen is as it would be if no failed reload had come before it" (steps: Steps) {
  var undisturbed = Driver { app: overflowing_app() }
  _ = undisturbed.press("")
  var driver = copy undisturbed
  for (pick, reason_size) in steps {
    event = undisturbed.pick_event(pick)
    if reason_size is some(size) {
      _ = undisturbed.press("z")  // This key does nothing.
      _ = driver.press("l", (edit app) => app.refuse_reload(name_of("r", size)))
      if event is :mouse(_) { _ = driver.press("z") }  // Only a key clears the message.
    }

    expect driver.send(event) == undisturbed.send(event)
  }
}

test "the message stays until a key, whichever that is" {
  var driver = Driver { app: app_of(door, "a.look") }
  expect driver.press("{down}l").contains("Story reloaded.")
  driver.session.advance(1h)
  driver.session.resize((100, 30))
  expect driver.press("").contains("Story reloaded.")
  expect not driver.press(each("z", "\t", escape, "\r", down, right, "rr")).contains("reloaded")
}

test "the help names l, even beside the most that it ever has" {
  var driver = Driver { app: app_of(door.replace("= true", "= false"), "a.look a.open") }
  expect driver.press("i\r")
    .contains("enter rewind to it  x remove  u undo  w what would open it  l reload")
}

// These check the place, the choices and the selected line, with no screen.

// Such as `1 of a.x a.y: a.y`, for the place, the choices and the selected line.
fn App.summary(self) -> Text {
  names = @timeline.choices.value.map(id => @timeline.name(id)).join(" ")
  selected = if @selected_line() is some(id) { @line(id).name } else { "none" }
  "{@timeline.position()} of {names}: {selected}"
}

const waiting_room = "flag key / scene a: A / line wait: W / line look: L / set key = true"
  + " / line open: O / if key"

test "the same line is selected after a reload, or else the next choice's" {
  (lines, summary) = each(
    ("line open: O / line new: N / line wait: W", "1 of a.wait a.wait: a.open"),
    ("line look: L / line wait: W / line shut: S", "1 of a.wait a.wait: a.wait"),
    ("line look: L / line new: N / line open: O", "0 of a.wait a.wait: a.open"),
    (
      "line wait: W / go b / line open: O / scene b: B / line open: O",
      "1 of a.wait a.wait: b.open",
    ),
    ("line wait: W / go b / line open: O / scene b: B", "1 of a.wait a.wait: none"),
  )

  var app = app_of(waiting_room, "a.wait a.wait")
  app.step_forward()
  app.select(2)
  app.reload(story_of("scene a: A / {lines}"))
  expect app.summary() == summary
}

// The way that replaces a.wait has been taken.
fn with_door_opened() -> App {
  var app = app_of(waiting_room, "a.wait")
  app.step_forward()
  app.select(2)
  with Deadline = StepLimit {} { app.open_ways_page() }
  app.select_way(2)
  app.take_way()
  expect app.summary() == "1 of a.look: a.open"
  app
}

test "undoing a way after a reload goes back to its line, as far as the story now allows" {
  (lines, summary) = each(
    ("line look: L / line open: O / line wait: W", "1 of a.wait: a.open"),
    ("line look: L / line wait: W / line shut: S", "1 of a.wait: a.look"),
    ("line look: L / line open: O / line wait: W / if key", "0 of a.wait: a.open"),
    ("line look: L / line open: O", "0 of a.wait: a.open"),
  )

  var app = with_door_opened()
  app.reload(story_of("flag key / scene a: A / {lines}"))
  app.undo()
  expect app.summary() == summary and app.change_count() == 0
}

test "an edit that's taken back loses nothing that undo would restore" {
  var app = with_door_opened()
  app.reload(story_of("scene b: B"))
  expect app.summary() == "0 of a.look: none"
  app.reload(story_of(waiting_room))
  app.undo()
  expect app.summary() == "1 of a.wait: a.open"
}

fn Timeline.names(self) -> Text { @choices.value.map(id => @name(id)).join(" ") }

const round_trip = "dock.greet dock.leave boat.leave"

test "the choices replay in an edited story, wherever their lines now are" {
  var timeline = Timeline.new(boat_story(), lines_named(boat_story(), round_trip))
  timeline.seek(2)
  edited = story_of(
    "score trust / scene dock: D / line leave: L / go boat / line greet: G / set trust += 7"
      + " / scene cave: C / line leave: L / scene boat: B / line leave: L / go dock"
  )

  _ = timeline.reload(edited)
  expect timeline.choices.value == lines_named(edited, round_trip)
  expect timeline.position() == 2 and timeline.playable == 3 and timeline.now.ledger.values[0] == 7
}

test "a choice whose line was taken out stops the replay, until the line is back" {
  var timeline = Timeline.new(boat_story(), lines_named(boat_story(), round_trip))
  timeline.seek(3)
  _ = timeline.reload(story_of("scene dock: D / line greet: G / line depart: L / line wait: W"))
  expect timeline.names() == round_trip and timeline.position() == 1 and timeline.playable == 1
  expect wording.replay_outcome(timeline)
    == "The replay stops at choice 2 of 3: dock.leave is no longer in the story."

  _ = timeline.reload(story_of("scene cave: C"))
  expect timeline.names() == round_trip and timeline.playable == 0

  _ = timeline.reload(boat_story())
  expect timeline.choices.value == lines_named(boat_story(), round_trip) and timeline.playable == 3
}
