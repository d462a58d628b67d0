// Looks at the ways to open a line, and takes them, on the smallest terminal.
import ../samples { app_from, app_of, overflowing_app, report_with_confession }
import ../screens { Driver, name_of, panel_rows }
import ../search { StepLimit }
import /test/key_codes { click, down, escape, left, page_down, page_up, right, up, wheel_down }
import /test/examples { ferryman, report }

const title = "What would open it"
const confession = `"You can tell me what happened."`

// The tester's report, after choice 8, with "Say nothing." selected.
fn in_midstream() -> Driver {
  var driver = Driver { app: app_from(ferryman, report) }
  _ = driver.press("e{left}")
  driver
}

// The page's rows below its help and the line's text.
fn way_rows(screen: Str) -> List<Text> {
  rows = panel_rows(screen, title)
  rule = rows.find_where(row => row.starts_with("─")) else panic("the page is open")
  rows[rule + 1..]
}

fn trust(screen: Str) -> Text { panel_rows(screen, "Variables")[0] }

test "w shows the line and its ways, with the first selected" {
  var driver = in_midstream()
  screen = driver.press("{up}{up}w")
  expect panel_rows(screen, title).has(confession)
  expect way_rows(screen) == [
    "insert midstream.haggle after 8 midstream.mara",
    "insert midstream.haggle after 7 shallows.row",
    "replace 6 toll.plead with toll.pay",
  ]

  expect driver.highlighted() == way_rows(screen)[0]
  _ = driver.press("{down}{down}{up}")
  expect driver.highlighted() == way_rows(screen)[1]
  _ = driver.press("ww")
  expect driver.highlighted() == way_rows(screen)[0]
}

test "taking a way stays at the line, and so does undoing it" {
  var driver = in_midstream()
  expect trust(driver.press("{up}{up}w{down}{down}\r")) == "trust 6"
  expect driver.place() == "8 of 9: midstream.confession offered"
  expect driver.highlighted() == confession
  expect driver.press("").contains("▸ Say nothing.")

  screen = driver.press("u")
  expect driver.place() == "8 of 9: midstream.confession locked"
  expect trust(screen) == "trust 3" and screen.contains("╭ Choices ─")

  expect trust(driver.press("w\r")) == "trust 4"
  expect driver.place() == "9 of 10: midstream.confession offered"
}

test "a way that removes a choice moves the place back" {
  var driver = in_midstream()
  _ = driver.press("{up}{up}{up}w\r")
  expect driver.place() == "7 of 8: midstream.mara offered"
}

test "w works, and is in the help, only with a locked line selected" {
  var driver = in_midstream()
  screen = driver.press("")
  expect driver.press("w") == screen and not screen.contains("what would open it")
  expect driver.press(up + up).contains("w what would open it")
  expect driver.press("rw").contains("In full") and driver.app.selection.page is some(:reading)
}

test "the later choices stay in the list, even if a way stops them" {
  var driver = in_midstream()
  expect way_rows(driver.press("{left}{down}w")).join(" ")
    == "insert midstream.mara, midstream.haggle after 7 shallows.row (then stops at midstream.mara)"
      + " insert midstream.haggle, midstream.mara after 7 shallows.row"
      + " (then stops at midstream.mara)"

  expect driver.press("\r").contains("✗ 10 midstream.mara")
  expect driver.place() == "9 of 11: midstream.confession offered"
}

test "a way can be taken where the replay has stopped" {
  var driver = Driver { app: app_from(ferryman, report_with_confession()) }
  expect driver.press("e").contains("The replay stops at choice 9")
  expect driver.press("w\r").contains("Every choice replays.")
  expect driver.place() == "9 of 11: midstream.confession offered"
}

test "if there's no way it says so, and Enter does nothing" {
  names = "landing.greet landing.board toll.pay shallows.row midstream.silence"
  var driver = Driver { app: app_of(ferryman, names) }
  before = driver.press("e{left}{up}{up}")
  page = driver.press("w")
  expect way_rows(page) == ["No change to three neighbouring choices or fewer opens it."]
  for key in ["\r", "x", "i", "u", left] { expect driver.press(key) == page }
  expect driver.press(escape) == before
}

// At the end of 200 choices that each add 1, with a line selected that needs this much.
fn after_200_choices(needed: Int) -> Driver {
  lines = ["b", "c", "d", "e", "f"].map(name => "line {name}: Add. / set n += 1").join(" / ")
  rows = "score n / scene a: A / {lines} / line y: Y / if n >= {needed}"
  var driver = Driver { app: app_of(rows, "a.b ".repeat(200)) }
  _ = driver.press("e" + down.repeat(5))
  driver
}

test "it lists 20 ways, and says that there are more" {
  var driver = after_200_choices(203)
  expect way_rows(driver.press("w")).last() == "There are more."
  for second in ["b", "c", "d", "e"] {
    for third in ["b", "c", "d", "e", "f"] {
      expect driver.highlighted() == "insert a.b, a.{second}, a.{third} after 200 a.b"
      _ = driver.press(down)
    }
  }

  expect driver.highlighted() == "insert a.b, a.e, a.f after 200 a.b"
}

test "it says that there's no way only if the search has finished" {
  var driver = after_200_choices(204)
  expect way_rows(driver.press("w"))
    == ["No change to three neighbouring choices or fewer opens it."]

  with Deadline = StepLimit { steps: 0 } { driver.app.open_ways_page() }
  expect way_rows(driver.press("")) == ["The search was cut short."]
}

test "looking changes nothing, from any panel, whatever other keys are typed" {
  var driver = in_midstream()

  // The first change leaves something to undo.
  before = driver.press("{left}{left}{left}{up}\r{left}{up}{up}{up}" + "\t".repeat(each(0..5)))
  (app, focus) = (copy driver.app, driver.session.focused_name())
  page = driver.press("w")
  expect page.contains(title) and driver.press("xiusehr\t{right}{left}") == page

  expect driver.press(down + each("w", escape)) == before
  expect driver.session.focused_name() == focus and driver.app.change_count() == 1
  expect driver.app.timeline.choices.value == app.timeline.choices.value
}

type Steps = List<(u8, Bool)> where it.size <= 30

test "each screen is as it would be if no page had been looked at before it" (steps: Steps) {
  var undisturbed = Driver { app: overflowing_app() }
  _ = undisturbed.press(down + down)  // This selects a locked line.
  var driver = copy undisturbed
  for (pick, is_ways) in steps {
    if not driver.app.has_page_open() {
      _ = undisturbed.press("z")  // This key only clears a message, as any does.
      _ = driver.press(if is_ways and driver.app.is_line_locked() { "w" } else { "r" })
      _ = driver.press(page_down + escape)
    }

    event = undisturbed.pick_event(pick)
    expect driver.send(event) == undisturbed.send(event)
  }
}

test "the wheel and a click select a way" {
  var driver = in_midstream()
  ways = way_rows(driver.press("{up}{up}w"))
  _ = driver.press(wheel_down(10, 5))
  expect driver.highlighted() == ways[1]
  _ = driver.press(click(10, 7))
  expect driver.highlighted() == ways[2]
}

test "q quits from the page" {
  var driver = in_midstream()
  _ = driver.press("{up}{up}wq")
  expect driver.session.has_quit()
}

// Presses Page Down until nothing moves, and returns the rows that `part` picks, with no spaces.
fn Driver.page_through(edit self, part: fn(edit Driver) -> List<Text>) -> Text {
  var rows = List<Text>()
  loop {
    for row in part(edit self) { rows.push_unique(row.replace("┃", "").replace(" ", "")) }
    if @press("") == @press(page_down) { return rows.join("") }
  }
}

type NameSize = Int where 1 <= it <= 1500

test "each way can be read to its end, however long its names and the line's text are" (
  old_size: NameSize,
  new_size: NameSize,
  text_size: NameSize,
) {
  set_time_limit(120s)  // It draws a screen for each few rows.
  (taken, other) = (name_of("x", old_size), name_of("z", new_size))
  rows = "flag key / scene a: A / line y: {name_of("t", text_size)} / if key / line {taken}: X"
    + " / line {other}: Z / set key = true"
  var driver = Driver { app: app_of(rows, "a.{taken}") }
  _ = driver.press("ew")

  for way in [
    "insert a.{other} after 1 a.{taken}",
    "insert a.{other} at the start",
    "replace 1 a.{taken} with a.{other}",
  ] {
    read = driver.page_through((edit it) => it.highlighted().lines().map(row => copy row))
    expect read == way.replace(" ", "")
    _ = driver.press(down)
  }
}

test "a line's text can be read across the pieces that it's laid out in" {
  words = List.filled_by(long_text.piece_size / 5, at => "w{at}")
  text = words.join(" ")
  expect long_text.piece_count(text) == 2
  var driver = Driver { app: app_of("flag key / scene a: A / line y: {text} / if key") }
  page = driver.press("w")
  expect driver.page_through((edit it) => panel_rows(it.press(""), title)[1..7]) == words.join("")
  expect driver.press(page_up.repeat(200)) == page
}

test "a long line's text can be read, and doesn't crowd out what's said about it" {
  text = name_of("t", 3000)
  var driver = Driver { app: app_of("flag key / scene a: A / line y: {text} / if key") }
  page = driver.press("w")
  expect page.contains("No change to three")
  expect driver.page_through((edit it) => panel_rows(it.press(""), title)[1..7]) == text
  expect driver.press(page_up.repeat(10)) == page
}
