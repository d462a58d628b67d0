// Looks at the ways to open a line, and takes them, on the smallest terminal.
import ./pieces
import ./samples { app_of, ferryman, overflowing_app, to_midstream }
import ./screens { Terminal, name_of, panel_rows, pick_event }
import /test/key_codes { click, down, escape, left, page_down, page_up, right, up, wheel_down }

const title = "What would open it"
const confession = `"You can tell me what happened."`

// The tester's report, after choice 8, with "Say nothing." selected.
fn in_midstream() -> Terminal {
  var terminal = Terminal { app: app_of(ferryman, "{to_midstream} midstream.silence") }
  _ = terminal.press("e{left}")
  terminal
}

// The page's rows below its help and the line's text.
fn way_rows(screen: Str) -> List<Text> {
  rows = panel_rows(screen, title)
  rule = rows.find_where(row => row.starts_with("─")) else panic("the page is open")
  rows[rule + 1..]
}

fn trust(screen: Str) -> Text { panel_rows(screen, "Variables")[0] }

test "w shows the line and its ways, with the first selected" {
  var terminal = in_midstream()
  screen = terminal.press("{up}{up}w")
  expect panel_rows(screen, title).has(confession)
  expect way_rows(screen) == [
    "insert midstream.haggle after 8 midstream.mara",
    "insert midstream.haggle after 7 shallows.row",
    "replace 6 toll.plead with toll.pay",
  ]

  expect terminal.highlighted() == way_rows(screen)[0]
  _ = terminal.press("{down}{down}{up}")
  expect terminal.highlighted() == way_rows(screen)[1]
  _ = terminal.press("ww")
  expect terminal.highlighted() == way_rows(screen)[0]
}

test "taking a way stays at the line, and so does undoing it" {
  var terminal = in_midstream()
  expect trust(terminal.press("{up}{up}w{down}{down}\r")) == "trust 6"
  expect terminal.place() == "8 of 9: midstream.confession offered"
  expect terminal.highlighted() == confession
  expect terminal.press("").contains("▸ Say nothing.")

  screen = terminal.press("u")
  expect terminal.place() == "8 of 9: midstream.confession locked"
  expect trust(screen) == "trust 3" and screen.contains("╭ Choices ─")

  expect trust(terminal.press("w\r")) == "trust 4"
  expect terminal.place() == "9 of 10: midstream.confession offered"
}

test "a way that removes a choice moves the place back" {
  var terminal = in_midstream()
  _ = terminal.press("{up}{up}{up}w\r")
  expect terminal.place() == "7 of 8: midstream.mara offered"
}

test "w works, and is in the help, only with a locked line selected" {
  var terminal = in_midstream()
  screen = terminal.press("")
  expect terminal.press("w") == screen and not screen.contains("what would open it")
  expect terminal.press(up + up).contains("w what would open it")
  expect terminal.press("rw").contains("In full") and terminal.app.selection.findings is none
}

test "the later choices stay in the list, even if a way stops them" {
  var terminal = in_midstream()
  expect way_rows(terminal.press("{left}{down}w")).join(" ")
    == "insert midstream.mara, midstream.haggle after 7 shallows.row (then stops at midstream.mara)"
      + " insert midstream.haggle, midstream.mara after 7 shallows.row"
      + " (then stops at midstream.mara)"

  expect terminal.press("\r").contains("✗ 10 midstream.mara")
  expect terminal.place() == "9 of 11: midstream.confession offered"
}

test "a way can be taken where the replay has stopped" {
  names = "{to_midstream} midstream.confession confession.forgive"
  var terminal = Terminal { app: app_of(ferryman, names) }
  expect terminal.press("e").contains("The replay stops at choice 9")
  expect terminal.press("w\r").contains("Every choice replays.")
  expect terminal.place() == "9 of 11: midstream.confession offered"
}

test "if there's no way it says so, and Enter does nothing" {
  names = "landing.greet landing.board toll.pay shallows.row midstream.silence"
  var terminal = Terminal { app: app_of(ferryman, names) }
  before = terminal.press("e{left}{up}{up}")
  page = terminal.press("w")
  expect way_rows(page) == ["No change to three neighbouring choices or fewer opens it."]
  for key in ["\r", "x", "i", "u", left] { expect terminal.press(key) == page }
  expect terminal.press(escape) == before
}

// At the end of 200 choices that each add 1, with a line selected that needs this much.
fn after_200_choices(needed: Int) -> Terminal {
  lines = ["b", "c", "d", "e", "f"].map(name => "line {name}: Add. / set n += 1").join(" / ")
  rows = "score n / scene a: A / {lines} / line y: Y / if n >= {needed}"
  var terminal = Terminal { app: app_of(rows, "a.b ".repeat(200)) }
  _ = terminal.press("e" + down.repeat(5))
  terminal
}

test "it lists 20 ways, and says that there are more" {
  var terminal = after_200_choices(203)
  expect way_rows(terminal.press("w")).last() == "There are more."
  for second in ["b", "c", "d", "e"] {
    for third in ["b", "c", "d", "e", "f"] {
      expect terminal.highlighted() == "insert a.b, a.{second}, a.{third} after 200 a.b"
      _ = terminal.press(down)
    }
  }

  expect terminal.highlighted() == "insert a.b, a.e, a.f after 200 a.b"
}

test "it says that there's no way only if the search has finished" {
  var terminal = after_200_choices(204)
  expect way_rows(terminal.press("w"))
    == ["No change to three neighbouring choices or fewer opens it."]

  terminal.app.show_ways(() => true)
  expect way_rows(terminal.press("")) == ["The search was cut short."]
}

test "looking changes nothing, from any panel, whatever other keys are typed" {
  var terminal = in_midstream()

  // The first change leaves something to undo.
  before = terminal.press("{left}{left}{left}{up}\r{left}{up}{up}{up}" + "\t".repeat(each(0..5)))
  (app, focus) = (copy terminal.app, terminal.session.focused_name())
  page = terminal.press("w")
  expect page.contains(title) and terminal.press("xiusehr\t{right}{left}") == page

  expect terminal.press(down + each("w", escape)) == before
  expect terminal.session.focused_name() == focus and terminal.app.change_count() == 1
  expect terminal.app.timeline.choices.value == app.timeline.choices.value
}

type Steps = List<(u8, Bool)> where it.size <= 30

test "each screen is as it would be if no page had been looked at before it" (steps: Steps) {
  var undisturbed = Terminal { app: overflowing_app() }
  _ = undisturbed.press(down + down)  // This selects a locked line.
  var terminal = copy undisturbed
  for (pick, is_ways) in steps {
    if not terminal.app.has_page_open() {
      _ = undisturbed.press("z")  // This key only clears a message, as any does.
      _ = terminal.press(if is_ways and terminal.app.is_line_locked() { "w" } else { "r" })
      _ = terminal.press(page_down + escape)
    }

    event = pick_event(undisturbed.session, pick)
    expect terminal.send(event) == undisturbed.send(event)
  }
}

test "the wheel and a click select a way" {
  var terminal = in_midstream()
  ways = way_rows(terminal.press("{up}{up}w"))
  _ = terminal.press(wheel_down(10, 5))
  expect terminal.highlighted() == ways[1]
  _ = terminal.press(click(10, 7))
  expect terminal.highlighted() == ways[2]
}

test "q quits from the page" {
  var terminal = in_midstream()
  _ = terminal.press("{up}{up}wq")
  expect terminal.session.has_quit()
}

// Presses Page Down until nothing moves, and returns the rows that `part` picks, with no spaces.
fn Terminal.page_through(edit self, part: fn(edit Terminal) -> List<Text>) -> Text {
  var rows = List<Text>()
  loop {
    for row in part(edit self) { rows.push_unique(row.replace("┃", "").replace(" ", "")) }
    if @press("") == @press(page_down) { return rows.join("") }
  }
}

type NameSize = Int where 1 <= it <= 1500

test "each way can be read to its end, however long its names and the line's text are" (
  old_size: NameSize,
  new_size: NameSize,
  text_size: NameSize,
) {
  set_time_limit(120s)  // It draws a screen for each few rows.
  (taken, other) = (name_of("x", old_size), name_of("z", new_size))
  rows = "flag key / scene a: A / line y: {name_of("t", text_size)} / if key / line {taken}: X"
    + " / line {other}: Z / set key = true"
  var terminal = Terminal { app: app_of(rows, "a.{taken}") }
  _ = terminal.press("ew")

  for way in [
    "insert a.{other} after 1 a.{taken}",
    "insert a.{other} at the start",
    "replace 1 a.{taken} with a.{other}",
  ] {
    read = terminal.page_through((edit it) => it.highlighted().lines().map(row => copy row))
    expect read == way.replace(" ", "")
    _ = terminal.press(down)
  }
}

test "a line's text can be read across the pieces that it's laid out in" {
  words = List.filled_by(pieces.piece_size / 5, at => "w{at}")
  text = words.join(" ")
  expect pieces.count(text) == 2
  var terminal = Terminal { app: app_of("flag key / scene a: A / line y: {text} / if key") }
  page = terminal.press("w")
  expect terminal.page_through((edit it) => panel_rows(it.press(""), title)[1..7]) == words.join("")
  expect terminal.press(page_up.repeat(200)) == page
}

test "a long line's text can be read, and doesn't crowd out what's said about it" {
  text = name_of("t", 3000)
  var terminal = Terminal { app: app_of("flag key / scene a: A / line y: {text} / if key") }
  page = terminal.press("w")
  expect page.contains("No change to three")
  expect terminal.page_through((edit it) => panel_rows(it.press(""), title)[1..7]) == text
  expect terminal.press(page_up.repeat(10)) == page
}
