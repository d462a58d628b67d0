// How the program starts and ends. These tests run the real main on a fake machine.
import file_details
import ./samples { crowded_ferryman, report_with_confession }
import ./screens { Driver, panel_rows }
import /test/examples { ferryman, report }
import /test/key_codes { ctrl_c, down, escape, left, right, up }

with main

test "q quits, and the terminal is put back" {
  // If the q were lost, the program would rightly keep running.
  run_as_written()
  Stdin.after(2s, "q")
  expect main() == 0 and Terminal.mode is :normal
  expect Stdout.out.contains("Dockside") and Stdout.out.contains("dock.wait")
}

test "altering the choices leaves both files as they were" {
  run_as_written()
  Stdin.after(1s, "ix")
  Stdin.after(2s, "q")
  expect main() == 0 and Stdout.out.contains("(altered)")
  expect Fs.files == disk_with_story().files
}

test "a story can be given with no list" {
  run_as_written()
  Env.arguments = ["a.story"]
  Stdin.after(1s, "q")
  expect main() == 0 and Stdout.out.contains("There are no choices yet.")
}

test "Ctrl-C isn't a success" {
  run_as_written()
  Stdin.after(1s, ctrl_c)
  expect main() == 130
}

test "the terminal is put back after SIGTERM" {
  run_as_written()  // If the signal were lost, the program would rightly keep running.
  Signals.after(1s, :term)
  _ = main()
  expect Terminal.mode is :normal and Signals.exit_signal == :term
}

test "it says so if there's no terminal to draw on" {
  Terminal.has_piped_output = true
  expect main() == 1 and Log.lines.any(line => line.contains("can't use the terminal"))
}

const not_a_keyboard = "whylocked: keys are read from standard input, which isn't a terminal."
  + " Name the files on the command line, and don't pipe them in"

test "it says what to do if its input is redirected, wherever its output goes" {
  run_as_written()
  (Terminal.has_piped_input, Terminal.has_piped_output) = (true, each(false, true))
  Stdin.after(1s, "q")
  expect main() == 1 and Log.lines == [not_a_keyboard] and Stdout.out.is_empty()
}

test "it says the same if there's no terminal at all" {
  Terminal.attached = false
  expect main() == 1 and Log.lines == [not_a_keyboard]
}

test "a file that has a mistake or can't be read is reported before redirected input is" {
  Terminal.has_piped_input = true
  save_rows("b.story", "scene a: A / line x: X / go tol")
  (names, message) = each(
    ("b.story", "b.story:3: the story has no scene `tol`"),
    ("a.story b.choices", `"b.choices": no such file or folder`),
  )

  Env.arguments = names.words().map(name => copy name)
  expect main() == 1 and Log.lines == ["whylocked: {message}"]
}

test "a mistake in the story is reported with its file and row" {
  Fs.files["a.story"] = copy "scene a: A\nscene a: B".bytes
  Stdin.after(1s, "q")
  expect main() == 1 and Log.lines == ["whylocked: a.story:2: there's already a scene `a`"]
}

test "a mistake in the choices is reported with its file and row" {
  Fs.files["a.choices"] = copy "dock.wait\ndock.swim".bytes
  Stdin.after(1s, "q")
  expect main() == 1 and Log.lines == ["whylocked: a.choices:2: the story has no line `dock.swim`"]
}

test "it says so if the story is missing" {
  _ = Fs.files.swap_remove("a.story")
  expect main() == 1 and Log.lines == [`whylocked: "a.story": no such file or folder`]
}

const confession = `"You can tell me what happened."`

// The program on a terminal of 80 by 24, where a test can edit the files between keys.
data Desk { driver: Driver, story: cli.File }

fn Desk.open(choices: Str) -> Desk {
  Fs.files["a.story"] = copy ferryman.bytes
  Fs.files["a.choices"] = copy choices.bytes
  options = cli.read<Options>("whylocked")
  Desk { driver: Driver { app: open(options) }, story: options.story }
}

fn Desk.press(edit self, keys: Str) -> Text {
  @driver.press(keys, (edit app) => reload(edit app, @story))
}

// The tester's report, after choice 8, with the confession selected.
fn at_the_confession() -> Desk {
  var desk = Desk.open(report)
  _ = desk.press("e{left}{up}{up}")
  desk
}

fn edit_story(from: Str, to: Str) {
  expect Fs.files["a.story"].contains(from)
  Fs.files["a.story"] = Fs.files["a.story"].replace(from, to)
}

test "l shows the edited story at the same place and line, and nothing does before it" {
  var desk = at_the_confession()
  edit_story("if trust >= 4 and not lied", "if trust >= 3")
  expect desk.press("{left}{right}{up}{up}").contains("if trust >= 4 and not lied")
  expect desk.driver.place() == "8 of 9: midstream.confession locked"

  screen = desk.press("l")
  expect desk.driver.place() == "8 of 9: midstream.confession offered"
  expect desk.driver.highlighted() == confession
  expect panel_rows(screen, "Variables")[0] == "trust 3" and screen.contains("╭ Choices ─")
  expect screen.contains("Story reloaded.") and screen.contains("Every choice replays.")
  expect not screen.contains("trust >= 4")
  expect not desk.press(down).contains("Story reloaded.")
}

test "the explanation and the ways come from the edited story" {
  var desk = at_the_confession()
  _ = desk.press("ww")
  edit_story("set trust -= 2", "set trust -= 4")
  screen = desk.press("l")
  expect desk.driver.place() == "8 of 9: midstream.confession locked"
  expect screen.contains("trust >= 4 (trust is 1)") and screen.contains("trust 0 → 1")
  expect panel_rows(desk.press("w"), "What would open it")[3..]
    == ["replace 6 toll.plead with toll.pay"]
}

test "altered choices are kept, and u undoes the change that came before the reload" {
  var desk = at_the_confession()
  _ = desk.press("w{down}{down}\r")
  edit_story("score trust = 1", "score fear = 7\nscore trust = 2")
  screen = desk.press("l")
  expect panel_rows(screen, "Choices (altered)").has("✓ 6 toll.pay")
  expect panel_rows(screen, "Variables")[..2] == ["fear 7", "trust 7"]

  undone = desk.press("u")
  expect undone.contains("╭ Choices ─") and undone.contains("✓ 6 toll.plead")
  expect desk.driver.place() == "8 of 9: midstream.confession locked"
  expect panel_rows(undone, "Variables")[..2] == ["fear 7", "trust 4"]
}

test "a reload that fails says why, and changes nothing else, from any panel" {
  var desk = at_the_confession()
  before = desk.press("\r" + "\t".repeat(each(0..5)))
  (app, focus) = (copy desk.driver.app, desk.driver.session.focused_name())

  edit_story("go toll", "go tol")
  screen = desk.press("l")
  expect screen.contains("Not reloaded: a.story:19: the story has no scene `tol`")
  expect screen.contains("Every choice replays.")

  _ = Fs.files.swap_remove("a.story")
  expect desk.press("l").contains(`Not reloaded: "a.story": no such file or folder`)
  expect desk.driver.app.selection == app.selection
  expect desk.driver.session.focused_name() == focus
  expect desk.press("z") == before  // This key does nothing else.

  Fs.files["a.story"] = copy ferryman.bytes
  expect desk.press("l").contains("Story reloaded.")
}

test "once its message has gone, a failed reload has left the lists where they were" {
  var desk = Desk.open(report)
  if each(false, true) {
    Fs.files["a.story"] = copy crowded_ferryman().bytes
    _ = desk.press("l{right.repeat(7)}{down.repeat(4)}")
    expect desk.driver.highlighted() == "Look at the stars."
  } else {
    _ = desk.press(right.repeat(7))
  }

  before = desk.press("")
  expect before.contains("✓ 1 landing.greet") and before.contains("8 midstream.mara")
  row = each("oops", "x".repeat(400))
  Fs.files["a.story"].extend(row)
  expect desk.press("l").contains("Not reloaded: ")
  expect desk.press("z") == before
}

test "a replay that had stopped goes on in the edited story" {
  var desk = Desk.open(report_with_confession())
  expect desk.press("e").contains("The replay stops at choice 9")
  edit_story("if trust >= 4 and not lied", "if trust >= 3")
  screen = desk.press("l")
  expect desk.driver.place() == "8 of 10: midstream.confession offered"
  expect not screen.contains("✗") and screen.contains("Every choice replays.")

  ending = desk.press("e")
  expect ending.contains("╭ The Far Bank ─") and ending.contains("✓ 10 confession.forgive")
  expect panel_rows(ending, "Variables")[0] == "trust 5"
}

test "l works from any panel but not on a page, and doesn't read the tester's list" {
  var desk = at_the_confession()
  Fs.files["a.choices"] = []
  edit_story("Say nothing.", "Keep quiet.")
  for key in ["r", "w"] {
    page = desk.press(key)
    expect desk.press("l") == page and desk.press(escape).contains("Say nothing.")
  }

  screen = desk.press("\t".repeat(each(0..5)) + "l")
  expect screen.contains("Keep quiet.") and not screen.contains("Say nothing.")
  expect desk.driver.place() == "8 of 9: midstream.confession locked"
  _ = desk.press(down)
  expect desk.driver.place() == "8 of 9: midstream.haggle offered"
}

test "a story that came through a pipe isn't waited for again" {
  var desk = at_the_confession()
  io.remove("a.story")
  file_details.make_pipe("a.story", 0o600)
  expect desk.press("l").contains("Not reloaded: a.story is a pipe, and can't be read again")
}

test "a failed reload has the words that a start would, whatever they quote" {
  var desk = at_the_confession()
  save_rows("a.story", each("", "scene a: A / > It<92>s", "\"Hi\\\x07\" there", "go \{x}"))
  screen = desk.press("l")
  expect main() == 1
  expect screen.words().list().join(" ").contains(Log.lines[0].replace("whylocked", "Not reloaded"))
}
