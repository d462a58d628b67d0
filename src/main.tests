// How the program starts and ends. These tests run the real main on a fake machine.
import /test/key_codes { ctrl_c }

with main

test "q quits, and the terminal is put back" {
  // If the q were lost, the program would rightly keep running.
  run_as_written()
  Stdin.after(2s, "q")
  expect main() == 0 and Terminal.mode is :normal
  expect Stdout.out.contains("Dockside") and Stdout.out.contains("dock.wait")
}

test "altering the choices leaves both files as they were" {
  run_as_written()
  Stdin.after(1s, "ix")
  Stdin.after(2s, "q")
  expect main() == 0 and Stdout.out.contains("(altered)")
  expect Fs.files == disk_with_story().files
}

test "a story can be given with no list" {
  run_as_written()
  Env.arguments = ["a.story"]
  Stdin.after(1s, "q")
  expect main() == 0 and Stdout.out.contains("There are no choices yet.")
}

test "a story has to be named" {
  Env.arguments = []
  expect main() == 2 and Log.lines.any(line => line.contains("too few arguments"))
}

test "Ctrl-C isn't a success" {
  run_as_written()
  Stdin.after(1s, ctrl_c)
  expect main() == 130
}

test "the terminal is put back after SIGTERM" {
  run_as_written()  // If the signal were lost, the program would rightly keep running.
  Signals.after(1s, :term)
  _ = main()
  expect Terminal.mode is :normal and Signals.exit_signal == :term
}

test "it says so if there's no terminal to draw on" {
  Terminal.has_piped_output = true
  expect main() == 1 and Log.lines.any(line => line.contains("can't use the terminal"))
}

const not_a_keyboard = "whylocked: keys are read from standard input, which isn't a terminal."
  + " Name the files on the command line, and don't pipe them in"

test "it says what to do if its input is redirected, wherever its output goes" {
  run_as_written()
  (Terminal.has_piped_input, Terminal.has_piped_output) = (true, each(false, true))
  Stdin.after(1s, "q")
  expect main() == 1 and Log.lines == [not_a_keyboard] and Stdout.out.is_empty()
}

test "it says the same if there's no terminal at all" {
  Terminal.attached = false
  expect main() == 1 and Log.lines == [not_a_keyboard]
}

test "a file that has a mistake or can't be read is reported before redirected input is" {
  Terminal.has_piped_input = true
  save_rows("b.story", "scene a: A / line x: X / go tol")
  (names, message) = each(
    ("b.story", "b.story:3: the story has no scene `tol`"),
    ("a.story b.choices", `"b.choices": no such file or folder`),
  )

  Env.arguments = names.words().map(name => copy name)
  expect main() == 1 and Log.lines == ["whylocked: {message}"]
}

test "a mistake in the story is reported with its file and row" {
  Fs.files["a.story"] = copy "scene a: A\nscene a: B".bytes
  Stdin.after(1s, "q")
  expect main() == 1 and Log.lines == ["whylocked: a.story:2: there's already a scene `a`"]
}

test "a flag can't be named true" {
  save_rows("a.story", "flag true / scene a: A")
  expect main() == 1 and Log.lines == ["whylocked: a.story:1: `true` can't be the name of a flag"]
}

test "a mistake in the choices is reported with its file and row" {
  Fs.files["a.choices"] = copy "dock.wait\ndock.swim".bytes
  Stdin.after(1s, "q")
  expect main() == 1 and Log.lines == ["whylocked: a.choices:2: the story has no line `dock.swim`"]
}

test "it says so if the story is missing" {
  _ = Fs.files.swap_remove("a.story")
  expect main() == 1 and Log.lines == [`whylocked: "a.story": no such file or folder`]
}
