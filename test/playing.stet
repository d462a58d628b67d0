// How the scripts type into the built program, PROGRAM, on a terminal of its own.
import exec
import io
import net
import settings
import tasks
import extra/tui

pub type Step =
  // Types the keys, and waits for the screen to show the text, or any of several that have `|`
  // between them.
  | press(keys: Text, shown: Text)
  // Does the same, and panics if that takes longer than the limit.
  | press_within(limit: Duration, keys: Text, shown: Text)
  // Replaces the story's file, by a rename as many editors do.
  | save(story: Text)

// Runs the program on a story and its choices, takes the steps and quits. It panics unless the
// program then ends cleanly, and has left both files as they were.
pub fn play(story: [u8], choices: [u8], steps: [Step]) {
  io.save("a.story", story)
  io.save("a.choices", choices)
  program = settings.program("PROGRAM") else panic("PROGRAM isn't set")
  options = exec.Start {
    input: :terminal,
    output: :terminal,
    rows: 24,
    columns: 80,
    input_permit: exec.any_input(),
  }

  :started(child) = exec.start("{program} a.story a.choices", options) else panic("it didn't start")
  terminal = Exec.stream(child, :input) else panic("it has no terminal")
  var screen = tui.Pane.new(80, 24, 0), saved = copy story
  for step in steps {
    match step {
      :press(keys, shown) => press(terminal, edit screen, keys, shown)
      :press_within(limit, keys, shown) => {
        began = Clock.monotonic()
        press(terminal, edit screen, keys, shown)
        taken = Clock.monotonic() - began
        if taken > limit { panic("{keys} took {taken}, of {limit}") }
      }
      :save(edited) => {
        saved = copy edited.bytes
        io.save("a.story", saved)
      }
    }
  }

  // Read to the end, since it can't end while the terminal's buffer is full.
  terminal.add("q".bytes)
  while tasks.limit_waits(10s, () => terminal.next()) is not none {}
  if not exec.wait_for_end(child) is :exited(0) { panic("it didn't end cleanly") }
  if io.read("a.story") != saved or io.read("a.choices") != choices { panic("it changed a file") }
}

// Types the keys, and then plays the program's output on `screen`, which is a terminal emulator,
// until that shows `text`.
fn press(terminal: net.Conn, edit screen: tui.Pane, keys: Str, text: Str) {
  terminal.add(keys.bytes)
  while not text.split('|').any(part => screen.frame(0).text().contains(part)) {
    output = tasks.limit_waits(10s, () => terminal.next()) catch _ { none }
    _ = screen.push(output else panic("it didn't show {text}, but {screen.frame(0).text()}"))
  }
}
