// How the scripts type into the built program, PROGRAM, on a terminal of its own.
import exec
import io
import net
import settings
import tasks
import extra/tui

// Runs the program on a story and its choices. For each step, it types the keys and then waits for
// the screen to show the text, or any of several that have `|` between them. Before each step
// that's just `l`, it saves the next of `edits` as the story, by a rename as many editors do.
pub fn play(
  story: [u8],
  choices: [u8],
  steps: [(Str, Str)],
  edits: [Text] = [],
  time_for_ways: Duration = 5s,
) {
  io.save("a.story", story)
  io.save("a.choices", choices)
  program = settings.program("PROGRAM") else panic("PROGRAM isn't set")
  options = exec.Start {
    input: :terminal,
    output: :terminal,
    rows: 24,
    columns: 80,
    input_permit: exec.any_input(),
  }

  :started(child) = exec.start("{program} a.story a.choices", options) else panic("it didn't start")
  terminal = Exec.stream(child, :input) else panic("it has no terminal")
  var screen = tui.Pane.new(80, 24, 0), saved = copy story, edit_count = 0
  for (keys, expected) in steps {
    if keys == "l" {
      saved = copy edits[edit_count].bytes
      io.save("a.story", saved)
      edit_count += 1
    }

    began = Clock.monotonic()
    terminal.add(keys.bytes)
    wait_for(terminal, edit screen, expected)
    taken = Clock.monotonic() - began
    if keys == "w" and taken > time_for_ways { panic("w took {taken}, of {time_for_ways}") }
  }

  // Read to the end, since it can't end while the terminal's buffer is full.
  terminal.add("q".bytes)
  while tasks.limit_waits(10s, () => terminal.next()) is not none {}
  if not exec.wait_for_end(child) is :exited(0) { panic("it didn't end cleanly") }
  if io.read("a.story") != saved or io.read("a.choices") != choices { panic("it changed a file") }
}

// Plays the program's output on `screen`, which is a terminal emulator, until that shows `text`.
fn wait_for(terminal: net.Conn, edit screen: tui.Pane, text: Str) {
  while not text.split('|').any(part => screen.frame(0).text().contains(part)) {
    output = tasks.limit_waits(10s, () => terminal.next()) catch _ { none }
    _ = screen.push(output else panic("it didn't show {text}, but {screen.frame(0).text()}"))
  }
}
