// These tests run the real main on a fake terminal. Time is simulated, so waiting takes no time.
import sockets { FakeSignals }
import system { FakeDisk, FakeEnv, FakeLog, FakeStdin, FakeStdout }
import unix { FakeTerminal }

const ferryman: [u8] = embed "../examples/ferryman.story"

fn disk_with_story() -> FakeDisk {
  var disk = FakeDisk.new()
  disk.files["a.story"] = copy "scene dock: Dockside\n> Mist.\nline wait: Wait.".bytes
  disk.files["a.choices"] = copy "dock.wait".bytes
  disk
}

with Env = FakeEnv { vars: Map(), arguments: ["a.story", "a.choices"] },
  Fs, Disk = disk_with_story(),
  Log = FakeLog.new(),
  Signals = FakeSignals.new(),
  Stdin = FakeStdin { input: [], stays_open: true },
  Stdout, Console = FakeStdout.new(),
  Terminal = FakeTerminal.new()

test "q quits, and the terminal is put back" {
  // If the q were lost, the program would rightly keep running.
  run_as_written()
  Stdin.after(2s, "q")
  expect main() == 0 and Terminal.mode is :normal
  expect Stdout.out.contains("Dockside") and Stdout.out.contains("dock.wait")
}

test "altering the choices leaves both files as they were" {
  run_as_written()
  Stdin.after(1s, "ix")
  Stdin.after(2s, "q")
  expect main() == 0 and Stdout.out.contains("(altered)")
  expect Fs.files == disk_with_story().files
}

test "a story can be given with no list" {
  run_as_written()
  Env.arguments = ["a.story"]
  Stdin.after(1s, "q")
  expect main() == 0 and Stdout.out.contains("There are no choices yet.")
}

test "Ctrl-C isn't a success" {
  run_as_written()
  Stdin.after(1s, "\x03")
  expect main() == 130
}

test "the terminal is put back after SIGTERM" {
  run_as_written()  // If the signal were lost, the program would rightly keep running.
  Signals.after(1s, :term)
  _ = main()
  expect Terminal.mode is :normal and Signals.exit_signal == :term
}

test "it says so if there's no terminal" {
  Terminal.attached = false
  expect main() == 1 and Log.lines.any(line => line.contains("can't use the terminal"))
}

test "a mistake in the story is reported with its file and row" {
  Fs.files["a.story"] = copy "scene a: A\nscene a: B".bytes
  Stdin.after(1s, "q")
  expect main() == 1 and Log.lines == ["whylocked: a.story:2: there's already a scene `a`"]
}

test "a mistake in the choices is reported with its file and row" {
  Fs.files["a.choices"] = copy "dock.wait\ndock.swim".bytes
  Stdin.after(1s, "q")
  expect main() == 1 and Log.lines == ["whylocked: a.choices:2: the story has no line `dock.swim`"]
}

// Takes a file with ` / ` between its rows, in which `<92>` is that one byte.
fn save_rows(name: Str, rows: Str) {
  Fs.files[name] = rows.replace(" / ", "\n").bytes.replace("<92>", [0x92])
}

test "a row that isn't UTF-8 is a faulty row like any other" {
  (rows, report) = each(
    ("scene a: A / > Mist. / > It<92>s cold.", "3: it isn't UTF-8 text"),
    ("score trust = high / scene a: A / > It<92>s cold.", "1: expected a whole number"),
    ("scene a: A / line x: X / go boat / scene boat: Mara<92>s Boat", "4: it isn't UTF-8 text"),
  )

  save_rows("a.story", rows)
  expect main() == 1 and Log.lines == ["whylocked: a.story:{report}"]
}

test "a comment in the list that isn't UTF-8 is reported with its row" {
  Fs.files["a.story"] = copy ferryman
  save_rows("a.choices", "landing.greet / # he<92>s rude")
  expect main() == 1 and Log.lines == ["whylocked: a.choices:2: it isn't UTF-8 text"]
}

// A Windows quote, a Latin-1 letter, a character that's cut short, an overlong one and a surrogate.
const bad_bytes: List<List<u8>> = [[0x92], [0xe9], [0xe2, 0x80], [0xc0, 0xaf], [0xed, 0xa0, 0x80]]

// Each name is declared above its uses, so no row can be passed over for one below.
const sound_story = """
  # A note.
  score trust = 1
  flag lied

  scene dock: The Dock
    > Mist.
    line wait: Wait.
      once
      if trust > 0 and not lied
      set trust += 1
      > He nods.
      go dock
  """

test "wherever a sound file isn't UTF-8, it's refused at the first such row" (
  is_story: Bool,
  first: (u8, u8, u8),
  others: List<(u8, u8, u8)>,
) {
  run_as_written()  // A failing disk would rightly be reported instead.
  save_rows("a.story", sound_story)
  save_rows("a.choices", "# From Priya / dock.wait /  / dock.wait")
  name = if is_story { "a.story" } else { "a.choices" }

  var rows = Fs.files[name].lines().map(row => copy row)
  for (row, column, kind) in [first] + others.first_items(3) {
    edit bytes = rows[row % rows.size]
    if bytes.utf8() is none { continue }  // More bytes could complete a character.
    at = column % (bytes.size + 1)
    bytes = concat([bytes[..at], bad_bytes[kind % bad_bytes.size], bytes[at..]])
  }

  top = rows.find_where(row => row.utf8() is none) else panic("a row was damaged")
  Fs.files[name] = rows.join("\n".bytes)
  expect main() == 1 and Log.lines == ["whylocked: {name}:{top + 1}: it isn't UTF-8 text"]
}

test "it says so if the story is missing" {
  _ = Fs.files.swap_remove("a.story")
  expect main() == 1 and Log.lines == [`whylocked: "a.story": no such file or folder`]
}
