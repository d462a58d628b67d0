// A fake machine with a terminal, for the tests that say `with main`. The program's arguments
// name two small files on its disk. Time is simulated, so waiting takes no time.
import sockets { FakeSignals }
import system { FakeDisk, FakeEnv, FakeLog, FakeStdin, FakeStdout }
import unix { FakeTerminal }
import ./screens { Driver }

pub fn disk_with_story() -> FakeDisk {
  var disk = FakeDisk.new()
  disk.files["a.story"] = copy "scene dock: Dockside\n> Mist.\nline wait: Wait.".bytes
  disk.files["a.choices"] = copy "dock.wait".bytes
  disk
}

with Env = FakeEnv { vars: Map(), arguments: ["a.story", "a.choices"] },
  Fs, Disk, FileInfo, FileControl = disk_with_story(),
  Log = FakeLog.new(),
  Signals = FakeSignals.new(),
  Stdin = FakeStdin { input: [], stays_open: true },
  Stdout, Console = FakeStdout.new(),
  Terminal = FakeTerminal.new()

// Other modules' tests can't name main, so they run it through this.
pub fn run_program() -> u8 { main() }

// Takes a file with ` / ` between its rows, in which `<92>` is that one byte.
pub fn save_rows(name: Str, rows: Str) {
  Fs.files[name] = rows.replace(" / ", "\n").bytes.replace("<92>", [0x92])
}

// The program on a terminal of 80 by 24, where a test can edit the files between keys.
pub data Desk { driver: Driver, story: cli.File }

pub fn Desk.open(story: Str, choices: Str) -> Desk {
  Fs.files["a.story"] = copy story.bytes
  Fs.files["a.choices"] = copy choices.bytes
  options = cli.read<Options>("whylocked")
  Desk { driver: Driver { app: open(options) }, story: options.story }
}

pub fn Desk.press(edit self, keys: Str) -> Text {
  @driver.press(keys, (edit app) => reload(edit app, @story))
}
