// whylocked STORY [CHOICES]
//
// Replays a playthrough of a branching story on the terminal, until the user quits.
import cli
import io
import screen_io { ScreenIo }
import system { unquoted_line }
import terminal
import extra/term_ui as ui
import ./app { App }
import ./choices_file
import ./source { Mistake }
import ./story_file
import ./timeline { Timeline }
import ./view

// Replays a playthrough of a branching story, and shows why a line was locked.
data Options {
  story: cli.File,     // the scenes, with their conditions and effects
  choices: cli.File?,  // the tester's choices, one SCENE.LINE on each row
}

Options is cli.Cli { story as "STORY", choices as "CHOICES" }

// Neither file is ever written to, and nor is any other.
claim never uses files except [files.read]

// How long the program has to finish after a signal such as SIGTERM.
const time_to_stop = 5s

type Failure { message: LogLine }

// Reads a file and parses it. A mistake is reported as FILE:ROW, which an editor can jump to.
fn load<T: Owned>(file: cli.File, parse: fn([u8]) -> T fails Mistake) -> T {
  bytes = io.read(file.path()) catch e { fail Failure { message: "{e}" } }
  parse(bytes) catch e {
    fail Failure { message: unquoted_line("{file.text()}:{e.row_number}: {e.message}") }
  }
}

// Takes over the terminal, runs the view until it ends, and then puts the terminal back.
fn run_on_screen(edit app: App) -> ui.Ending {
  (ending, received) = terminal.full_screen(time_to_stop, screen => with ScreenIo = screen.io() {
    ui.run(edit app, (edit draft, edit provider) => with ui.View = edit provider {
      view.show(edit draft)
    })
  }) catch e {
    fail Failure { message: "can't use the terminal: {e}" }
  }

  // If a signal stopped the program, it exits by that signal once main has returned.
  if received is some(signal) { Signals.exit_with_signal(signal) }
  ending
}

fn run(options: Options) -> ui.Ending {
  story = load(options.story, story_file.parse)
  choices = if options.choices is some(file) {
    load(file, bytes => choices_file.parse(bytes, story))
  } else {
    []
  }

  var app = App.new(Timeline.new(story, choices))
  run_on_screen(edit app)
}

fn main() -> u8 {
  options = cli.read<Options>("whylocked") catch e { return cli.report(e) }
  ending = run(options) catch failure { return io.report(1, "whylocked: {failure.message}") }
  match ending {
    :quit => 0
    :interrupted => 130  // as a shell reports Ctrl-C
  }
}
