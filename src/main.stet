// whylocked STORY [CHOICES]
//
// Replays a playthrough of a branching story on the terminal, until the user quits.
import cli
import io
import screen_io { ScreenIo }
import system { unquoted_line }
import terminal
import extra/term_ui as ui
import ./app { App }
import ./choices_file
import ./source { Mistake }
import ./story_file
import ./timeline { Timeline }
import ./view

// Replays a playthrough of a branching story, and shows why a line was locked.
data Options {
  story: cli.File,     // the scenes, with their conditions and effects
  choices: cli.File?,  // the tester's choices, one SCENE.LINE on each row
}

Options is cli.Cli { story as "STORY", choices as "CHOICES" }

// Neither file is ever written to, and nor is any other.
claim never uses files except [files.read]

// How long the program has to finish after a signal such as SIGTERM.
const time_to_stop = 5s

const input_is_redirected = "keys are read from standard input, which isn't a terminal."
  + " Name the files on the command line, and don't pipe them in"

type Failure { message: LogLine }

// Reads a file and parses it. A mistake is reported as FILE:ROW, which an editor can jump to.
fn load<T: Owned>(file: cli.File, parse: fn([u8]) -> T fails Mistake) -> T {
  bytes = io.read(file.path()) catch e { fail Failure { message: "{e}" } }
  parse(bytes) catch e {
    fail Failure { message: unquoted_line("{file.text()}:{e.row_number}: {e.message}") }
  }
}

// Reads the story's file again, but not the tester's list.
fn reload(edit app: App, file: cli.File) {
  // A reload that fails changes nothing but the message.
  claim app.notice is some(:reloaded)
    or app.notice is some(:not_reloaded(_)) and app.differs_only_in_notice(old app)

  // Opening a named pipe would wait for a writer, and no key could stop that.
  details = io.stat(file.path()) catch _ { none }  // Reading it will say what's wrong.
  if details is some(it) and it.kind is :pipe {
    return app.refuse_reload("{file.text()} is a pipe, and can't be read again")
  }

  story = load(file, story_file.parse) catch failure {
    return app.refuse_reload("{failure.message}")
  }

  app.reload(story)
}

// Takes over the terminal, runs the view until it ends, and then puts the terminal back.
fn run_on_screen(edit app: App, story: cli.File) -> ui.Ending {
  if not Terminal.is_terminal(:input) {
    fail Failure { message: unquoted_line(input_is_redirected) }
  }

  (ending, received) = terminal.full_screen(time_to_stop, screen => with ScreenIo = screen.io() {
    ui.run(edit app, view.key_options, (edit draft, edit provider) => with ui.View = edit provider {
      view.show(edit draft, (edit current) => reload(edit current, story))
    })
  }) catch e {
    fail Failure { message: "can't use the terminal: {e}" }
  }

  // If a signal stopped the program, it exits by that signal once main has returned.
  if received is some(signal) { Signals.exit_with_signal(signal) }
  ending
}

fn open(options: Options) -> App {
  story = load(options.story, story_file.parse)
  choices = if options.choices is some(file) {
    load(file, bytes => choices_file.parse(bytes, story))
  } else {
    []
  }

  App.new(Timeline.new(story, choices))
}

fn run(options: Options) -> ui.Ending {
  var app = open(options)
  run_on_screen(edit app, options.story)
}

fn main() -> u8 {
  options = cli.read<Options>("whylocked") catch e { return cli.report(e) }
  ending = run(options) catch failure { return io.report(1, "whylocked: {failure.message}") }
  match ending {
    :quit => 0
    :interrupted => 130  // as a shell reports Ctrl-C
  }
}
