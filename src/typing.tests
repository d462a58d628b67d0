// Types into the real main, to check that each key does the same however fast it's typed.
import extra/term_ui as ui
import extra/tui
import ./main { run_program, save_rows }
import /test/examples { ferryman, report }
import /test/key_codes {
  back_tab, click, ctrl_c, down, end, escape, home, left, page_down, page_up, right, up, wheel_down,
}

with main

// What the program prints to give the terminal its old screen back.
const leave_screen = "\x1b[?1049l"

// How a run ended, and the last screen that it drew.
data Outcome { exit_code: u8, screen: tui.Frame }

// Runs main on the ferryman and the tester's report. Each burst of keys arrives together, after its
// pause. If they haven't ended the program, q does a minute later.
fn type_bursts(bursts: [(Duration, Text)]) -> Outcome {
  run_as_written()
  save_rows("a.story", ferryman)
  save_rows("a.choices", report)
  Stdout.out = []

  var time = 1s
  for (pause, keys) in bursts {
    time += pause
    Stdin.after(time, keys)
  }

  Stdin.after(time + 1m, "q")
  exit_code = run_program()

  var pane = tui.Pane.new(80, 24, 0)
  _ = pane.push(Stdout.out.cut_bytes(leave_screen).0)
  Outcome { exit_code, screen: pane.frame(0) }
}

// These keys arrive together, once the ways to open the confession are on the screen.
fn on_the_page_of_ways(keys: Str) -> Outcome { type_bursts([(0s, "e{left}{up}{up}w"), (1s, keys)]) }

test "Esc, h and Enter each act, even if they arrive together" {
  screen = on_the_page_of_ways("{escape}h\r").screen
  expect screen.text().contains("╭ Choices ─") and not screen.text().contains("h shows")
  expect ui.highlighted_text(screen).contains("closed")
}

test "Esc and an arrow each act, and an arrow by itself is no Esc" {
  stepped = on_the_page_of_ways(escape + left).screen.text()
  expect stepped.contains("✓ 7 shallows.row") and stepped.contains("│  8 midstream.mara")
  expect ui.highlighted_text(on_the_page_of_ways(down).screen).trim()
    == "insert midstream.haggle after 7 shallows.row"
}

test "q and Ctrl-C quit straight after Esc" {
  // Each is followed by the other, which would end the program with the wrong code.
  (key, other, code) = each(("q", ctrl_c, 0), (ctrl_c, "q", 130))
  expect type_bursts([(0s, "e{left}{up}{up}w"), (1s, escape + key), (1s, other)]).exit_code == code
}

// All that the program listens for, apart from the keys that end it.
const inputs: List<Text> = [escape, up, down, left, right, "\r", "\t", back_tab, home, end]
  + [page_up, page_down, "s", "e", "i", "x", "w", "u", "l", "h", "r"]
  + [click(10, 6), wheel_down(10, 6)]

table Pause | length: Duration {
  together  | 0s
  quick     | 20ms
  slow      | 1s
}

// A stroke is one of those, perhaps after Esc, which begins most of the others' bytes.
type Strokes = List<(Pause, Bool, u8)> where it.size <= 10

test "each key does the same however fast it's typed" (strokes: Strokes) {
  set_time_limit(120s)  // It runs the program twice.
  var bursts: List<(Duration, Text)> = [(0s, "e{left}{up}{up}")]
  for (pause, follows_escape, pick) in strokes {
    if follows_escape { bursts.push((pause.length, escape)) }
    bursts.push((pause.length, inputs[pick % inputs.size]))
  }

  (hurried, patient) = (type_bursts(bursts), type_bursts(bursts.map(((_, keys)) => (1s, keys))))
  expect hurried.screen.text() == patient.screen.text()
  expect hurried.screen.runs() == patient.screen.runs()  // These show which panel has the keys.
}
