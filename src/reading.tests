// Checks that long names and text can be read to their ends, on the smallest terminal.
import extra/term_ui as ui
import ./app { App }
import ./samples { app_of }
import ./view

const right = "\x1b[C"

type Terminal { app: App, session: ui.Session = ui.Session.new((80, 24)) }

// Returns the screen after these keys.
fn Terminal.press(edit self, keys: Str) -> Text {
  @session.send_keys(keys)
  edit app = @app
  @session.render((edit provider) => with ui.View = edit provider { view.show(edit app) }).text()
}

// The rows of a panel at the screen's left edge, without their scrollbar or any runs of spaces.
fn panel_rows(screen: Str, title: Str) -> List<Text> {
  inside = (screen.cut_text("╭ {title} ").1 else "").cut_text("\n╰").0
  inside.lines()
    .filter_map(row => {
      cells = try row.split_text("│").get(1)
      cells.replace("┃", " ").words().map(word => copy word).join(" ")
    })
    .filter(row => not row.is_empty())
}

test "names that begin alike are shown whole, and a step is still one choice" {
  scene = "act2_river_crossing_midstream"
  rows = "score relationship_ferryman_trust = 1 / score relationship_ferryman_fear = 7"
    + " / scene {scene}: Midstream / line ask_about_daughter: Daughter? / line ask_about_weir: Weir?"
  var terminal = Terminal { app: app_of(rows, "{scene}.ask_about_daughter {scene}.ask_about_weir") }

  screen = terminal.press("")
  expect panel_rows(screen, "Choices").join("")
    == "1 {scene}.ask_about_daughter2 {scene}.ask_about_weir(end)"
  expect panel_rows(screen, "Variables")[..4]
    == ["relationship_ferryman_t 1", "rust", "relationship_ferryman_f 7", "ear"]

  expect panel_rows(terminal.press(right), "Choices").join("")
    == "✓ 1 {scene}.ask_about_daughter2 {scene}.ask_about_weir(end)"
  expect terminal.app.timeline.position() == 1
}
