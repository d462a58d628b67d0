// Types into the view on the smallest terminal, and reads its panels back.
import extra/term_ui as ui
import extra/tui
import ./app { App }
import ./view

pub data Terminal { app: App, session: ui.Session = ui.Session.new((80, 24)) }

// Returns the screen after these keys.
pub fn Terminal.press(edit self, keys: Str) -> Text {
  @session.send_keys(keys)
  @render().text()
}

// What's selected in the control that has the keys.
pub fn Terminal.highlighted(edit self) -> Text { ui.highlighted_text(@render()) }

fn Terminal.render(edit self) -> tui.Frame {
  edit app = @app
  @session.render((edit provider) => with ui.View = edit provider { view.show(edit app) })
}

// The rows of a panel at the screen's left edge, without their scrollbar or any runs of spaces.
pub fn panel_rows(screen: Str, title: Str) -> List<Text> {
  inside = (screen.cut_text("╭ {title} ").1 else "").cut_text("\n╰").0
  inside.lines()
    .filter_map(row => {
      cells = try row.split_text("│").get(1)
      cells.replace("┃", " ").words().map(word => copy word).join(" ")
    })
    .filter(row => not row.is_empty())
}

// A name of this size, in which no two rows' worth are alike.
pub fn name_of(letter: Str, size: Int) -> Text {
  var name = ""
  while name.size < size { name.add("{letter}{name.size}_") }
  name[..size]
}
