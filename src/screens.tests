// Types into the view on the smallest terminal, and reads its panels back.
import extra/term_ui as ui
import extra/tui
import ./app { App }
import ./view

pub data Terminal { app: App, session: ui.Session = ui.Session.new((80, 24)) }

// Stands for a reload when the story's file hasn't been edited.
pub fn reload_unedited(edit app: App) { app.reload(copy app.story()) }

// Returns the screen after these keys.
pub fn Terminal.press(edit self, keys: Str, reload: fn(edit App) = reload_unedited) -> Text {
  @session.send_keys(keys, uses_alt: false)  // As in main.
  @render(reload).text()
}

// Returns the screen after this event, with its styles.
pub fn Terminal.send(edit self, take event: tui.Event) -> List<List<tui.Run>> {
  @session.send_event(event)
  @render(reload_unedited).runs()
}

// One of the events that the screen listens for. It's never q, after which a session ignores them.
pub fn pick_event(session: ui.Session, pick: u8) -> tui.Event {
  events = session.active_events().filter(event => event is not :key(:char('q'), _))
  events[pick % events.size]
}

// What's selected in the control that has the keys.
pub fn Terminal.highlighted(edit self) -> Text { ui.highlighted_text(@render(reload_unedited)) }

// Such as `8 of 9: midstream.mara locked`, for the user's place and the selected line.
pub fn Terminal.place(self) -> Text {
  id = @app.selected_line() else panic("the scene has lines")
  state = if @app.is_offered(id) { "offered" } else { "locked" }
  "{@app.timeline.position()} of {@app.timeline.choices.value.size}: {@app.line(id).name} {state}"
}

fn Terminal.render(edit self, reload: fn(edit App)) -> tui.Frame {
  edit app = @app
  @session.render((edit provider) => with ui.View = edit provider { view.show(edit app, reload) })
}

// The rows of a panel at the screen's left edge, without their scrollbar or any runs of spaces.
pub fn panel_rows(screen: Str, title: Str) -> List<Text> {
  inside = (screen.cut_text("╭ {title} ").1 else "").cut_text("\n╰").0
  inside.lines()
    .filter_map(row => {
      cells = try row.split_text("│").get(1)
      cells.replace("┃", " ").words().map(word => copy word).join(" ")
    })
    .filter(row => not row.is_empty())
}

// A name of this size, in which no two rows' worth are alike.
pub fn name_of(letter: Str, size: Int) -> Text {
  var name = ""
  while name.size < size { name.add("{letter}{name.size}_") }
  name[..size]
}
