// How every test drives the view: it types keys as main would read them, and reads the screen back.
import extra/term_ui as ui
import extra/tui
import ./app { App }
import ./view

// By default, the screen is the smallest that the program is meant for.
pub data Driver { app: App, session: ui.Session = ui.Session.new((80, 24)) }

pub fn Driver.sized(take app: App, columns: Int, rows: Int) -> Driver {
  Driver { app, session: ui.Session.new((columns, rows)) }
}

// Stands for a reload when the story's file hasn't been edited.
pub fn reload_unedited(edit app: App) { app.reload(copy app.story()) }

// `reload` is what `l` does.
pub fn Driver.frame_after(
  edit self,
  keys: Str,
  reload: fn(edit App) = reload_unedited,
) -> tui.Frame {
  @session.send_keys(keys, uses_alt: view.key_options.uses_alt)
  @render(reload)
}

// Returns the screen's text after these keys.
pub fn Driver.press(edit self, keys: Str, reload: fn(edit App) = reload_unedited) -> Text {
  @frame_after(keys, reload).text()
}

// Returns the screen after this event, with its styles.
pub fn Driver.send(edit self, take event: tui.Event) -> List<List<tui.Run>> {
  @session.send_event(event)
  @render(reload_unedited).runs()
}

// One of the events that the screen listens for. It's never q, after which a session ignores them.
pub fn Driver.pick_event(self, pick: u8) -> tui.Event {
  events = @session.active_events().filter(event => event is not :key(:char('q'), _))
  events[pick % events.size]
}

// What's selected in the control that has the keys.
pub fn Driver.highlighted(edit self) -> Text { ui.highlighted_text(@render(reload_unedited)) }

// Such as `8 of 9: midstream.mara locked`, for the user's place and the selected line.
pub fn Driver.place(self) -> Text {
  id = @app.selected_line() else panic("the scene has lines")
  state = if @app.is_offered(id) { "offered" } else { "locked" }
  "{@app.timeline.position()} of {@app.timeline.choices.value.size}: {@app.line(id).name} {state}"
}

fn Driver.render(edit self, reload: fn(edit App)) -> tui.Frame {
  edit app = @app
  @session.render((edit provider) => with ui.View = edit provider { view.show(edit app, reload) })
}

// The rows of a panel at the screen's left edge, without their scrollbar or any runs of spaces.
pub fn panel_rows(screen: Str, title: Str) -> List<Text> {
  inside = (screen.cut_text("╭ {title} ").1 else "").cut_text("\n╰").0
  inside.lines()
    .filter_map(row => {
      cells = try row.split_text("│").get(1)
      squeezed(cells.replace("┃", " "))
    })
    .filter(row => not row.is_empty())
}

// Makes each run of spaces into one.
pub fn squeezed(text: Str) -> Text { text.words().map(word => copy word).join(" ") }

// A name of this size, in which no two rows' worth are alike.
pub fn name_of(letter: Str, size: Int) -> Text {
  var name = ""
  while name.size < size { name.add("{letter}{name.size}_") }
  name[..size]
}
