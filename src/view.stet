// The screen as a whole, and the keys that work in any panel. Its parts are in view/, each with its
// own keys. Before you draw text from the story, read the top of view/long_text.stet.
import extra/term_ui as ui
import ./app { App }
import ./view/messages
import ./view/panels
import ./view/reading_page
import ./view/ways_page

// Keys that are typed while the program is busy arrive together, and Esc and the key after it would
// be read as Alt with that key.
pub const key_options = ui.Options { uses_alt: false }

// This runs again after every key, so the state changes only inside a handler. `reload` reads the
// story's file again, and leaves a notice in the app.
pub fn show(edit app: App, reload: fn(edit App)) {
  began = Clock.monotonic()
  panels.show(edit app)
  messages.clear_notice_at_any_key(edit app)

  // The help lists keys in the order that they're tested for.
  moving_keys(edit app)
  changing_keys(edit app)
  ways_page.opening_key(edit app, began)
  other_keys(edit app, reload)

  messages.show(app)
  match copy app.selection.page {
    some(:reading) => reading_page.show(edit app)
    some(:ways(findings)) => ways_page.show(edit app, findings.value)
    none => {}
  }
}

fn moving_keys(edit app: App) {
  if ui.is_pressed(:left) { app.step_back() }
  if ui.is_pressed(:right) { app.step_forward() }
  if ui.is_pressed(:char('s')) { app.go_to(0) }
  if ui.is_pressed(:char('e')) { app.go_to(app.timeline.playable) }
}

fn changing_keys(edit app: App) {
  if app.is_next_choice_selected() and ui.is_pressed(:char('x'), help: "remove") {
    app.remove_next()
  }

  if app.change_count() > 0 and ui.is_pressed(:char('u'), help: "undo") { app.undo() }
}

fn other_keys(edit app: App, reload: fn(edit App)) {
  if ui.is_pressed(:char('l'), help: "reload") {
    reload(edit app)
    if app.notice is some(:reloaded) { ui.focus("lines") }
  }

  if ui.is_pressed(:char('h')) { app.toggle_full_history() }
  if ui.is_pressed(:char('r')) { app.open_reading_page() }
  if ui.is_pressed(:char('q')) { ui.quit() }
}
