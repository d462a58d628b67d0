// The rows below the panels: how a reload went, where the replay stops, and the help.
import extra/term_ui as ui
import extra/tui { Style }
import ../app { App }
import ../wording
import ./long_text
import ./styles { changed, failing, muted }

// How many rows a message below the panels gets. It may quote a name, and however long that is, the
// panels need their room.
const message_rows = 6

pub fn show(app: App) {
  ui.column(() => {
    if app.notice is some(:reloaded) { message("Story reloaded.", changed) }
    status_row(app)

    // One row has the keys that depend on the selection, and the other has those that always work.
    // That one is full at 80 columns, so `l` is in the first.
    ui.column(height: :fixed(1), () => ui.key_help())
    ui.label(
      "←→ step  ↑↓ select  tab panel  s start  e end  h history  r read  q quit",
      style: muted,
    )
  })

  // There's no room below those rows, so this goes above them, over the panels. If the panels gave
  // up rows for it, a list would scroll to keep its selection in view, and stay there afterwards.
  if app.notice is some(:not_reloaded(reason)) {
    ui.overlay(:below, width: :fill, () => message("Not reloaded: {reason}", failing))
  }
}

fn status_row(app: App) {
  is_blocked = app.timeline.playable < app.timeline.choices.value.size
  message(wording.replay_outcome(app.timeline), if is_blocked { failing } else { muted })
}

fn message(text: Str, style: Style) {
  ui.column(height: :at_most(message_rows), () => ui.text(long_text.ends(text), style: style))
}

// The key then goes on to do what it always does.
pub fn clear_notice_at_any_key(edit app: App) {
  if app.notice is none { return }
  ui.intercept_keys(event => {
    if event is :key(_, _) { app.clear_notice() }
    false
  })
}
