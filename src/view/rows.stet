// What both the panels and the reading page draw.
import extra/term_ui as ui
import extra/tui { Style }
import ../app { App }
import ../explanation { Clue, ClueKind }
import ../wording
import ./long_text { Extent }
import ./styles { changed, failing, muted, plain }

pub fn choice_row(app: App, row: Size, extent: Extent) {
  id = app.timeline.choices.value.get(row) else return ui.label("  (end)", style: muted)
  (mark, style) = if row < app.timeline.position() {
    ("✓", plain)
  } else if row < app.timeline.playable {
    (" ", plain)
  } else if row == app.timeline.playable {
    ("✗", failing)
  } else {
    ("·", muted)
  }

  marked_text("{mark} {row + 1} ", app.timeline.name(id), style, extent)
}

table clue_look(kind: ClueKind) -> (Str, Style) {
  :rule    => ("", muted)
  :failure => ("✗ ", failing)
  :change  => ("  · ", plain)
  :closing => ("  ! ", changed)
  :remark  => ("    ", muted)
}

pub fn clue_row(clue: Clue, extent: Extent) {
  (mark, style) = clue_look(clue.kind)
  marked_text(mark, clue.text, style, extent)
}

// Text that doesn't fit continues on the next row, clear of its mark.
fn marked_text(mark: Str, text: Str, style: Style, extent: Extent) {
  ui.row(() => {
    ui.label(mark, style: style, width: :fixed(mark.char_count()))
    ui.text(extent.of(text), style: style, width: :fill)
  })
}

// The latest choice, its reply and what it changed, and then the scene's own text.
pub fn prose(app: App) {
  if app.timeline.now.made.last() is some(id) {
    ui.text("› {app.line(id).text}", style: muted)
    long_text.paragraphs(app.line(id).reply)
  }

  changes = app.timeline.now.value.latest_changes()
    .filter(change => app.story().variables.all[change.variable].kind.is_declared)
    .map(change => wording.change(app.story(), change))
  if not changes.is_empty() { ui.text(changes.join(", "), style: changed) }

  long_text.paragraphs(app.scene().prose)
}
