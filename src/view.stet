// What the screen shows, and what each key does.
import extra/term_ui as ui
import extra/tui { Style }
import ./app { App }
import ./explanation { Clue, ClueKind }
import ./view/long_text { Extent }
import ./ledger { Change }
import ./search { Finding, Findings }
import ./story { LineId }
import ./wording

const plain = Style {}
const muted = Style { dim: true }
const heading = Style { bold: true }
const changed = Style { color: :yellow }
const failing = Style { color: :red }

// The page of ways has to be ready in five seconds, and this leaves time to draw it.
const time_to_search = 4s

// How much of that page a long line's text gets. At 80 by 24, the ways get more.
const text_rows = 6

// How far Page Up and Page Down scroll there. Any further, and they'd skip some of that text.
const scroll_step = text_rows

// How many rows a message below the panels gets. It may quote a name, and however long that is, the
// panels need their room.
const message_rows = 6

// Keys that are typed while the program is busy arrive together, and Esc and the key after it would
// be read as Alt with that key.
pub const key_options = ui.Options { uses_alt: false }

// This runs again after every key, so the state changes only inside a handler. `reload` reads the
// story's file again, and leaves a notice in the app.
pub fn show(edit app: App, reload: fn(edit App)) {
  began = Clock.monotonic()
  ui.row(height: :fill, () => {
    ui.column(width: :percent(35), () => {
      choices_panel(edit app)
      variables_panel(app)
    })

    ui.column(width: :fill, () => {
      scene_panel(edit app)
      why_panel(edit app)
    })
  })

  ui.autofocus("lines")
  if app.notice is not none { clear_notice_at_any_key(edit app) }

  if ui.is_pressed(:left) { app.step_back() }
  if ui.is_pressed(:right) { app.step_forward() }
  if ui.is_pressed(:char('s')) { app.go_to(0) }
  if ui.is_pressed(:char('e')) { app.go_to(app.timeline.playable) }
  if app.is_next_choice_selected() and ui.is_pressed(:char('x'), help: "remove") {
    app.remove_next()
  }

  if app.change_count() > 0 and ui.is_pressed(:char('u'), help: "undo") { app.undo() }
  if app.is_line_locked() and ui.is_pressed(:char('w'), help: "what would open it") {
    app.show_ways(() => Clock.monotonic() >= began + time_to_search)
  }

  if ui.is_pressed(:char('l'), help: "reload") {
    reload(edit app)
    if app.notice is some(:reloaded) { ui.focus("lines") }
  }

  if ui.is_pressed(:char('h')) { app.toggle_full_history() }
  if ui.is_pressed(:char('r')) { app.toggle_reading() }
  if ui.is_pressed(:char('q')) { ui.quit() }

  bottom_rows(app)
  if app.is_reading { reading_page(edit app) }
  if copy app.selection.findings is some(findings) { ways_page(edit app, findings.value) }
}

fn choices_panel(edit app: App) {
  title = if app.change_count() == 0 { "Choices" } else { "Choices (altered)" }
  ui.panel(title, height: :fill, () => {
    count = app.timeline.choices.value.size
    selected = app.selection.choice_row
    app.select_choice(ui.list("choices", count + 1, selected, row => choice_row(app, row, :ends)))
  })
}

fn choice_row(app: App, row: Size, extent: Extent) {
  id = app.timeline.choices.value.get(row) else return ui.label("  (end)", style: muted)
  (mark, style) = if row < app.timeline.position() {
    ("✓", plain)
  } else if row < app.timeline.playable {
    (" ", plain)
  } else if row == app.timeline.playable {
    ("✗", failing)
  } else {
    ("·", muted)
  }

  marked_text("{mark} {row + 1} ", app.timeline.name(id), style, extent)
}

// Text that doesn't fit continues on the next row, clear of its mark.
fn marked_text(mark: Str, text: Str, style: Style, extent: Extent) {
  ui.row(() => {
    ui.label(mark, style: style, width: :fixed(mark.char_count()))
    ui.text(extent.of(text), style: style, width: :fill)
  })
}

fn variables_panel(app: App) {
  latest = app.timeline.now.value.latest_changes()
  ui.panel("Variables", height: :fill, () => {
    ui.scroll_list("variables", app.watched.value.size, row => {
      long_text.unless_covered(app.has_page_open(), () => variable_row(app, row, latest))
    })
  })
}

// A variable stands out if it's among the latest changes.
fn variable_row(app: App, row: Size, latest: [Change]) {
  variable = app.watched.value[row]
  style = if latest.any(change => change.variable == variable) { changed } else { plain }
  value = wording.value(app.story(), variable, app.timeline.now.ledger.values[variable])
  ui.row(gap: 1, () => {
    ui.text(app.story().variables.all[variable].name, style: style, width: :fill)
    ui.label(value, style: style, width: :fixed(value.size))
  })
}

fn scene_panel(edit app: App) {
  title = long_text.ends(app.scene().title)
  ui.panel(title, height: :fill, () => {
    // Each step's text starts at its top. A new control for each would do that, but lose the focus.
    // A step is known by its names, since a reload can change the ids.
    latest = app.timeline.now.made.last_items(1).map(id => app.line(id).name)
    if ui.has_changed("step", "{app.timeline.position()} {latest} {app.scene().name}") {
      ui.scroll_by("prose", i32.min_value())
    }

    ui.scroll("prose", () => long_text.unless_covered(app.has_page_open(), () => prose(app)))
    ui.separator()

    lines = app.scene().lines
    height = ui.Length.at_most(6)
    app.select(ui.list("lines", lines.size, app.selection.row, height: height, row => {
      line_row(app, lines[row])
    }))

    if lines.is_empty() {
      ui.label("The story ends here.", style: muted)
    } else if not lines.any(id => app.is_offered(id)) {
      ui.label("Dead end: every line is locked.", style: failing)
    }

    if app.selected_line() is some(id) { line_keys(edit app, id) }
  })
}

fn line_keys(edit app: App, id: LineId) {
  if not app.is_offered(id) {
    if ui.is_pressed(:enter, help: "trace") {
      app.select_likeliest_clue()
      ui.focus("clues")
    }
  } else if ui.is_pressed(:enter, help: "choose") {
    app.choose(id)
  } else if ui.is_pressed(:char('i'), help: "insert") {
    app.insert(id)
  }
}

// The latest choice, its reply and what it changed, and then the scene's own text.
fn prose(app: App) {
  if app.timeline.now.made.last() is some(id) {
    ui.text("› {app.line(id).text}", style: muted)
    long_text.paragraphs(app.line(id).reply)
  }

  changes = app.timeline.now.value.latest_changes()
    .filter(change => app.story().variables.all[change.variable].kind.is_declared)
    .map(change => wording.change(app.story(), change))
  if not changes.is_empty() { ui.text(changes.join(", "), style: changed) }

  long_text.paragraphs(app.scene().prose)
}

fn line_row(app: App, id: LineId) {
  is_offered = app.is_offered(id)
  style = if is_offered { plain } else { failing }
  ui.row(gap: 1, () => {
    ui.label(if id == app.timeline.next_choice() { "▸" } else { " " }, width: :fixed(1))
    ui.text(long_text.ends(app.line(id).text), style: style, width: :fill)
    if not is_offered { ui.label("locked", style: style, width: :fixed(6)) }
  })
}

table clue_look(kind: ClueKind) -> (Str, Style) {
  :rule    => ("", muted)
  :failure => ("✗ ", failing)
  :change  => ("  · ", plain)
  :closing => ("  ! ", changed)
  :remark  => ("    ", muted)
}

fn clue_row(clue: Clue, extent: Extent) {
  (mark, style) = clue_look(clue.kind)
  marked_text(mark, clue.text, style, extent)
}

fn why_panel(edit app: App) {
  is_locked = app.is_line_locked()
  title = if is_locked { "Why that line is locked" } else { "Conditions" }
  ui.panel(title, height: :fill, () => {
    clues = app.selection.clues
    if not is_locked {
      // The list of clues is gone, and the focus would go back to whichever panel had it before.
      if ui.has_focus("clues") { ui.focus("lines") }

      if app.selected_line() is not none { ui.text("That line is offered.") }
      for clue in clues.value { ui.text(clue.text, style: muted) }
      return
    }

    app.select_clue(ui.list("clues", clues.value.size, app.selection.clue_row, row => {
      clue_row(clues.value[row], :ends)
    }))

    if app.clue_position() is some(position) and ui.is_pressed(:enter, help: "rewind to it") {
      app.go_to(position)
      ui.focus("lines")
    }

    if ui.is_pressed(:escape) { ui.focus("lines") }
  })
}

// A list moves by whole items, so it can't show the end of one that's taller than its panel. This
// page moves by rows.
fn reading_page(edit app: App) {
  ui.dialog("reading", "In full", width: :fill, height: :fill, () => {
    ui.label("↑↓ scroll  esc back  q quit", style: muted)
    clues = app.selection.clues
    ui.scroll_list("page", clues.value.size + 3, row => {
      if row == 0 {
        ui.label("Selected line", style: heading)
        ui.text(if app.selected_line() is some(id) { app.line(id).text } else { "(none)" })
      } else if row <= clues.value.size {
        clue_row(clues.value[row - 1], :whole)
      } else if row == clues.value.size + 1 {
        ui.label("Selected choice", style: heading)
        choice_row(app, app.selection.choice_row, :whole)
      } else {
        ui.text("Scene: {app.scene().title}", style: heading)
        prose(app)
      }
    })

    if ui.is_pressed(:escape) or ui.is_pressed(:char('r')) { app.toggle_reading() }
    if ui.is_pressed(:char('q')) { ui.quit() }
  })
}

fn ways_page(edit app: App, findings: Findings) {
  ui.dialog("opening", "What would open it", width: :fill, height: :fill, () => {
    ways = findings.ways
    keys = if ways.is_empty() { "" } else { "↑↓ select  enter take it  " }
    ui.label("{keys}pgup pgdn scroll  esc or w back  q quit", style: muted)
    if app.selected_line() is some(id) {
      long_text.scrolling("text", app.line(id).text, text_rows, heading)
    }

    ui.separator()
    if not ways.is_empty() { ways_list(edit app, ways) }
    if wording.search_outcome(findings) is some(text) { ui.text(text, style: changed) }

    scroll_keys(app.selection.way_row)
    if ui.is_pressed(:enter) and not ways.is_empty() {
      app.take_way()
      ui.focus("lines")
    }

    if ui.is_pressed(:escape) or ui.is_pressed(:char('w')) { app.hide_ways() }
    if ui.is_pressed(:char('q')) { ui.quit() }
  })
}

// A list moves by whole items, so a way that's taller than the list scrolls inside its item. The
// others don't, since they'd take the wheel from the list.
fn ways_list(edit app: App, ways: [Finding]) {
  ui.with_size((columns, rows) => {
    width = max(columns - 2, 1)  // The list and the item each have a scrollbar.
    app.select_way(ui.list("ways", ways.size, app.selection.way_row, row => {
      text = wording.way(app.timeline, ways[row])
      if long_text.fits(text, width, rows) {
        ui.text(text)
      } else {
        long_text.scrolling("way {row}", text, rows, plain)
      }
    }))
  })
}

// Page Up and Page Down scroll the line's text and the selected way, and the list never gets them.
fn scroll_keys(way_row: Size) {
  ui.intercept_keys(event => {
    rows = match event {
      :key(:page_up, _) => -scroll_step
      :key(:page_down, _) => scroll_step
      else => return false
    }

    ui.scroll_by("text", rows)
    ui.scroll_by("way {way_row}", rows)
    true
  })
}

// The key then goes on to do what it always does.
fn clear_notice_at_any_key(edit app: App) {
  ui.intercept_keys(event => {
    if event is :key(_, _) { app.clear_notice() }
    false
  })
}

fn bottom_rows(app: App) {
  ui.column(() => {
    if app.notice is some(:reloaded) { message("Story reloaded.", changed) }
    status_row(app)

    // One row has the keys that depend on the selection, and the other has those that always work.
    // That one is full at 80 columns, so `l` is in the first.
    ui.column(height: :fixed(1), () => ui.key_help())
    ui.label(
      "←→ step  ↑↓ select  tab panel  s start  e end  h history  r read  q quit",
      style: muted,
    )
  })

  // There's no room below those rows, so this goes above them, over the panels. If the panels gave
  // up rows for it, a list would scroll to keep its selection in view, and stay there afterwards.
  if app.notice is some(:not_reloaded(reason)) {
    ui.overlay(:below, width: :fill, () => message("Not reloaded: {reason}", failing))
  }
}

fn status_row(app: App) {
  is_blocked = app.timeline.playable < app.timeline.choices.value.size
  message(wording.replay_outcome(app.timeline), if is_blocked { failing } else { muted })
}

fn message(text: Str, style: Style) {
  ui.column(height: :at_most(message_rows), () => ui.text(long_text.ends(text), style: style))
}
