// The four panels, and the keys that work only in one of them.
import extra/term_ui as ui
import ../app { App }
import ../ledger { Change }
import ../story { LineId }
import ../wording
import ./long_text
import ./rows { choice_row, clue_row, prose }
import ./styles { changed, failing, muted, plain }

pub fn show(edit app: App) {
  ui.row(height: :fill, () => {
    ui.column(width: :percent(35), () => {
      choices_panel(edit app)
      variables_panel(app)
    })

    ui.column(width: :fill, () => {
      scene_panel(edit app)
      why_panel(edit app)
    })
  })

  ui.autofocus("lines")
}

fn choices_panel(edit app: App) {
  title = if app.change_count() == 0 { "Choices" } else { "Choices (altered)" }
  ui.panel(title, height: :fill, () => {
    count = app.timeline.choices.value.size
    selected = app.selection.choice_row
    app.select_choice(ui.list("choices", count + 1, selected, row => choice_row(app, row, :ends)))
  })
}

fn variables_panel(app: App) {
  latest = app.timeline.now.value.latest_changes()
  ui.panel("Variables", height: :fill, () => {
    ui.scroll_list("variables", app.watched.value.size, row => {
      long_text.unless_covered(app.has_page_open(), () => variable_row(app, row, latest))
    })
  })
}

// A variable stands out if it's among the latest changes.
fn variable_row(app: App, row: Size, latest: [Change]) {
  variable = app.watched.value[row]
  style = if latest.any(change => change.variable == variable) { changed } else { plain }
  value = wording.value(app.story(), variable, app.timeline.now.ledger.values[variable])
  ui.row(gap: 1, () => {
    ui.text(app.story().variables.all[variable].name, style: style, width: :fill)
    ui.label(value, style: style, width: :fixed(value.size))
  })
}

fn scene_panel(edit app: App) {
  title = long_text.ends(app.scene().title)
  ui.panel(title, height: :fill, () => {
    // Each step's text starts at its top. A new control for each would do that, but lose the focus.
    // A step is known by its names, since a reload can change the ids.
    latest = app.timeline.now.made.last_items(1).map(id => app.line(id).name)
    if ui.has_changed("step", "{app.timeline.position()} {latest} {app.scene().name}") {
      ui.scroll_by("prose", i32.min_value())
    }

    ui.scroll("prose", () => long_text.unless_covered(app.has_page_open(), () => prose(app)))
    ui.separator()

    lines = app.scene().lines
    height = ui.Length.at_most(6)
    app.select(ui.list("lines", lines.size, app.selection.row, height: height, row => {
      line_row(app, lines[row])
    }))

    if lines.is_empty() {
      ui.label("The story ends here.", style: muted)
    } else if not lines.any(id => app.is_offered(id)) {
      ui.label("Dead end: every line is locked.", style: failing)
    }

    if app.selected_line() is some(id) { line_keys(edit app, id) }
  })
}

fn line_keys(edit app: App, id: LineId) {
  if not app.is_offered(id) {
    if ui.is_pressed(:enter, help: "trace") {
      app.select_likeliest_clue()
      ui.focus("clues")
    }
  } else if ui.is_pressed(:enter, help: "choose") {
    app.choose(id)
  } else if ui.is_pressed(:char('i'), help: "insert") {
    app.insert(id)
  }
}

fn line_row(app: App, id: LineId) {
  is_offered = app.is_offered(id)
  style = if is_offered { plain } else { failing }
  ui.row(gap: 1, () => {
    ui.label(if id == app.timeline.next_choice() { "▸" } else { " " }, width: :fixed(1))
    ui.text(long_text.ends(app.line(id).text), style: style, width: :fill)
    if not is_offered { ui.label("locked", style: style, width: :fixed(6)) }
  })
}

fn why_panel(edit app: App) {
  is_locked = app.is_line_locked()
  title = if is_locked { "Why that line is locked" } else { "Conditions" }
  ui.panel(title, height: :fill, () => {
    clues = app.selection.clues
    if not is_locked {
      // The list of clues is gone, and the focus would go back to whichever panel had it before.
      if ui.has_focus("clues") { ui.focus("lines") }

      if app.selected_line() is not none { ui.text("That line is offered.") }
      for clue in clues.value { ui.text(clue.text, style: muted) }
      return
    }

    app.select_clue(ui.list("clues", clues.value.size, app.selection.clue_row, row => {
      clue_row(clues.value[row], :ends)
    }))

    if app.clue_position() is some(position) and ui.is_pressed(:enter, help: "rewind to it") {
      app.go_to(position)
      ui.focus("lines")
    }

    if ui.is_pressed(:escape) { ui.focus("lines") }
  })
}
