// The page that `r` opens, which has in full what the panels may have no room for.
//
// A list moves by whole items, so it can't show the end of one that's taller than its panel. This
// page moves by rows.
import extra/term_ui as ui
import ../app { App }
import ./rows { choice_row, clue_row, prose }
import ./styles { heading, muted }

// Only the parts that are in view are laid out, so each clue is one of its own.
type Part = line | clue(Size) | choice | scene

const above_clues: List<Part> = [:line]
const below_clues: List<Part> = [:choice, :scene]

pub fn show(edit app: App) {
  ui.dialog("reading", "In full", width: :fill, height: :fill, () => {
    ui.label("↑↓ scroll  esc back  q quit", style: muted)
    clue_count = app.selection.clues.value.size
    ui.scroll_list("page", above_clues.size + clue_count + below_clues.size, index => {
      show_part(app, part_at(index, clue_count))
    })

    if ui.is_pressed(:escape) or ui.is_pressed(:char('r')) { app.close_page() }
    if ui.is_pressed(:char('q')) { ui.quit() }
  })
}

fn part_at(index: Size, clue_count: Size) -> Part {
  if index < above_clues.size { return above_clues[index] }
  at = index - above_clues.size
  if at < clue_count { :clue(at) } else { below_clues[at - clue_count] }
}

fn show_part(app: App, part: Part) {
  match part {
    :line => {
      ui.label("Selected line", style: heading)
      ui.text(if app.selected_line() is some(id) { app.line(id).text } else { "(none)" })
    }
    :clue(at) => clue_row(app.selection.clues.value[at], :whole)
    :choice => {
      ui.label("Selected choice", style: heading)
      choice_row(app, app.selection.choice_row, :whole)
    }
    :scene => {
      ui.text("Scene: {app.scene().title}", style: heading)
      prose(app)
    }
  }
}
