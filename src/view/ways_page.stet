// The page that `w` opens, which lists the ways to open the selected line.
import extra/term_ui as ui
import ../app { App }
import ../search { Deadline, Finding, Findings }
import ../wording
import ./long_text
import ./styles { changed, heading, muted, plain }

// The page has to be ready in five seconds, and this leaves time to draw it.
const time_to_search = 4s

// How much of the page a long line's text gets. At 80 by 24, the ways get more.
const text_rows = 6

// How far Page Up and Page Down scroll. Any further, and they'd skip some of that text.
const scroll_step = text_rows

type ClockDeadline { at: MonotonicTime }

ClockDeadline is Deadline {
  fn has_passed(self) -> Bool { Clock.monotonic() >= @at }
}

// The search's time is counted from `began`, so that it includes drawing the panels.
pub fn opening_key(edit app: App, began: MonotonicTime) {
  if app.is_line_locked() and ui.is_pressed(:char('w'), help: "what would open it") {
    with Deadline = ClockDeadline { at: began + time_to_search } { app.open_ways_page() }
  }
}

pub fn show(edit app: App, findings: Findings) {
  ui.dialog("opening", "What would open it", width: :fill, height: :fill, () => {
    ways = findings.ways
    keys = if ways.is_empty() { "" } else { "↑↓ select  enter take it  " }
    ui.label("{keys}pgup pgdn scroll  esc or w back  q quit", style: muted)
    if app.selected_line() is some(id) {
      long_text.scrolling("text", app.line(id).text, text_rows, heading)
    }

    ui.separator()
    if not ways.is_empty() { ways_list(edit app, ways) }
    if wording.search_outcome(findings) is some(text) { ui.text(text, style: changed) }

    scroll_keys(app.selection.way_row)
    if ui.is_pressed(:enter) and not ways.is_empty() {
      app.take_way()
      ui.focus("lines")
    }

    if ui.is_pressed(:escape) or ui.is_pressed(:char('w')) { app.close_page() }
    if ui.is_pressed(:char('q')) { ui.quit() }
  })
}

// A list moves by whole items, so a way that's taller than the list scrolls inside its item. The
// others don't, since they'd take the wheel from the list.
fn ways_list(edit app: App, ways: [Finding]) {
  ui.with_size((columns, rows) => {
    width = max(columns - 2, 1)  // The list and the item each have a scrollbar.
    app.select_way(ui.list("ways", ways.size, app.selection.way_row, row => {
      text = wording.way(app.timeline, ways[row])
      if long_text.fits(text, width, rows) {
        ui.text(text)
      } else {
        long_text.scrolling("way {row}", text, rows, plain)
      }
    }))
  })
}

// Page Up and Page Down scroll the line's text and the selected way, and the list never gets them.
fn scroll_keys(way_row: Size) {
  ui.intercept_keys(event => {
    rows = match event {
      :key(:page_up, _) => -scroll_step
      :key(:page_down, _) => scroll_step
      else => return false
    }

    ui.scroll_by("text", rows)
    ui.scroll_by("way {way_row}", rows)
    true
  })
}
