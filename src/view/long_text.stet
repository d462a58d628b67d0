// Draws text that may be megabytes long.
//
// Laying text out takes time in proportion to its size, however little of it is in view. The panels
// are laid out at every key, even behind a page, and the page of ways has only a second to be
// drawn. So for any text from the story, a panel or a page needs one of these:
//
// - `ends`, if only its first or last rows can be seen, as in a title, a message or a list's item.
// - `unless_covered`, if it scrolls in a panel. It's laid out whole, but not behind a page.
// - `scrolling`, if it scrolls on the page of ways. Only what's in view is laid out.
//
// Plain `ui.text` will do only where the page of ways can't be open, as on the reading page.
import extra/term_ui as ui
import extra/tui { Style }

// This is more than a panel can show at once.
pub const piece_size = 65_536

// A word of this many bytes may be split between two pieces. A row of 80 columns splits it anyway.
const long_word_size = 100

// Leaves out the middle of a long text.
pub fn ends(text: Str) -> Text {
  if text.size <= 2 * piece_size { return text }
  text.first_bytes(piece_size) + " … " + text.last_bytes(piece_size)
}

// For something that's drawn both in a list, which needs only its `ends`, and on the reading page.
pub type Extent = whole | ends

pub fn Extent.of(self, text: Str) -> Text {
  if self is :whole { text } else { ends(text) }
}

// What's covered is replaced by a space that's taller than any text, so that its panel stays
// scrolled as it was.
pub fn unless_covered(is_covered: Bool, draw: fn()) {
  if is_covered {
    ui.column(height: :fixed(i32.max_value()), () => {})
  } else {
    draw()
  }
}

// Draws these as one text, since a widget for each would take seconds, and gigabytes, in a long
// scene or reply. The final newline keeps the row of a last paragraph that's empty.
pub fn paragraphs(texts: [Text]) {
  if not texts.is_empty() { ui.text(texts.join("\n") + "\n") }
}

// Text that scrolls if it needs more than these rows. It's laid out in pieces, each of which begins
// a new row.
pub fn scrolling(name: Str, text: Str, rows: Size, style: Style) {
  ui.scroll_list(name, piece_count(text), takes_focus: false, height: :at_most(rows), index => {
    ui.text(piece(text, index), style: style)
  })
}

// Whether the text can be shown without `scrolling`.
pub fn fits(text: Str, columns: Size, rows: Size) -> Bool {
  piece_count(text) == 1 and tui.wrap([tui.Run { text }], columns).size <= rows
}

pub fn piece_count(text: Str) -> Size { text.size.ceil_div(piece_size) }

// The pieces from 0 up to `piece_count` make up the text.
fn piece(text: Str, index: Size) -> Str {
  text[piece_start(text, index)..piece_start(text, index + 1)]
}

// A piece begins with a whole word, unless that's a long one.
fn piece_start(text: Str, index: Size) -> Size {
  before = text.first_bytes(index * piece_size)
  if before.size == text.size { return text.size }
  part_of_word = before.last_bytes(long_word_size).cut_last(' ').1 else ""
  before.size - part_of_word.size
}
