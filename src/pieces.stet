// Laying text out takes time in proportion to its size, however little of it is in view. These keep
// that time short, by picking out the parts of a long text that can be seen.

// This is more than a panel can show at once.
pub const piece_size = 65_536

// For a place that shows only the first rows of a text, or only the last.
pub fn ends(text: Str) -> Text {
  if text.size <= 2 * piece_size { return text }
  text.first_bytes(piece_size) + " … " + text.last_bytes(piece_size)
}

pub fn count(text: Str) -> Size { text.size.ceil_div(piece_size) }

// The pieces from 0 up to `count` make up the text.
pub fn piece(text: Str, index: Size) -> Str { text[start(text, index)..start(text, index + 1)] }

// A piece begins with a whole word, unless that word is longer than a row.
fn start(text: Str, index: Size) -> Size {
  before = text.first_bytes(index * piece_size)
  if before.size == text.size { return text.size }
  part_of_word = before.last_bytes(100).cut_last(' ').1 else ""
  before.size - part_of_word.size
}

test "the pieces make up the text, and none is empty or ends inside a short word" {
  word = each("a ", "word ", "語語 ", "é", "x")
  text = word.repeat(each(1, piece_size / word.size, piece_size / word.size + 1, 3 * piece_size))
  all = List.filled_by(count(text), index => copy piece(text, index))
  expect all.join("") == text and all.all(it => it.ends_with(word))
}

test "only the middle of a long text is left out" {
  whole = "a".repeat(piece_size) + "z".repeat(piece_size)
  expect ends(whole) == whole
  expect ends(whole.replace("az", "amiddlez")) == whole.replace("az", "a … z")
}
