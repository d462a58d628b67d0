// What the story's file and the tester's list have in common: rows, comments, names and mistakes.
import unicode

// A row of a file, without its indentation. If it isn't UTF-8, its text has U+FFFD for what's
// wrong, so that its other words can be read as those of any faulty row are.
pub data Row { number: Int, text: Text, is_utf8: Bool = true }

// Something that's wrong in a file, in words for whoever wrote it.
pub data Mistake { row_number: Int, message: Text }

pub const name_letters = ascii_set_where(c => c is 'a'..='z' | 'A'..='Z' | '0'..='9' | '_')

const byte_order_mark = "\u{feff}"

const not_utf8 = "it isn't UTF-8 text"

// Leaves out blank rows and comments, unless they aren't UTF-8.
pub fn rows(file: [u8]) -> List<Row> {
  // Some tools add a mark to a file that already has one.
  unmarked = without_mark(without_mark(file))

  // A CR by itself ends a row too, as it does in an editor.
  all_rows = unmarked.lines().flat_map(line => line.split('\r').list())
  var found = List<Row>()
  for index, written in all_rows {
    number = index + 1
    if written.utf8() is some(decoded) {
      text = unicode.trim(decoded)
      if not text.is_empty() and not text.starts_with("#") { found.push(Row { number, text }) }
    } else {
      found.push(Row { number, text: unicode.trim(written.utf8_lossy()), is_utf8: false })
    }
  }

  found
}

fn without_mark(file: [u8]) -> [u8] { file.strip_prefix(byte_order_mark) else file }

// If the row isn't UTF-8, that's its mistake, whatever else was found in it.
pub fn Row.mistake(self, message: Str) -> Mistake {
  Mistake { row_number: @number, message: if @is_utf8 { message } else { not_utf8 } }
}

pub fn Row.check_encoding(self) {
  if not @is_utf8 { fail @mistake(not_utf8) }
}

pub fn is_name(text: Str) -> Bool {
  text.get(0) is some(first) and first.is_letter() and text.skip(0, name_letters) == text.size
}

test "blank rows and comments are left out, but still counted" {
  expect rows("\u{feff}# note\r\n\r\n  one # two\r\n") == [Row { number: 3, text: "one # two" }]
}

expect rows("\u{feff}\u{feff}\u{fffd}") == [Row { number: 1, text: "\u{fffd}" }]

expect is_name("far_bank2")
expect not is_name(each("", "2nd", "_x", "far bank", "a.b"))
