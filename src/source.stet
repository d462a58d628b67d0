// What the story's file and the tester's list have in common: rows, comments, names and mistakes.
import unicode

// A row of a file that isn't blank or a comment, without its indentation.
pub data Row { number: Int, text: Str }

// Something that's wrong in a file, in words for whoever wrote it.
pub data Mistake { row_number: Int, message: Text }

pub const name_letters = ascii_set_where(c => c is 'a'..='z' | 'A'..='Z' | '0'..='9' | '_')

const byte_order_mark = "\u{feff}"

pub fn rows(file: Str) -> List<Row> {
  // A CR by itself ends a row too, as it does in an editor.
  all_rows = file.trim_prefix(byte_order_mark).lines().flat_map(line => line.split('\r').list())
  var found = List<Row>()
  for index, written in all_rows {
    text = unicode.trim(written)
    if not text.is_empty() and not text.starts_with("#") {
      found.push(Row { number: index + 1, text })
    }
  }

  found
}

pub fn Row.mistake(self, message: Str) -> Mistake { Mistake { row_number: @number, message } }

pub fn is_name(text: Str) -> Bool {
  text.get(0) is some(first) and first.is_letter() and text.skip(0, name_letters) == text.size
}

test "blank rows and comments are left out, but still counted" {
  expect rows("\u{feff}# note\r\n\r\n  one # two\r\n") == [Row { number: 3, text: "one # two" }]
}

expect is_name("far_bank2")
expect not is_name(each("", "2nd", "_x", "far bank", "a.b"))
