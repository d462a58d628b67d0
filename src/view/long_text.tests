import ../story_file
import /test/key_codes { down }

test "the pieces make up the text, and none is empty or ends inside a short word" {
  word = each("a ", "word ", "語語 ", "é", "x")
  text = word.repeat(each(1, piece_size / word.size, piece_size / word.size + 1, 3 * piece_size))
  all = List.filled_by(piece_count(text), index => copy piece(text, index))
  expect all.join("") == text and all.all(it => it.ends_with(word))
}

test "only the middle of a long text is left out" {
  whole = "a".repeat(piece_size) + "z".repeat(piece_size)
  expect ends(whole) == whole
  expect ends(whole.replace("az", "amiddlez")) == whole.replace("az", "a … z")
}

type Paragraphs = List<(Text, u8)> where it.size <= 8

test "a scene's paragraphs are drawn as each would be by itself" (parts: Paragraphs, scrolls: u8) {
  rows = parts.map(((part, count)) => "\n>" + " {part}".repeat(count % 9).replace("\n", "\n>"))
  story = story_file.parse("scene a: A" + rows.join("").replace("\r", "\r>"))
  texts = story.scenes[0].prose
  frames = [true, false].map(is_joined => {
    var session = ui.Session.new((30, 6))
    session.send_keys(down.repeat(scrolls % 20))
    session
      .render((edit provider) => with ui.View = edit provider {
        ui.scroll("prose", () => {
          ui.text("Above.")
          if is_joined {
            paragraphs(texts)
          } else {
            for text in texts { ui.text(text) }
          }
        })
      })
      .text()
  })

  expect frames[0] == frames[1]
}
