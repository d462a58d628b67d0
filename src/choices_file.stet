// Reads a tester's list of choices, which names one line on each row.
import ./source
import ./story { LineId, Story }

// A name includes its scene, so a choice can't be mistaken for a like-named line in another.
pub fn parse(file: [u8], story: Story) -> List<LineId> {
  ids = story.line_ids()
  var choices = List<LineId>()
  for row in source.rows(file) {
    row.check_encoding()
    if not row.text.has('.') {
      fail row.mistake("expected SCENE.LINE, but found `{row.text}`")
    }

    choices.push(ids.get(row.text) else fail row.mistake("the story has no line `{row.text}`"))
  }

  choices
}
