// The search leaves a second to draw the page of ways. This checks that a second is enough,
// wherever a story has nearly 10 MB of text. Its searches take no time.
import ./playing { play }

const bulk_size = 9_900_000

// The one choice is `a.said`, and `a.locked` is selected after it. Each word in capitals is a place
// for text.
const outline = """
  score n
  scene a: A TITLE
    set n = 0
    > Mist. PROSE
    line locked: Well? LOCKED
      if n > 0 CONDITION
    line said: Wait. SAID
      > Yes. REPLY
    line opensNAME: Open. OTHER
      set n = 1
  """

// Each place, and what's repeated to fill it. Tabs and empty paragraphs are slow to lay out.
const fillings: List<(Text, Text)> = [
  ("TITLE", "a\t"),
  ("PROSE", "a\t"),
  ("PROSE", "\n>"),
  ("LOCKED", "a\t"),
  ("LOCKED", "語"),
  ("CONDITION", "and n<1 "),
  ("SAID", "a\t"),
  ("REPLY", "a\t"),
  ("REPLY", "\n> a"),
  ("REPLY", "\nset n-=1"),
  ("NAME", "a"),
  ("OTHER", "a\t"),
]

fn main() {
  for (place, filling) in fillings {
    Log.line("filling {place} with {filling}")
    var story = outline.replace(place, filling.repeat(bulk_size / filling.size))
    for (other, _) in fillings { story = story.replace(other, "") }
    play(story, "a.said\n", [
      :press("", "Choices"),
      :press("e", "✓ 1 a.said"),
      :press_within(1s, "w", "What would open it"),
    ])
  }
}
