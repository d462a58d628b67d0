// Chooses which of a story's mistakes to report, by the rule in README.md.
import unicode
import ./source { Mistake, Row }

// A row that has a mistake, and the names that it uses but the story doesn't declare.
pub data Fault { row: Row, mistake: Mistake, undeclared: List<Text> = [] }

// Returns the mistake on the lowest-numbered row that isn't passed over. The last faulty row can't
// be passed over, so this is none only if there are no faults.
pub fn first_mistake(take faults: List<Fault>) -> Mistake? {
  faults.sort_by_int(fault => fault.row.number)
  var first: Mistake? = none, named_below = Set<Text>()
  for fault in reverse faults {
    if not fault.undeclared.any(name => named_below.has(name)) { first = fault.mistake }
    name = intended_name(fault.row)
    if not name.is_empty() { named_below.add(name) }
  }

  first
}

// The name that a faulty row may have been meant to declare: its second word, up to any `:` or `=`.
pub fn intended_name(row: Row) -> Text {
  words = unicode.words(row.text)
  (words.get(1) else "").cut(':').0.cut('=').0
}
