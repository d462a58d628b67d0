// Chooses which of a story's mistakes to report, by the rule in README.md.
import unicode
import ./source { Mistake, Row }

// A row that has a mistake, and the names that it uses but the story doesn't declare.
pub data Fault { row: Row, mistake: Mistake, undeclared: List<Text> = [] }

pub spec fn is_passed_over(fault: Fault, faults: [Fault]) -> Bool {
  any below in faults {
    below.row.number > fault.row.number
      and not declares_nothing(below.row)
      and not intended_name(below.row).is_empty()
      and fault.undeclared.has(intended_name(below.row))
  }
}

pub spec fn declares_nothing(row: Row) -> Bool {
  unicode.words(row.text).first() is some("go" | "if" | "set")
}

pub spec fn has_one_per_row(faults: [Fault]) -> Bool {
  every at, fault in faults {
    every earlier in faults[..at] { earlier.row.number != fault.row.number }
  }
}

// Returns the mistake on the lowest-numbered row that isn't passed over.
pub fn first_mistake(take faults: List<Fault>) -> Mistake? {
  // Passing over rows never hides every mistake, since the last faulty row can't be passed over.
  claim (result is none) == (old faults).is_empty()

  // The reader stops at a row's first mistake, so it gives at most one fault for each.
  claim if result is some(mistake) and has_one_per_row(old faults) {
    any reported in old faults {
      reported.mistake == mistake
        and not is_passed_over(reported, old faults)
        and every above in old faults {
          if above.row.number < reported.row.number { is_passed_over(above, old faults) }
        }
    }
  }

  faults.sort_by_int(fault => fault.row.number)
  var first: Mistake? = none, named_below = Set<Text>()
  for at, fault in reverse faults {
    invariant (first is none) == (at == faults.size)
    invariant every name: Text {
      named_below.has(name)
        == (not name.is_empty()
          and any below in at..faults.size { intended_name(faults[below].row) == name })
    }

    invariant if first is some(mistake) and has_one_per_row(faults) {
      any reported in at..faults.size {
        faults[reported].mistake == mistake
          and not is_passed_over(faults[reported], faults)
          and every above in at..reported { is_passed_over(faults[above], faults) }
      }
    }

    if not fault.undeclared.any(name => named_below.has(name)) { first = fault.mistake }
    name = intended_name(fault.row)
    if not name.is_empty() { named_below.add(name) }
  }

  first
}

// The name that a faulty row may have been meant to declare: its second word, up to any `:` or `=`.
// It's empty for a row that only uses names.
pub fn intended_name(row: Row) -> Text {
  words = unicode.words(row.text)
  if words.first() is some("go" | "if" | "set") { return "" }
  (words.get(1) else "").cut(':').0.cut('=').0
}
