// Proves that a true record of a playthrough's changes gives its values.
import ../ledger {
  Change, ExactChange, ExactOrigin, Ledger, after_effects, changes_by, values_after,
}
import ../playthrough { after_choices, changes_after, initial_values }
import ../story { Effect, LineId, Story }

// A ledger that has the record of these choices has the values that they leave.
pub proof fn true_record_has_true_values(story: Story, made: [LineId], ledger: Ledger) {
  require ledger.initial == initial_values(story), ledger.record() == changes_after(story, made)

  claim ledger.values == after_choices(story, made).values

  record_gives_the_values(story, made)
  exact_changes_agree(ledger.initial, ledger.changes)
}

// The values that a record leaves.
pub spec fn values_from(values: [Int], record: [ExactChange]) -> [Int] {
  last = record.last() else return values
  earlier = values_from(values, record[..record.size - 1])
  if last.variable < earlier.size {
    earlier.with_item_at(last.variable, last.after)
  } else {
    earlier
  }
}

pub proof fn record_gives_the_values(story: Story, choices: [LineId]) {
  claim values_from(initial_values(story), changes_after(story, choices))
    == after_choices(story, choices).values

  if not choices.is_empty() { record_gives_the_values(story, choices[..choices.size - 1]) }
}

pub proof fn exact_changes_agree(values: [Int], changes: [Change]) {
  claim values_after(values, changes) == values_from(values, changes.map(change => change.exact()))

  if not changes.is_empty() { exact_changes_agree(values, changes[..changes.size - 1]) }
}

// The rest are steps of those proofs.

proof fn record_of_effects(values: [Int], effects: [Effect], origin: ExactOrigin) {
  about values_from(values, changes_by(values, effects, origin))

  claim values_from(values, changes_by(values, effects, origin)) == after_effects(values, effects)

  if not effects.is_empty() {
    record_of_effects(values, effects[..effects.size - 1], origin)
  }
}

proof fn records_add_up(values: [Int], earlier: [ExactChange], later: [ExactChange]) {
  about values_from(values, earlier + later)

  claim values_from(values, earlier + later) == values_from(values_from(values, earlier), later)

  if not later.is_empty() { records_add_up(values, earlier, later[..later.size - 1]) }
}
