// Proves that the ledger's steps begin with the values between choices. There's no code here.
import ./blame { Requirement, is_met, step_start, was_met }
import ./ledger {
  Change, ExactChange, ExactOrigin, Ledger, after_effects, changes_by, values_after,
}
import ./playthrough { after_choices, changes_after, initial_values }
import ./story { Effect, LineId, Story }

// Whether a new playthrough of these choices meets the requirement as this step begins. Step 0 is
// the opening scene's, and step 1 is the first choice. It doesn't use the ledger.
pub spec fn is_met_before_step(
  requirement: Requirement,
  story: Story,
  choices: [LineId],
  step: Int,
) -> Bool {
  if step == 0 { return is_met(requirement, initial_values(story)) }
  1 <= step <= choices.size + 1
    and is_met(requirement, after_choices(story, choices[..step - 1]).values)
}

// The step that made this change began where the ledger says that it did.
pub proof fn step_of_change(
  story: Story,
  made: [LineId],
  ledger: Ledger,
  requirement: Requirement,
  at: Int,
) {
  require ledger.initial == initial_values(story), ledger.record() == changes_after(story, made)
  require 0 <= at < ledger.changes.size

  spec step = ledger.changes[at].origin.step
  claim was_met(requirement, ledger, step_start(ledger.changes, at))
    == is_met_before_step(requirement, story, made, step)

  steps_are_counted(story, made)
  step_begins_there(story, made, ledger, requirement, step)
  step_begins_there(story, made, ledger, requirement, step + 1)
}

pub spec fn changes_before(story: Story, choices: [LineId], step: Int) -> [ExactChange] {
  if 1 <= step <= choices.size + 1 { changes_after(story, choices[..step - 1]) } else { [] }
}

// The ledger has the changes of earlier steps, which leave the values that this one begins with,
// and then those of this step and later ones.
pub proof fn step_begins_there(
  story: Story,
  made: [LineId],
  ledger: Ledger,
  requirement: Requirement,
  step: Int,
) {
  require ledger.initial == initial_values(story), ledger.record() == changes_after(story, made)
  require 0 <= step <= made.size + 1

  spec first = changes_before(story, made, step).size
  claim first <= ledger.changes.size
  claim every at, change in ledger.changes { (change.origin.step < step) == (at < first) }
  claim was_met(requirement, ledger, first) == is_met_before_step(requirement, story, made, step)

  if step > 0 {
    later_steps_come_later(story, made, step - 1)
    steps_are_counted(story, made[..step - 1])
    record_gives_the_values(story, made[..step - 1])
    prove ledger.changes[..first].map(change => change.exact())
      == changes_after(story, made[..step - 1])
    exact_changes_agree(ledger.initial, ledger.changes[..first])
  }
}

// A ledger that has the record of these choices has the values that they leave.
pub proof fn true_record_has_true_values(story: Story, made: [LineId], ledger: Ledger) {
  require ledger.initial == initial_values(story), ledger.record() == changes_after(story, made)

  claim ledger.values == after_choices(story, made).values

  record_gives_the_values(story, made)
  exact_changes_agree(ledger.initial, ledger.changes)
}

// The rest are steps of those proofs.

proof fn steps_are_counted(story: Story, choices: [LineId]) {
  claim every change in changes_after(story, choices) { change.origin.step <= choices.size }

  if not choices.is_empty() { steps_are_counted(story, choices[..choices.size - 1]) }
}

proof fn later_steps_come_later(story: Story, choices: [LineId], count: Int) {
  require 0 <= count <= choices.size

  spec all = changes_after(story, choices)
  spec earlier = changes_after(story, choices[..count])
  claim earlier.is_prefix_of(all)
  claim every at in earlier.size..all.size { all[at].origin.step > count }

  if count < choices.size {
    later_steps_come_later(story, choices[..choices.size - 1], count)
  }
}

// The values that a record leaves.
spec fn values_from(values: [Int], record: [ExactChange]) -> [Int] {
  last = record.last() else return values
  earlier = values_from(values, record[..record.size - 1])
  if last.variable < earlier.size {
    earlier.with_item_at(last.variable, last.after)
  } else {
    earlier
  }
}

proof fn record_gives_the_values(story: Story, choices: [LineId]) {
  claim values_from(initial_values(story), changes_after(story, choices))
    == after_choices(story, choices).values

  if not choices.is_empty() { record_gives_the_values(story, choices[..choices.size - 1]) }
}

proof fn exact_changes_agree(values: [Int], changes: [Change]) {
  claim values_after(values, changes) == values_from(values, changes.map(change => change.exact()))

  if not changes.is_empty() { exact_changes_agree(values, changes[..changes.size - 1]) }
}

proof fn record_of_effects(values: [Int], effects: [Effect], origin: ExactOrigin) {
  about values_from(values, changes_by(values, effects, origin))

  claim values_from(values, changes_by(values, effects, origin)) == after_effects(values, effects)

  if not effects.is_empty() {
    record_of_effects(values, effects[..effects.size - 1], origin)
  }
}

proof fn records_add_up(values: [Int], earlier: [ExactChange], later: [ExactChange]) {
  about values_from(values, earlier + later)

  claim values_from(values, earlier + later) == values_from(values_from(values, earlier), later)

  if not later.is_empty() { records_add_up(values, earlier, later[..later.size - 1]) }
}
