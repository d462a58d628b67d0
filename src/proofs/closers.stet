// Proves that the ledger's steps begin with the values between choices.
import ../blame { Requirement, is_met, step_start, was_met }
import ../ledger { ExactChange, Ledger }
import ../playthrough { after_choices, changes_after, initial_values }
import ../story { LineId, Story }
import ./records

// Whether a new playthrough of these choices meets the requirement as this step begins. Step 0 is
// the opening scene's, and step 1 is the first choice. It doesn't use the ledger.
pub spec fn is_met_before_step(
  requirement: Requirement,
  story: Story,
  choices: [LineId],
  step: Int,
) -> Bool {
  if step == 0 { return is_met(requirement, initial_values(story)) }
  1 <= step <= choices.size + 1
    and is_met(requirement, after_choices(story, choices[..step - 1]).values)
}

// The step that made this change began where the ledger says that it did.
pub proof fn step_of_change(
  story: Story,
  made: [LineId],
  ledger: Ledger,
  requirement: Requirement,
  at: Int,
) {
  require ledger.initial == initial_values(story), ledger.record() == changes_after(story, made)
  require 0 <= at < ledger.changes.size

  spec step = ledger.changes[at].origin.step
  claim was_met(requirement, ledger, step_start(ledger.changes, at))
    == is_met_before_step(requirement, story, made, step)

  steps_are_counted(story, made)
  step_begins_there(story, made, ledger, requirement, step)
  step_begins_there(story, made, ledger, requirement, step + 1)
}

pub spec fn changes_before(story: Story, choices: [LineId], step: Int) -> [ExactChange] {
  if 1 <= step <= choices.size + 1 { changes_after(story, choices[..step - 1]) } else { [] }
}

// The ledger has the changes of earlier steps, which leave the values that this one begins with,
// and then those of this step and later ones.
pub proof fn step_begins_there(
  story: Story,
  made: [LineId],
  ledger: Ledger,
  requirement: Requirement,
  step: Int,
) {
  require ledger.initial == initial_values(story), ledger.record() == changes_after(story, made)
  require 0 <= step <= made.size + 1

  spec first = changes_before(story, made, step).size
  claim first <= ledger.changes.size
  claim every at, change in ledger.changes { (change.origin.step < step) == (at < first) }
  claim was_met(requirement, ledger, first) == is_met_before_step(requirement, story, made, step)

  if step > 0 {
    later_steps_come_later(story, made, step - 1)
    steps_are_counted(story, made[..step - 1])
    records.record_gives_the_values(story, made[..step - 1])
    prove ledger.changes[..first].map(change => change.exact())
      == changes_after(story, made[..step - 1])
    records.exact_changes_agree(ledger.initial, ledger.changes[..first])
  }
}

// The rest are steps of those proofs.

proof fn steps_are_counted(story: Story, choices: [LineId]) {
  claim every change in changes_after(story, choices) { change.origin.step <= choices.size }

  if not choices.is_empty() { steps_are_counted(story, choices[..choices.size - 1]) }
}

proof fn later_steps_come_later(story: Story, choices: [LineId], count: Int) {
  require 0 <= count <= choices.size

  spec all = changes_after(story, choices)
  spec earlier = changes_after(story, choices[..count])
  claim earlier.is_prefix_of(all)
  claim every at in earlier.size..all.size { all[at].origin.step > count }

  if count < choices.size {
    later_steps_come_later(story, choices[..choices.size - 1], count)
  }
}
