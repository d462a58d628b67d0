// Proves that the choice that's blamed for closing a comparison really did. There's no code here.
import ./blame { Requirement, is_met }
import ./playthrough { after_choices, initial_values }
import ./story { LineId, Story }
import ./timeline { Timeline }

// Whether a new playthrough of these choices meets the requirement as this step begins. Step 0 is
// the opening scene's, and step 1 is the first choice. It doesn't use the ledger.
pub spec fn is_met_before_step(
  requirement: Requirement,
  story: Story,
  choices: [LineId],
  step: Int,
) -> Bool {
  if step == 0 { return is_met(requirement, initial_values(story)) }
  1 <= step <= choices.size + 1
    and is_met(requirement, after_choices(story, choices[..step - 1]).values)
}

// However we got here, a failing comparison is blamed on the latest step that began with it met. If
// there's no such step, nothing is blamed.
pub proof fn the_blamed_step_closed_it(timeline: Timeline, requirement: Requirement) {
  require not is_met(requirement, timeline.now.ledger.values)

  spec story = timeline.story.value
  spec made = timeline.now.made
  spec ledger = timeline.now.ledger

  claim if blame.closing_change(requirement, ledger) is some(at) {
    is_met_before_step(requirement, story, made, ledger.changes[at].origin.step)
  }

  claim every step in 0..=made.size + 1 {
    if is_met_before_step(requirement, story, made, step) {
      blame.closing_change(requirement, ledger) is some(at)
        and step <= ledger.changes[at].origin.step
    }
  }
}
