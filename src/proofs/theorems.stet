// The theorems that README.md relies on, beyond the claims on the program's own types and
// functions. Nothing in this folder runs. Its other files have the terms and steps of the proofs.
import ../app { App }
import ../blame { Requirement, is_met }
import ../condition { VariableId }
import ../playthrough { is_available }
import ../story { LineId, SceneId }
import ../timeline { Timeline }
import ./closers { is_met_before_step }
import ./counts
import ./setters

// However we got here, only the choices before the position count as visits and hearings.
pub proof fn counts_follow_the_position(timeline: Timeline) {
  spec story = timeline.story.value
  spec made = timeline.choices.value[..timeline.position()]
  spec values = timeline.now.ledger.values

  claim every id: SceneId, scene in story.scenes {
    values.get(scene.visits) == counts.entries(story, made, id)
  } by {
    counts.each_entry_is_one_visit(story, made, id)
  }

  claim every id: LineId, line in story.lines {
    values.get(line.heard) == if made.has(id) { 1 } else { 0 }
  } by {
    counts.heard_means_chosen(story, made, id)
  }

  // A line that may be heard only once is locked if it has been.
  claim every id in made {
    if story.lines.get(Int(id)) is some(line) and line.is_once {
      not is_available(story, timeline.now.value.situation(), id)
    }
  } by {
    counts.once_locks_a_heard_line(story, made, id)
  }
}

// However we got here, the change that's found to have last set a value is credited to the scene
// and choice that did. None is found only if none did.
pub proof fn last_change_names_the_last_setter(timeline: Timeline, variable: VariableId) {
  require variable < timeline.now.ledger.values.size

  spec ledger = timeline.now.ledger
  spec setter = setters.last_setter(
    timeline.story.value,
    timeline.choices.value[..timeline.position()],
    variable,
  )
  claim if ledger.last_change(variable) is some(at) {
    setter == ledger.changes[at].origin.exact()
  } else {
    setter is none
  }

  setters.last_setter_is_credited(timeline.story.value, timeline.now.made, variable)
}

// However we got here, a failing comparison is blamed on the latest step that began with it met. If
// there's no such step, nothing is blamed.
pub proof fn the_blamed_step_closed_it(timeline: Timeline, requirement: Requirement) {
  require not is_met(requirement, timeline.now.ledger.values)

  spec story = timeline.story.value
  spec made = timeline.now.made
  spec ledger = timeline.now.ledger

  claim if blame.closing_change(requirement, ledger) is some(at) {
    is_met_before_step(requirement, story, made, ledger.changes[at].origin.step)
  } by {
    if blame.closing_change(requirement, ledger) is some(at) {
      closers.step_of_change(story, made, ledger, requirement, at)
    }
  }

  claim every step in 0..=made.size + 1 {
    if blame.closing_change(requirement, ledger) returns closing {
      if is_met_before_step(requirement, story, made, step) {
        closing is some(at) and step <= ledger.changes[at].origin.step
      }
    }
  } by {
    closers.step_begins_there(story, made, ledger, requirement, step)
  }
}

// Unless the story is edited in between, undo gets back to just where a change was made.
pub proof fn undo_reverses_a_change(before: App, changed: App, undone: App) {
  require changed.is_one_change_after(before), undone.is_undo_of(changed)
  require undone.has_same_story(before)

  claim undone.has_same_choices(before) and undone.timeline.position() == before.timeline.position()

  // So if the change opened a line, that's in the scene for undo to select.
  claim undone.timeline.now.scene == before.timeline.now.scene
}
