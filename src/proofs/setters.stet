// Proves that a value's last change is credited to what really set it last.
import ../condition { VariableId }
import ../ledger { ExactChange, ExactOrigin, after_effects, changes_by }
import ../playthrough { after_choices, changes_after, initial_values }
import ../story { Effect, LineId, SceneId, Story, opening_scene }

// What last set a variable, as the writer would find it: by reading back through the choices, and
// looking at each one's rows in the story. It doesn't use the ledger.
pub spec fn last_setter(story: Story, choices: [LineId], variable: VariableId) -> ExactOrigin? {
  step = choices.size
  last = choices.last() else {
    if not is_set_on_entering(story, opening_scene, variable) { return none }
    return ExactOrigin { step, scene: opening_scene, line: none }
  }

  if story.lines.get(Int(last)) is some(line) {
    if line.next is some(next) and is_set_on_entering(story, next, variable) {
      return ExactOrigin { step, scene: next, line: none }
    }

    if is_set_by(line.effects, variable) {
      return ExactOrigin { step, scene: line.scene, line: last }
    }
  }

  last_setter(story, choices[..step - 1], variable)
}

pub spec fn is_set_on_entering(story: Story, id: SceneId, variable: VariableId) -> Bool {
  story.scenes.get(Int(id)) is some(scene) and is_set_by(scene.effects, variable)
}

pub spec fn is_set_by(effects: [Effect], variable: VariableId) -> Bool {
  any effect in effects { effect.variable == variable }
}

// What the last of these changes to the variable is credited to.
pub spec fn last_credit(changes: [ExactChange], variable: VariableId) -> ExactOrigin? {
  changes[try changes.find_last_where(change => change.variable == variable)].origin
}

pub proof fn last_setter_is_credited(story: Story, choices: [LineId], variable: VariableId) {
  claim last_credit(changes_after(story, choices), variable)
    == last_setter(story, choices, variable)

  if not choices.is_empty() {
    last_setter_is_credited(story, choices[..choices.size - 1], variable)
  }
}

proof fn credit_of_effects(
  values: [Int],
  effects: [Effect],
  origin: ExactOrigin,
  variable: VariableId,
) {
  about last_credit(changes_by(values, effects, origin), variable)

  claim last_credit(changes_by(values, effects, origin), variable)
    == if is_set_by(effects, variable) { origin } else { none }
}

proof fn later_credit_wins(earlier: [ExactChange], later: [ExactChange], variable: VariableId) {
  about last_credit(earlier + later, variable)

  claim last_credit(earlier + later, variable)
    == (last_credit(later, variable) else last_credit(earlier, variable))
}
