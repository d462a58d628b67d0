// Proves what visit counts, heard lines and `once` mean in a playthrough.
import ../condition { VariableId }
import ../ledger { after_effects }
import ../playthrough { after_choices, after_entering, initial_values, is_available }
import ../story { Effect, LineId, SceneId, Story, is_declared, keeps_count, opening_scene }

// How many times these choices enter the scene. The story's opening enters one too.
pub spec fn entries(story: Story, choices: [LineId], id: SceneId) -> Int {
  (if id == opening_scene { 1 } else { 0 })
    + choices.count(choice => story.lines.get(Int(choice)) is some(line) and line.next == id)
}

pub proof fn each_entry_is_one_visit(story: Story, choices: [LineId], id: SceneId) {
  require keeps_count(story), Int(id) < story.scenes.size

  claim after_choices(story, choices).values.get(story.scenes[id].visits)
    == entries(story, choices, id)

  last_step(story, choices, story.scenes[id].visits)
  if not choices.is_empty() {
    each_entry_is_one_visit(story, choices[..choices.size - 1], id)
  }
}

pub proof fn heard_means_chosen(story: Story, choices: [LineId], id: LineId) {
  require keeps_count(story), Int(id) < story.lines.size

  claim after_choices(story, choices).values.get(story.lines[id].heard)
    == if choices.has(id) { 1 } else { 0 }

  last_step(story, choices, story.lines[id].heard)
  if not choices.is_empty() { heard_means_chosen(story, choices[..choices.size - 1], id) }
}

pub proof fn once_locks_a_heard_line(story: Story, choices: [LineId], id: LineId) {
  require keeps_count(story), Int(id) < story.lines.size, story.lines[id].is_once, choices.has(id)

  claim not is_available(story, after_choices(story, choices), id)

  heard_means_chosen(story, choices, id)
}

// The rest are steps of those proofs. In each, `variable` is a visit count or a heard line.

// What the last of these choices does to the variable, or the story's opening if there are none.
proof fn last_step(story: Story, choices: [LineId], variable: VariableId) {
  require keeps_count(story), variable < story.variables.all.size
  require not is_declared(variable, story.variables.all)

  claim after_choices(story, choices).values[variable] == after_last_step(story, choices, variable)

  if choices.last() is some(last) {
    values = after_choices(story, choices[..choices.size - 1]).values
    if story.lines.get(Int(last)) is some(line) {
      only_first_effect_counts(values, line.effects, variable)
      if line.next is some(next) {
        entering(story, after_effects(values, line.effects), next, variable)
      }
    }
  } else {
    entering(story, initial_values(story), opening_scene, variable)
  }
}

spec fn after_last_step(story: Story, choices: [LineId], variable: VariableId) -> Int {
  initial = story.variables.all.get(variable)?.initial else 0
  last = choices.last() else return initial + visits_added(story, opening_scene, variable)
  before = after_choices(story, choices[..choices.size - 1]).values.get(variable) else 0
  line = story.lines.get(Int(last)) else return before
  after_line = if line.heard == variable { 1 } else { before }
  after_line + if line.next is some(next) { visits_added(story, next, variable) } else { 0 }
}

spec fn visits_added(story: Story, id: SceneId, variable: VariableId) -> Int {
  if story.scenes.get(Int(id))?.visits == variable { 1 } else { 0 }
}

proof fn entering(story: Story, values: [Int], id: SceneId, variable: VariableId) {
  require keeps_count(story), variable < values.size, not is_declared(variable, story.variables.all)

  claim after_entering(story, values, id).values.get(variable)
    == values[variable] + visits_added(story, id, variable)

  if story.scenes.get(Int(id)) is some(scene) {
    only_first_effect_counts(values, scene.effects, variable)
  }
}

proof fn only_first_effect_counts(values: [Int], effects: [Effect], variable: VariableId) {
  require variable < values.size, every at in 1..effects.size { effects[at].variable != variable }

  claim after_effects(values, effects)[variable]
    == after_effects(values, effects[..min(effects.size, 1)])[variable]

  if effects.size > 1 {
    only_first_effect_counts(values, effects[..effects.size - 1], variable)
  }
}
