// Proves that a run of choices sets each variable or adds a number to it.
import ../condition { VariableId }
import ../ledger { after_effects }
import ../playthrough { after_choices }
import ../story { Effect, LineId, Story }

// The effects of making these choices, and of the scenes that they enter.
pub spec fn effects_of(story: Story, choices: [LineId]) -> [Effect] {
  first = choices.first() else return []
  effects_of_one(story, first) + effects_of(story, choices[1..])
}

pub spec fn effects_of_one(story: Story, id: LineId) -> [Effect] {
  line = story.lines.get(Int(id)) else return []
  next = line.next else return line.effects
  scene = story.scenes.get(Int(next)) else return line.effects
  line.effects + scene.effects
}

pub spec data ExactShift { is_set: Bool, amount: Int }

// What these effects do to one variable.
pub spec fn shift_by(effects: [Effect], variable: VariableId) -> ExactShift {
  first = effects.first() else return ExactShift { is_set: false, amount: 0 }
  later = shift_by(effects[1..], variable)
  if first.variable != variable or later.is_set { return later }
  match first.operation {
    :set(number) => ExactShift { is_set: true, amount: later.amount + number }
    :add(number) => ExactShift { is_set: false, amount: later.amount + number }
    :subtract(number) => ExactShift { is_set: false, amount: later.amount - number }
  }
}

// Whatever choices came earlier, the later ones have the same effects.
pub proof fn choices_have_their_effects(story: Story, earlier: [LineId], later: [LineId]) {
  decreases later.size

  claim after_choices(story, earlier + later).values
    == after_effects(after_choices(story, earlier).values, effects_of(story, later))

  if later.first() is some(first) {
    values = after_choices(story, earlier).values
    choices_have_their_effects(story, earlier + [first], later[1..])
    effects_add_up(values, effects_of_one(story, first), effects_of(story, later[1..]))
  }
}

pub proof fn effects_shift_a_value(values: [Int], effects: [Effect], variable: VariableId) {
  require variable < values.size
  decreases effects.size

  spec shift = shift_by(effects, variable)
  claim after_effects(values, effects)[variable]
    == shift.amount + if shift.is_set { 0 } else { values[variable] }

  if not effects.is_empty() {
    effects_shift_a_value(after_effects(values, effects[..1]), effects[1..], variable)
  }
}

proof fn effects_add_up(values: [Int], earlier: [Effect], later: [Effect]) {
  claim after_effects(values, earlier + later)
    == after_effects(after_effects(values, earlier), later)

  if not later.is_empty() { effects_add_up(values, earlier, later[..later.size - 1]) }
}
