// Tells whether a later choice's condition will hold, without playing the choices before it.
//
// An effect only sets a value or adds a number to it, so any run of effects does one of those too.
import ./condition { Condition, VariableId, is_true }
import ./ledger { after_effects }
import ./playthrough { after_choices, can_be_played }
import ./proofs/shifts { ExactShift, effects_of, shift_by }
import ./story { Effect, LineId, Story }

// A variable ends up as `amount`, plus the value that it had unless something sets it.
data Shift { is_set: Bool = false, amount: Int = 0 }

// A line, the choices that lead up to it, and what their effects do to the values.
pub type Hurdle {
  pub readonly line: LineId,
  pub readonly lead_up: ProofOnly<List<LineId>> = proof_only([]),
  pub readonly effects: ProofOnly<List<Effect>> = proof_only([]),
  shifts: Map<VariableId, Shift> = Map(),
}
  claim every variable: VariableId { shift_in(@shifts, variable) == shift_by(@effects, variable) }

spec fn shift_in(shifts: Map<VariableId, Shift>, variable: VariableId) -> ExactShift {
  shift = shifts.get(variable) else return ExactShift { is_set: false, amount: 0 }
  ExactShift { is_set: shift.is_set, amount: shift.amount }
}

// Whether these choices begin with its own, and it's right about what those do.
pub spec fn Hurdle.is_on(self, story: Story, choices: [LineId]) -> Bool {
  (@lead_up + [@line]).is_prefix_of(choices) and @effects == effects_of(story, @lead_up)
}

// Choices that don't clear a hurdle can't be played as far as its line.
pub proof fn Hurdle.stops_the_replay(self, story: Story, made: [LineId], rest: [LineId]) {
  require @is_on(story, rest)

  claim if can_be_played(story, made + rest) {
    story.lines.get(Int(@line)) is some(line)
      and is_true(line.condition, after_effects(after_choices(story, made).values, @effects))
  }

  shifts.choices_have_their_effects(story, made, @lead_up)
}

// Begins with no choices before the line.
pub fn Hurdle.new(line: LineId) -> Hurdle { Hurdle { line } }

// Puts this choice in front of those that lead up to the line.
pub fn Hurdle.prepend(edit self, story: Story, id: LineId) {
  claim @line == old @line and @lead_up == [id] + old @lead_up
  claim @effects == shifts.effects_of_one(story, id) + old @effects

  line = story.lines[id]
  if line.next is some(next) { @prepend_effects(story.scenes[next].effects) }
  @prepend_effects(line.effects)
  @lead_up = proof_only([id] + @lead_up)
}

fn Hurdle.prepend_effects(edit self, effects: [Effect]) {
  claim @effects == effects + old @effects and @line == old @line and @lead_up == old @lead_up

  for effect in reverse effects { @prepend_effect(effect) }
}

fn Hurdle.prepend_effect(edit self, effect: Effect) {
  claim @effects == [effect] + old @effects and @line == old @line and @lead_up == old @lead_up

  @effects = proof_only([effect] + @effects)
  edit shift = @shifts.get_or_insert(effect.variable, Shift {})
  if shift.is_set { return }
  match effect.operation {
    :set(number) => shift = Shift { is_set: true, amount: shift.amount + number }
    :add(number) => shift.amount += number
    :subtract(number) => shift.amount -= number
  }
}

// Whether the line's condition will hold, if the choices are made from these values.
pub fn Hurdle.is_cleared(self, story: Story, values: [Int]) -> Bool {
  claim result == is_true(story.lines[@line].condition, after_effects(values, @effects))

  @will_hold(story.lines[@line].condition, values)
}

fn Hurdle.will_hold(self, condition: Condition, values: [Int]) -> Bool {
  claim result == is_true(condition, after_effects(values, @effects))

  match condition {
    :test(test) => test.comparison.holds(@value(test.variable, values), match test.against {
      :number(number) => number
      :variable(variable) => @value(variable, values)
    })
    :negated(inner) => not @will_hold(inner, values)
    :all_of(parts) => parts.all(part => @will_hold(part, values))
    :any_of(parts) => parts.any(part => @will_hold(part, values))
  }
}

fn Hurdle.value(self, variable: VariableId, values: [Int]) -> Int {
  claim after_effects(values, @effects).get(variable) == result

  value = values[variable]
  proof shifts.effects_shift_a_value(values, @effects, variable)
  shift = @shifts.get(variable) else return value
  if shift.is_set { shift.amount } else { value + shift.amount }
}
