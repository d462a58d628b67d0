// Tells whether a later choice's condition will hold, without playing the choices before it.
//
// An effect only sets a value or adds a number to it, so any run of effects does one of those too.
import ./condition { Condition, VariableId }
import ./story { Effect, LineId, Story }

// A variable ends up as `amount`, plus the value that it had unless something sets it.
data Shift { is_set: Bool = false, amount: Int = 0 }

// `shifts` is what the choices that lead up to the line do to the values.
pub type Hurdle { line: LineId, shifts: Map<VariableId, Shift> = Map() }

// Begins with no choices before the line.
pub fn Hurdle.new(line: LineId) -> Hurdle { Hurdle { line } }

// Puts this choice in front of those that lead up to the line.
pub fn Hurdle.prepend(edit self, story: Story, id: LineId) {
  line = story.lines[id]
  if line.next is some(next) { @prepend_effects(story.scenes[next].effects) }
  @prepend_effects(line.effects)
}

fn Hurdle.prepend_effects(edit self, effects: [Effect]) {
  for effect in reverse effects {
    edit shift = @shifts.get_or_insert(effect.variable, Shift {})
    if shift.is_set { continue }
    match effect.operation {
      :set(number) => shift = Shift { is_set: true, amount: shift.amount + number }
      :add(number) => shift.amount += number
      :subtract(number) => shift.amount -= number
    }
  }
}

// Whether the line's condition will hold, if the choices are made from these values.
pub fn Hurdle.is_cleared(self, story: Story, values: [Int]) -> Bool {
  @will_hold(story.lines[@line].condition, values)
}

fn Hurdle.will_hold(self, condition: Condition, values: [Int]) -> Bool {
  match condition {
    :test(test) => test.comparison.holds(@value(test.variable, values), match test.against {
      :number(number) => number
      :variable(variable) => @value(variable, values)
    })
    :negated(inner) => not @will_hold(inner, values)
    :all_of(parts) => parts.all(part => @will_hold(part, values))
    :any_of(parts) => parts.any(part => @will_hold(part, values))
  }
}

fn Hurdle.value(self, variable: VariableId, values: [Int]) -> Int {
  shift = @shifts.get(variable) else return values[variable]
  if shift.is_set { shift.amount } else { values[variable] + shift.amount }
}
