// The variables' values in a playthrough, and a record of each time that one was set.
import ./condition { VariableId }
import ./story { Effect, LineId, SceneId }

// Where an effect came from. `step` counts the choices made, so it's 0 as the story opens. The line
// is none for an effect of entering the scene.
pub data Origin { step: Size, scene: SceneId, line: LineId? }

// An effect that leaves a value as it was is recorded too, since it still set it.
pub data Change { variable: VariableId, before: Int, after: Int, origin: Origin }

pub type Ledger {
  pub readonly initial: List<Int>,
  pub readonly values: List<Int>,
  pub readonly changes: List<Change>,
}
  // No value changes without a record.
  claim @values == values_after(@initial, @changes)
  // Each change starts from the value that those before it left.
  claim every at, change in @changes {
    values_after(@initial, @changes[..at]).get(change.variable) == change.before
  }

// An Origin and a Change as claims work them out, with no limit on their numbers.
pub spec data ExactOrigin { step: Int, scene: SceneId, line: LineId? }
pub spec data ExactChange { variable: VariableId, before: Int, after: Int, origin: ExactOrigin }

pub spec fn Origin.exact(self) -> ExactOrigin {
  ExactOrigin { step: @step, scene: @scene, line: @line }
}

pub spec fn Change.exact(self) -> ExactChange {
  ExactChange { variable: @variable, before: @before, after: @after, origin: @origin.exact() }
}

pub spec fn Ledger.record(self) -> [ExactChange] { @changes.map(change => change.exact()) }

// The values after these changes, in order.
pub spec fn values_after(initial: [Int], changes: [Change]) -> [Int] {
  claim result.size == initial.size

  last = changes.last() else return initial
  earlier = values_after(initial, changes[..changes.size - 1])
  if last.variable < earlier.size {
    earlier.with_item_at(last.variable, last.after)
  } else {
    earlier
  }
}

// The values after these effects have happened in order.
pub spec fn after_effects(values: [Int], effects: [Effect]) -> [Int] {
  claim result.size == values.size

  last = effects.last() else return values
  earlier = after_effects(values, effects[..effects.size - 1])
  value = earlier.get(last.variable) else return earlier
  earlier.with_item_at(last.variable, match last.operation {
    :set(number) => Int(number)
    :add(number) => value + number
    :subtract(number) => value - number
  })
}

// One change for each of these effects, with its variable's value just before and after it.
pub spec fn changes_by(values: [Int], effects: [Effect], origin: ExactOrigin) -> [ExactChange] {
  claim result.size == effects.size and every change in result { change.origin == origin }

  last = effects.last() else return []
  earlier = effects[..effects.size - 1]
  before = after_effects(values, earlier).get(last.variable) else 0
  after = after_effects(values, effects).get(last.variable) else 0
  changes_by(values, earlier, origin)
    + [ExactChange { variable: last.variable, before, after, origin }]
}

pub fn Ledger.new(take initial: List<Int>) -> Ledger {
  claim result.initial == initial and result.values == initial and result.changes.is_empty()

  Ledger { initial, values: initial, changes: [] }
}

pub fn Ledger.apply(edit self, effects: [Effect], origin: Origin) {
  claim @values == after_effects(old @values, effects) and @initial == old @initial
  claim @record() == (old self).record() + changes_by(old @values, effects, origin.exact())

  for at, effect in effects {
    invariant @values == after_effects(old @values, effects[..at])

    @apply_one(effect, origin)
  }
}

fn Ledger.apply_one(edit self, effect: Effect, origin: Origin) {
  before = @values[effect.variable]
  after = match effect.operation {
    :set(number) => Int(number)
    :add(number) => before + number
    :subtract(number) => before - number
  }

  @values[effect.variable] = after
  @changes.push(Change { variable: effect.variable, before, after, origin })
}

// Undoes the latest changes, and keeps the first `count`.
pub fn Ledger.rewind(edit self, count: Size) {
  require count <= @changes.size

  claim @changes == (old @changes)[..count] and @initial == old @initial

  for at in reverse count..@changes.size {
    // Each step back leaves the values that the earlier changes did.
    invariant @values == values_after(@initial, @changes[..at])

    @values[@changes[at].variable] = @changes[at].before
  }

  @changes.truncate(count)
}

// The position of the change that last set this variable, or none if nothing has.
pub fn Ledger.last_change(self, variable: VariableId) -> Size? {
  require variable < @values.size

  claim if result is some(at) { at < @changes.size and @changes[at].variable == variable }
  claim every at, change in @changes {
    if change.variable == variable { result is some(last) and at <= last }
  }

  // That change accounts for the value that the variable has now.
  claim @values[variable]
    == if result is some(at) { @changes[at].after } else { @initial[variable] }

  proof last_change_decides(@initial, @changes, variable)
  @changes.find_last_where(change => change.variable == variable)
}

proof fn last_change_decides(initial: [Int], changes: [Change], variable: VariableId) {
  require variable < initial.size

  claim values_after(initial, changes)[variable]
    == if changes.find_last_where(change => change.variable == variable) is some(at) {
      changes[at].after
    } else {
      initial[variable]
    }

  if not changes.is_empty() {
    last_change_decides(initial, changes[..changes.size - 1], variable)
  }
}
