// Finds the comparisons that keep a condition from holding, and the changes behind them.
import ./condition { Condition, Test, VariableId, is_true, test_is_true }
import ./ledger { Change, Ledger, values_after }

// A test that has to pass, or under a `not`, has to fail.
pub data Requirement { test: Test, must_pass: Bool }

pub spec fn is_met(requirement: Requirement, values: [Int]) -> Bool {
  test_is_true(requirement.test, values) == requirement.must_pass
}

pub spec fn none_is_met(requirements: [Requirement], values: [Int]) -> Bool {
  every requirement in requirements { not is_met(requirement, values) }
}

// Whether this requirement is one of the condition's, and each part that it's inside fails too.
pub spec fn is_obstacle(
  requirement: Requirement,
  condition: Condition,
  values: [Int],
  wanted: Bool,
) -> Bool {
  is_true(condition, values) != wanted and match condition {
    :test(test) => requirement.test == test and requirement.must_pass == wanted
    :negated(inner) => is_obstacle(requirement, inner, values, not wanted)
    :all_of(parts) | :any_of(parts) => any part in parts {
      is_obstacle(requirement, part, values, wanted)
    }
  }
}

pub spec fn Requirement.reads(self, variable: VariableId) -> Bool {
  @test.variable == variable or @test.against is :variable(other) and other == variable
}

pub fn Requirement.variables(self) -> List<VariableId> {
  claim every variable: VariableId { result.has(variable) == @reads(variable) }

  if @test.against is :variable(other) and other != @test.variable {
    [@test.variable, other]
  } else {
    [@test.variable]
  }
}

// The requirements that keep the condition from being `wanted`, in the order they were written.
// That leaves out a part that's satisfied, such as an `or` of which only one side fails.
pub fn unmet(condition: Condition, values: [Int], wanted: Bool = true) -> List<Requirement> {
  // Nothing is blamed that's as it should be.
  claim none_is_met(result, values)
  claim if is_true(condition, values) == wanted { result.is_empty() }

  // Each part that fails is blamed, and nothing else.
  claim every requirement: Requirement {
    result.has(requirement) == is_obstacle(requirement, condition, values, wanted)
  }

  // Nothing is missed: whatever else changes, it stays locked until one of these is met.
  claim if is_true(condition, values) != wanted {
    every other: List<Int> {
      if none_is_met(result, other) { is_true(condition, other) != wanted }
    }
  }

  if condition.holds(values) == wanted { return [] }
  match condition {
    :test(test) => [Requirement { test, must_pass: wanted }]
    :negated(inner) => unmet(inner, values, not wanted)
    :all_of(parts) | :any_of(parts) => {
      var found = List<Requirement>()
      for at, part in parts {
        invariant every other: List<Int> {
          if none_is_met(found, other) {
            every done in parts[..at] {
              if is_true(done, values) != wanted { is_true(done, other) != wanted }
            }
          }
        }

        found.append(unmet(part, values, wanted))
      }

      found
    }
  }
}

// The position of the last change before which the requirement was met, in a step that began with
// it met. If it isn't met now, that change closed it. Returns none if no step began with it met.
pub fn closing_change(requirement: Requirement, ledger: Ledger) -> Size? {
  claim if result is some(at) {
    at < ledger.changes.size and was_open(requirement, ledger, at)
  }

  claim every at in 0..ledger.changes.size {
    if was_open(requirement, ledger, at) { result is some(closing) and at <= closing }
  }

  var values = ledger.initial, closing: Size? = none, began_met = false
  for at, change in ledger.changes {
    invariant values == values_after(ledger.initial, ledger.changes[..at])
    invariant if at > 0 {
      began_met == was_met(requirement, ledger, step_start(ledger.changes, at - 1))
    }

    is_met_now = requirement.test.passes(values) == requirement.must_pass
    if at == 0 or ledger.changes[at - 1].origin.step != change.origin.step {
      began_met = is_met_now
    }

    if began_met and is_met_now { closing = at }
    values[change.variable] = change.after
  }

  closing
}

// Whether the requirement was met just before the change at this position, and as its step began.
// The player has no turn within a step, so it doesn't count to be met only there.
pub spec fn was_open(requirement: Requirement, ledger: Ledger, at: Int) -> Bool {
  was_met(requirement, ledger, at) and was_met(requirement, ledger, step_start(ledger.changes, at))
}

// The position of the first change in the same step as this one.
pub spec fn step_start(changes: [Change], at: Int) -> Int {
  if 0 < at < changes.size and changes[at - 1].origin.step == changes[at].origin.step {
    step_start(changes, at - 1)
  } else {
    at
  }
}

// Whether the requirement was met just before the change at this position.
pub spec fn was_met(requirement: Requirement, ledger: Ledger, at: Int) -> Bool {
  0 <= at <= ledger.changes.size
    and is_met(requirement, values_after(ledger.initial, ledger.changes[..at]))
}

// A change to one of a requirement's variables, by its position in the ledger.
pub data Cause { at: Size, is_last: Bool, is_closing: Bool }
pub data History { causes: List<Cause>, hidden: Size }

// The changes behind an unmet requirement, with the latest first. Unless `is_full`, it only counts
// those that neither closed it nor last set a value.
pub fn history(requirement: Requirement, ledger: Ledger, is_full: Bool) -> History {
  // Each is a change to a value that's compared, and is called the last or the closing one only if
  // it is.
  claim every cause in result.causes { is_true_cause(cause, requirement, ledger) }

  // The last change to each value is shown, and so is the one that closed the requirement.
  claim every at, change in ledger.changes {
    if requirement.reads(change.variable) and (is_full or is_last_set(ledger, at)) {
      result.shows(at)
    }
  }

  claim every at in 0..ledger.changes.size {
    if closed(requirement, ledger, at) and not is_met(requirement, ledger.values) {
      result.shows(at)
    }
  } by {
    closing_change_is_to_its_variable(requirement, ledger, at)
  }

  variables = requirement.variables()
  latest = variables.filter_map(variable => ledger.last_change(variable))
  closing = closing_change(requirement, ledger)

  var found = History { causes: [], hidden: 0 }
  for at, change in reverse ledger.changes {
    invariant every done in at..ledger.changes.size {
      if requirement.reads(ledger.changes[done].variable)
          and (is_full or latest.has(done) or closing == done) {
        found.shows(done)
      }
    }

    if not variables.has(change.variable) { continue }
    cause = Cause { at, is_last: latest.has(at), is_closing: closing == at }
    if is_full or cause.is_last or cause.is_closing {
      found.causes.push(cause)
    } else {
      found.hidden += 1
    }
  }

  found
}

pub spec fn History.shows(self, at: Int) -> Bool {
  any cause in @causes { cause.at == at }
}

pub spec fn is_true_cause(cause: Cause, requirement: Requirement, ledger: Ledger) -> Bool {
  ledger.changes.get(cause.at) is some(change)
    and requirement.reads(change.variable)
    and cause.is_last == is_last_set(ledger, cause.at)
    and cause.is_closing == closed(requirement, ledger, cause.at)
}

// Whether no later change sets the same variable as the one at this position.
pub spec fn is_last_set(ledger: Ledger, at: Int) -> Bool {
  ledger.changes.get(at) is some(change) and every later in at + 1..ledger.changes.size {
    ledger.changes[later].variable != change.variable
  }
}

// Whether the requirement was open just before the change at this position, and before no later
// one.
pub spec fn closed(requirement: Requirement, ledger: Ledger, at: Int) -> Bool {
  was_open(requirement, ledger, at)
    and every later in at + 1..ledger.changes.size { not was_open(requirement, ledger, later) }
}

proof fn closing_change_is_to_its_variable(requirement: Requirement, ledger: Ledger, at: Int) {
  require 0 <= at < ledger.changes.size,
    closed(requirement, ledger, at),
    not is_met(requirement, ledger.values)

  claim requirement.reads(ledger.changes[at].variable)
}
