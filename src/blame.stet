// Finds the comparisons that keep a condition from holding, and the changes behind them.
import ./condition { Condition, Test, VariableId, is_true, test_is_true }
import ./ledger { Ledger, values_after }

// A test that has to pass, or under a `not`, has to fail.
pub data Requirement { test: Test, must_pass: Bool }

pub spec fn is_met(requirement: Requirement, values: [Int]) -> Bool {
  test_is_true(requirement.test, values) == requirement.must_pass
}

pub spec fn none_is_met(requirements: [Requirement], values: [Int]) -> Bool {
  every requirement in requirements { not is_met(requirement, values) }
}

pub fn Requirement.variables(self) -> List<VariableId> {
  if @test.against is :variable(other) and other != @test.variable {
    [@test.variable, other]
  } else {
    [@test.variable]
  }
}

// The requirements that keep the condition from being `wanted`, in the order they were written.
// That leaves out a part that's satisfied, such as an `or` of which only one side fails.
pub fn unmet(condition: Condition, values: [Int], wanted: Bool = true) -> List<Requirement> {
  // Nothing is blamed that's as it should be.
  claim none_is_met(result, values)
  claim if is_true(condition, values) == wanted { result.is_empty() }

  // Nothing is missed: whatever else changes, it stays locked until one of these is met.
  claim if is_true(condition, values) != wanted {
    every other: List<Int> {
      if none_is_met(result, other) { is_true(condition, other) != wanted }
    }
  }

  if condition.holds(values) == wanted { return [] }
  match condition {
    :test(test) => [Requirement { test, must_pass: wanted }]
    :negated(inner) => unmet(inner, values, not wanted)
    :all_of(parts) | :any_of(parts) => {
      var found = List<Requirement>()
      for at, part in parts {
        invariant every other: List<Int> {
          if none_is_met(found, other) {
            every done in parts[..at] {
              if is_true(done, values) != wanted { is_true(done, other) != wanted }
            }
          }
        }

        found.append(unmet(part, values, wanted))
      }

      found
    }
  }
}

// The position of the last change before which the requirement was met. If it isn't met now, that
// change closed it. Returns none if it wasn't met before any of them.
pub fn closing_change(requirement: Requirement, ledger: Ledger) -> Size? {
  claim if result is some(at) {
    at < ledger.changes.size and was_met(requirement, ledger, at)
  }

  claim every at in 0..ledger.changes.size {
    if was_met(requirement, ledger, at) { result is some(closing) and at <= closing }
  }

  var values = ledger.initial, closing: Size? = none
  for at, change in ledger.changes {
    invariant values == values_after(ledger.initial, ledger.changes[..at])

    if requirement.test.passes(values) == requirement.must_pass { closing = at }
    values[change.variable] = change.after
  }

  closing
}

// Whether the requirement was met just before the change at this position.
pub spec fn was_met(requirement: Requirement, ledger: Ledger, at: Int) -> Bool {
  0 <= at <= ledger.changes.size
    and is_met(requirement, values_after(ledger.initial, ledger.changes[..at]))
}
