// Conditions on a story's variables, and whether they hold.

// A position in the list of the variables' values. A flag's value is 1 for true and 0 for false.
pub type VariableId = Size

pub type Operand = number(Int) | variable(VariableId)

// A symbol comes before any other that it begins with, so the parser can try them in order.
pub table Comparison | symbol: Str {
  at_least           | ">="
  at_most            | "<="
  equal              | "=="
  unequal            | "!="
  above              | ">"
  below              | "<"
}

// One comparison, and how it was written. A flag by itself is compared with 0.
pub data Test { variable: VariableId, comparison: Comparison, against: Operand, text: Text }

pub type Condition =
  | test(Test)
  | negated(Condition)
  | all_of(List<Condition>)
  | any_of(List<Condition>)

pub spec fn value_of(operand: Operand, values: [Int]) -> Int {
  match operand {
    :number(number) => number
    :variable(variable) => values.get(variable) else 0
  }
}

pub spec fn test_is_true(test: Test, values: [Int]) -> Bool {
  difference = (values.get(test.variable) else 0) - value_of(test.against, values)
  match test.comparison {
    :at_least => not difference < 0
    :at_most => not difference > 0
    :equal => difference == 0
    :unequal => difference != 0
    :above => difference > 0
    :below => difference < 0
  }
}

// What a condition means. The claims of other modules are in terms of this.
pub spec fn is_true(condition: Condition, values: [Int]) -> Bool {
  match condition {
    :test(test) => test_is_true(test, values)
    :negated(inner) => not is_true(inner, values)
    :all_of(parts) => every part in parts { is_true(part, values) }
    :any_of(parts) => any part in parts { is_true(part, values) }
  }
}

// The test that a flag, or whether a line has been heard, is true.
pub fn Test.of_flag(variable: VariableId, name: Str) -> Test {
  Test { variable, comparison: :unequal, against: :number(0), text: name }
}

pub fn Test.passes(self, values: [Int]) -> Bool {
  claim result == test_is_true(self, values)

  left = values[@variable]
  right = match @against {
    :number(number) => number
    :variable(variable) => values[variable]
  }

  @comparison.holds(left, right)
}

pub fn Comparison.holds(self, left: Int, right: Int) -> Bool {
  match self {
    :at_least => left >= right
    :at_most => left <= right
    :equal => left == right
    :unequal => left != right
    :above => left > right
    :below => left < right
  }
}

// Makes this condition require another as well.
pub fn Condition.add(edit self, take other: Condition) {
  claim every values: List<Int> {
    is_true(self, values) == (is_true(old self, values) and is_true(old other, values))
  }

  if edit self is :all_of(parts) { parts.push(other) } else { self = :all_of([self, other]) }
}

pub fn Condition.holds(self, values: [Int]) -> Bool {
  claim result == is_true(self, values)

  match self {
    :test(test) => test.passes(values)
    :negated(inner) => not inner.holds(values)
    :all_of(parts) => parts.all(part => part.holds(values))
    :any_of(parts) => parts.any(part => part.holds(values))
  }
}
