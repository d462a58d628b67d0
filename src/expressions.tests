import ./variables { Variable }

fn sample_variables() -> Variables {
  var known = Variables.new()
  _ = known.add(Variable { name: "trust", kind: :score })
  _ = known.add(Variable { name: "visits(dock)", kind: :visits })
  _ = known.add(Variable { name: "order", kind: :flag })
  _ = known.add(Variable { name: "noted", kind: :flag })
  known
}

fn condition_of(text: Str) -> Condition {
  parse_condition(Row { number: 1, text }, text, sample_variables())
}

fn mistake_in(text: Str) -> Text {
  _ = condition_of(text) catch e { return e.message }
  "no mistake"
}

test "each symbol compares as it does in arithmetic" {
  trust = each(-3..=-1)
  values = [trust, 0, 0, 0]
  expect condition_of("trust >= -2").holds(values) == (trust >= -2)
  expect condition_of("trust<=-2").holds(values) == (trust <= -2)
  expect condition_of("trust == -2").holds(values) == (trust == -2)
  expect condition_of("trust != -2").holds(values) == (trust != -2)
  expect condition_of("trust > -2").holds(values) == (trust > -2)
  expect condition_of("trust < -2").holds(values) == (trust < -2)
}

test "two variables can be compared" {
  expect condition_of("trust > visits( dock )").holds([2, 1, 0, 0])
  expect not condition_of("trust > visits(dock)").holds([2, 2, 0, 0])
}

test "not binds tightest, then and, then or" {
  (a, b, c) = (each(false, true), each(false, true), each(false, true))
  values = [a, false, b, c].map(is_set => if is_set { 1 } else { 0 })
  expect condition_of("trust > 0 or order and noted").holds(values) == (a or (b and c))
  expect condition_of("(trust > 0 or order) and noted").holds(values) == ((a or b) and c)
  expect condition_of("not trust > 0 and order").holds(values) == (not a and b)
  expect condition_of("not (order and noted)").holds(values) == (not b or not c)
}

test "a mistake in a condition is explained" {
  expect mistake_in(each("", "order and", "3 < trust")) == "expected the name of a score or a flag"
  expect mistake_in("trsut > 1") == "the story has no `trsut`"
  expect mistake_in("visits(sea) > 1") == "the story has no `visits(sea)`"
  expect mistake_in("trust") == "`trust` is a number, so compare it with one"
  expect mistake_in("order == true") == "write `order` or `not order` to test a flag"
  expect mistake_in("trust > order") == "`order` is a flag, and not a number"
  expect mistake_in("trust >") == "expected a whole number"
  expect mistake_in("trust > 1.5") == "didn't expect `.5`"
  expect mistake_in("(order") == "expected `)`"
  expect mistake_in("trust > -2147483648") == "no mistake"
  expect mistake_in("trust > 2147483648") == "a number has to be from -2147483648 to 2147483647"
  expect mistake_in("(".repeat(5000)) == "this condition is nested too deeply"
}

test "a condition can be nested 1,000 deep, and no deeper" {
  // What goes before and after the inner condition, and how many levels that adds.
  (before, after, levels) =
    each(("(", ")", 1), ("not ", "", 1), ("not (", ")", 2), ("(noted or trust == 0 and ", ")", 1))

  deepest = "{before.repeat(1000 / levels)}order{after.repeat(1000 / levels)}"
  parsed = condition_of("{deepest} and {deepest}")
  expect parsed.holds([0, 0, 1, 0]) and not parsed.holds([0, 0, 0, 0])
  expect mistake_in(each("({deepest})", "not {deepest}")) == "this condition is nested too deeply"
}

test "no text makes the parser panic" (text: Text) { _ = mistake_in(text) }
