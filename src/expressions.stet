// Parses the conditions, effects and values in a story's file.
import scan { Scanner }
import ./condition { Comparison, Condition, Operand, Test, VariableId }
import ./source { Row, name_letters }
import ./story { Effect, is_declared }
import ./variables { Kind, Variable, Variables }

const digits = ascii_set("0123456789")

pub const reserved_words = ["and", "or", "not", "true", "false"]

// In each of these, `text` is the part of the row that's to be parsed.

pub fn parse_condition(row: Row, text: Str, known: Variables) -> Condition {
  parse_all(row, text, (edit input) => alternatives(edit input, known))
}

// Parses `trust += 1`, `trust -= 1`, `trust = 0` or `lied = true`.
pub fn parse_effect(row: Row, text: Str, known: Variables) -> Effect {
  claim if succeeds { is_declared(result.variable, known.all) }

  parse_all(row, text, (edit input) => read_effect(edit input, known))
}

pub fn parse_value(row: Row, text: Str, kind: Kind) -> i32 {
  parse_all(row, text, (edit input) => read_value(edit input, kind))
}

// A name that a row uses. A line's comes after its scene's.
pub type Use = variable(Text) | scene(Text) | line(Text, Text)

// Finds the names in all of a condition, even past a mistake at which parsing would stop.
pub fn uses_in_condition(text: Str) -> List<Use> {
  var input = scan.new(text), used = List<Use>()
  while input.skip_to_token() is some(first) {
    if not name_letters.has(first) {
      _ = input.next()
    } else if not ["and", "or", "not"].any(word => input.eat_keyword(word, name_letters)) {
      used.append(read_uses(edit input))
    }
  }

  used
}

// An effect's value is never a name.
pub fn uses_in_effect(text: Str) -> List<Use> {
  var input = scan.new(text)
  read_uses(edit input)
}

// Reads what `read_variable` would, and returns the names in it.
fn read_uses(edit input: Scanner) -> List<Use> {
  word = input.eat_word(name_letters)
  if not source.is_name(word) { return [] }
  if not input.eat_token("(") { return [:variable(word)] }
  inside = input.eat_until(')').trim()
  match (word, inside.cut('.')) {
    ("heard", (scene, some(line))) => [:scene(scene), :line(scene, line)]
    ("heard" | "visits", _) => [:scene(inside)]
    else => []
  }
}

fn parse_all<T: Owned>(
  row: Row,
  text: Str,
  read: fn(edit Scanner) -> T fails scan.ParseError | TooDeep,
) -> T {
  var input = scan.new(text)
  parsed = read(edit input) catch e {
    fail match e {
      scan.ParseError(error) => row.mistake(error.message)
      TooDeep(_) => row.mistake("this condition is nested too deeply")
    }
  }

  if input.skip_to_token() is not none { fail row.mistake("didn't expect `{input.rest}`") }
  parsed
}

// `not` binds tightest, then `and`, then `or`.
fn alternatives(edit input: Scanner, known: Variables) -> Condition {
  var parts: List<Condition> = [conjunction(edit input, known)]
  while input.eat_keyword("or", name_letters) { parts.push(conjunction(edit input, known)) }
  if parts.size == 1 { parts.remove(0) } else { :any_of(parts) }
}

fn conjunction(edit input: Scanner, known: Variables) -> Condition {
  var parts: List<Condition> = [term(edit input, known)]
  while input.eat_keyword("and", name_letters) { parts.push(term(edit input, known)) }
  if parts.size == 1 { parts.remove(0) } else { :all_of(parts) }
}

fn term(edit input: Scanner, known: Variables) -> Condition {
  // One call for each of 1,000 levels, and one for the test inside them. That's far beyond anything
  // readable, and well within the stack.
  max_depth 1001

  if input.eat_keyword("not", name_letters) { return :negated(term(edit input, known)) }
  if not input.eat_token("(") { return :test(single_test(edit input, known)) }
  inner = alternatives(edit input, known)
  input.expect_token(")")
  inner
}

fn single_test(edit input: Scanner, known: Variables) -> Test {
  variable = read_variable(edit input, known)
  name = known.all[variable].name
  written = read_comparison(edit input)
  if not known.all[variable].kind.is_number {
    if written is not none {
      fail input.error("write `{name}` or `not {name}` to test a flag")
    }

    return Test.of_flag(variable, name)
  }

  comparison = written else fail input.error("`{name}` is a number, so compare it with one")
  (against, other) = read_operand(edit input, known)
  Test { variable, comparison, against, text: "{name} {comparison.symbol} {other}" }
}

fn read_comparison(edit input: Scanner) -> Comparison? {
  for comparison in Comparison.all {
    if input.eat_token(comparison.symbol) { return comparison }
  }

  none
}

// Also returns the operand's text.
fn read_operand(edit input: Scanner, known: Variables) -> (Operand, Text) {
  if not (input.skip_to_token() is some(first) and first.is_letter()) {
    number = read_number(edit input)
    return (:number(number), "{number}")
  }

  variable = read_variable(edit input, known)
  other = known.all[variable]
  if not other.kind.is_number {
    fail input.error("`{other.name}` is a flag, and not a number")
  }

  (:variable(variable), other.name)
}

fn read_effect(edit input: Scanner, known: Variables) -> Effect {
  variable = read_variable(edit input, known)
  Variable { name, kind, .. } = known.all[variable]
  if not kind.is_declared {
    fail input.error("`{name}` keeps itself up to date, and can't be set")
  }

  if input.eat_token("=") {
    return Effect { variable, operation: :set(read_value(edit input, kind)) }
  }

  if not kind.is_number { fail input.error("expected `=`") }
  if input.eat_token("+=") {
    return Effect { variable, operation: :add(read_number(edit input)) }
  }

  if not input.eat_token("-=") { fail input.error("expected `=`, `+=` or `-=`") }
  Effect { variable, operation: :subtract(read_number(edit input)) }
}

fn read_value(edit input: Scanner, kind: Kind) -> i32 {
  if kind.is_number { return read_number(edit input) }
  if input.eat_keyword("true", name_letters) { return 1 }
  if input.eat_keyword("false", name_letters) { return 0 }
  fail input.error("expected `true` or `false`")
}

// Reads a name such as `trust`, `visits(landing)` or `heard(landing.greet)`.
fn read_variable(edit input: Scanner, known: Variables) -> VariableId {
  var name: Text = input.eat_word(name_letters)
  if not source.is_name(name) { fail input.error("expected the name of a score or a flag") }
  if input.eat_token("(") {
    name.add("({input.eat_until(')').trim()})")
    input.expect_token(")")
  }

  known.find(name) else fail input.error("the story has no `{name}`")
}

// A written number has 32 bits and a score has 64, so no playthrough that fits in memory can
// overflow one.
fn read_number(edit input: Scanner) -> i32 {
  sign = if input.eat_token("-") { "-" } else { "" }
  magnitude = input.eat_word(digits)
  if magnitude.is_empty() { fail input.error("expected a whole number") }
  if "{sign}{magnitude}".to_int() is some(wide) and i32.of(wide) is some(number) { return number }
  fail input.error("a number has to be from {i32.min_value()} to {i32.max_value()}")
}
