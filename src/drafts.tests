// Checks which mistake is reported in drafts that have several. The model is written from
// README.md, and calls none of the program's code. The reader gets each draft as a file's text.
import ./story_file

// Flags, scenes and lines share these few names, so that they often meet.
type Name = a | b | c

type Fact = flag(Name) | visited(Name) | heard(Name, Name)

type Row =
  | blank
  | prose
  | bare_prose
  | flag(Name)
  | flag_with_bad_value(Name)
  | scene(Name)
  | untitled_scene(Name)
  | misspelled_scene(Name)
  | line(Name)
  | empty_line(Name)
  | once
  | go(Name)
  | set(Name)
  | only(Fact)
  | both(Fact, Fact)
  | unclosed(Fact)
  // These have a byte that isn't UTF-8.
  | garbled_comment(Name)
  | garbled_prose(Name)
  | garbled_flag(Name)
  | garbled_scene(Name)
  | garbled_line(Name)
  | garbled_condition(Fact)

fn Fact.subject(self) -> Text {
  match self {
    :flag(name) => name.name
    :visited(scene) => "visits({scene.name})"
    :heard(scene, line) => "heard({scene.name}.{line.name})"
  }
}

fn Fact.written(self) -> Text {
  if self is :visited(_) { "{@subject()} > 0" } else { @subject() }
}

fn Row.written(self) -> Text {
  match self {
    :blank => ""
    :prose => "> Mist."
    :bare_prose => "Mist."
    :flag(name) => "flag {name.name}"
    :flag_with_bad_value(name) => "flag {name.name}=ture"
    :scene(name) => "scene {name.name}: Title"
    :untitled_scene(name) => "scene {name.name}"
    :misspelled_scene(name) => "scen {name.name}: Title"
    :line(name) => "line {name.name}: Well?"
    :empty_line(name) => "line {name.name}:"
    :once => "once"
    :go(name) => "go {name.name}"
    :set(name) => "set {name.name} = true"
    :only(fact) => "if {fact.written()}"
    :both(first, second) => "if {first.written()} and not {second.written()}"
    :unclosed(fact) => "if ({fact.written()}"
    :garbled_comment(name) => "# {name.name} <92>"
    :garbled_prose(name) => "> {name.name} <92>"
    :garbled_flag(name) => "flag {name.name} = <92>"
    :garbled_scene(name) => "scene {name.name}: Mara<92>s"
    :garbled_line(name) => "line {name.name}: It<92>s"
    :garbled_condition(fact) => "if <92> {fact.written()}"
  }
}

fn Row.facts(self) -> List<Fact> {
  match self {
    :set(name) => [:flag(name)]
    :only(fact) | :unclosed(fact) | :garbled_condition(fact) => [fact]
    :both(first, second) => [first, second]
    else => []
  }
}

fn Row.has_second_word(self, name: Name) -> Bool {
  @written().replace(":", " ").replace("=", " ").words().get(1) == name.name
}

fn Row.begins_line(self) -> Bool { self is :line(_) | :empty_line(_) | :garbled_line(_) }

fn Row.only_uses_names(self) -> Bool { @written().cut(' ').0 is "go" | "if" | "set" }

// The scene that's open after these rows.
fn last_scene(rows: [Row]) -> Name? {
  for row in reverse rows {
    if row is :scene(name) | :untitled_scene(name) | :garbled_scene(name) { return name }
  }

  none
}

// The rows so far of the line that's open after these, if one is.
fn last_line(rows: [Row]) -> [Row]? {
  at = try rows.find_last_where(row => {
    row is :scene(_) | :untitled_scene(_) | :garbled_scene(_) or row.begins_line()
  })

  if rows[at].begins_line() { rows[at..] } else { none }
}

fn declares(rows: [Row], fact: Fact) -> Bool {
  match fact {
    :flag(name) => rows.has(:flag(name))
    :visited(scene) => rows.has(:scene(scene))
    :heard(scene, line) => {
      for at, row in rows {
        if row == :line(line) and last_scene(rows[..at]) == scene { return true }
      }

      false
    }
  }
}

fn undeclared_names(rows: [Row], row: Row) -> List<Name> {
  var names = List<Name>()
  if row is :go(scene) and not rows.has(:scene(scene)) { names.push(scene) }
  for fact in row.facts() {
    if fact is :heard(scene, _) and not rows.has(:scene(scene)) { names.push(scene) }
    if declares(rows, fact) { continue }
    if fact is :flag(name) | :visited(name) | :heard(_, name) { names.push(name) }
  }

  names
}

// What's wrong with one row.
fn mistake_at(rows: [Row], at: Int) -> Text? {
  (row, above) = (rows[at], rows[..at])
  if row.written().contains("<92>") { return "it isn't UTF-8 text" }
  advice = "If it's prose, put `>` before it"
  match row {
    :blank => none
    :bare_prose => "a row can't begin with `Mist.`. {advice}"
    :misspelled_scene(_) => "a row can't begin with `scen`. {advice}"
    :flag_with_bad_value(_) => "expected `true` or `false`"
    :untitled_scene(_) => "expected `scene NAME: TEXT`"
    :flag(name) if above.has(row) => "there's already a score or a flag `{name.name}`"
    :scene(name) if above.has(row) => "there's already a scene `{name.name}`"
    :flag(_) | :scene(_) => none
    else => {
      scene = last_scene(above) else return "this has to be inside a scene"
      mistake_in_scene(rows, at, scene)
    }
  }
}

fn mistake_in_scene(rows: [Row], at: Int, scene: Name) -> Text? {
  (row, above) = (rows[at], rows[..at])
  if row is :empty_line(_) { return "expected `line NAME: TEXT`" }
  if row is :line(name) and declares(above, :heard(scene, name)) {
    return "there's already a line `{scene.name}.{name.name}`"
  }

  if row is :once | :go(_) | :only(_) | :both(_, _) | :unclosed(_) {
    line = last_line(above) else return "`{row.written().cut(' ').0}` has to be under a `line`"
    if row is :go(next) {
      if line.any(earlier => earlier is :go(_)) { return "this line already has a `go`" }
      if not rows.has(:scene(next)) { return "the story has no scene `{next.name}`" }
    }
  }

  for fact in row.facts() {
    if not declares(rows, fact) { return "the story has no `{fact.subject()}`" }
  }

  if row is :unclosed(_) { "expected `)`" } else { none }
}

fn is_passed_over(rows: [Row], at: Int) -> Bool {
  names = undeclared_names(rows, rows[at])
  for below in at + 1..rows.size {
    if rows[below].only_uses_names() { continue }
    if names.any(name => rows[below].has_second_word(name)) {
      if mistake_at(rows, below) is not none { return true }
    }
  }

  false
}

fn expected_report(rows: [Row]) -> Text {
  for at in 0..rows.size {
    if mistake_at(rows, at) is some(message) and not is_passed_over(rows, at) {
      return "{at + 1}: {message}"
    }
  }

  if last_scene(rows) is none { "1: the story has no scenes" } else { "no mistake" }
}

fn report(rows: [Text]) -> Text {
  file = rows.join("\n").bytes.replace("<92>", [0x92])
  _ = story_file.parse(file) catch e { return "{e.row_number}: {e.message}" }
  "no mistake"
}

// Most random drafts go wrong at once, so this mends the reported row and tries again, to the end.
test "each mistake that's reported is the first that isn't passed over" (
  opens_well: Bool,
  drawn: List<Row>,
) {
  opening: List<Row> = if opens_well { [:scene(:a), :line(:a)] } else { [] }
  var rows = opening + drawn.first_items(30)
  loop {
    expected = expected_report(rows)
    expect report(rows.map(row => row.written())) == expected
    if expected == "no mistake" or expected == "1: the story has no scenes" { break }
    number = expected.cut(':').0.to_int() else panic("a report begins with its row")
    rows[number - 1] = :blank
  }
}

// This says what the writer needs, without the model.
test "while only uses of names are faulty, mending one never sends me back up" (drawn: List<Row>) {
  uses = drawn.filter(row => row.only_uses_names()).first_items(30)
  var rows: List<Text> = ["scene a: A"], mended = 0
  for at, row in uses { rows.extend(["line l{at}: Well?", row.written()]) }
  while report(rows).cut(':').0.to_int() is some(number) {
    expect number > mended
    rows[number - 1] = ""
    mended = number
  }
}

// The rows of a sound story that uses its names before declaring them, each with a slip.
const rows_and_slips: List<(Text, Text)> = [
  ("scene dock: The Dock", "scene dock"),
  ("> Mist lies on the water.", "Mist lies on the water."),
  ("set trust += 1", "set trust += one"),
  ("line ask: Ask.", "lin ask: Ask."),
  ("if not lied", "if not lide"),
  ("if visits(boat) < 2", "if visits(baot) < 2"),
  ("if heard(boat.pay)", "if heard(boat.pya)"),
  ("go boat", "go baot"),
  ("scene boat: The Boat", "scene boat The Boat"),
  ("line pay: Pay.", "line pay:"),
  ("once", "once only"),
  ("score trust = 1", "score trust = high"),
  ("flag lied", "flg lied"),
]

// The slip on the first row of each pair uses a name that the other was meant to declare, so it's
// passed over if both are there.
const passed_over_for: List<(Int, Int)> = [(3, 12), (7, 9)]

// This says what the writer needs, without the model.
test "of any slips in a sound story, the top one is reported" {
  count = rows_and_slips.size
  for bits in 0..1 << count {
    var rows = List<Text>(), slipped = List<Int>()
    for at, (sound, slip) in rows_and_slips {
      has_slip = (bits >> at) & 1 == 1
      rows.push(if has_slip { slip } else { sound })
      if has_slip { slipped.push(at + 1) }
    }

    top = slipped.first_where(number => {
      not slipped.any(other => passed_over_for.has((number, other)))
    })

    expect report(rows).cut(':').0 == (top.map(number => "{number}") else "no mistake")
  }
}
