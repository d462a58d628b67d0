import /test/examples { ferryman }

// Returns the row and the message of the file's first mistake.
fn mistake_in(file: [u8]) -> Text {
  _ = parse(file) catch e { return "{e.row_number}: {e.message}" }
  "no mistake"
}

test "a scene has a name, a title and prose" {
  read = parse("scene dock: Act 1: The Dock\n  > Mist.\n  > # of boats: one\nscene sea: At Sea")
  expect read.scenes.map(scene => scene.name) == ["dock", "sea"]
  expect read.scenes[0].title == "Act 1: The Dock"
  expect read.scenes[0].prose == ["Mist.", "# of boats: one"]
}

test "a mistake in a scene is reported with its row" {
  expect mistake_in("# Nothing yet") == "1: the story has no scenes"
  expect mistake_in("> Mist.") == "1: this has to be inside a scene"
  expect mistake_in(each("scene a", "scene a:", "scene a b: C")) == "1: expected `scene NAME: TEXT`"
  expect mistake_in("scene a: A\n\nscene a: B") == "3: there's already a scene `a`"
  expect mistake_in("scene a: A\nMist lay.")
    == "2: a row can't begin with `Mist`. If it's prose, put `>` before it"
}

test "a line has conditions, effects, a reply and a destination, which may be declared later" {
  read = parse("""
    score trust = -2
    scene dock: The Dock
      set trust = 5
      line lie: I'm a pilgrim.
        once
        if trust > 0
        set trust -= 1
        set lied = true
        > He frowns.
        go sea
    scene sea: At Sea
    flag lied
    """)

  expect read.variables.all.map(variable => "{variable.name}={variable.initial}")
    == ["trust=-2", "visits(dock)=0", "heard(dock.lie)=0", "visits(sea)=0", "lied=0"]
  expect read.scenes[0].effects.map(it => (it.variable, it.operation))
    == [(1, :add(1)), (0, :set(5))]

  [line] = read.lines else panic("there's one line")
  expect line.name == "dock.lie" and line.reply == ["He frowns."] and line.next == SceneId(1)
  expect line.effects.map(it => (it.variable, it.operation))
    == [(2, :set(1)), (0, :subtract(1)), (4, :set(1))]
  expect line.condition.holds([1, 0, 0, 0, 0])
  expect not line.condition.holds(each([0, 0, 0, 0, 0], [1, 0, 1, 0, 0]))
}

test "a carriage return by itself ends a row" {
  read = parse("flag key\nscene a: A\nline open: Open.\rif key\n")
  expect read.lines[0].text == "Open." and read.lines[0].condition_rows == ["if key"]
}

test "a mistake in a declaration is reported with its row" {
  expect mistake_in("score not") == "1: `not` can't be the name of a score"
  expect mistake_in("score a = true") == "1: expected a whole number"
  expect mistake_in("flag a = 1") == "1: expected `true` or `false`"
  expect mistake_in("flag a\nscore a") == "2: there's already a score or a flag `a`"
  expect mistake_in("line a: A") == "1: this has to be inside a scene"
  expect mistake_in("scene a: A\ngo a") == "2: `go` has to be under a `line`"
}

fn mistake_under_line(rows: Str) -> Text {
  mistake_in("score trust\nflag lied\nscene a: A\nline b: B\n{rows}")
}

test "a mistake under a line is reported with its row" {
  expect mistake_under_line("line b: Again") == "5: there's already a line `a.b`"
  expect mistake_under_line("go sea") == "5: the story has no scene `sea`"
  expect mistake_under_line("go a\ngo a") == "6: this line already has a `go`"
  expect mistake_under_line("once more") == "5: didn't expect `more`"
  expect mistake_under_line("if heard(a.c)") == "5: the story has no `heard(a.c)`"
  expect mistake_under_line("set trust *= 2") == "5: expected `=`, `+=` or `-=`"
  expect mistake_under_line("set lied += 1") == "5: expected `=`"
  expect mistake_under_line("set visits(a) = 0")
    == "5: `visits(a)` keeps itself up to date, and can't be set"
}

test "no rows make the reader panic" (rows: List<(Keyword, Text)>) {
  _ = mistake_under_line(rows.map(((keyword, rest)) => "{keyword.word} {rest}").join("\n"))
}

// Takes a story with ` / ` between its rows.
fn mistake_among(rows: Str) -> Text { mistake_in(rows.replace(" / ", "\n")) }

test "the mistake on the lowest-numbered row is reported, whatever its kind" {
  expect mistake_among(
    "scene dock: The Dock / line ask: Ask. / if trusted / go dock / Mist lies on the water."
  ) == "3: the story has no `trusted`"
  expect mistake_among("scene dock: The Dock / line board: Board. / go boat / scene dock: Again")
    == "3: the story has no scene `boat`"
  expect mistake_among("score trust = high / scene dock: The Dock / Mist.")
    == "1: expected a whole number"
}

// These rows are numbered from 3.
fn mistake_at_dock(rows: Str) -> Text {
  mistake_among("scene dock: The Dock / line board: Board. / {rows}")
}

test "a slip in a declaration isn't blamed on a row that uses the name" {
  expect mistake_among("scene dock: The Dock / line ask: Ask. / if lied / flag lied = ture")
    == "4: expected `true` or `false`"
  expect mistake_at_dock("go boat / scene boat") == "4: expected `scene NAME: TEXT`"
  expect mistake_at_dock("go boat / scen boat: The Boat")
    == "4: a row can't begin with `scen`. If it's prose, put `>` before it"
}

test "a name can be declared below a faulty row" {
  expect mistake_at_dock("go boat / Mist. / scene boat: The Boat")
    == "4: a row can't begin with `Mist.`. If it's prose, put `>` before it"
}

test "a row is passed over for any undeclared name that it uses, wherever that is in the row" {
  row = each(
    "if lied",
    "if not(lied)",
    "if trusted and lied",
    "if (visits(dock) >= lied",
    "if 3 < lied",
    "set lied=true",
  )

  expect mistake_at_dock("{row} / flag lied=ture") == "4: expected `true` or `false`"
}

test "a scene's name and a line's each count in `visits` and `heard`" {
  expect mistake_at_dock("if {each("visits( boat ) > 0", "heard(boat.pay)")} / scene boat")
    == "4: expected `scene NAME: TEXT`"
  expect mistake_at_dock("if (heard(boat.pay) / scene boat / line pay: Pay.")
    == "4: expected `scene NAME: TEXT`"
  expect mistake_at_dock("if heard(dock.pay) / line pay") == "4: expected `line NAME: TEXT`"
}

test "a row isn't passed over for a word that isn't an undeclared name" {
  expect mistake_at_dock("if heard(dock.pay) / scene dock: Again")
    == "3: the story has no `heard(dock.pay)`"
  expect mistake_at_dock("if not lied / Do not go.") == "3: the story has no `lied`"
  expect mistake_at_dock("if visits(sea) > 0 / He visits her.")
    == "3: the story has no `visits(sea)`"
  expect mistake_at_dock("set trust = high / Too high / score trust")
    == "3: expected a whole number"
  expect mistake_at_dock("go / Mist.") == "3: the story has no scene ``"
}

test "a row is passed over only for the second word of a faulty row" {
  below = each("flag boat", "> boat", "# boat", "The old boat", "scene boats", "The boat.")
  expect mistake_at_dock("go boat / {below}") == "3: the story has no scene `boat`"
}

test "of several rows that use the same undeclared name, the first is reported" {
  expect mistake_at_dock("if lied / set lied = true") == "3: the story has no `lied`"
  expect mistake_among("scene a: A / line x: X / go boat / line y: Y / go boat")
    == "3: the story has no scene `boat`"
  expect mistake_among("scene a: A / line x: X / go boat / scen boat: The Boat")
    == "4: a row can't begin with `scen`. If it's prose, put `>` before it"
}

test "a score that's been renamed is missed where it's first used" {
  expect mistake_in(ferryman.replace("score trust = 1", "score faith = 1"))
    == "13: the story has no `trust`"
}

test "a mistake between a passed-over row and the slip is reported" {
  expect mistake_at_dock("go boat / if lied / scene boat") == "4: the story has no `lied`"
  expect mistake_at_dock("go boat / go dock / scene boat") == "4: this line already has a `go`"
}

test "the rows below a faulty scene or line belong to it" {
  expect mistake_at_dock("if heard(dock.pay) / scene boat / line pay: Pay.")
    == "3: the story has no `heard(dock.pay)`"
  expect mistake_at_dock("if heard(dock.pay) / scene dock: Again / line pay: Pay.")
    == "4: there's already a scene `dock`"
  expect mistake_at_dock("if dock / go dock / line pay / go dock") == "3: the story has no `dock`"
}

test "a `go` that isn't UTF-8 can be passed over, and still counts as its line's" {
  above = concat(["scene a: A\nline x: X\ngo caf", [0xe9]])
  below = concat(["\nscene caf", [0xe9], ": Inside"])
  expect mistake_in(above + below) == "4: it isn't UTF-8 text"
  expect mistake_in(concat([above, "\ngo a", below])) == "4: this line already has a `go`"
}

test "a faulty row is reported before the lack of any scene" {
  expect mistake_among("flag lied / scen dock: The Dock")
    == "2: a row can't begin with `scen`. If it's prose, put `>` before it"
}
