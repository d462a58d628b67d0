import ./expressions
import ./ledger { Origin }
import ./playthrough { replay }
import ./samples { boat_story, lines_named }
import ./source { Row }
import ./story { SceneId }

fn ledger_after(names: Str) -> Ledger {
  replay(boat_story(), lines_named(boat_story(), names)).ledger
}

fn blamed(text: Str, names: Str) -> List<Requirement> {
  parsed = expressions.parse_condition(Row { number: 1, text }, text, boat_story().variables)
  unmet(parsed, ledger_after(names).values)
}

fn described(text: Str, names: Str) -> List<(Text, Bool)> {
  blamed(text, names).map(it => (it.test.text, it.must_pass))
}

fn closed_by(text: Str, names: Str) -> Origin? {
  record = ledger_after(names)
  record.changes[try closing_change(blamed(text, names)[0], record)].origin
}

test "only the failing side of an and is blamed, and both sides of an or" {
  expect described("trust > 0 and lied", "") == [("lied", true)]
  expect described("trust > 1 or lied", "") == [("trust > 1", true), ("lied", true)]
}

test "an or that holds isn't blamed for its other side" {
  expect described("(lied or trust > 0) and has_coin", "") == [("has_coin", true)]
}

test "under a not, the tests that pass are blamed" {
  expect described("not (lied or has_coin)", "dock.lie") == [("lied", false)]
  expect described("not (lied and trust < 0)", "dock.lie")
    == [("lied", false), ("trust < 0", false)]
}

test "the change that closed a line needn't be the one that last set its value" {
  names = "dock.greet dock.lie dock.leave"
  lie = lines_named(boat_story(), "dock.lie")[0]
  expect closed_by("trust >= 3", names) == Origin { step: 2, scene: SceneId(0), line: lie }

  record = ledger_after(names)
  expect record.last_change(0) is some(at)
    and record.changes[at].origin == Origin { step: 3, scene: SceneId(1), line: none }
}

test "a line that closed twice is traced to the second time" {
  expect closed_by("trust > 0", "dock.lie dock.greet dock.lie")?.step == 3
}

test "setting a flag again is its last change, but not what closed the line" {
  record = ledger_after("dock.lie dock.lie")
  expect record.last_change(1) is some(at) and record.changes[at].origin.step == 2
  expect closed_by("not lied", "dock.lie dock.lie")?.step == 1
}

test "nothing closed a line that was never open" {
  expect closed_by("has_coin", "dock.greet") is none
  expect ledger_after("dock.greet").last_change(2) is none
}
