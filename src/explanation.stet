// Explains why a line is locked, as a list of clues.
import ./blame { Cause, History, Requirement }
import ./condition { VariableId }
import ./ledger { Change, Ledger }
import ./story { Effect, Line, Story }
import ./wording

// A flag may be set in hundreds of places, and naming them all would bury the other clues.
const max_setters_named = 5

pub type ClueKind =
  | rule     // a condition, as it was written
  | failure  // a part of it that fails
  | change   // something that set a value in that part
  | closing  // the change since which that part has failed
  | remark

// `position` is where to rewind to, to be about to make the choice behind this clue.
pub data Clue { kind: ClueKind, text: Text, position: Size? = none }

// With `has_full_history`, it lists every change to a failing value, and not just the two that
// matter most.
pub fn explain(story: Story, ledger: Ledger, line: Line, has_full_history: Bool) -> List<Clue> {
  var clues = line.condition_rows.map(text => Clue { kind: :rule, text })
  for requirement in blame.unmet(line.condition, ledger.values) {
    clues.push(Clue { kind: :failure, text: failure_text(story, ledger, requirement) })
    clues.append(history(story, ledger, requirement, has_full_history))
    for variable in requirement.variables() {
      if ledger.last_change(variable) is none {
        clues.push(Clue { kind: :remark, text: never_set_text(story, variable) })
      }
    }
  }

  clues
}

fn failure_text(story: Story, ledger: Ledger, requirement: Requirement) -> Text {
  facts = requirement.variables().map(variable => {
    value = wording.value(story, variable, ledger.values[variable])
    "{story.variables.all[variable].name} is {value}"
  })

  negation = if requirement.must_pass { "" } else { "not " }
  "{negation}{requirement.test.text} ({facts.join(", ")})"
}

// The changes to the requirement's variables, with the latest first.
fn history(story: Story, ledger: Ledger, requirement: Requirement, is_full: Bool) -> List<Clue> {
  History { causes, hidden } = blame.history(requirement, ledger, is_full)
  var clues = causes.map(cause => cause_clue(story, ledger.changes[cause.at], cause))
  if hidden > 0 {
    text = "h shows {hidden.with_noun("more change", "more changes")}"
    clues.push(Clue { kind: :remark, text })
  }

  clues
}

fn cause_clue(story: Story, change: Change, cause: Cause) -> Clue {
  (what, origin) = (role(cause.is_last, cause.is_closing), origin_text(story, change))
  Clue {
    kind: if cause.is_closing { :closing } else { :change },
    text: "{what} {origin}: {wording.change(story, change)}",
    position: if change.origin.step == 0 { none } else { change.origin.step - 1 },
  }
}

table role(is_last: Bool, is_closing: Bool) -> Str {
  true  | true  => "closed and last set"
  true  | false => "last set"
  false | true  => "closed"
  false | false => "set"
}

fn origin_text(story: Story, change: Change) -> Text {
  (step, title) = (change.origin.step, story.scenes[change.origin.scene].title)
  if change.origin.line is some(id) {
    "in {title} by choice {step}, {story.lines[id].name}"
  } else if step == 0 {
    "on entering {title} at the start"
  } else {
    "on entering {title} after choice {step}"
  }
}

// A value that's never been set has no scene to blame, so this says where it could have been.
fn never_set_text(story: Story, variable: VariableId) -> Text {
  name = story.variables.all[variable].name
  var setters = List<Text>()
  for line in story.lines {
    if sets(line.effects, variable) { setters.push(line.name) }
  }

  for scene in story.scenes {
    if sets(scene.effects, variable) { setters.push("entering {scene.title}") }
  }

  if setters.is_empty() { return "nothing in the story sets {name}" }
  named = setters.first_items(max_setters_named)
  others = if named.size < setters.size { " and {setters.size - named.size} more" } else { "" }
  "{name} hasn't been set yet. It's set by {named.join(", ")}{others}"
}

fn sets(effects: [Effect], variable: VariableId) -> Bool {
  effects.any(effect => effect.variable == variable)
}
