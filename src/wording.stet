// Puts the state of a playthrough into words.
import ./condition { VariableId }
import ./ledger { Change }
import ./search { Finding, Findings }
import ./story { Story }
import ./timeline { Timeline }
import ./way { Way }

pub fn value(story: Story, variable: VariableId, number: Int) -> Text {
  if story.variables.all[variable].kind.is_number { "{number}" } else { "{number != 0}" }
}

// Such as `trust 3 → 1`.
pub fn change(story: Story, made: Change) -> Text {
  name = story.variables.all[made.variable].name
  "{name} {value(story, made.variable, made.before)} → {value(story, made.variable, made.after)}"
}

// How far the list of choices can be played, and what stops it.
pub fn replay_outcome(timeline: Timeline) -> Text {
  count = timeline.choices.value.size
  blocked = timeline.choices.value.get(timeline.playable) else {
    return if count == 0 { "There are no choices yet." } else { "Every choice replays." }
  }

  reason = match timeline.story.lines.get(Int(blocked)) {
    none => "is no longer in the story"
    some(_) if timeline.position() < timeline.playable => "isn't available"
    some(line) if line.scene == timeline.now.scene => "is locked"
    some(_) => "isn't in this scene"
  }

  name = timeline.name(blocked)
  "The replay stops at choice {timeline.playable + 1} of {count}: {name} {reason}."
}

// Such as `replace 6 toll.plead with toll.pay`.
pub fn way(timeline: Timeline, finding: Finding) -> Text {
  Way { start, removed, inserted } = finding.way
  taken_out = List.filled_by(removed, at => numbered_choice(timeline, start + at)).join(", ")
  put_in = inserted.map(id => timeline.story.lines[id].name).join(", ")
  action = match (removed, inserted.size) {
    (0, _) if start == 0 => "insert {put_in} at the start"
    (0, _) => "insert {put_in} after {numbered_choice(timeline, start - 1)}"
    (_, 0) => "remove {taken_out}"
    else => "replace {taken_out} with {put_in}"
  }

  stop = finding.stops_at else return action
  "{action} (then stops at {timeline.name(stop)})"
}

fn numbered_choice(timeline: Timeline, position: Size) -> Text {
  "{position + 1} {timeline.story.lines[timeline.choices.value[position]].name}"
}

// What there is to say besides the ways.
pub fn search_outcome(findings: Findings) -> Text? {
  match findings.outcome {
    :all_found if findings.ways.is_empty() => {
      "No change to three neighbouring choices or fewer opens it."
    }
    :all_found => none
    :more_exist => "There are more."
    :cut_short => "The search was cut short."
  }
}
