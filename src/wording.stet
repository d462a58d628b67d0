// Puts the state of a playthrough into words.
import ./condition { VariableId }
import ./ledger { Change }
import ./story { Story }
import ./timeline { Timeline }

pub fn value(story: Story, variable: VariableId, number: Int) -> Text {
  if story.variables.all[variable].kind.is_number { "{number}" } else { "{number != 0}" }
}

// Such as `trust 3 → 1`.
pub fn change(story: Story, made: Change) -> Text {
  name = story.variables.all[made.variable].name
  "{name} {value(story, made.variable, made.before)} → {value(story, made.variable, made.after)}"
}

// How far the list of choices can be played, and what stops it.
pub fn replay_outcome(timeline: Timeline) -> Text {
  count = timeline.choices.value.size
  blocked = timeline.choices.value.get(timeline.playable) else {
    return if count == 0 { "There are no choices yet." } else { "Every choice replays." }
  }

  line = timeline.story.lines[blocked]
  reason = if timeline.position() < timeline.playable {
    "isn't available"
  } else if line.scene == timeline.now.scene {
    "is locked"
  } else {
    "isn't in this scene"
  }

  "The replay stops at choice {timeline.playable + 1} of {count}: {line.name} {reason}."
}
