import ./samples { boat_story, lines_named, story_of }
import ./wording

fn timeline_of(names: Str) -> Timeline {
  Timeline.new(boat_story(), lines_named(boat_story(), names))
}

test "rewinding restores visit counts and lines that may be heard only once" {
  var timeline = timeline_of("dock.greet dock.leave boat.leave")
  (greet, dock) = (timeline.choices.value[0], timeline.story.scenes[0])
  at_start = timeline.now.value

  timeline.seek(3)
  expect not timeline.now.value.is_offered(timeline.story.value, greet)
  expect timeline.now.ledger.values[dock.visits] == 2

  timeline.seek(0)
  expect timeline.now.value.is_offered(timeline.story.value, greet)
  expect timeline.now.ledger.values[dock.visits] == 1
  expect timeline.now.value == at_start
}

test "a list whose second choice is unavailable can be played for one step" {
  var timeline = timeline_of("dock.leave boat.confess boat.leave")
  expect timeline.playable == 1
  timeline.seek(1)
  expect timeline.next_choice() == timeline.choices.value[1]
}

test "an empty list has no next choice" { expect timeline_of("").next_choice() is none }

fn Timeline.names(self) -> Text { @choices.value.map(id => @name(id)).join(" ") }

const round_trip = "dock.greet dock.leave boat.leave"

test "the choices replay in an edited story, wherever their lines now are" {
  var timeline = timeline_of(round_trip)
  timeline.seek(2)
  edited = story_of(
    "score trust / scene dock: D / line leave: L / go boat / line greet: G / set trust += 7"
      + " / scene cave: C / line leave: L / scene boat: B / line leave: L / go dock"
  )

  _ = timeline.reload(edited)
  expect timeline.choices.value == lines_named(edited, round_trip)
  expect timeline.position() == 2 and timeline.playable == 3 and timeline.now.ledger.values[0] == 7
}

test "a choice whose line was taken out stops the replay, until the line is back" {
  var timeline = timeline_of(round_trip)
  timeline.seek(3)
  _ = timeline.reload(story_of("scene dock: D / line greet: G / line depart: L / line wait: W"))
  expect timeline.names() == round_trip and timeline.position() == 1 and timeline.playable == 1
  expect wording.replay_outcome(timeline)
    == "The replay stops at choice 2 of 3: dock.leave is no longer in the story."

  _ = timeline.reload(story_of("scene cave: C"))
  expect timeline.names() == round_trip and timeline.playable == 0

  _ = timeline.reload(boat_story())
  expect timeline.choices.value == lines_named(boat_story(), round_trip) and timeline.playable == 3
}
