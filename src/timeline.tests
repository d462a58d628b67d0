import ./samples { boat_story, lines_named }

fn timeline_of(names: Str) -> Timeline {
  Timeline.new(boat_story(), lines_named(boat_story(), names))
}

test "rewinding restores visit counts and lines that may be heard only once" {
  var timeline = timeline_of("dock.greet dock.leave boat.leave")
  (greet, dock) = (timeline.choices.value[0], timeline.story.scenes[0])
  at_start = timeline.now.value

  timeline.seek(3)
  expect not timeline.now.value.is_offered(timeline.story.value, greet)
  expect timeline.now.ledger.values[dock.visits] == 2

  timeline.seek(0)
  expect timeline.now.value.is_offered(timeline.story.value, greet)
  expect timeline.now.ledger.values[dock.visits] == 1
  expect timeline.now.value == at_start
}

test "a list whose second choice is unavailable can be played for one step" {
  var timeline = timeline_of("dock.leave boat.confess boat.leave")
  expect timeline.playable == 1
  timeline.seek(1)
  expect timeline.next_choice() == timeline.choices.value[1]
}

test "an empty list has no next choice" { expect timeline_of("").next_choice() is none }
