import ./model { ModelStory, ModelTimeline, Report }
import ./samples { app_for, boat_story, lines_named }

fn play(names: Str) -> Playthrough { replay(boat_story(), lines_named(boat_story(), names)) }

fn Playthrough.value(self, name: Str) -> Int {
  @ledger.values[boat_story().variables.find(name) else panic("the story has {name}")]
}

fn Playthrough.offers(self, name: Str) -> Bool {
  @is_offered(boat_story(), lines_named(boat_story(), name)[0])
}

test "the opening scene counts as a visit" {
  expect play("").value("visits(dock)") == 1 and play("").value("visits(boat)") == 0
}

test "a line with no destination stays in its scene, and isn't another visit" {
  expect play("dock.greet").value("visits(dock)") == 1
  expect play("dock.leave boat.leave").value("visits(dock)") == 2
}

test "a line's effects happen, and so do those of the scene that it enters" {
  expect play("dock.greet dock.leave").value("trust") == 4
  expect play("dock.lie dock.lie").value("trust") == -3
}

test "a line is offered in its own scene, while its condition holds" {
  expect play("dock.greet dock.leave").offers("boat.confess")
  expect not play("dock.greet").offers("boat.confess")
  expect not play("dock.leave").offers("boat.confess")
}

test "a line that may be heard only once stays locked on a later visit" {
  expect play("").offers("dock.greet")
  expect not play("dock.greet dock.leave boat.leave").offers("dock.greet")
}

test "a replay stops at a locked choice, even if the next one is available" {
  expect play("dock.greet dock.greet dock.leave").made == lines_named(boat_story(), "dock.greet")
}

test "a line of the same name in another scene isn't a substitute" {
  expect play("dock.leave dock.leave").made.size == 1
}

test "taking a choice back leaves the playthrough as if it had never been made" (
  model: ModelStory,
  report: Report,
) {
  timeline = app_for(ModelTimeline.new(model, report)).timeline
  (story, choices) = (timeline.story.value, timeline.choices.value)
  var playthrough = replay(story, choices)
  for count in reverse 0..playthrough.made.size {
    playthrough.take_back(story)
    expect playthrough == replay(story, choices[..count])
  }
}
