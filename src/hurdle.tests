import ./model { ModelStory, ModelTimeline, Report }
import ./playthrough { replay }
import ./samples { app_for }

test "from any earlier point, a hurdle is cleared just if its condition holds after the choices" (
  model: ModelStory,
  report: Report,
) {
  timeline = app_for(ModelTimeline.new(model, report)).timeline
  (story, choices) = (timeline.story.value, timeline.choices.value[..timeline.playable])
  values = List.filled_by(choices.size + 1, count => replay(story, choices[..count]).ledger.values)
  for id: LineId, line in story.lines {
    var hurdle = Hurdle.new(id)
    for at, choice in reverse choices {
      hurdle.prepend(story, choice)
      expect hurdle.is_cleared(story, values[at]) == line.condition.holds(values[choices.size])
    }
  }
}
