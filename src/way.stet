// A small change to the list of choices, which may open a locked line.
import ./playthrough { after_choices, can_be_played, is_available }
import ./story { LineId, Story }

// Keeps `start` choices, takes the next `removed` out, and puts these lines there.
pub data Way { start: Size, removed: Size, inserted: List<LineId> }

pub spec fn Way.size(self) -> Int { max(@removed, @inserted.size) }

pub spec fn Way.changed(self, choices: [LineId]) -> [LineId] {
  if @start + @removed > choices.size { return choices }
  choices[..@start] + @inserted + choices[@start + @removed..]
}

// Whether it changes only choices that have been made, those then replay, and the line is offered.
pub spec fn Way.opens(self, story: Story, made: [LineId], line: LineId) -> Bool {
  @start + @removed <= made.size
    and can_be_played(story, @changed(made))
    and is_available(story, after_choices(story, @changed(made)), line)
}

pub fn Way.applied_to(self, choices: [LineId]) -> List<LineId> {
  claim result == @changed(choices)

  choices[..@start] + @inserted + choices[@start + @removed..]
}

// Where a position that's after the change ends up.
pub fn Way.moved(self, position: Size) -> Size { position - @removed + @inserted.size }

// A route is the choices that have been made, and then a locked line. This says whether all of it
// replays once the choices are changed in this way.
pub spec fn works(way: Way, story: Story, route: [LineId]) -> Bool {
  way.start + way.removed < route.size and can_be_played(story, way.changed(route))
}

pub proof fn working_is_opening(way: Way, story: Story, made: [LineId], line: LineId) {
  claim works(way, story, made + [line]) == way.opens(story, made, line)
}
