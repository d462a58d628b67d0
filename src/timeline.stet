// A list of choices, and a position in it that can move forward and back.
//
// Each move replays the story from its start, so there's no kind of state that a rewind could
// forget to restore. `Playthrough.take_back` is for the search, which has its own playthrough.
//
// What follows from a timeline's claims is in proofs/theorems.stet.
import ./playthrough { Playthrough, after_choices, can_be_played, is_available, replay }
import ./renumbering { Renumbering, lacks_all, names_of }
import ./story { LineId, Story, keeps_count, lists_its_lines }
import ./way { Way }

// The fields are frozen because the interface copies its state for each key.
pub type Timeline {
  pub readonly story: Frozen<Story>,
  // The names of the lines that edits have taken out. Their ids follow those of the story's lines.
  pub readonly missing: Frozen<List<Text>> = Frozen.of([]),
  pub readonly choices: Frozen<List<LineId>>,
  // How many of the choices can be made before one is unavailable.
  pub readonly playable: Size,
  // The playthrough as it is at the current position.
  pub readonly now: Frozen<Playthrough>,
}
  claim keeps_count(@story.value) and lists_its_lines(@story.value)
  claim lacks_all(@story.value, @missing.value)
  claim stops_after(@story.value, @choices.value, @playable)
  claim @now.made.size <= @playable and @now.made.is_prefix_of(@choices.value)
  // However we got here, every variable is as it would be if only the earlier choices were made.
  claim @now.value.situation() == after_choices(@story.value, @now.made)
  // And the record has just the changes that those made, each credited to its scene and choice.
  claim @now.value.has_true_record(@story.value)

// Whether the first `count` choices can be played, and the next one, if there is one, can't.
pub spec fn stops_after(story: Story, choices: [LineId], count: Int) -> Bool {
  0 <= count <= choices.size
    and can_be_played(story, choices[..count])
    and if choices.get(count) is some(next) {
      not is_available(story, after_choices(story, choices[..count]), next)
    } else {
      true
    }
}

// Begins before the first choice.
pub fn Timeline.new(take story: Story, take choices: List<LineId>) -> Timeline {
  proved require keeps_count(story), lists_its_lines(story)

  claim result.choices.value == choices and result.position() == 0

  playable = replay(story, choices).made.size
  now = Frozen.of(replay(story, []))
  Timeline { story: Frozen.of(story), choices: Frozen.of(choices), playable, now }
}

// How many choices have been made.
pub fn Timeline.position(self) -> Size { @now.made.size }

// The choice that the list makes from here, whether or not it's available.
pub fn Timeline.next_choice(self) -> LineId? { try @choices.value.get(@position()) }

pub spec fn Timeline.name_of(self, id: LineId) -> Text? {
  names_of(@story.value, @missing.value).get(Int(id))
}

// The name of a choice, whether or not the story still has its line.
pub fn Timeline.name(self, id: LineId) -> Str {
  claim @name_of(id) == result

  count = @story.lines.size
  if Int(id) < count { @story.lines[id].name } else { @missing.value[Int(id) - count] }
}

pub fn Timeline.seek(edit self, position: Size) {
  require position <= @playable
  proved require position <= @playable

  claim @position() == position
  claim identical(self, Timeline { ..old self, now: @now })

  @now = Frozen.of(replay(@story.value, @choices.value[..position]))
}

// Makes this choice in place of the next one, or after the last, and replays the rest.
pub fn Timeline.replace_next(edit self, id: LineId) {
  proved require is_available(@story.value, @now.value.situation(), id)

  spec at = old @position()
  spec list = old @choices.value
  claim @choices.value == if at < list.size { list.with_item_at(at, id) } else { list + [id] }

  // The new choice is made, and the replay goes on as far as it can.
  claim @position() > at and @position() == @playable
  claim identical(@story, old @story)

  @replay_with(@choices_made() + [id] + @choices_after_next())
}

// Makes this choice before the next one, and replays the rest.
pub fn Timeline.insert(edit self, id: LineId) {
  proved require is_available(@story.value, @now.value.situation(), id)

  spec at = old @position()
  claim @choices.value == (old @choices.value)[..at] + [id] + (old @choices.value)[at..]
  claim @position() > at and @position() == @playable
  claim identical(@story, old @story)

  @replay_with(@choices_made() + [id] + @choices.value[@position()..])
}

// Leaves the next choice out, and replays the rest.
pub fn Timeline.remove_next(edit self) {
  require @next_choice() is not none

  spec at = old @position()
  claim @choices.value == (old @choices.value).without(at)
  claim @position() >= at and @position() == @playable
  claim identical(@story, old @story)

  @replay_with(@choices_made() + @choices_after_next())
}

// Changes the choices before the position in this way, and stays at the matching position.
pub fn Timeline.apply(edit self, way: Way) {
  proved require way.start + way.removed <= @position()
  proved require can_be_played(@story.value, way.changed(@now.made))

  claim @choices.value == way.changed(old @choices.value)
    and @now.made == way.changed(old @now.made)
  claim identical(@story, old @story)

  position = way.moved(@position())
  @replay_with(way.applied_to(@choices.value))
  @seek(position)
}

fn Timeline.choices_made(self) -> [LineId] { @choices.value[..@position()] }

fn Timeline.choices_after_next(self) -> [LineId] {
  @choices.value[min(@position() + 1, @choices.value.size)..]
}

// Takes a new list of choices, and plays as many of them as it can.
pub fn Timeline.replay_with(edit self, take choices: List<LineId>) {
  claim @choices.value == choices and @position() == @playable
  claim identical(@story, old @story)

  now = replay(@story.value, choices)
  @playable = now.made.size
  @now = Frozen.of(now)
  @choices = Frozen.of(choices)
}

// Whether these choices have the names that those had in an earlier timeline, in the same order.
pub spec fn Timeline.names_alike(
  self,
  these: [LineId],
  earlier: Timeline,
  those: [LineId],
) -> Bool {
  these.size == those.size and every at, id in these { @name_of(id) == earlier.name_of(those[at]) }
}

// Replays the same choices in an edited story, to the same position or as near as they can be
// played. Any ids that the caller has kept have to go through the result.
pub fn Timeline.reload(edit self, take story: Story) -> Renumbering {
  proved require keeps_count(story), lists_its_lines(story)

  claim identical(@story.value, old story)
  claim @names_alike(@choices.value, old self, old @choices.value)
  claim @position() == min(old @position(), @playable)
  claim every was: LineId {
    if result.ids.get(Int(was)) is some(id) { @name_of(id) == (old self).name_of(was) }
  }

  renumbering = Renumbering.new(@story.lines.map(line => line.name) + @missing.value, story)
  choices = renumbering.choices(@choices.value)
  playable = replay(story, choices).made.size
  now = replay(story, choices[..min(@position(), playable)])
  self = Timeline {
    story: Frozen.of(story),
    missing: Frozen.of(renumbering.missing),
    choices: Frozen.of(choices),
    playable,
    now: Frozen.of(now),
  }

  renumbering
}
