// Plays a story: which lines are offered, what choosing one does, and replaying a list of choices.
import ./condition { is_true }
import ./ledger { Change, ExactChange, ExactOrigin, Ledger, Origin, after_effects, changes_by }
import ./proofs/records
import ./story { LineId, SceneId, Story, opening_scene }

pub type Playthrough {
  pub readonly scene: SceneId,
  // The choices that have been made so far.
  pub readonly made: List<LineId>,
  pub readonly ledger: Ledger,
}

// All that decides what can happen next.
pub spec data Situation { scene: SceneId, values: List<Int> }

pub spec fn Playthrough.situation(self) -> Situation {
  Situation { scene: @scene, values: @ledger.values }
}

pub spec fn is_available(story: Story, situation: Situation, id: LineId) -> Bool {
  story.lines.get(Int(id)) is some(line)
    and line.scene == situation.scene
    and is_true(line.condition, situation.values)
}

pub spec fn after_entering(story: Story, values: [Int], id: SceneId) -> Situation {
  scene = story.scenes.get(Int(id)) else return Situation { scene: id, values }
  Situation { scene: id, values: after_effects(values, scene.effects) }
}

pub spec fn after_choosing(story: Story, situation: Situation, id: LineId) -> Situation {
  line = story.lines.get(Int(id)) else return situation
  values = after_effects(situation.values, line.effects)
  next = line.next else return Situation { scene: situation.scene, values }
  after_entering(story, values, next)
}

pub spec fn initial_values(story: Story) -> [Int] { story.variables.all.map(it => it.initial) }

// Where a new playthrough is after these choices, and no others.
pub spec fn after_choices(story: Story, choices: [LineId]) -> Situation {
  claim result.values.size == story.variables.all.size

  last = choices.last() else return after_entering(story, initial_values(story), opening_scene)
  after_choosing(story, after_choices(story, choices[..choices.size - 1]), last)
}

// Every change that a new playthrough makes with these choices, and what each is credited to.
pub spec fn changes_after(story: Story, choices: [LineId]) -> [ExactChange] {
  last =
    choices.last() else return changes_on_entering(story, initial_values(story), opening_scene, 0)
  earlier = choices[..choices.size - 1]
  changes_after(story, earlier)
    + changes_on_choosing(story, after_choices(story, earlier).values, last, choices.size)
}

pub spec fn changes_on_choosing(
  story: Story,
  values: [Int],
  id: LineId,
  step: Int,
) -> [ExactChange] {
  line = story.lines.get(Int(id)) else return []
  own = changes_by(values, line.effects, ExactOrigin { step, scene: line.scene, line: id })
  next = line.next else return own
  own + changes_on_entering(story, after_effects(values, line.effects), next, step)
}

pub spec fn changes_on_entering(
  story: Story,
  values: [Int],
  id: SceneId,
  step: Int,
) -> [ExactChange] {
  scene = story.scenes.get(Int(id)) else return []
  changes_by(values, scene.effects, ExactOrigin { step, scene: id, line: none })
}

// Whether its ledger has just what the choices that were made did.
pub spec fn Playthrough.has_true_record(self, story: Story) -> Bool {
  @ledger.initial == initial_values(story) and @ledger.record() == changes_after(story, @made)
}

// Whether each of these choices is available when its turn comes.
pub spec fn can_be_played(story: Story, choices: [LineId]) -> Bool {
  every at, choice in choices {
    is_available(story, after_choices(story, choices[..at]), choice)
  }
}

// Whether it's just as a new playthrough of its choices would be.
pub spec fn Playthrough.follows(self, story: Story) -> Bool {
  can_be_played(story, @made)
    and @situation() == after_choices(story, @made)
    and @has_true_record(story)
}

pub fn Playthrough.is_offered(self, story: Story, id: LineId) -> Bool {
  claim result == is_available(story, @situation(), id)

  line = story.lines.get(Int(id)) else return false  // An edit has taken it out of the story.
  line.scene == @scene and line.condition.holds(@ledger.values)
}

// The changes that the latest choice made, or the opening scene if none has been made.
pub fn Playthrough.latest_changes(self) -> [Change] {
  @ledger.changes[@ledger.changes.partition_point(change => change.origin.step < @made.size)..]
}

// Makes the choices in order, from the story's start, for as long as they're offered.
pub fn replay(story: Story, choices: [LineId]) -> Playthrough {
  // No choice is skipped or swapped for another, and none is made while it's unavailable.
  claim result.made.is_prefix_of(choices) and can_be_played(story, result.made)

  // It only stops early at a choice that's unavailable.
  claim if choices.get(result.made.size) is some(next) {
    not is_available(story, result.situation(), next)
  }

  claim result.situation() == after_choices(story, result.made)
  claim result.has_true_record(story)

  var playthrough = start(story)
  for at, choice in choices {
    invariant playthrough.made == choices[..at] and can_be_played(story, playthrough.made)
    invariant playthrough.situation() == after_choices(story, playthrough.made)

    if not playthrough.is_offered(story, choice) { break }
    playthrough.choose(story, choice)
  }

  playthrough
}

fn start(story: Story) -> Playthrough {
  claim result.made.is_empty() and result.situation() == after_choices(story, [])
  claim result.has_true_record(story)

  initial = story.variables.all.map(it => it.initial)
  var playthrough = Playthrough { scene: opening_scene, made: [], ledger: Ledger.new(initial) }
  playthrough.enter(story, opening_scene)
  playthrough
}

// Each step back or forward replays the list, which is a little slower if this is a call.
pub inline fn Playthrough.choose(edit self, story: Story, id: LineId) {
  proved require is_available(story, @situation(), id)

  claim @made == old @made + [id] and @ledger.initial == old @ledger.initial
  claim @situation() == after_choosing(story, (old self).situation(), id)
  claim @ledger.record()
    == (old @ledger).record() + changes_on_choosing(story, old @ledger.values, id, @made.size)

  line = story.lines[id]
  @made.push(id)
  @ledger.apply(line.effects, Origin { step: @made.size, scene: @scene, line: id })
  if line.next is some(next) { @enter(story, next) }
}

// Undoes the latest choice, in a time that doesn't depend on how many came before it.
pub fn Playthrough.take_back(edit self, story: Story) {
  require not @made.is_empty()
  proved require @follows(story)

  claim @made == (old @made)[..(old @made).size - 1] and @follows(story)

  line = story.lines[@made.remove(@made.size - 1)]
  on_entering = if line.next is some(next) { story.scenes[next].effects.size } else { 0 }
  @ledger.rewind(@ledger.changes.size - line.effects.size - on_entering)
  @scene = line.scene
  proof records.true_record_has_true_values(story, @made, @ledger)
}

fn Playthrough.enter(edit self, story: Story, id: SceneId) {
  @scene = id
  @ledger.apply(story.scenes[id].effects, Origin { step: @made.size, scene: id, line: none })
}
