// A plain model of a story and its playthroughs, for generated tests. It's written from the spec,
// README.md and NOTES.md, and calls none of the program's code.

pub type Place = dock | boat | shore
pub type Slot = ask | joke | wait
pub data Choice { place: Place, slot: Slot }

type Score = trust | fear
type Flag = lied | paid
type Small = Int where -2 <= it <= 4
type Count = score(Score) | visits(Place)

table Sign | symbol: Str {
  below    | "<"
  at_most  | "<="
  equal    | "=="
  unequal  | "!="
  at_least | ">="
  above    | ">"
}

type Fact =
  | with_number(Count, Sign, Small)
  | with_count(Count, Sign, Count)
  | flag(Flag)
  | heard(Choice)

type Rule = fact(Fact) | unless(Rule) | both(Rule, Rule) | either(Rule, Rule)

type Outcome = gain(Score, Small) | lose(Score, Small) | reset(Score, Small) | mark(Flag, Bool)
type Outcomes = List<Outcome> where it.size <= 4

// A row that can lock a line.
type Lock = rule(Rule) | once
type Locks = List<Lock> where it.size <= 3

pub data ModelLine { locks: Locks, outcomes: Outcomes, next: Place? }
data ModelScene { outcomes: Outcomes, lines: [ModelLine; 3] }

pub data ModelStory {
  trust: Small,
  has_paid: Bool,
  scenes: [ModelScene; 3],
  // A scene that nothing leads to. It moves the later scenes, lines and variables down the file.
  has_spare_scene: Bool = false,
}

// What the writer may do to a story between two reloads.
pub type Edit = rewrite(ModelStory) | change_line(Choice, ModelLine) | toggle_spare_scene

pub fn ModelStory.edited(self, change: Edit) -> ModelStory {
  var story = copy self
  match change {
    :rewrite(other) => story = other
    :change_line(choice, line) => story.scenes[Int(choice.place)].lines[Int(choice.slot)] = line
    :toggle_spare_scene => story.has_spare_scene = not @has_spare_scene
  }

  story
}

pub fn Choice.name(self) -> Text { "{@place.name}.{@slot.name}" }

// This differs from the name, so that a clue can't give one for the other.
pub fn Place.title(self) -> Text { "The {@name}" }

fn ModelStory.line(self, choice: Choice) -> ModelLine {
  @scenes[Int(choice.place)].lines[Int(choice.slot)]
}

fn Count.written(self) -> Text {
  match self {
    :score(score) => score.name
    :visits(place) => "visits({place.name})"
  }
}

// The names of the values that it tests.
fn Fact.subjects(self) -> List<Text> {
  match self {
    :with_count(left, _, right) if left != right => [left.written(), right.written()]
    :with_number(left, _, _) | :with_count(left, _, _) => [left.written()]
    :flag(_) | :heard(_) => [@written()]
  }
}

fn Fact.written(self) -> Text {
  match self {
    :with_number(left, sign, number) => "{left.written()} {sign.symbol} {number}"
    :with_count(left, sign, right) => "{left.written()} {sign.symbol} {right.written()}"
    :flag(flag) => flag.name
    :heard(choice) => "heard({choice.name()})"
  }
}

// This has only the parentheses that it needs. `binding` is 1 inside an `and`, and 2 after a `not`.
fn Rule.written(self, binding: Int = 0) -> Text {
  (text, own_binding): (Text, Int) = match self {
    :fact(fact) => (fact.written(), 2)
    :unless(inner) => ("not {inner.written(2)}", 2)
    :both(a, b) => ("{a.written(1)} and {b.written(1)}", 1)
    :either(a, b) => ("{a.written()} or {b.written()}", 0)
  }

  if own_binding < binding { "({text})" } else { text }
}

fn Lock.written(self) -> Text {
  if self is :rule(rule) { "if {rule.written()}" } else { "once" }
}

fn Outcome.subject(self) -> Text {
  match self {
    :gain(score, _) | :lose(score, _) | :reset(score, _) => score.name
    :mark(flag, _) => flag.name
  }
}

fn Outcome.written(self) -> Text {
  match self {
    :gain(score, number) => "set {score.name} += {number}"
    :lose(score, number) => "set {score.name} -= {number}"
    :reset(score, number) => "set {score.name} = {number}"
    :mark(flag, is_set) => "set {flag.name} = {is_set}"
  }
}

// The story's file, which declares two variables above the scenes and two below.
pub fn ModelStory.written(self) -> Text {
  var rows: List<Text> = ["score trust = {@trust}", "flag lied"]
  for place in Place.all {
    if place is :boat and @has_spare_scene { rows.push("scene spare: Spare\nline ask: Spare?") }
    rows.push("scene {place.name}: {place.title()}")
    for outcome in @scenes[Int(place)].outcomes { rows.push(outcome.written()) }
    for slot in Slot.all {
      line = @line(Choice { place, slot })
      rows.push("line {slot.name}: {slot.name}?")
      for lock in line.locks { rows.push(lock.written()) }
      if line.next is some(next) { rows.push("go {next.name}") }
      for outcome in line.outcomes { rows.push(outcome.written()) }
    }
  }

  (rows + ["score fear", "flag paid = {@has_paid}"]).join("\n")
}

type Values { by_name: Map<Text, Int> = Map() }

fn Values.get(self, name: Str) -> Int { @by_name.get(name) else 0 }

fn Values.shown(self, name: Str) -> Text {
  is_flag = name is "lied" | "paid" or name.starts_with("heard(")
  if is_flag { "{@get(name) == 1}" } else { "{@get(name)}" }
}

fn Sign.compare(self, left: Int, right: Int) -> Bool {
  match self {
    :below => left < right
    :at_most => left <= right
    :equal => left == right
    :unequal => left != right
    :at_least => left >= right
    :above => left > right
  }
}

fn Values.is_so(self, fact: Fact) -> Bool {
  match fact {
    :with_number(left, sign, number) => sign.compare(@get(left.written()), number)
    :with_count(left, sign, right) => sign.compare(@get(left.written()), @get(right.written()))
    :flag(_) | :heard(_) => @get(fact.written()) == 1
  }
}

// The facts that keep a rule from being `wanted`. There are none if it is.
fn Values.obstacles(self, rule: Rule, wanted: Bool) -> List<Fact> {
  match rule {
    :fact(fact) => if @is_so(fact) == wanted { [] } else { [fact] }
    :unless(inner) => @obstacles(inner, not wanted)
    :both(a, b) | :either(a, b) => {
      (left, right) = (@obstacles(a, wanted), @obstacles(b, wanted))
      is_one_enough = (rule is :either(_, _)) == wanted
      if is_one_enough and (left.is_empty() or right.is_empty()) { [] } else { left + right }
    }
  }
}

// Where a value was set, in the words of a clue, and how many choices came before the one that did.
data Setter { words: Text, position: Int? }
data Event { name: Text, before: Values, after: Values, setter: Setter }

// The values as declared, or between two choices, and how many events came before them.
data Point { values: Values, event_count: Int }

pub type World {
  pub readonly place: Place,
  values: Values,
  events: List<Event> = [],
  points: List<Point> = [],
}

pub fn World.value(self, name: Str) -> Int { @values.get(name) }

// Such as `lied false`.
pub fn World.shown(self, name: Str) -> Text { "{name} {@values.shown(name)}" }

fn World.set(edit self, name: Str, value: Int, setter: Setter) {
  before = copy @values
  @values.by_name[name] = value
  @events.push(Event { name, before, after: @values, setter })
}

fn World.mark_point(edit self) {
  @points.push(Point { values: @values, event_count: @events.size })
}

fn World.undergo(edit self, outcomes: [Outcome], setter: Setter) {
  for outcome in outcomes {
    value = match outcome {
      :gain(score, number) => @value(score.name) + number
      :lose(score, number) => @value(score.name) - number
      :reset(_, number) => number
      :mark(_, is_set) => if is_set { 1 } else { 0 }
    }

    @set(outcome.subject(), value, setter)
  }
}

fn World.arrive(edit self, story: ModelStory, place: Place, position: Int?) {
  when = if position is some(at) { "after choice {at + 1}" } else { "at the start" }
  setter = Setter { words: "on entering {place.title()} {when}", position }
  visits = "visits({place.name})"
  @place = place
  @set(visits, @value(visits) + 1, setter)
  @undergo(story.scenes[Int(place)].outcomes, setter)
}

// The facts that lock a line of this scene.
fn World.obstacles(self, story: ModelStory, slot: Slot) -> List<Fact> {
  choice = Choice { place: @place, slot }
  story.line(choice).locks.flat_map(lock => match lock {
    :rule(rule) => @values.obstacles(rule, true)
    :once => @values.obstacles(:fact(:heard(choice)), false)
  })
}

pub fn World.offers(self, story: ModelStory, choice: Choice) -> Bool {
  choice.place == @place and @obstacles(story, choice.slot).is_empty()
}

// Makes the choices until one isn't offered. Also returns how many were made.
pub fn ModelStory.play(self, choices: [Choice]) -> (World, Int) {
  by_name: Map<Text, Int> =
    Map.of_pairs([("trust", Int(@trust)), ("paid", if @has_paid { 1 } else { 0 })])
  var world = World { place: :dock, values: Values { by_name } }
  world.mark_point()
  world.arrive(self, :dock, none)
  world.mark_point()
  for at, choice in choices {
    if not world.offers(self, choice) { return (world, at) }
    words = "in {choice.place.title()} by choice {at + 1}, {choice.name()}"
    setter = Setter { words, position: at }
    world.set("heard({choice.name()})", 1, setter)
    world.undergo(@line(choice).outcomes, setter)
    if @line(choice).next is some(next) { world.arrive(self, next, at) }
    world.mark_point()
  }

  (world, choices.size)
}

// A row of an explanation, and the position that it rewinds to.
pub data ModelClue { text: Text, position: Int? = none, is_closing: Bool = false }

pub fn World.explain(self, story: ModelStory, slot: Slot, is_full: Bool) -> List<ModelClue> {
  locks = story.line(Choice { place: @place, slot }).locks
  var clues = locks.map(lock => ModelClue { text: lock.written() })
  for fact in @obstacles(story, slot) {
    negation = if @values.is_so(fact) { "not " } else { "" }
    values = fact.subjects().map(name => "{name} is {@values.shown(name)}")
    clues.push(ModelClue { text: "{negation}{fact.written()} ({values.join(", ")})" })
    clues.append(@history(fact, is_full))
    for name in fact.subjects() {
      if @events.any(event => event.name == name) { continue }
      clues.push(ModelClue { text: story.who_could_set(name) })
    }
  }

  clues
}

// The event that closed a fact that's now an obstacle. It's in the step that follows the latest
// point at which the fact was met, and is that step's last before which it was.
fn World.closing_event(self, fact: Fact) -> Int? {
  wanted = not @values.is_so(fact)
  latest = try @points.find_last_where(point => point.values.is_so(fact) == wanted)
  step_end = @points[latest + 1].event_count
  try @events[..step_end].find_last_where(event => event.before.is_so(fact) == wanted)
}

fn World.history(self, fact: Fact, is_full: Bool) -> List<ModelClue> {
  closing = @closing_event(fact)
  var clues = List<ModelClue>()
  for at, event in reverse @events {
    if not fact.subjects().has(event.name) { continue }
    is_last = not @events[at + 1..].any(later => later.name == event.name)
    role = match (closing == at, is_last) {
      (true, true) => "closed and last set"
      (true, false) => "closed"
      (false, true) => "last set"
      (false, false) => "set"
    }

    if role == "set" and not is_full { continue }
    Event { name, before, after, setter } = event
    text = "{role} {setter.words}: {name} {before.shown(name)} → {after.shown(name)}"
    clues.push(ModelClue { text, position: setter.position, is_closing: closing == at })
  }

  hidden = @events.count(event => fact.subjects().has(event.name)) - clues.size
  if hidden == 1 { clues.push(ModelClue { text: "h shows 1 more change" }) }
  if hidden > 1 {
    clues.push(ModelClue { text: "h shows {hidden} more changes" })
  }

  clues
}

fn ModelStory.who_could_set(self, name: Str) -> Text {
  var lines = List<Text>(), scenes = List<Text>()
  for place in Place.all {
    outcomes = @scenes[Int(place)].outcomes
    if name == "visits({place.name})" or outcomes.any(outcome => outcome.subject() == name) {
      scenes.push("entering {place.title()}")
    }

    for slot in Slot.all {
      choice = Choice { place, slot }
      is_set = @line(choice).outcomes.any(outcome => outcome.subject() == name)
      if is_set or name == "heard({choice.name()})" { lines.push(choice.name()) }
    }
  }

  all = lines + scenes
  if all.is_empty() { return "nothing in the story sets {name}" }
  others = if all.size > 5 { " and {all.size - 5} more" } else { "" }
  "{name} hasn't been set yet. It's set by {all.first_items(5).join(", ")}{others}"
}

// A tester's list. Random choices nearly always stop at once, so this is a walk that picks among
// the offered lines, with some random ones put in before its last `steps_after` steps.
pub data Report { walk: Walk, strays: List<Choice>, steps_after: u8 }
type Walk = List<u8> where it.size <= 20

pub fn Report.choices(self, story: ModelStory) -> List<Choice> {
  var walked = List<Choice>()
  for pick in @walk {
    (world, _) = story.play(walked)
    lines = Slot.all.map(slot => Choice { place: world.place, slot })
    offered = lines.filter(choice => world.offers(story, choice))
    if offered.is_empty() { break }
    walked.push(offered[pick % offered.size])
  }

  at = walked.size - @steps_after % (walked.size + 1)
  walked[..at] + @strays + walked[at..]
}

// The list of choices that the writer is working on, and her place in it.
pub type ModelTimeline {
  pub readonly story: ModelStory,
  pub readonly choices: List<Choice>,
  pub readonly position: Int = 0,
  versions: List<(List<Choice>, Int)> = [],
}

pub fn ModelTimeline.new(take story: ModelStory, report: Report) -> ModelTimeline {
  ModelTimeline { choices: report.choices(story), story }
}

pub fn ModelTimeline.world(self) -> World { @story.play(@choices[..@position]).0 }
pub fn ModelTimeline.playable(self) -> Int { @story.play(@choices).1 }
pub fn ModelTimeline.change_count(self) -> Int { @versions.size }

pub fn ModelTimeline.go_to(edit self, position: Int) { @position = position.clamp(0, @playable()) }

pub fn ModelTimeline.choose(edit self, choice: Choice) {
  if @choices.get(@position) == choice { return @go_to(@position + 1) }
  @alter(@choices[..@position] + [choice] + @choices[min(@position + 1, @choices.size)..])
}

pub fn ModelTimeline.insert(edit self, choice: Choice) {
  @alter(@choices[..@position] + [choice] + @choices[@position..])
}

pub fn ModelTimeline.remove(edit self) {
  if @position < @choices.size { @alter(@choices[..@position] + @choices[@position + 1..]) }
}

pub fn ModelTimeline.undo(edit self) {
  (choices, position) = @versions.pop() else return
  @choices = choices
  @go_to(position)
}

pub fn ModelTimeline.reload(edit self, take story: ModelStory) {
  @story = story
  @go_to(@position)
}

fn ModelTimeline.alter(edit self, take choices: List<Choice>) {
  @versions.push((@choices, @position))
  @choices = choices
  @position = @playable()
}

// A way in words, the whole list that it gives, and the matching place in that.
pub data ModelWay { text: Text, choices: List<Choice>, position: Int }

// Each run of up to `size` lines that can be played after these choices.
fn ModelStory.runs_after(self, choices: [Choice], size: Int) -> List<List<Choice>> {
  var runs: List<List<Choice>> = [[]]
  if size == 0 { return runs }
  (world, _) = @play(choices)
  for slot in Slot.all {
    first = Choice { place: world.place, slot }
    if not world.offers(self, first) { continue }
    for rest in @runs_after(choices + [first], size - 1) { runs.push([first] + rest) }
  }

  runs
}

// All the ways to open this line that are of the smallest size, however many there are.
pub fn ModelTimeline.ways(self, line: Choice) -> List<ModelWay> {
  var found = List<(Int, Int, List<Choice>)>()
  for size in 1..=3 {
    for kept in 0..=@position {
      for run in @story.runs_after(@choices[..kept], size) {
        for removed in 0..=min(size, @position - kept) {
          changed = @choices[..kept] + run + @choices[kept + removed..@position]
          (world, count) = @story.play(changed)
          if count == changed.size and world.offers(@story, line) {
            found.push((kept, removed, run))
          }
        }
      }
    }

    if not found.is_empty() { break }
  }

  found.sort_by(((kept, removed, run)) => {
    (-kept, removed, run.map(choice => (Int(choice.place), Int(choice.slot))))
  })

  var ways = List<ModelWay>()
  for (kept, removed, run) in found {
    way = @way(kept, removed, run)
    if not ways.any(earlier => earlier.choices == way.choices) { ways.push(way) }
  }

  ways
}

fn ModelTimeline.way(self, kept: Int, removed: Int, run: [Choice]) -> ModelWay {
  numbered = List.filled_by(@position, at => "{at + 1} {@choices[at].name()}")
  out = numbered[kept..kept + removed].join(", ")
  names = run.map(choice => choice.name()).join(", ")
  var text = if run.is_empty() {
    "remove {out}"
  } else if removed > 0 {
    "replace {out} with {names}"
  } else if numbered[..kept].last() is some(last) {
    "insert {names} after {last}"
  } else {
    "insert {names} at the start"
  }

  choices = @choices[..kept] + run + @choices[kept + removed..]
  if choices.get(@story.play(choices).1) is some(stop) {
    text.add(" (then stops at {stop.name()})")
  }

  ModelWay { text, choices, position: choices.size - (@choices.size - @position) }
}

pub fn ModelTimeline.take_way(edit self, way: ModelWay) {
  @alter(way.choices)
  @position = way.position
}
