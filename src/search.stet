// Finds the smallest changes to the choices that would open a locked line.
import ./hurdle { Hurdle }
import ./playthrough { Playthrough, replay }
import ./story { LineId, Story }
import ./timeline { Timeline }
import ./way { Way }

// These limits come from the ticket.
const max_size = 3
const max_shown = 20

// Each hurdle costs time and memory at every step. Forgetting one only means another replay.
const max_hurdles = 16

// `stops_at` is the first choice that would be unavailable, of those after the user's place.
pub data Finding { way: Way, stops_at: LineId? }

pub type Outcome = all_found | more_exist | cut_short
pub data Findings { ways: List<Finding>, outcome: Outcome }

type Search {
  story: read Story,
  // The choices that have been made, and then the locked line. A way has to let all of it replay.
  route: [LineId],
  // The choices after the user's place.
  later: [LineId],
  // Every way is tried on this and then taken back, so the choices before it aren't played again.
  trial: Playthrough,
  // A position in the route that the ways being tried don't reach past.
  horizon: Size = 0,
  // The choices beyond the horizon that have stopped the latest replays. Most ways fail at the same
  // few, so a way is only played past the horizon if it clears these from there.
  hurdles: List<Hurdle> = [],
  found: List<Finding> = [],
}

// Returns the ways of the smallest size that has any, in the order that NOTES.md gives. It asks
// `is_late` before each choice that it tries, and once that's true, returns those that it has.
pub fn find_ways(timeline: Timeline, line: LineId, is_late: fn() -> Bool) -> Findings {
  story = timeline.story.value
  route = timeline.now.made + [line]
  later = timeline.choices.value[timeline.position()..]
  var search = Search { story, route, later, trial: replay(story, []) }

  // The search fails in order to end early.
  search.run(is_late) catch outcome { return Findings { ways: search.found, outcome } }
  Findings { ways: search.found, outcome: :all_found }
}

fn Search.position(self) -> Size { @route.size - 1 }

fn Search.run(edit self, is_late: fn() -> Bool) {
  for size in 1..=max_size {
    _ = @play(@route[..@position()], is_late)
    (@horizon, @hurdles) = (@position(), [])
    for start in reverse 0..@route.size {
      @rewind(start)
      if @horizon > start + size { @move_horizon_back() }
      for removed in 0..=min(size, @position() - start) { @try_runs(start, removed, size, is_late) }
    }

    if not @found.is_empty() { return }
  }
}

// Tries the run of lines that the trial has played since `start`, and then each that it begins.
fn Search.try_runs(edit self, start: Size, removed: Size, size: Size, is_late: fn() -> Bool) {
  depth = @trial.made.size
  if max(removed, depth - start) == size {
    @try_way(Way { start, removed, inserted: @trial.made[start..] }, is_late)
  }

  if depth - start == size { return }
  for id in @story.scenes[@trial.scene].lines {
    if @step(id, is_late) {
      @try_runs(start, removed, size, is_late)
      @rewind(depth)
    }
  }
}

// The trial has just played the way's lines, and is left there.
fn Search.try_way(edit self, take way: Way, is_late: fn() -> Bool) {
  if not @found.is_empty() and @can_start_later(way) { return }

  depth = @trial.made.size
  if @finish_route(way.start + way.removed, is_late) {
    if @found.size == max_shown { fail Outcome.more_exist }
    @trial.take_back(@story)  // The user's list goes on without the line.
    played = @play(@later, is_late)
    @found.push(Finding { way, stops_at: @later.get(played) })
  }

  @rewind(depth)
}

// Whether the trial can play the route from this position to its end. If it can, it has.
fn Search.finish_route(edit self, from: Size, is_late: fn() -> Bool) -> Bool {
  if from + @play(@route[from..@horizon], is_late) < @horizon { return false }
  if not @hurdles.all(hurdle => hurdle.is_cleared(@story, @trial.ledger.values)) { return false }

  stop = @horizon + @play(@route[@horizon..], is_late)
  if @horizon < stop < @route.size { @add_hurdle(stop, is_late) }
  stop == @route.size
}

fn Search.add_hurdle(edit self, position: Size, is_late: fn() -> Bool) {
  var hurdle = Hurdle.new(@route[position])
  for id in reverse @route[@horizon..position] {
    if is_late() { fail Outcome.cut_short }
    hurdle.prepend(@story, id)
  }

  if @hurdles.size == max_hurdles { _ = @hurdles.remove(0) }
  @hurdles.push(hurdle)
}

fn Search.move_horizon_back(edit self) {
  @horizon -= 1
  for edit hurdle in @hurdles { hurdle.prepend(@story, @route[@horizon]) }
}

// Whether the changed list still has the same choice at the way's start. Then a way that's no
// larger starts after that choice and gives the same list, and it has already been tried. Nothing
// else can repeat a way of the smallest size, since of two with one start and list, one is smaller.
fn Search.can_start_later(self, way: Way) -> Bool {
  end = way.start + way.removed
  first = way.inserted.first() else if end < @position() { @route[end] } else { return false }
  way.start < @position() and first == @route[way.start]
}

// Makes these choices until one is unavailable, and returns how many it made.
fn Search.play(edit self, choices: [LineId], is_late: fn() -> Bool) -> Size {
  for count, id in choices {
    if not @step(id, is_late) { return count }
  }

  choices.size
}

// Makes this choice if it's offered.
fn Search.step(edit self, id: LineId, is_late: fn() -> Bool) -> Bool {
  if is_late() { fail Outcome.cut_short }
  if not @trial.is_offered(@story, id) { return false }
  @trial.choose(@story, id)
  true
}

fn Search.rewind(edit self, position: Size) {
  while @trial.made.size > position { @trial.take_back(@story) }
}
