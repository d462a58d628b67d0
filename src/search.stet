// Finds the smallest changes to the choices that would open a locked line.
//
// The *route* is the choices that have been made, and then the locked line. A way works if the
// whole route replays once it's changed in that way. The search tries every way of size 1, then 2,
// then 3, and stops after the first size that has any. Within a size, its loops go in the order
// that the ways are listed in, so a search that ends early has the first of them:
//
// 1. `try_starts` goes by where the way starts, from the user's place back to the story's start.
// 2. For each start, it goes by how many choices are taken out, from none up.
// 3. `try_runs` goes by the lines that are put in, in the story's order, with a shorter run before
//    one that it begins.
//
// Replaying the whole route for each way would be too slow, so it saves the work on both sides:
//
// - Before the way, there's one playthrough, the *trial*, which is rewound to each start in turn.
//   A way's lines are played on it, and then taken back.
// - After the way, the route is played only up to the *horizon*, a position that no way from this
//   start reaches past. So from there on, they all have the same choices to make, and most fail at
//   the same few. A choice there that has stopped a replay becomes a *hurdle*, which tells from the
//   values at the horizon whether its condition will hold (see hurdle.stet). Only a way that clears
//   every hurdle is played any further. The horizon moves back as the start does.
import ./hurdle { Hurdle }
import ./playthrough { Playthrough, after_choices, can_be_played, is_available, replay }
import ./story { LineId, Story, lists_its_lines }
import ./timeline { Timeline }
import ./way { Way, working_is_opening, works }

// README.md gives the user these two limits, and wording.stet spells out the first.
const max_size = 3
const max_shown = 20

// Each hurdle costs time and memory at every step. Forgetting one only means another replay.
const max_hurdles = 16

// The search asks this before each choice that it tries, and is cut short once it has passed.
pub port Deadline {
  has_passed() -> Bool
}

// `stops_at` is the first choice that would be unavailable, of those after the user's place.
pub data Finding { way: Way, stops_at: LineId? }

pub type Outcome = all_found | more_exist | cut_short
pub data Findings { ways: List<Finding>, outcome: Outcome }

// Each way that's listed opens the line, and no smaller one does. If none is listed, and the search
// wasn't cut short, there's none.
pub spec fn Findings.are_true(self, story: Story, made: [LineId], line: LineId) -> Bool {
  (every finding in @ways {
    finding.way.opens(story, made, line) and finding.way.size() <= 3
  })
    and every way: Way {
      if 1 <= way.size() <= 3 and way.opens(story, made, line) {
        (not @ways.is_empty() or @outcome is :cut_short)
          and every finding in @ways { finding.way.size() <= way.size() }
      }
    }
}

type Search {
  story: read Story,
  route: [LineId],
  // The choices after the user's place.
  later: [LineId],
  trial: Playthrough,
  // The size of the ways that are being tried.
  size: Size = 1,
  horizon: Size = 0,
  // Those that have stopped the latest replays.
  hurdles: List<Hurdle> = [],
  found: List<Finding> = [],
}
  claim @horizon < @route.size and can_be_played(@story, @route[..@route.size - 1])
  claim lists_its_lines(@story) and @trial.follows(@story) and 1 <= @size <= max_size
  claim every hurdle in @hurdles { hurdle.is_on(@story, @route[@horizon..]) }
  claim every finding in @found {
    works(finding.way, @story, @route) and finding.way.size() == @size
  }
  claim every way: Way {
    if 1 <= way.size() < @size { not works(way, @story, @route) }
  }

// Returns the ways of the smallest size that has any, or those that it has by the deadline.
pub fn find_ways(timeline: Timeline, line: LineId) -> Findings {
  claim result.are_true(timeline.story.value, timeline.now.made, line)

  story = timeline.story.value
  route = timeline.now.made + [line]
  later = timeline.choices.value[timeline.position()..]
  prove every way: Way {
    works(way, story, route) == way.opens(story, timeline.now.made, line)
  } by {
    working_is_opening(way, story, timeline.now.made, line)
  }

  var search = Search { story, route, later, trial: replay(story, []) }

  // The search fails in order to end early.
  search.run() catch outcome { return Findings { ways: search.found, outcome } }
  Findings { ways: search.found, outcome: :all_found }
}

fn Search.position(self) -> Size { @route.size - 1 }

fn Search.run(edit self) {
  proved require @trial.made.is_empty()

  claim if @found.is_empty() and not fails Outcome.cut_short {
    every way: Way {
      if 1 <= way.size() <= max_size { not works(way, @story, @route) }
    }
  }

  loop {
    @try_starts()
    if not @found.is_empty() or @size == max_size { return }
    @size += 1
  }
}

// Tries every way of this size.
fn Search.try_starts(edit self) {
  proved require @trial.made.is_empty()

  claim @size == old @size and if fails { fails Outcome.cut_short or not @found.is_empty() }
  claim if succeeds and @found.is_empty() {
    @trial.made.is_empty() and every way: Way {
      if way.size() == @size { not works(way, @story, @route) }
    }
  }

  _ = @play(@route[..@position()])
  (@horizon, @hurdles) = (@position(), [])
  for start in reverse 0..@route.size {
    invariant @trial.made == @route[..min(start, @position())]

    // Unless one has been found, no way that starts here or later works.
    invariant if @found.is_empty() {
      every way: Way {
        if way.size() == @size and way.start >= start { not works(way, @story, @route) }
      }
    }

    @rewind(start)
    if @horizon > start + @size { @move_horizon_back() }
    for removed in 0..min(@size, @position() - start) + 1 {
      invariant if @found.is_empty() {
        every way: Way {
          if way.size() == @size
              and (way.start > start or way.start == start and way.removed < removed) {
            not works(way, @story, @route)
          }
        }
      }

      @try_runs(start, removed)
    }
  }
}

// Whether the way takes out these choices, and what it puts in begins with this run.
spec fn is_branch(way: Way, start: Int, removed: Int, run: [LineId]) -> Bool {
  way.start == start and way.removed == removed and run.is_prefix_of(way.inserted)
}

// Tries the run of lines that the trial has played since `start`, and then each that it begins.
fn Search.try_runs(edit self, start: Size, removed: Size) {
  proved require start + removed < @route.size, @route[..start].is_prefix_of(@trial.made)

  claim if fails { fails Outcome.cut_short or not @found.is_empty() }
  claim if succeeds {
    @trial.made == old @trial.made and @found.size >= old @found.size
  }

  claim if succeeds and @found.is_empty() {
    every way: Way {
      if way.size() == @size and is_branch(way, start, removed, @trial.made[start..]) {
        not works(way, @story, @route)
      }
    }
  }

  depth = @trial.made.size
  if max(removed, depth - start) == @size {
    @try_way(Way { start, removed, inserted: @trial.made[start..] })
  }

  if depth - start == @size { return }
  lines = @story.scenes[@trial.scene].lines
  spec run = @trial.made[start..]
  spec count = @found.size
  for at, id in lines {
    invariant @trial.made == old @trial.made and @found.size >= count
    invariant if @found.is_empty() {
      every way: Way {
        if way.size() == @size
            and is_branch(way, start, removed, run)
            and way.inserted.get(run.size) is some(next)
            and lines[..at].has(next) {
          not works(way, @story, @route)
        }
      }
    }

    if @step(id) {
      @try_runs(start, removed)
      @rewind(depth)
    }
  }
}

// The trial has just played the way's lines, and is left there.
fn Search.try_way(edit self, take way: Way) {
  proved require way.start + way.removed < @route.size, way.size() == @size
  proved require @trial.made == @route[..way.start] + way.inserted

  claim if fails { fails Outcome.cut_short or not @found.is_empty() }
  claim if succeeds {
    @trial.made == old @trial.made and @found.size >= old @found.size
  }

  claim if succeeds and @found.is_empty() { not works(old way, @story, @route) }

  if not @found.is_empty() and @can_start_later(way) { return }

  depth = @trial.made.size
  if @finish_route(way.start + way.removed) {
    if @found.size == max_shown { fail Outcome.more_exist }
    @trial.take_back(@story)  // The user's list goes on without the line.
    played = @play(@later)
    @found.push(Finding { way, stops_at: @later.get(played) })
  }

  @rewind(depth)
}

// Whether the trial can play the route from this position to its end. If it can, it has.
fn Search.finish_route(edit self, from: Size) -> Bool {
  claim if fails { fails Outcome.cut_short }
  claim if succeeds {
    (old @trial.made).is_prefix_of(@trial.made)
      and from < @route.size
      and result == can_be_played(@story, old @trial.made + @route[from..])
      and if result { @trial.made == old @trial.made + @route[from..] }
  }

  if from + @play(@route[from..@horizon]) < @horizon { return false }
  if not @clears_hurdles() { return false }

  stop = @horizon + @play(@route[@horizon..])
  if @horizon < stop < @route.size { @add_hurdle(stop) }
  stop == @route.size
}

fn Search.clears_hurdles(self) -> Bool {
  claim if can_be_played(@story, @trial.made + @route[@horizon..]) { result }

  for hurdle in @hurdles {
    if not hurdle.is_cleared(@story, @trial.ledger.values) {
      proof hurdle.stops_the_replay(@story, @trial.made, @route[@horizon..])
      return false
    }
  }

  true
}

fn Search.add_hurdle(edit self, position: Size) {
  proved require @horizon <= position

  claim if fails { fails Outcome.cut_short }

  var hurdle = Hurdle.new(@route[position])
  for at in reverse @horizon..position {
    invariant hurdle.is_on(@story, @route[at..])

    if Deadline.has_passed() { fail Outcome.cut_short }
    hurdle.prepend(@story, @route[at])
  }

  if @hurdles.size == max_hurdles { _ = @hurdles.remove(0) }
  @hurdles.push(hurdle)
}

fn Search.move_horizon_back(edit self) {
  @horizon -= 1
  for edit hurdle in @hurdles { hurdle.prepend(@story, @route[@horizon]) }
}

// Whether the changed list still has the same choice at the way's start. Then a way that's no
// larger starts after that choice and gives the same list, and it has already been tried. Nothing
// else can repeat a way of the smallest size, since of two with one start and list, one is smaller.
fn Search.can_start_later(self, way: Way) -> Bool {
  end = way.start + way.removed
  first = way.inserted.first() else if end < @position() { @route[end] } else { return false }
  way.start < @position() and first == @route[way.start]
}

// Makes these choices until one is unavailable, and returns how many it made.
fn Search.play(edit self, choices: [LineId]) -> Size {
  claim if fails { fails Outcome.cut_short }
  claim if succeeds {
    result <= choices.size
      and @trial.made == old @trial.made + choices[..result]
      and (result == choices.size) == can_be_played(@story, old @trial.made + choices)
  }

  for count, id in choices {
    if not @step(id) { return count }
  }

  choices.size
}

// Makes this choice if it's offered.
fn Search.step(edit self, id: LineId) -> Bool {
  claim if fails { fails Outcome.cut_short }
  claim if succeeds {
    result == is_available(@story, after_choices(@story, old @trial.made), id)
      and @trial.made == if result { old @trial.made + [id] } else { old @trial.made }
  }

  if Deadline.has_passed() { fail Outcome.cut_short }
  if not @trial.is_offered(@story, id) { return false }
  @trial.choose(@story, id)
  true
}

fn Search.rewind(edit self, position: Size) {
  claim @trial.made == (old @trial.made).first_items(position)

  while @trial.made.size > position { @trial.take_back(@story) }
}
