import ./app { App }
import ./model { Choice, ModelStory, ModelTimeline, Report, Slot }
import ./samples { app_for, app_from, app_of, lines_named, report_with_confession }
import ./wording
import /test/examples { ferryman }

// The ways to open the named line from this position, in words. Time runs out after `steps`.
fn ways(take app: App, position: Size, name: Str, steps: Int = Int.max_value()) -> List<Text> {
  app.go_to(position)
  line = lines_named(app.story(), name)[0]
  findings = with Deadline = StepLimit { steps } { find_ways(app.timeline, line) }
  words = findings.ways.map(finding => wording.way(app.timeline, finding))
  if findings.outcome is :all_found { words } else { words + [findings.outcome.name] }
}

fn reported_app() -> App { app_from(ferryman, examples.report) }

const ways_to_confession: List<Text> = [
  "insert midstream.haggle after 8 midstream.mara",
  "insert midstream.haggle after 7 shallows.row",
  "replace 6 toll.plead with toll.pay",
]

test "only the smallest ways are listed, with the latest first" {
  expect ways(reported_app(), 8, "midstream.confession") == ways_to_confession
}

test "a choice can be removed or replaced" {
  expect ways(reported_app(), 8, "midstream.mara")
    == ["remove 8 midstream.mara", "replace 8 midstream.mara with midstream.haggle"]
}

test "a way counts even if a later choice would then be unavailable" {
  expect ways(reported_app(), 7, "midstream.confession") == [
    "insert midstream.mara, midstream.haggle after 7 shallows.row (then stops at midstream.mara)",
    "insert midstream.haggle, midstream.mara after 7 shallows.row (then stops at midstream.mara)",
  ]
}

test "a way can be a detour of three lines, but no more" {
  app = app_of(ferryman, "landing.greet landing.board toll.pay shallows.row midstream.silence")
  expect ways(app, 4, "midstream.confession").is_empty()
  expect ways(app, 4, "midstream.mara") == [
    "insert landing.chapel, chapel.plaque, chapel.leave after 1 landing.greet",
    "insert landing.chapel, chapel.plaque, chapel.leave at the start",
    "replace 1 landing.greet with landing.chapel, chapel.plaque, chapel.leave",
  ]
}

test "a way can let a replay that had stopped go on" {
  app = app_from(ferryman, report_with_confession())
  expect ways(app, 8, "midstream.confession") == ways_to_confession
}

fn ways_after_repeats(count: Size) -> List<Text> {
  rows = "score n / scene a: A / line x: X / set n += 1 / line y: Y / if n < 3 / go b / scene b: B"
  ways(app_of(rows, "a.x ".repeat(count)), count, "a.y")
}

test "of ways that give the same list, only the first is shown" {
  expect ways_after_repeats(3) == ["remove 3 a.x"]
  expect ways_after_repeats(5) == ["remove 3 a.x, 4 a.x, 5 a.x"]
  expect ways_after_repeats(6).is_empty()
}

test "a way can go through another scene" {
  rows = "flag key / scene fork: Fork / line road: Road / go road / line wood: Wood / go wood"
    + " / scene road: Road / line on: On / go gate / scene wood: Wood / set key = true"
    + " / line on: On / go gate / scene gate: Gate / line open: Open / if key"
  expect ways(app_of(rows, "fork.road road.on"), 2, "gate.open")
    == ["replace 1 fork.road, 2 road.on with fork.wood, wood.on"]
}

test "there are more only if there are over 20" {
  count = each(20, 21)
  rows = "flag key / scene a: A / line y: Y / if key"
    + List.filled_by(count, at => " / line x{at}: X / set key = true").join("")
  shown = List.filled_by(20, at => "insert a.x{at} at the start")
  expect ways(app_of(rows), 0, "a.y") == if count == 20 { shown } else { shown + ["more_exist"] }
}

test "ways that many different later choices stop are left out, and the others aren't" {
  var flags = "flag key", first = "line on: On / go b", second = "line y: Y / if key"
  var names = "a.on"
  for at in 0..2 * max_hurdles {
    flags.add(" / flag f{at}")
    first.add(" / line x{at}: X / set key = true / set f{at} = true")
    second.add(" / line x{at}: X{if at % 10 == 9 { "" } else { " / if not f{at}" }}")
    names.add(" b.x{at}")
  }

  app = app_of("{flags} / scene a: A / {first} / scene b: B / {second}", names)
  expect ways(app, 1 + 2 * max_hurdles, "b.y")
    == ["insert a.x9 at the start", "insert a.x19 at the start", "insert a.x29 at the start"]
}

// Playing the rest of the list for each of the 200,000 ways would take 20 million steps.
test "200 choices take a few steps for each way, whether it's the line or a choice that fails" {
  set_time_limit(120s)
  (last, locked) = each(("n > 0", "n < 0"), ("n == 199", "n != 199"))
  lines = List.filled_by(5, at => "line x{at}: X / set n += {at * 1000 + 1}").join(" / ")
  rows = "score n / scene a: A / {lines} / line on: On / if {last} / go b"
    + " / scene b: B / line y: Y / if {locked}"
  expect ways(app_of(rows, "a.x0 ".repeat(199) + "a.on"), 200, "b.y", 1_000_000).is_empty()
}

test "whenever time runs out, the ways so far are the first of them all, and it says so" {
  (app, position) = (reported_app(), each(7, 8))
  all = ways(app, position, "midstream.confession")
  var counts = List<Int>(), steps = 0
  loop {
    shown = ways(app, position, "midstream.confession", steps)
    if shown == all { break }
    expect shown == all[..shown.size - 1] + ["cut_short"]
    counts.push_unique(shown.size - 1)
    steps += 1
  }

  expect counts == List.filled_by(all.size + 1, count => count)
}

test "the ways agree with a plain model" (story: ModelStory, report: Report, steps_back: u8) {
  set_time_limit(120s)  // The model plays the whole story again for each way that it tries.
  var model = ModelTimeline.new(story, report)
  model.go_to(model.playable() - steps_back % (model.playable() + 1))
  for slot in Slot.all {
    line = Choice { place: model.world().place, slot }
    if model.world().offers(story, line) { continue }
    all = model.ways(line).map(way => way.text)
    expect ways(app_for(model), model.position, line.name())
      == if all.size > 20 { all[..20] + ["more_exist"] } else { all }
  }
}
