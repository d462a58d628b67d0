import ./playthrough { replay }
import ./samples { app_of, boat_story, gift_story, lines_named }
import ./story_file

fn clues_in(story: Story, choices: Str, name: Str, is_full: Bool = false) -> List<Clue> {
  line = story.lines[lines_named(story, name)[0]]
  explain(story, replay(story, lines_named(story, choices)).ledger, line, is_full)
}

fn texts(choices: Str, name: Str, is_full: Bool = false) -> List<Text> {
  clues_in(boat_story(), choices, name, is_full).map(clue => clue.text)
}

test "each failing condition has the scene that last set it, and the choice that closed it" {
  clues = clues_in(boat_story(), "dock.greet dock.lie dock.leave", "boat.confess")
  expect clues.map(clue => clue.text) == [
    "if trust >= 3 and not lied",
    "trust >= 3 (trust is 2)",
    "last set on entering The Boat after choice 3: trust 1 → 2",
    "closed in The Dock by choice 2, dock.lie: trust 3 → 1",
    "h shows 1 more change",
    "not lied (lied is true)",
    "closed and last set in The Dock by choice 2, dock.lie: lied false → true",
  ]
  expect clues.filter_map(clue => clue.position) == [2, 1, 1]
}

test "the full history has the other changes too" {
  expect texts("dock.greet dock.lie dock.leave", "boat.confess", is_full: true)[4]
    == "set in The Dock by choice 1, dock.greet: trust 1 → 3"
}

test "a line that may be heard only once is traced to when it was" {
  expect texts("dock.lie dock.greet", "dock.greet") == [
    "once",
    "not heard(dock.greet) (heard(dock.greet) is true)",
    "closed and last set in The Dock by choice 2, dock.greet: heard(dock.greet) false → true",
  ]
}

test "both sides of an or are explained, even if no choice is behind them" {
  expect texts("dock.leave", "boat.pay") == [
    "if has_coin or visits(dock) > 1",
    "has_coin (has_coin is false)",
    "nothing in the story sets has_coin",
    "visits(dock) > 1 (visits(dock) is 1)",
    "last set on entering The Dock at the start: visits(dock) 0 → 1",
  ]
}

test "a comparison of two scores explains both" {
  story = story_file.parse("""
    score trust
    score fear
    scene a: A
      line shout: Shout
        set fear += 1
      line smile: Smile
        if trust >= fear
        set trust += 1
    scene b: B
      set trust = 9
    """)

  expect clues_in(story, "a.shout", "a.smile").map(clue => clue.text)[1..] == [
    "trust >= fear (trust is 0, fear is 1)",
    "closed and last set in A by choice 1, a.shout: fear 0 → 1",
    "trust hasn't been set yet. It's set by a.smile, entering B",
  ]
}

test "an offered line has only its rules" {
  expect texts("dock.greet dock.leave", "boat.confess") == ["if trust >= 3 and not lied"]
}

test "only the first few places that could set a flag are named" {
  var file = "flag key\nscene a: A\nline open: Open\nif key\n"
  for number in 1..=7 { file.add("line n{number}: Look\nset key = true\n") }
  expect clues_in(story_file.parse(file), "", "a.open")[2].text
    == "key hasn't been set yet. It's set by a.n1, a.n2, a.n3, a.n4, a.n5 and 2 more"
}

// The clues below the failing comparison of the first line, once all the choices are made.
fn causes(rows: Str, choices: Str, is_full: Bool = false) -> List<Text> {
  var app = app_of(rows, choices)
  app.go_to(app.timeline.playable)
  if is_full { app.toggle_full_history() }
  app.selection.clues.value[2..].map(clue => clue.text)
}

test "a comparison that's met only partway through a choice was closed by an earlier one" {
  expect causes(gift_story(5, 2), "dock.insult dock.gift") == [
    "last set on entering The Boat after choice 2: trust 4 → 2",
    "closed in The Dock by choice 1, dock.insult: trust 5 → 2",
    "h shows 1 more change",
  ]
}

test "nothing closed a comparison that was only ever met partway through a choice" {
  last_set = "last set on entering The Boat after choice 1: trust 4 → 2"
  expect causes(gift_story(2, 2), "dock.gift") == [last_set, "h shows 1 more change"]
  expect causes(gift_story(2, 2), "dock.gift", is_full: true)
    == [last_set, "set in The Dock by choice 1, dock.gift: trust 2 → 4"]
}

test "a scene's own effect can close a comparison, even at the start" {
  expect causes(gift_story(5, 4), "dock.gift")[0]
    == "closed and last set on entering The Boat after choice 1: trust 7 → 3"

  opening = "scene dock: The Dock / set trust -= 3 / line confess: Tell me. / if trust >= 4"
  expect causes("score trust = 5 / {opening}", "")
    == ["closed and last set on entering The Dock at the start: trust 5 → 2"]
}

test "of two effects of one choice that end a comparison, the later one closed it" {
  effects = "set trust -= 3 / set trust += 2 / set trust -= 1 / set trust -= 1"
  story = "score trust = 5 / scene a: A / line ask: Ask. / if trust >= 4 / {effects}"
  expect causes(story, "a.ask")[1] == "closed in A by choice 1, a.ask: trust 4 → 3"
}
