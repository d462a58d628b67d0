// The stories that several modules' tests share.
import ./app { App }
import ./choices_file
import ./model { ModelTimeline }
import ./story { LineId, Story }
import ./story_file
import ./timeline { Timeline }
import /test/examples { ferryman, report }

pub fn boat_story() -> Story {
  story_file.parse("""
    score trust = 1
    flag lied
    flag has_coin

    scene dock: The Dock
      > Mist lies on the water.
      line greet: Good evening.
        once
        set trust += 2
        > He nods.
      line lie: I'm a pilgrim.
        set lied = true
        set trust -= 2
      line leave: Cast off.
        go boat

    scene boat: The Boat
      set trust += 1
      line confess: What happened here?
        if trust >= 3 and not lied
        go shore
      line pay: Here's your fare.
        if has_coin or visits(dock) > 1
      line leave: Turn back.
        go dock

    scene shore: The Shore
    """)
}

// The tester's report, but asking for the confession at choice 9, where the replay stops.
pub fn report_with_confession() -> Text {
  report.replace("midstream.silence", "midstream.confession\nconfession.forgive")
}

// The ferryman with six lines in Midstream, which leave one row for its text at 80 by 24.
pub fn crowded_ferryman() -> Text {
  added = "line hum: Hum a tune.\nline stars: Look at the stars.\n"
  ferryman.replace("line silence", added + "line silence")
}

// Every panel has more than fits at 80 by 24, in items of several heights. It's after choice 12 of
// 20, and each line but the first two is locked.
pub fn overflowing_app() -> App {
  name = "waits_for_a_long_time_by_the_river"
  var rows = "flag key / scene a: A"
  for at in 0..20 {
    rows.add(" / score n{at}{"_long".repeat(at % 7)} / > Paragraph {at}.")
  }

  rows.add(" / line {name}: Wait. / > Reply. / line look: Look. / set key = true")
  for at in 0..9 {
    rows.add(" / line x{at}: {List.filled_by(at * at + 1, word => "w{at}.{word}").join(" ")}")
    for part in 0..at + 1 { rows.add(" / if key or n0 > {part}") }
  }

  var app = app_of(rows, "a.{name} ".repeat(20))
  app.go_to(12)
  app
}

// The gift adds 2 to trust, and the scene that it leads to takes `loss` away.
pub fn gift_story(trust: Int, loss: Int) -> Text {
  "score trust = {trust} / scene dock: The Dock / line insult: Insult him. / set trust -= 3"
    + " / line gift: Offer a gift. / set trust += 2 / go boat"
    + " / scene boat: The Boat / set trust -= {loss} / line confess: Tell me. / if trust >= 4"
}

// The lines with these names, which are separated by spaces.
pub fn lines_named(story: Story, names: Str) -> List<LineId> {
  choices_file.parse(names.replace(" ", "\n"), story)
}

// Takes a story with ` / ` between its rows.
pub fn story_of(rows: Str) -> Story { story_file.parse(rows.replace(" / ", "\n")) }

// Takes the text of the two files.
pub fn app_from(story_text: Str, choices_text: Str) -> App {
  story = story_file.parse(story_text)
  App.new(Timeline.new(story, choices_file.parse(choices_text, story)))
}

// Takes a story with ` / ` between its rows, and the names of the choices.
pub fn app_of(rows: Str, names: Str = "") -> App {
  app_from(rows.replace(" / ", "\n"), names.replace(" ", "\n"))
}

// The app gets a generated story and its choices as the text of their files.
pub fn app_for(model: ModelTimeline) -> App {
  app_from(model.story.written(), model.choices.map(choice => choice.name()).join("\n"))
}
