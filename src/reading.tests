// Checks that long names and text can be read to their ends, on the smallest terminal.
import ./samples { app_from, app_of, crowded_ferryman }
import ./screens { Driver, name_of, panel_rows }
import /test/key_codes { back_tab, down, end, escape, right }
import /test/examples { ferryman, report }

// Presses down until the panel stops scrolling, and returns each row that it showed.
fn Driver.scroll_through(edit self, title: Str) -> List<Text> {
  var shown = panel_rows(@press(""), title), rows = copy shown
  loop {
    next = panel_rows(@press(down), title)
    if next == shown { return rows }
    rows.extend(next.last_items(1))
    shown = next
  }
}

test "names that begin alike are shown whole, and a step is still one choice" {
  scene = "act2_river_crossing_midstream"
  rows = "score relationship_ferryman_trust = 1 / score relationship_ferryman_fear = 7"
    + " / scene {scene}: Midstream / line ask_about_daughter: Daughter? / line ask_about_weir: Weir?"
  var driver = Driver { app: app_of(rows, "{scene}.ask_about_daughter {scene}.ask_about_weir") }

  screen = driver.press("")
  expect panel_rows(screen, "Choices").join("")
    == "1 {scene}.ask_about_daughter2 {scene}.ask_about_weir(end)"
  expect panel_rows(screen, "Variables")[..4]
    == ["relationship_ferryman_t 1", "rust", "relationship_ferryman_f 7", "ear"]

  expect panel_rows(driver.press(right), "Choices").join("")
    == "✓ 1 {scene}.ask_about_daughter2 {scene}.ask_about_weir(end)"
  expect driver.app.timeline.position() == 1
}

type ScoreSize = Int where 1 <= it <= 300
type Scores = List<(ScoreSize, i32)> where it.size <= 5

test "every variable's name can be read with its value, on one row if they fit" (scores: Scores) {
  var expected = List<(Text, Text)>()
  for at, (size, value) in scores {
    expected.push((name_of("abcde"[at..at + 1], size), "{value}"))
  }

  story = expected.map(((name, value)) => "score {name} = {value} / ").join("") + "scene s: S"
  expected.push(("visits(s)", "1"))

  var driver = Driver { app: app_of(story + " / line x: X") }
  _ = driver.press("\t\t")  // This goes from the lines to the variables.
  rows = driver.scroll_through("Variables")

  var read = List<(Text, Text)>()
  for row in rows {
    (name, value) = row.cut(' ')
    if value is some(text) { read.push((name, text)) } else { read[read.size - 1].0.add(name) }
  }

  expect read == expected
  for (name, value) in expected {
    if "{name} {value}".size <= 25 { expect rows.has("{name} {value}") }
  }
}

type LineSize = Int where 1 <= it <= 140  // The panel has room for one such name.
type Lines = List<LineSize> where it.size <= 12

test "each choice's name can be read with its mark and number, on one row if they fit" (
  sizes: Lines,
  playable: u8,
) {
  var story = "flag key / scene s: S", names = List<Text>()
  stop = playable % (sizes.size + 1)
  for at, size in sizes {
    name = name_of("abcdefghijkl"[at..at + 1], size)
    story.add(" / line {name}: Well?{if at == stop { " / if key" } else { "" }}")
    names.push("s.{name}")
  }

  var driver = Driver { app: app_of(story + " / line x: X", names.join(" ")) }
  _ = driver.press(back_tab.repeat(3))  // This goes from the lines to the choices.
  for at, name in names {
    mark = if at < stop { "" } else if at == stop { "✗ " } else { "· " }
    rows = panel_rows(driver.press(""), "Choices")
    expect rows.join("").contains("{mark}{at + 1} {name}")
    if "  {at + 1} {name}".size <= 25 { expect rows.has("{mark}{at + 1} {name}") }
    _ = driver.press(down)
  }
}

// The rows that README.md's keys bring into view: r, and then down to the end.
fn Driver.read_in_full(edit self) -> List<Text> {
  _ = @press("r")
  @scroll_through("In full")
}

test "a long line and its many conditions can be read, without making a choice" {
  var words = List<Text>(), conditions = List<Text>()
  for number in 1..=80 { words.push("word{number}") }
  for number in 11..=22 { conditions.push("if visits(a) < {number}") }
  story = "scene a: A / line x: {words.join(" ")} / {conditions.join(" / ")}"

  var driver = Driver { app: app_of(story) }
  expect driver.read_in_full().join(" ").contains((words + conditions).join(" "))
  expect driver.app.timeline.choices.value.is_empty()
}

test "a name that's taller than the screen can be read, and doesn't crowd the panels out" {
  name = name_of("x", 3000)
  story = "flag key / scene a: A / line {name}: Open. / if key"
  var driver = Driver { app: app_of(story, "a.{name}") }
  expect panel_rows(driver.press(""), "Variables") == ["key false", "visits(a) 1"]
  expect driver.read_in_full().join("").contains("✗ 1 a.{name}")
}

type Count = Int where 1 <= it <= 150
type Counts = List<Count> where it.size <= 8
type PanelNumber = Int where 0 <= it <= 4

fn without_spaces(text: Str) -> Text { text.replace(" ", "") }

test "any line and all its conditions can be read from any panel, and nothing else changes" (
  word_sizes: Counts,
  word_count: Count,
  condition_sizes: Counts,
  is_locked: Bool,
  tabs: PanelNumber,
) {
  set_time_limit(120s)  // It draws a screen for each row.
  var words = word_sizes.map(size => name_of("w", size).replace("_", "語"))
  for number in 0..word_count { words.push("word{number}") }

  var conditions: List<Text> = if is_locked { ["if key"] } else { [] }
  for at, size in condition_sizes {
    conditions.push("if " + List.filled_by(size, part => "n < {1000 * at + part + 1}").join(" or "))
  }

  long_line = (["line long: {words.join(" ")}"] + conditions).join(" / ")
  story = "score n / flag key / scene a: A / line wait: Wait. / {long_line}"
  var driver = Driver { app: app_of(story, "a.wait a.wait") }
  screen = driver.press(right + down + "\t".repeat(tabs))
  (app, focus) = (copy driver.app, driver.session.focused_name())

  expect without_spaces(driver.read_in_full().join(""))
    .contains(without_spaces((words + conditions).join("")))
  expect driver.press(each("r", escape)) == screen
  expect driver.session.focused_name() == focus and driver.app.selection == app.selection
  expect driver.app.timeline.position() == 1 and driver.app.change_count() == 0
}

test "the page ends with the text that six lines leave one row for" {
  var driver = Driver { app: app_from(crowded_ferryman(), report) }
  before = driver.press(right.repeat(7))
  expect driver.read_in_full().last_items(6) == [
    "8 midstream.mara",
    "Scene: Midstream",
    "› Offer to take an oar.",
    "He makes room on the bench.",
    "trust 1 → 2",
    "Both banks are gone. He ships the oars, and lets the boat turn.",
  ]

  expect driver.press(escape) == before
}

test "a scene with no lines has its text on the page too, and End shows the last of it" {
  var driver = Driver { app: app_from(ferryman, report) }
  expect panel_rows(driver.press("er"), "In full").last_items(3) == [
    "Scene: The Far Bank",
    "› Say nothing.",
    "The keel grates on shingle. When you look back, there's only mist.",
  ]

  more = List.filled_by(100, at => "> Paragraph {at + 1}.").join("\n")
  driver = Driver { app: app_from(ferryman + more, report) }
  expect panel_rows(driver.press("er{end}"), "In full").last() == "Paragraph 100."
}

// Numbered words, then one that may be wider than the screen. No two parts have a word in common.
fn wording_for(part: Str, size: Count) -> Text {
  (List.filled_by(size / 3, at => "{part}語{at}") + [name_of(part, size)]).join(" ")
}

type LineCount = Int where 0 <= it <= 8

test "all of a scene's title and text, and of the last reply, can be read in order" (
  title_size: Count,
  choice_size: Count,
  reply_sizes: Counts,
  prose_sizes: Counts,
  line_count: LineCount,
) {
  set_time_limit(120s)  // It draws a screen for each row.
  (title, choice) = (wording_for("t", title_size), wording_for("c", choice_size))
  reply = List.filled_by(reply_sizes.size, at => wording_for("r{at}", reply_sizes[at]))
  prose = List.filled_by(prose_sizes.size, at => wording_for("p{at}", prose_sizes[at]))
  rows = ["score n / flag key / scene a: A / > Old. / line on: {choice} / set n += 2 / go b"]
    + reply.map(text => "> {text}")
    + ["scene b: {title} / set key = true"]
    + prose.map(text => "> {text}")
    + List.filled_by(line_count, at => "line x{at}: Wait.")

  var driver = Driver { app: app_of(rows.join(" / "), "a.on") }
  _ = driver.press("e")
  expected = ["Scene: {title}", "› {choice}"] + reply + ["n 0 → 2, key false → true"] + prose
  expect without_spaces(driver.read_in_full().join("")).ends_with(without_spaces(expected.join("")))
}
