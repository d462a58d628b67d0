// Reloads on the smallest terminal, after edits that move or take out what's on the screen. The
// tests that read a file are in main.tests.
import ./samples { app_of, overflowing_app, story_of }
import ./screens { Driver, name_of, panel_rows }
import /test/key_codes { back_tab, down, end, escape, right }

// Presses l with these rows saved as the story, and returns the screen.
fn Driver.reload(edit self, rows: Str) -> Text {
  story = story_of(rows)
  @press("l", (edit app) => app.reload(story))
}

const door = "flag key / scene a: A / line open: Open. / if key / line look: Look. / set key = true"

// The second of three choices names a line that has just been taken out.
fn after_a_deletion() -> Driver {
  rows = "{door} / line wait: Wait. / line sing: Old words."
  var driver = Driver { app: app_of(rows, "a.wait a.sing a.wait") }
  _ = driver.press("e")
  _ = driver.reload("{door} / line wait: Wait. / line hum: Hum.")
  driver
}

test "the replay stops at a choice whose line is gone, and doesn't take the one in its place" {
  var driver = after_a_deletion()
  screen = driver.press("e")
  expect panel_rows(screen, "Choices") == ["✓ 1 a.wait", "✗ 2 a.sing", "· 3 a.wait", "(end)"]
  expect screen.contains("The replay stops at choice 2 of 3: a.sing is no longer in the story.")
  expect not screen.contains(each("Old words.", "▸"))
  expect driver.press("r").contains("✗ 2 a.sing")
}

test "a choice whose line is gone can be removed or replaced, and undo brings it back" {
  var driver = after_a_deletion()
  before = driver.press("e")
  expect driver.press(each("x", "{down.repeat(3)}\r")).contains("Every choice replays.")
  expect driver.press("u") == before
}

test "a way says if it would stop at a choice whose line is gone" {
  var driver = after_a_deletion()
  _ = driver.press("w")
  expect driver.highlighted() == "insert a.look after 1 a.wait (then stops at a.sing)"
  expect driver.press("\r").contains("✗ 3 a.sing")
}

// The lines that a scene has, in order, and whether each leads to the other scene.
type Lines = List<(Letter, Bool)> where it.size <= 6
type Letter = x | y | z
data Draft { a: Lines, b: Lines, opens_in_b: Bool }
type Drafts = List<Draft> where it.size <= 4
type Picks = List<u8> where it.size <= 6

// `edition` is in all of its text, and in the name of its score.
fn Draft.rows(self, edition: Int) -> Text {
  scenes = [("a", "b", copy @a), ("b", "a", copy @b)].map(((name, other, lines)) => {
    var rows = " / scene {name}: Title {edition} / > Prose {edition}", seen = List<Letter>()
    for (letter, leaves) in lines {
      if seen.has(letter) { continue }
      seen.push(letter)
      rows.add(" / line {letter.name}: {letter.name} {edition} / > Reply {edition}")
      rows.add(" / if n{edition} < 4 / set n{edition} += 1")
      if leaves { rows.add(" / go {other}") }
    }

    rows
  })

  "score n{edition}" + (if @opens_in_b { scenes.reversed() } else { scenes }).join("")
}

// All but the Choices panel and the rows below the panels, with this line selected.
fn Driver.story_panels(edit self, row: Size) -> List<Text> {
  @app.select(row)
  screen = @press("z")  // This key only clears the message.
  panel_rows(screen, "Variables")
    + screen.lines().filter_map(line => { (try line.split_text("│").get(3)).replace("▸", " ") })
}

test "after lines are moved, added and taken out, the panels are as a new start would draw them" (
  first: Draft,
  picks: Picks,
  later: Drafts,
) {
  var driver = Driver { app: app_of(first.rows(0)) }, names = List<Text>()
  for pick in picks {
    offered = driver.app.scene().lines.filter(id => driver.app.is_offered(id))
    if offered.is_empty() { break }
    names.push(driver.app.line(offered[pick % offered.size]).name)
    driver.app.choose(offered[pick % offered.size])
  }

  for at, draft in later + [first] {
    rows = draft.rows(at + 1)
    _ = driver.reload(rows)
    expect panel_rows(driver.press("e"), "Choices (altered)").filter_map(row => {
      row.words().first_where(word => word.has('.')).map(word => copy word)
    }) == names

    // A new start refuses a list that names a missing line, so it gets the choices before that.
    known = story_of(rows).line_ids()
    count = names.find_where(name => not known.has(name)) else names.size
    var fresh = Driver { app: app_of(rows, names[..count].join(" ")) }
    _ = fresh.press("e")
    expect driver.app.timeline.position() == fresh.app.timeline.position()
    for row in 0..max(fresh.app.scene().lines.size, 1) {
      expect driver.story_panels(row) == fresh.story_panels(row)
    }
  }
}

// Scene a has 30 paragraphs and 30 scores, and `lines` come before its line that waits.
fn tall_story(lines: Str) -> Text {
  rows = List.filled_by(30, at => "score n{at} / > Paragraph {at}.").join(" / ")
  "scene a: A / {rows} / {lines} / line wait: Wait."
}

test "the scene's text stays scrolled through a reload, unless the scene changes" {
  var driver = Driver { app: app_of(tall_story("line old: Old."), "a.wait") }
  expect driver.press("{each("", right)}{back_tab}{end}").lines()[1].contains("Paragraph 25.")
  screen = driver.reload(tall_story("line one: One. / line two: Two."))
  expect screen.lines()[1].contains("Paragraph 25.")

  renamed = tall_story("line old: Old.").replace("scene a", "scene b")
  expect driver.reload(renamed).contains("Paragraph 0.")
}

test "panels that were scrolled past the end of the edited story still show it" {
  var driver = Driver { app: app_of(tall_story("line old: Old.")) }
  expect driver.press("{end}{back_tab}{end}{back_tab}{end}").contains("n29")
  screen = driver.reload("scene a: A / > Short. / line new: New.")
  expect panel_rows(screen, "Variables") == ["visits(a) 1"] and screen.contains("Short.")
  expect driver.highlighted() == "New."
}

test "a long message wraps, and hides neither the one about the replay nor the help" {
  name = name_of("x", each(1, 3000))
  story = "flag key / scene a: A / line {name}: Open. / if key"
  var driver = Driver { app: app_of(story, "a.{name}") }
  before = driver.press("\t".repeat(each(0..5)))

  size = each(300, 3000)
  screen = driver.press("l", (edit app) => app.refuse_reload(name_of("r", size)))
  expect screen.replace("\n", "").contains(name_of("r", 300))
  expect screen.contains("The replay stops at choice 1") and screen.contains("l reload")
  expect driver.press("z") == before
}

type ReasonSize = Int where 1 <= it <= 600
type Steps = List<(u8, ReasonSize?)> where it.size <= 30

test "each screen is as it would be if no failed reload had come before it" (steps: Steps) {
  var undisturbed = Driver { app: overflowing_app() }
  _ = undisturbed.press("")
  var driver = copy undisturbed
  for (pick, reason_size) in steps {
    event = undisturbed.pick_event(pick)
    if reason_size is some(size) {
      _ = undisturbed.press("z")  // This key does nothing.
      _ = driver.press("l", (edit app) => app.refuse_reload(name_of("r", size)))
      if event is :mouse(_) { _ = driver.press("z") }  // Only a key clears the message.
    }

    expect driver.send(event) == undisturbed.send(event)
  }
}

test "the message stays until a key, whichever that is" {
  var driver = Driver { app: app_of(door, "a.look") }
  expect driver.press("{down}l").contains("Story reloaded.")
  driver.session.advance(1h)
  driver.session.resize((100, 30))
  expect driver.press("").contains("Story reloaded.")
  expect not driver.press(each("z", "\t", escape, "\r", down, right, "rr")).contains("reloaded")
}

test "the help names l, even beside the most that it ever has" {
  var driver = Driver { app: app_of(door.replace("= true", "= false"), "a.look a.open") }
  expect driver.press("i\r")
    .contains("enter rewind to it  x remove  u undo  w what would open it  l reload")
}
