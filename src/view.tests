// What the panels show, and what the keys do in them.
import extra/tui
import ./app { Selection }
import ./samples { app_from, app_of, boat_story, gift_story, lines_named }
import ./screens { Driver, panel_rows, squeezed }
import ./story_file
import ./timeline { Timeline }
import ./view/styles { changed }
import /test/key_codes { back_tab, down, left, right, up }
import /test/examples { ferryman, report }

fn app_with(names: Str) -> App {
  App.new(Timeline.new(boat_story(), lines_named(boat_story(), names)))
}

// Returns the screen after these keys are typed, with each run of spaces made into one.
fn screen_after(take app: App, keys: Str) -> Text {
  var driver = Driver.sized(app, 100, 30)
  squeezed(driver.press(keys))
}

test "it opens on the first scene, with the tester's choice marked" {
  screen = screen_after(app_with("dock.lie dock.leave"), "")
  expect screen.contains("The Dock") and screen.contains("Mist lies on the water.")
  expect screen.contains("▸ I'm a pilgrim.") and screen.contains("trust 1 │")
  expect screen.contains("Every choice replays.")
}

test "a step shows the reply and what changed, and a step back restores it" {
  app = app_with("dock.greet")
  screen = screen_after(app, right)
  expect screen.contains("He nods.") and screen.contains("trust 1 → 3")
  expect screen.contains("Good evening. locked") and screen.contains("heard(dock.greet) true")
  expect screen_after(app, right + left) == screen_after(app, "")
}

test "a step shows its own choice and changes, and the text of the scene that it leads to" {
  screen = screen_after(app_with("dock.greet dock.leave"), "e")
  expect screen.contains("│› Cast off. │") and screen.contains("│trust 3 → 4 │")
  expect not screen.contains(each("He nods.", "trust 1 → 3", "Mist lies"))
}

test "an effect below a scene's last line belongs to that line, however it's indented" {
  story = ferryman.replace("\n\nscene confession", "\n  set trust += 5\n\nscene confession")
  var driver = Driver { app: app_from(story, report) }
  expect panel_rows(driver.press("e{left}"), "Variables")[0] == "trust 3"
  screen = driver.press(right)
  expect screen.contains("› Say nothing.") and screen.contains("trust 3 → 8")
}

test "a score can grow past 32 bits" {
  rows = "score n = 2147483647 / scene a: A / line y: Y / if n < 0"
    + " / line x: X / set n += 2147483647"
  var driver = Driver { app: app_of(rows, "a.x a.x") }
  screen = driver.press("e")
  expect panel_rows(screen, "Variables")[0] == "n 6442450941"
  expect driver.place() == "2 of 2: a.y locked"
  expect screen.contains("✗ n < 0 (n is 6442450941)") and not screen.contains("closed")
}

test "the variables that the latest choice set stand out" {
  var driver = Driver.sized(app_with("dock.lie dock.leave"), 100, 30)
  runs = driver.frame_after("e").runs().flat_map(row => row.filter(run => run.style == changed))
  names = driver.app.watched.value.map(id => driver.app.story().variables.all[id].name)
  expect names.filter(name => runs.any(run => run.text.trim() == name)) == ["trust", "visits(boat)"]
}

test "there's no step before the start or after the end" {
  app = app_with("dock.greet dock.leave")
  expect screen_after(app, each(left, "es")) == screen_after(app, "")
  expect screen_after(app, right.repeat(5)) == screen_after(app, "e")
}

test "nothing steps past an unavailable choice" {
  app = app_with("dock.leave boat.confess boat.leave")
  screen = screen_after(app, each("e", right.repeat(3), "\t{down.repeat(3)}"))
  expect screen.contains("✗ 2 boat.confess") and screen.contains("· 3 boat.leave")
  expect screen.contains("▸ What happened here? locked")
  expect screen.contains("The replay stops at choice 2 of 3: boat.confess is locked.")
  expect screen_after(app, "").contains("choice 2 of 3: boat.confess isn't available.")
}

test "the choices after an unavailable one can be read" {
  app = app_with("dock.leave boat.confess " + "boat.pay ".repeat(30) + "boat.leave")
  screen = screen_after(app, "e{back_tab.repeat(3)}{down.repeat(40)}")
  expect screen.contains("· 33 boat.leave")
  expect screen.contains("The replay stops at choice 2 of 33: boat.confess is locked.")
}

test "after reading past an unavailable choice, e or a step forward selects it again" {
  app = app_with("dock.leave boat.confess boat.pay boat.leave")
  at_stop = "e" + back_tab.repeat(3)
  expect screen_after(app, "{at_stop}{down}{each("e", right)}x") == screen_after(app, at_stop + "x")
}

test "an ending is told apart from a dead end" {
  expect screen_after(app_with("dock.greet dock.leave boat.confess"), "e").contains("story ends")
  stuck = story_file.parse("flag key\nscene a: A\nline open: Open\nif key")
  expect screen_after(App.new(Timeline.new(stuck, [])), "").contains("Dead end")
}

test "selecting a locked line shows its failing conditions, and where they were set" {
  app = app_with("dock.lie dock.leave boat.leave")
  expect screen_after(app, right + right).contains("That line is offered.")

  screen = screen_after(app, right + right + up + up)
  expect screen.contains("Why that line is locked") and screen.contains("✗ not lied (lied is true)")
  expect screen.contains("closed and last set in The Dock by choice 1")
}

test "h shows and hides the other changes" {
  app = app_with("dock.greet dock.lie dock.leave")
  expect screen_after(app, "eh").contains("set in The Dock by choice 1, dock.greet")
  expect screen_after(app, "ehh").contains("h shows 1 more change")
}

test "Enter traces a locked line, and Enter again rewinds to the choice that closed it" {
  app = app_with("dock.greet dock.lie dock.leave")
  expect screen_after(app, "e\r\r") == screen_after(app, right)
}

test "Enter doesn't rewind to a choice that began and ended with the line locked" {
  app = app_of(gift_story(5, 2), "dock.insult dock.gift")
  expect screen_after(app, "e")
    .contains("! closed in The Dock by choice 1, dock.insult: trust 5 → 2")
  expect screen_after(app, "e\r\r") == screen_after(app, "")
}

test "of two choices that closed a line, Enter picks the one that's shown first" {
  app = app_with(
    "dock.lie dock.greet dock.leave boat.leave dock.leave boat.leave dock.lie dock.leave"
  )
  screen = screen_after(app, "e")
  expect screen.contains("closed in The Dock by choice 7, dock.lie: trust 3 → 1")
  expect screen.contains("closed in The Dock by choice 1, dock.lie: lied")
  expect screen_after(app, "e\r\r") == screen_after(app, right.repeat(6))
}

test "each side of an or has the choice that closed it, and Enter picks the first" {
  rows = "flag key = true / flag pass = true / scene a: A / line y: Y / if key or pass"
    + " / line k: K / set key = false / line p: P / set pass = false"
  var driver = Driver { app: app_of(rows, "a.k a.p") }
  _ = driver.press("e")
  by_first = "closed and last set in A by choice 1, a.k: key true → false"
  expect driver.app.selection.clues.value.map(clue => clue.text)[1..] == [
    "key (key is false)",
    by_first,
    "pass (pass is false)",
    "closed and last set in A by choice 2, a.p: pass true → false",
  ]

  _ = driver.press("\r")
  expect squeezed(driver.highlighted()) == "! {by_first}"
  _ = driver.press("\r")
  expect driver.place() == "0 of 2: a.k offered" and driver.highlighted() == "▸ K"
}

test "a go to the same scene enters it again, which can close a line" {
  rows = "score n / scene a: A / set n += 1 / line y: Y / if visits(a) == 1"
    + " / line again: Again. / go a / line stay: Stay."
  var driver = Driver { app: app_of(rows, "a.stay a.again a.stay") }
  screen = driver.press("e")
  expect panel_rows(screen, "Variables") == ["n 2", "visits(a) 2"]
  expect screen.contains("h shows 1 more change")
  _ = driver.press("\r")
  expect squeezed(driver.highlighted())
    == "! closed and last set on entering A after choice 2: visits(a) 1 → 2"
}

test "after a choice is changed, the rest replay, and can open a line" {
  screen = screen_after(app_with("dock.lie dock.leave boat.confess"), up + "\r")
  expect screen.contains("Choices (altered)") and screen.contains("✓ 1 dock.greet")
  expect screen.contains("✓ 3 boat.confess") and screen.contains("The Shore")
}

test "an altered replay stops at a choice that's now locked, and shows why" {
  screen = screen_after(app_with("dock.greet dock.leave boat.confess"), down + "\r")
  expect screen.contains("The replay stops at choice 3 of 3: boat.confess is locked.")
  expect screen.contains("✗ not lied (lied is true)")
}

test "an altered replay stops at a choice in another scene, and keeps the later ones" {
  screen = screen_after(app_with("dock.lie dock.leave boat.leave"), down + "\r")
  expect screen.contains("choice 2 of 3: dock.leave isn't in this scene.")
  expect screen.contains("✗ 2 dock.leave") and screen.contains("· 3 boat.leave")
}

test "choosing the tester's own line is just a step" {
  app = app_with("dock.lie dock.leave")
  expect screen_after(app, "\r") == screen_after(app, right)
}

test "a story can be played with no list" {
  screen = screen_after(app_with(""), "\r{down}{down}\r\r")
  expect screen.contains("✓ 3 boat.confess") and screen.contains("The story ends here.")
}

test "u undoes each change, and goes back to where it was made" {
  app = app_with("dock.greet dock.lie dock.leave")
  expect screen_after(app, "{right}{down}\r" + "s{down}\r" + "uuu") == screen_after(app, right)
}

test "i adds a choice before the next one" {
  screen = screen_after(app_with("dock.leave boat.confess"), up + up + "i")
  expect screen.contains("✓ 1 dock.greet") and screen.contains("✓ 3 boat.confess")
}

test "a locked line can't be inserted" {
  app = app_with("dock.leave")
  expect screen_after(app, "ei") == screen_after(app, "e")
}

test "x leaves out the next choice, so that the replay can go on" {
  app = app_with("dock.greet dock.greet dock.leave")
  screen = screen_after(app, "ex")
  expect screen.contains("✓ 2 dock.leave") and screen.contains("Every choice replays.")
  expect screen_after(app, "exx") == screen
  expect screen_after(app, "exu") == screen_after(app, "e")
}

// The scene's text is taller than its panel.
fn long_scene() -> App {
  var file = "scene a: A\n"
  for number in 1..=30 { file.add("> Paragraph {number}.\n") }
  story = story_file.parse(file + "line wait: Wait.")
  App.new(Timeline.new(story, lines_named(story, "a.wait a.wait")))
}

test "after a step, the arrows still scroll the scene's text, from its top" {
  // This goes through the choices and the variables to the text.
  screen = screen_after(long_scene(), "\t\t\t{down.repeat(9)}{right}{down}{down}")
  expect screen.contains("Paragraph 2.") and not screen.contains("Paragraph 1.")
}

test "a way that replaces the latest choice shows the new one's text from its top" {
  paragraphs = List.filled_by(30, at => "> Paragraph {at}.").join(" / ")
  rows = "flag key / scene a: A / {paragraphs} / line y: Y / if key and not heard(a.wait)"
    + " / line wait: Wait. / line look: Look. / set key = true"

  // This goes backward from the lines to the text.
  screen = screen_after(app_of(rows, "a.wait"), "e{back_tab}{down.repeat(9)}w\r")
  expect screen.contains("› Look.")
}

test "when a step closes the explanation, the arrows select a line" {
  app = app_with("dock.lie dock.leave")

  // This goes backward through the text, the variables and the choices to the explanation.
  screen = screen_after(app, "e{back_tab.repeat(4)}{left}{up}")
  expect screen == screen_after(app, "e{left}{up}")
}

test "no keys or clicks cause a panic, on a screen of any size" (
  columns: u8,
  rows: u8,
  picks: List<u8>,
) {
  app = app_with("dock.greet dock.lie dock.leave boat.confess boat.leave")
  var driver = Driver.sized(app, Int(columns) / 2, Int(rows) / 4)
  _ = driver.press("")
  for pick in picks.first_items(40) {
    _ = driver.send(driver.pick_event(pick))
    expect driver.app.scene().lines.is_empty() or driver.app.selected_line() is not none
  }

  _ = driver.press("q")
  expect driver.session.has_quit()
}

// The control that should have the keys after this event, which doesn't pick one by Tab or a click.
fn focus_after(event: tui.Event, focus: Str, before: App, after: App) -> Text {
  if event is :key(:char('l'), _) { return "lines" }
  is_enter = event is :key(:enter, _)
  if is_enter and focus is "prose" | "lines" and is_locked(before) { return "clues" }
  if focus != "clues" { return focus }
  has_rewound = is_enter and after.timeline.position() < before.timeline.position()
  if has_rewound or event is :key(:escape, _) or not is_locked(after) { "lines" } else { "clues" }
}

fn is_locked(app: App) -> Bool { app.selected_line() is some(id) and not app.is_offered(id) }

fn is_reading(app: App) -> Bool { app.selection.page is some(:reading) }
fn shows_ways(app: App) -> Bool { app.selection.page is some(:ways(_)) }

test "the keys stay in their panel, except on the way into an explanation or back to the lines" (
  start: u8,
  picks: List<u8>,
) {
  names = "dock.greet dock.lie dock.leave boat.confess boat.leave"
  var driver = Driver { app: app_with(names) }, focus = ""
  driver.app.go_to(start % 4)
  _ = driver.press("")
  for pick in picks.first_items(40) {
    (before, event) = (copy driver.app, driver.pick_event(pick))
    if not before.has_page_open() {
      focus = driver.session.focused_name() else panic("a control has the keys")
    }

    _ = driver.send(event)
    Driver { app, session } = driver
    if is_reading(before) or is_reading(app) {
      // The reading page has the keys while it's open, and then gives them back.
      expect session.focused_name() == if is_reading(app) { "page" } else { focus }
      expect not shows_ways(before) and not shows_ways(app)
      expect Selection { ..app.selection, page: before.selection.page } == before.selection
      expect app.change_count() == before.change_count()
    } else if shows_ways(before)
        and event is :key(:enter, _)
        and before.selected_way() is not none {
      expect session.focused_name() == "lines" and not shows_ways(app) and not is_locked(app)
    } else if shows_ways(before) or shows_ways(app) {
      // Otherwise the page of ways changes nothing, and gives the keys back too.
      expect shows_ways(app) or session.focused_name() == focus
      expect app.timeline.position() == before.timeline.position()
      expect app.selection.row == before.selection.row
        and app.change_count() == before.change_count()
    } else if event is not (:key(:tab, _) | :mouse(tui.MouseEvent { act: :press(_), .. })) {
      expect session.focused_name() == focus_after(event, focus, before, app)
    }
  }
}
