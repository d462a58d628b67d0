// Types into the built program, PROGRAM, on a terminal of its own, and checks what it draws.
import exec
import io
import settings
import ./playing { Step, play }
import ./key_codes { down, end, escape, left, up }
import ./examples { ferryman, report }

// The page of ways has to be ready this soon after `w`.
const time_for_ways = 5s

// This is the walk-through in README.md.
fn find_the_confession() {
  play(ferryman, report, [
    :press("", "The Landing"),
    :press("e{left}{up}{up}", "closed and last set in The Toll by choice 6"),
    :press("\r\r", "He holds out a palm"),
    :press("{up}\r", "✓ 6 toll.pay"),
    :press("{left}{up}{up}\r", "The Confession"),
  ])
}

// This is README.md's example of the ways to open a line.
fn open_the_confession() {
  play(ferryman, report, [
    :press("e{left}{up}{up}", "w what would open it"),
    :press_within(time_for_ways, "w", "replace 6 toll.plead with toll.pay"),
    :press("{down}{down}\r", "That line is offered."),
    :press("u", "✓ 6 toll.plead"),
  ])
}

// This is README.md's example of a reload, with a slip on the way.
fn mend_the_confession() {
  play(ferryman, report, [
    :press("e{left}{up}{up}", "Why that line is locked"),
    :save(ferryman.replace("go toll", "go tol")),
    :press("l", "Not reloaded: a.story:19: the story has no scene `tol`"),
    :save(ferryman.replace("if trust >= 4 and not lied", "if trust >= 3")),
    :press("l", "That line is offered."),
    :press("\r", "The Confession"),
  ])
}

// The search takes seconds, and the keys behind `w` wait for it. Had Enter taken a way, the page
// that `r` opens would have no failing condition.
fn type_during_a_search() {
  var story = "score k\nscene a: A\nline look: Look.\nset k += 1\nline on: On.\ngo b\n"
  story.add("scene b: B\nline y: Y\nif k >= 3\n")
  for at in 0..29 { story.add("line x{at}: Wait.\n") }
  play(story, "a.on\n" + "b.x0\n".repeat(199), [
    :press("e", "k is 0"),
    :press("w{escape}h\rr", "│ ✗ k >= 3"),
    :press("r", "╭ Choices ─"),
  ])
}

// 200 choices among six lines that have 100 effects and 100 comparisons each. Nearly every way
// opens the line, but then stops at the last choice, and no two leave the same values.
fn search_a_heavy_story() {
  var story = "scene a: A\n"
  for line in 0..6 {
    story.add("line x{line}: Well?\n")
    for at in 0..100 { story.add("if n{at} >= 0\nset n{at} += {10.pow(line)}\n") }
  }

  story.add("go b\nscene b: B\nline on: On.\nif n0 == 100198\ngo c\n")
  story.add("scene c: C\nline open: Open.\nif n99 != 100198\n")
  for at in 0..100 { story.add("score n{at}\n") }
  play(story, "a.x0\n".repeat(198) + "a.x5\nb.on\n", [
    :press("e", "Dead end"),
    :press_within(time_for_ways, "w", "No change to three neighbouring choices or fewer opens it."),
  ])
}

// The page is ready in time for 100,000 choices, and for a scene with 10,000 lines.
fn search_for_too_long() {
  var story = "score n\nscene a: A\nline y: Y\nif n >= 100004\n"
  for at in 0..5 { story.add("line x{at}: Add.\nset n += 1\n") }
  play(story, "a.x0\n".repeat(100_000), [
    :press("e", "n is 100000"),
    :press_within(time_for_ways, "w", "The search was cut short.|No change to three"),
  ])

  for at in 5..10_000 { story.add("line x{at}: Wait.\n") }
  play(story, "", [
    :press("", "n is 0"),
    :press_within(time_for_ways, "w", "The search was cut short."),
  ])
}

// It's ready in time too if the search uses all of its own, and the page covers megabytes of short
// paragraphs.
fn search_behind_long_text() {
  start = "score n\nscene a: A\n"
  var lines = "line y: Y\nif n > 0\n"
  for at in 0..3000 { lines.add("line x{at}: Wait.\n") }
  search = Step.press_within(time_for_ways, "w", "The search was cut short.")

  // Here there are no choices, and `w` is the first key.
  play(start + "> Mist lies.\n".repeat(300_000) + lines, "", [:press("", "n is 0"), search])

  // These have nearly 10 MB, in the last reply or in the scene, which can be read to its end.
  steps: List<Step> = [
    :press("", "Choices"),
    :press("e", "✓ 1 a."),
    search,
    :press("wr{end}", "The last."),
  ]
  last = "> The last.\n"
  play(start + lines + "line r: R\n" + "> Mist lies.\n".repeat(700_000) + last, "a.r\n", steps)
  play(start + "> a\n".repeat(2_400_000) + last + lines, "a.x0\n", steps)
}

// 10,000 scenes in a ring, with 30,000 lines, and 100,000 choices that go ten times around it.
fn trace_a_long_playthrough() {
  var story = "score trust\nflag lied\n", choices = "s0.lie\n"
  for at in 0..10_000 {
    story.add("scene s{at}: Scene {at}\n> Mist.\n")
    story.add("line confess: Well?\nif not lied and trust < 0\n")
    story.add("line lie: Lie.\nset lied = true\n")
    story.add("line walk: Walk on.\nset trust += 1\ngo s{(at + 1) % 10_000}\n")
  }

  for step in 0..100_000 { choices.add("s{step % 10_000}.walk\n") }
  edited = story.replace("line confess", "line wait: Wait.\nline confess").replace("Mist", "Fog")
  play(story, choices, [
    :press("", "Scene 0"),
    :press("e", "closed and last set in Scene 0 by choice 1,"),
    :press("h", "set in Scene 9998 by choice 100000"),
    :press(left.repeat(10) + up + up, "trust is 99990"),
    :press("sx", "✓ 100000 s9999.walk"),
    :press("u", "▸ Lie."),
    :press("x", "✓ 100000 s9999.walk"),
    :save(edited),
    :press("l", "Fog."),
    :press("ue", "✓ 100001 s9999.walk"),
  ])
}

// The deepest condition that's allowed has to fit on the stack as it's read, tested and explained.
fn trace_the_deepest_condition() {
  nested = "(key or not lied and ".repeat(999) + "(lied)" + ")".repeat(999)
  story = "flag key\nflag lied\nscene a: A\nline open: Open.\nif {nested}\n"
  whole = story + "line look: Look.\nset key = true\n"
  play(whole, "a.look\n", [
    :press(up, "Why that line is locked"),
    :press("\r{end}", "✗ lied (lied is false)"),
    :press("e", "That line is offered."),
    :save(whole),
    :press("l", "Story reloaded."),
  ])
}

// A line of 100,000 words with 10,000 conditions can be read to the end of each.
fn read_a_long_line() {
  var story = "scene a: A\nline short: Short.\nline long:"
  for number in 1..=100_000 { story.add(" word{number}") }
  story.add("\nline strict: Strict.\n")
  for number in 1..=10_000 { story.add("if visits(a) <= {number}\n") }
  play(story, "", [
    :press("{down}r{end}", "word100000"),
    :press("r{down}r{end}", "if visits(a) <= 10000"),
  ])
}

// 100,000 rows that use an undeclared name, all passed over for the slip at the end, except one.
fn refuse_a_long_draft() {
  var story = ""
  for at in 0..100_000 {
    story.add("scene s{at}: Scene {at}\nline ask: Well?\nif not lied\n")
  }

  io.save("a.story", story + "go boat\nflag lied = ture\n")
  program = settings.program("PROGRAM") else panic("PROGRAM isn't set")
  ended = exec.run("{program} a.story", timeout: 30s)
  if not ended.status is :exited(1) { panic("it didn't exit with 1") }
  if ended.error != "whylocked: a.story:300001: the story has no scene `boat`\n".bytes {
    panic("it reported {ended.error.utf8_lossy()}")
  }
}

fn main() {
  find_the_confession()
  open_the_confession()
  mend_the_confession()
  type_during_a_search()
  search_a_heavy_story()
  search_for_too_long()
  search_behind_long_text()
  trace_a_long_playthrough()
  trace_the_deepest_condition()
  read_a_long_line()
  refuse_a_long_draft()
}
