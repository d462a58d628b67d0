# Reviews
## 2027-01-07, of 939767c
I found one bug, which takes a very large story. I found no wrong answer, panic or lost choice.

### What I tried
All of it was on the built program, in a terminal.
- 320 generated stories with up to 70 keys each, against a model that I wrote for this review:
  steps, changes, undo, ways, resizing, and good and failed reloads that move or take out lines. It
  compared the choices, variables, selected line and ways on the screen, but not the clues' words.
- 40 sessions of random keys, clicks, wheel turns and pastes, with the story replaced meanwhile.
- Reloading a story that's emptied, cut short, deleted, renamed over, reached through a link that
  changes, in a folder that's replaced, or a pipe. The same keys with and without a failed reload.
- Tabs, escape codes, Japanese, emoji, UTF-16, a byte order mark in mid-file, names such as `heard`,
  the 32-bit limits, conditions 1,000, 1,001 and 200,000 deep, and the two files swapped.
- `h` and `w` on 100,000 choices, Ctrl-C during a search, and `w` on up to 9.7 MB of text.

### Bug: `w` takes over five seconds after a long reply, in a story of under 10 MB
This makes a story of 9.15 MB:

    python3 -c 'print("score n\nscene a: A\nline y: Y\nif n > 0\n"
      + "".join(f"line x{i}: Wait.\n" for i in range(3000))
      + "line r: R\n" + "> Mist lies.\n" * 700000)' > a.story
    echo a.r > a.choices

Run it at 80 by 24, press `e`, wait for the screen, and press `w`.
- **Right:** the page of ways is ready within five seconds. Rule 13 in NOTES.md, and README.md, let
  off only a scene with over 10 MB of text.
- **Seen:** it took 7.0 to 7.9 s in six runs, on an idle machine. With 300,000 paragraphs (3.95 MB)
  it took 5.3 to 5.4 s, where the same paragraphs as the scene's own text took 4.4 s.
- Two other shapes were just late, in one run each, with the same 3,000 lines and no reply: a scene
  of 2,400,000 rows of `> a` (9.65 MB) took 5.5 s, and a locked line of 1,800,000 words (9.05 MB)
  took 5.1 s.

### For the owner to decide
README.md or NOTES.md allows each of these, but they could hurt.
1. **A slip that still loads loses my place.** After choice 8, with the confession selected, I
   misspell `line plaque` and press `l`, which puts me after choice 2. I mend it and press `l`.
   Every choice replays, but I'm still after choice 2, and have to find my line again. Should it go
   back?
2. **Altered choices are easily lost.** `q` quits at once without saving them, and one `u` too many
   can't be redone. README.md doesn't warn of either. Should `q` ask, or print the altered list?
3. **A scene's effect that's written below its lines belongs to the last line,** however it's
   indented. With `set trust += 5` at the end of Midstream, level with its `line` rows, it's
   "Say nothing." that adds 5, with no warning. Should that be a mistake?
4. **At 80 by 24, a scene with six rows of lines leaves one row for its text,** which the reply and
   the list of what changed share. It scrolls a row at a time, and `r` doesn't show it. Is that
   enough?

## 2027-01-07, a second review, of b36bd3d
I looked where the review above didn't, and found two minor bugs. I found no wrong explanation or
panic. The code is the same, so that review's bug and questions still stand.

### What I tried
All of it was on the built program.
- Every word of every clue, against a model that I wrote from NOTES.md: 300 generated stories of 60
  actions each, with nested conditions, `h`, changes, reloads and all three kinds of row ending.
  That was about 3,200 screens of locked lines, and 200 rewinds from a clue, by Enter or a click.
- 200 runs of keys, each typed one at a time, all at once, and with the terminal resized in between,
  down to one column or row. Keys typed during a search.
- About 70 likely slips in a row, each control character and several odd spaces in ten places, and
  6,000 damaged copies of the example files. Prose and names that look like keywords, and repeated
  conditions.
- Clicks, the wheel and other keys over the pages of `r` and `w`. Long messages that squeeze the
  panels, and a reload that shortens what's scrolled.
- Ctrl-Z and `fg`, four signals, a closed terminal, redirected input and output, and a file whose
  name isn't UTF-8.
- 100,000 variables, 300,000 locked lines in a scene, a line of 600,000 words, 1,000 changes to
  100,000 choices, and a search whose ways fail at 34 different choices.

### Bug 1: Esc during a search is lost with the next key, so Enter can take a way unasked
This makes a search of about three seconds:

    python3 -c 'print("score k\nscene a: A\nline look: Look.\nset k += 1\nline on: On.\ngo b\n"
      + "scene b: B\nline y: Y\nif k >= 3\n"
      + "".join(f"line x{i}: Wait.\n" for i in range(29)))' > a.story
    python3 -c 'print("a.on\n" + "b.x0\n" * 199)' > a.choices

Run it at 80 by 24, and press `e` and `w`. Before the page appears, press Esc, `h` and Enter, 0.4 s
apart. If the search is cut short on your machine, use fewer lines than 29.
- **Right:** NOTES.md says that keys wait until the search has ended. So Esc closes the page, Enter
  moves to the explanation, and the choices are as they were. That's what happens if I wait for the
  page first, or press `w` in place of Esc.
- **Seen:** Esc and `h` did nothing, and Enter took `insert a.look, a.look, a.look at the start`.
  The title was "Choices (altered)", with 203 choices, in four runs of four, one of them in tmux.
  `u` undoes it.
- Esc and then `q`, or Esc and then Ctrl-C, neither closed the page nor quit. Each works by itself.

### Bug 2: a reload that fails can leave a list scrolled
It's only cosmetic. Run a copy of the ferryman's story with the tester's report at 80 by 24, and
press `→` seven times. Choices shows 1 to 8. Add the row `oops` to the story, press `l`, and then
`z` to clear the message, which takes two rows.
- **Right:** Choices shows 1 to 8 again, since by rule 15 nothing changes but the message.
- **Seen:** it showed 2 to 9. The place and the selection were right. With a message of six rows, a
  scene's list of lines moved too.

### For the owner to decide
1. **Should an explanation have a time limit?** After 100,000 choices, selecting a line took 0.4 s
   with 100 failing comparisons, 4 s with 1,000, and 37 s with 10,000, each time. With 100 on a
   score that every choice sets, `h` took 3 s and 1.8 GB. I doubt that a real story is like that.
2. **Should a story on standard input work?** `cat a.story | whylocked /dev/stdin` is refused with
   "can't use the terminal: the path or the operation is invalid", which doesn't say what to do.
   `whylocked <(cat a.story)` works.
