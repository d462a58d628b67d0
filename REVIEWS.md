# Reviews
## 2027-01-07, of 939767c
I found one bug, which takes a very large story. I found no wrong answer, panic or lost choice.

### What I tried
All of it was on the built program, in a terminal.
- 320 generated stories with up to 70 keys each, against a model that I wrote for this review:
  steps, changes, undo, ways, resizing, and good and failed reloads that move or take out lines. It
  compared the choices, variables, selected line and ways on the screen, but not the clues' words.
- 40 sessions of random keys, clicks, wheel turns and pastes, with the story replaced meanwhile.
- Reloading a story that's emptied, cut short, deleted, renamed over, reached through a link that
  changes, in a folder that's replaced, or a pipe. The same keys with and without a failed reload.
- Tabs, escape codes, Japanese, emoji, UTF-16, a byte order mark in mid-file, names such as `heard`,
  the 32-bit limits, conditions 1,000, 1,001 and 200,000 deep, and the two files swapped.
- `h` and `w` on 100,000 choices, Ctrl-C during a search, and `w` on up to 9.7 MB of text.

### Bug: `w` takes over five seconds after a long reply, in a story of under 10 MB
This makes a story of 9.15 MB:

    python3 -c 'print("score n\nscene a: A\nline y: Y\nif n > 0\n"
      + "".join(f"line x{i}: Wait.\n" for i in range(3000))
      + "line r: R\n" + "> Mist lies.\n" * 700000)' > a.story
    echo a.r > a.choices

Run it at 80 by 24, press `e`, wait for the screen, and press `w`.
- **Right:** the page of ways is ready within five seconds. Rule 13 in NOTES.md, and README.md, let
  off only a scene with over 10 MB of text.
- **Seen:** it took 7.0 to 7.9 s in six runs, on an idle machine. With 300,000 paragraphs (3.95 MB)
  it took 5.3 to 5.4 s, where the same paragraphs as the scene's own text took 4.4 s.
- Two other shapes were just late, in one run each, with the same 3,000 lines and no reply: a scene
  of 2,400,000 rows of `> a` (9.65 MB) took 5.5 s, and a locked line of 1,800,000 words (9.05 MB)
  took 5.1 s.

### For the owner to decide
README.md or NOTES.md allows each of these, but they could hurt.
1. **A slip that still loads loses my place.** After choice 8, with the confession selected, I
   misspell `line plaque` and press `l`, which puts me after choice 2. I mend it and press `l`.
   Every choice replays, but I'm still after choice 2, and have to find my line again. Should it go
   back?
2. **Altered choices are easily lost.** `q` quits at once without saving them, and one `u` too many
   can't be redone. README.md doesn't warn of either. Should `q` ask, or print the altered list?
3. **A scene's effect that's written below its lines belongs to the last line,** however it's
   indented. With `set trust += 5` at the end of Midstream, level with its `line` rows, it's
   "Say nothing." that adds 5, with no warning. Should that be a mistake?
4. **At 80 by 24, a scene with six rows of lines leaves one row for its text,** which the reply and
   the list of what changed share. It scrolls a row at a time, and `r` doesn't show it. Is that
   enough?
