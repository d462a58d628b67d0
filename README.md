# Why That Line Was Locked
This program helps the writer of a branching story find out why a line of dialogue wasn't offered.

It reads two text files. The *story* has the scenes and their *lines*, which are the dialogue
options that a player chooses among. A line can change the story's scores and flags, and it's
*locked* while its condition on those doesn't hold. The *tester's list* names the lines that someone
chose in one playthrough, in order. You step through that playthrough with the variables in view,
and trace a locked line back to the choices that closed it. Then you can change a choice or edit the
story, and see the rest replay. The program never changes either file.

## Running it
You need Stet's compiler, and a terminal of 80 by 24 or larger. From this folder, build the program
and start it on the example:

    stet build -o out/whylocked
    out/whylocked examples/ferryman.story examples/report.choices

Press `q` to quit. Leave out the second file to play the story yourself, from its start. To make a
copy for other people, use `stet release` in place of `stet build`, which also proves and tests it.

Keys are read from standard input, so a run whose input is piped or redirected is refused, with exit
code 1. To play another program's output, write `out/whylocked <(cat examples/ferryman.story)`.

## Why doesn't the ferryman confess?
In the example, a tester reports that the ferryman never offers his confession. The tester's nine
choices are on the left of the screen, above the variables. On the right are the scene and its
lines, above the selected line's conditions.

1. Press `e` for the end of the tester's choices, and `←` to step back to Midstream.
2. Press `↑` twice to select the locked line. The panel below it says why it's locked:

       ✗ trust >= 4 (trust is 3)
         · last set in Midstream by choice 8, midstream.mara: trust 2 → 3
           h shows 3 more changes
       ✗ not lied (lied is true)
         ! closed and last set in The Toll by choice 6, toll.plead: lied false → true

3. Press Enter to move to the choice that closed it, and Enter again to rewind to The Toll.
4. Press `↑` and Enter to pay him instead. The remaining choices replay.
5. Press `←`. The confession is now offered.

## What would open it?
In place of step 3, press `w`. A page lists the *ways* to open the line, which are what the tester
could have done instead:

    insert midstream.haggle after 8 midstream.mara
    insert midstream.haggle after 7 shallows.row
    replace 6 toll.plead with toll.pay

Press `↓` twice and Enter to pay him. You're still in Midstream with the confession selected, and
now it's offered. `u` brings back the old list and the locked line. To leave the page with nothing
changed, press Esc or `w`. If a way or the line's text doesn't fit, Page Up and Page Down scroll it.

A way takes out a run of up to three neighbouring choices, from those made so far, and puts up to
three lines there. Either run may be empty. It counts if all the choices up to your place then
replay, and the line is offered. The later choices stay in your list, and if one of them would be
unavailable, the way ends with `(then stops at NAME)`.

The search for ways has these limits:
- It doesn't look for a change to more than three choices, or for changes in two separate places.
- A way's size is the length of its longer run, and only the smallest that has any is listed.
- It shows 20 ways at most, with the latest first, and then `There are more.`
- It searches for four seconds at most, so that the page is ready in five. Then it shows what it has
  found, and `The search was cut short.`
- That leaves a second to draw the page. That's enough for 10 MB of text, whether it's in the scene,
  a reply or a line. With more, it may be late.

## Did my edit open it?
After step 2, change `if trust >= 4 and not lied` to `if trust >= 3` in your editor, save it, and
press `l`. The screen says `Story reloaded.`, and the confession is still selected, and now offered.

`l` reads the story's file again, and replays your choices in it, altered or not. You're back at
your place, with the same line selected and the keys in the lines. The tester's list isn't read
again, and nothing is until you press `l`. It works from any panel, but not on the pages that `r`
and `w` open. `u` doesn't undo a reload, and still undoes the changes that you made before it.

- If the file has a mistake or can't be read, the screen says `Not reloaded: ` and why, and you go
  on with the story that you had. Either message stays until your next key.
- If the replay now stops before your place, you're where it stops. You're still there after you
  mend the story and reload it again.
- If you've renamed or deleted a line that a choice names, the replay stops at that choice, and says
  that it's no longer in the story. Choose another line there, press `x`, or put the line back.

## The keys
| Key | What it does |
|-|-|
| `←` `→` | Step back or forward by one choice. `▸` marks the line that the list chooses next. |
| `s` `e` | Go to the start, or as far as the choices can be played. |
| `↑` `↓` Tab | Select or scroll, and move between panels. The mouse works too. |
| Enter | On an offered line, choose it in place of the next choice, and replay the rest. On a locked line, move to its explanation. There, rewind to the selected choice, or go back with Esc. |
| `i` `x` | Insert the selected line before the next choice, or remove the next choice, and replay the rest. |
| `w` | On a locked line, list the ways to open it. There, Enter takes the selected one. |
| `u` | Undo the last change to the choices. There's no redo. |
| `l` | Load the story again, after you've edited it. |
| `h` | Show or hide every change to the values in a failing condition. |
| `r` | Read the selected line, its conditions, the selected choice and the scene's text in full. |
| `q` | Quit at once. |

**An altered list of choices is lost when you quit.** It's never saved, and `q` doesn't ask first.

Keys that you type while the program is busy each act in turn, as if you'd waited for the screen.
There are no Alt keys. Most terminals send Alt with a key as Esc and then that key, and that's how
it's taken. But Esc with `[` or `O` straight after it is how a terminal begins a key such as an
arrow, so those two can take the next key with them.

In Choices and Variables, a name that doesn't fit continues on the next row. If a line's text or its
conditions don't fit, select the line and press `r`. That opens a page with all of both, and then
the selected choice's whole name. It ends with the scene's title and all that its panel has above
the lines: the last choice, its reply, what it changed and the scene's own paragraphs. `↑` `↓`, Page
Up, Page Down, Home and End scroll it, and Esc or `r` closes it. Your choices and your place in them
stay as they were.

A replay stops at the first choice that's locked, belongs to another scene or is no longer in the
story, and marks it `✗`. The later choices stay in the list, and replay again once you've changed or
removed that one. You can move down the list to read them. While one of them is selected, `x` does
nothing, and `e` goes back.

## The files
Both files are UTF-8 text. Indentation, blank rows and rows that begin with `#` are ignored. Here is
a small story:

    score trust = 1
    flag lied

    scene dock: The Dock
      > Mist lies on the water.
      line greet: "Good evening."
        once
        set trust += 2
        > He nods.
      line board: Step aboard.
        if trust >= 3 and not lied
        go boat

    scene boat: The Boat
      set trust -= 1

| Row | Meaning |
|-|-|
| `score NAME = 1`, `flag NAME = true` | Declares a variable. Without a value, it starts at 0 or false. |
| `scene NAME: TITLE` | Begins a scene. The story opens in the first, and ends in one that has no lines. |
| `line NAME: TEXT` | Begins a dialogue option in that scene. The rows below it belong to it. |
| `> TEXT` | A paragraph of the scene, or of the reply to the line. It has no condition, and is shown every time. |
| `set NAME += 1` | An effect of entering the scene or choosing the line. There are also `-=` and `=`. |
| `if CONDITION` | The line is offered only while this holds. If there are several, all of them have to. |
| `once` | The line may be heard only once. |
| `go SCENE` | Where the line leads. Without it, the story stays in the scene. |

A `set` or a paragraph that's below a line belongs to that line, however it's indented. So put a
scene's own effects and paragraphs above its first line.

A condition tests a flag or `heard(SCENE.LINE)`, or compares a score or `visits(SCENE)` with a number
or another of those, by `<`, `<=`, `==`, `!=`, `>=` or `>`. Combine them with `not`, `and` and `or`,
which bind in that order, and parentheses. A name is an ASCII letter, and then letters, digits or `_`.

The tester's list has one `SCENE.LINE` on each row:

    dock.greet
    dock.board

If a file has mistakes, the program reports the one on the lowest-numbered row, and exits with 1.
A row that isn't UTF-8 is a faulty row like any other, even if it's a comment.

A name may be used above the row that declares it. So that a slip in a declaration isn't blamed on
a row that uses the name, a row that uses an undeclared name is passed over if a faulty row further
down has that name as its second word, up to any `:` or `=`. In `visits(...)` and `heard(...)`, the
scene's name and the line's each count as a name. So with `go boat` above `scen boat: The Boat`,
it's `scen` that's reported. A row whose first word is `go`, `if` or `set` declares nothing, so it
never causes another to be passed over. Of two `go boat` rows with no such scene, the first is
reported.

## What's proved and what's tested
### Proved
The compiler proves the following, for any story and choices once they've been read. Most of it is
claimed beside the code, and the rest is in src/proofs/theorems.stet.

Playing and rewinding:
- A line is offered exactly when the story is in its scene and its condition holds. No other line
  can be chosen or inserted.
- After any steps, rewinds and changes, the scene and every variable are what they'd be in a new
  playthrough of just the choices up to your place.
- A scene's visit count is the number of times that those choices enter it, counting the story's
  opening. A line is heard exactly if it's among them, and is then locked if it's marked `once`.
- A replay makes the choices in order, skips and substitutes none, and stops early only at the first
  that's unavailable.
- The selected choice is the next one, except while you read past where the replay stops.

Changing the choices:
- Replacing, inserting or removing a choice leaves all the others in the list.
- Every change can be undone, latest first. Undo restores the list, and your place from just before
  the change. If a reload has made the replay stop before that place, you're where it stops.

Finding why a line is locked:
- The comparisons that are blamed are exactly those that fail, outside any part of the condition
  that's satisfied. The line stays locked at least until one of them is met.
- Each effect that has happened is recorded, in order, with its scene, its choice and the values
  before and after it. Nothing else is.
- The scene and choice that are found to have last set a value are the ones that did, and they left
  the value that it has now. None is found only if nothing has set it.
- The choice that's found to have closed a comparison is the latest that began with it met. The
  effect that's blamed is the last before which it was still met, in that choice or the scene that
  it enters. The story's opening counts as a choice that begins with the declared values. Nothing is
  said to have closed it only if no choice began with it met.
- For each failing comparison, the effects that last set its values and the one that closed it are
  always picked to be shown. No other is marked as either.
- The explanation is never out of date.

The ways to open a line:
- Each way that's listed opens the selected line: the changed choices replay up to your place, and
  the line is then offered. No smaller way does that.
- If none is listed, and the search wasn't cut short, no change to three neighbouring choices or
  fewer does that.
- Looking at the ways doesn't change the choices, your place, the selected line or what can be
  undone.
- Taking a way changes just the choices that it names, and leaves you at the matching place with the
  same line selected and offered. One undo reverses it. That selects the line again, at least if
  you haven't reloaded since.

Reloading:
- After a reload, the scene, the variables, the explanation and the ways come from the story that
  was just read, and all that's proved here holds of that story.
- The choices keep their names and their order, in the list and in all that undo can bring back. A
  choice counts as no longer in the story only if no line has its name.
- Your place is the same, or where the replay stops if that's earlier. The same line is selected, if
  the scene there has a line of that name.
- A reload that says `Not reloaded` doesn't change the story, the choices, your place, the selected
  line, the selected row of its explanation, or what can be undone.

Mistakes in a story:
- Of the rows that are found to be faulty, the one that's picked is the first that isn't passed
  over. They're never all passed over.

The compiler checks that the program only reads files, and a write would be refused at run time too.

### Only tested
The proofs don't rule out a crash or a long wait, and an explanation has no time limit. The rest of
the program is only tested:
- Reading the files is tested: which scene or line a row belongs to, what its names, conditions and
  effects mean, and how deep a condition can be. So is which rows are faulty, that each has just one
  mistake listed, which names decide whether it's passed over, and the message that you get.
- Writing the explanation from what was found is tested: that it's about the selected line and
  leaves nothing out, its words and their order, the count of hidden changes, and the places that
  could set a value.
- It's tested that all the smallest ways are listed, up to 20, in order and without repeats, and
  that the search finishes or is cut short in time. So are their words, including where they'd stop
  and whether there are more.
- It's tested that `l` reads the story's file as it's now saved, what it says, and that a failed
  reload leaves the panels scrolled as they were.
- The keys are tested, including which choice Enter selects in an explanation, where it rewinds to,
  and that they do the same at any speed. So is all that's drawn, including which variables are
  listed, and that redirected input is refused.

Besides fixed examples, the tests compare the program with plain models on generated stories and
keys. The scripts in test/ run the built program on this page's examples and on very large stories.
To check it all, run `stet prove --thorough` and then `stet test --thorough --scripts`.
