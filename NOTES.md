# Notes
## Rules that must always hold
1. A line is offered exactly when the story is in its scene and its condition holds.
2. Rewinding puts everything back: scores, flags, visit counts and lines that may be heard only once.
3. A replay makes my choices in order, stops at the first that's unavailable, and never skips it or
   substitutes another.
4. Changing a choice changes that choice alone. The later ones stay in my list, even if they can't
   be played.
5. The conditions that I'm shown for a locked line really fail, and they're why it's locked.
6. The scene that I'm told last set a value is the one that did.
7. My story and the tester's list are never written to.
8. The mistake that I'm told of is the first in the file, apart from the rows that README.md's rule
   passes over. Passing over a row never lets a faulty story load.
9. A choice that I'm told closed a comparison is one before which it was met, and it hasn't been met
   between choices since.
10. At 80 by 24, I can read the whole of each name in Choices and Variables, each line's text, and
    each of its conditions. I can read the whole of each way too, and of a scene's text and the last
    reply.
11. Each way that I'm shown really opens my line, and I'm told that there's none only if there's
    none.
12. Looking at the ways changes nothing. Taking one changes just the choices that it names, and one
    undo puts them back.
13. The page of ways is ready within five seconds of `w`, even if the search has to be cut short
    for that. That holds whether the text is in the scene, a reply or a line. Only a scene with
    over 10 MB of text needn't meet the five seconds.
14. After a reload, all that I'm shown comes from the story as I saved it, and nothing from the old
    one.
15. A reload that fails changes nothing but the message. Once that has gone, it has left no trace on
    the screen.
16. A reload isn't a change to my choices. They keep their names and their order, and `u` still
    undoes the changes that I made before it.
17. Each of the program's keys does the same however fast I type it.
18. A reload succeeds even if a line that my choices name has gone, and the replay stops at that
    choice.

## Other rules
- Prose has no conditions, and is shown on every visit. Only a dialogue option can be heard once.
- An explanation has no time limit.
- A line's effects happen in the order written, and then those of the scene that it leads to.
- Entering a scene counts as a visit before its effects happen. That includes the opening scene, and
  a `go` to the scene that the story is already in. A line with no `go` isn't another visit.
- An effect that leaves a value as it was still counts as setting it.
- A comparison counts as having been met only with the declared values, or between choices, once all
  effects are done, the entered scene's included. The playthrough's start and end are such points.
- It's "closed" in the step that follows the latest such point, by that step's last effect before
  which it was met. The opening scene's effects count as a step. If it was met at no such point,
  nothing closed it. That's judged for each comparison, and not for the whole line.
- A part of a condition that's satisfied isn't blamed. If an `or` fails, each of its sides is.
- Enter on a locked line selects the first choice that's shown as closing it, or else the first that
  set a failing value. That goes for an `or` too. Enter on that rewinds to just before it.
- A step or a change leaves the keys in the panel that has them. If that's an explanation, and the
  selected line is no longer a locked one, they go to the lines. They do after taking a way too.
- On the page that `r` opens, keys only scroll it, close it or quit. For a locked line, it has the
  whole explanation. Closing it gives the keys back to the panel that had them.
- On the page of ways, the line's text gets six rows at most. Page Up and Page Down scroll it and the
  selected way together. With no way to take, Enter leaves the page open.
- On that page, a text of over 64 KB begins a new row about every 64 KB.
- The message about where the replay stops is cut off after six rows, and so is the one about a
  reload. `Story reloaded.` has a row of its own, which the panels give up, but `Not reloaded` covers
  their last rows. The mouse doesn't clear either.
- After a reload, a line is the same line if it has the same `SCENE.LINE`. If the replay now stops
  before my place, I'm where it stops. If my line isn't in the scene that I'm then in, the selection
  is as after a step. The same goes for the place and the line that `u` goes back to.
- Mending the story and reloading again doesn't bring back the place that I had before that.
- A story that's given as a pipe is never reloaded, since waiting for its writer could hang.
- A reload leaves `h` as it was. The scene's text stays scrolled, unless my place or scene changes.
- For a value that has never been set, the explanation names up to five places that could set it.
- Choosing the line that the list already has is just a step. After a real change, the screen goes
  to where the replay ended, but after taking a way it stays at my line. Undo goes back to where
  the change was made, and if that was a way, it selects the locked line.
- `w` works from any panel, but not on the page that `r` opens. Closing its page without taking a
  way gives the keys back to the panel that had them.
- Of the ways of one size, the one that keeps the most choices before it comes first, and then the
  one that takes out fewer. After that they go by the lines put in, in the story's order, with a
  shorter run before one that it begins. Of ways that give the same list, only the first is shown.
- A search is cut short after four seconds, which leaves one to draw the page. The ways that it
  shows are then the first of those that a whole search would. Keys wait until it has ended.
- At the start, a choice that names no line of the story is a mistake in the tester's list.
- In either file, a row ends at LF, CR LF or a CR by itself.
- A row is passed over as a whole, even if it has another mistake as well.
- A faulty row declares no name, but a faulty `scene` or `line` row still owns the rows below it.
- A row that isn't UTF-8 is reported as that, whatever else is wrong with it, and no other encoding
  is tried. When names are compared to pass over a row, any such byte counts as `�`.
- "The story has no scenes" is reported, on row 1, only if no row is faulty.
- A number in a story has to fit in 32 bits, though a score can grow past that.
- A condition can be nested 1,000 deep. Each pair of parentheses is a level, and so is each `not`.
- `and`, `or`, `not`, `true` and `false` can't name a variable.
- A file that has a mistake or can't be read is reported before redirected input is, and that before
  redirected output.
- Ctrl-C exits with 130.
