# Notes
## Rules that must always hold
1. A line is offered exactly when the story is in its scene and its condition holds.
2. Rewinding puts everything back: scores, flags, visit counts and lines that may be heard only once.
3. A replay makes my choices in order, stops at the first that's unavailable, and never skips it or
   substitutes another. So a reload succeeds even if a line that my choices name has gone, and the
   replay stops at that choice.
4. Changing a choice changes that choice alone. The later ones stay in my list, even if they can't
   be played.
5. The conditions that I'm shown for a locked line really fail, and they're why it's locked. A part
   that's satisfied isn't blamed. If an `or` fails, each of its sides is.
6. The scene that I'm told last set a value is the one that did, even if its effect left the value
   as it was.
7. The choice that I'm told closed a comparison is the one that follows the latest point at which it
   was met, and the effect is that choice's last before which it was. The only points that count are
   the declared values, and those before, between and after choices, once all effects are done, the
   entered scene's included. The opening scene's effects count as a choice. If it was met at no such
   point, nothing closed it. That's judged for each comparison, and not for the whole line.
8. Each way that I'm shown really opens my line, and I'm told that there's none only if there's
   none.
9. Looking at the ways changes nothing. Taking one changes just the choices that it names, and one
   undo puts them back.
10. The page of ways is ready within five seconds of `w`, whether the text is in the scene, a reply
    or a line, unless the scene has over 10 MB of it. For that, a search is cut short after four
    seconds, and the ways that it shows are then the first of those that a whole search would.
11. After a reload, all that I'm shown comes from the story as I saved it, and nothing from the old
    one.
12. A reload that fails changes nothing but the message. Once that has gone, it has left no trace on
    the screen.
13. A reload isn't a change to my choices. They keep their names and their order, and `u` still
    undoes the changes that I made before it.
14. My story and the tester's list are never written to.
15. The mistake that I'm told of is the first in the file, apart from the rows that README.md's rule
    passes over. Passing over a row never lets a faulty story load.
16. At 80 by 24, I can read the whole of each name in Choices and Variables, each line's text, and
    each of its conditions. I can read the whole of each way too, and of a scene's text and the last
    reply.
17. Each of the program's keys does the same however fast I type it, even during a search.

## Other rules
Playing:
- A line's effects happen in the order written, and then those of the scene that it leads to.
- Entering a scene counts as a visit before its effects happen. That includes the opening scene, and
  a `go` to the scene that the story is already in. A line with no `go` isn't another visit.
- Choosing the line that the list already has is just a step. After a real change, other than taking
  a way, the screen goes to where the replay ended.

The explanation and the ways:
- Enter on a locked line selects the first choice that's shown as closing it, or else the first that
  set a failing value. That goes for an `or` too. Enter on that rewinds to just before it.
- For a value that has never been set, the explanation names up to five places that could set it.
- Of the ways of one size, the one that keeps the most choices before it comes first, and then the
  one that takes out fewer. After that they go by the lines put in, in the story's order, with a
  shorter run before one that it begins. Of ways that give the same list, only the first is shown.

The screen:
- A step or a change leaves the keys in the panel that has them. If that's an explanation, and the
  selected line is no longer a locked one, they go to the lines. They do after taking a way too.
- `r` and `w` work from any panel. Closing either page, other than by taking a way, gives the keys
  back to the panel that had them.
- On the page that `r` opens, keys only scroll it, close it or quit. For a locked line, it has the
  whole explanation.
- On the page of ways, the line's text gets six rows at most, and Page Up and Page Down scroll it and
  the selected way together. A text of over 64 KB begins a new row about every 64 KB. With no way to
  take, Enter leaves the page open.
- The message about where the replay stops is cut off after six rows, and so is the one about a
  reload. `Story reloaded.` has a row of its own, which the panels give up, but `Not reloaded` covers
  their last rows. The mouse doesn't clear either.
- Ctrl-C exits with 130.

Reloading:
- After a reload, a line is the same line if it has the same `SCENE.LINE`. If my line isn't in the
  scene that I'm then in, the selection is as after a step. The same goes for the line that `u` goes
  back to.
- A reload doesn't change what `h` has shown or hidden. The scene's text stays scrolled, unless my
  place or scene changes.
- A story that's given as a pipe is never reloaded, since waiting for its writer could hang.

The files:
- In either file, a row ends at LF, CR LF or a CR by itself.
- A number in a story has to fit in 32 bits, though a score can grow past that.
- A condition can be nested 1,000 deep. Each pair of parentheses is a level, and so is each `not`.
- `and`, `or`, `not`, `true` and `false` can't name a variable.
- At the start, a choice that names no line of the story is a mistake in the tester's list.
- A row is passed over as a whole, even if it has another mistake as well.
- A faulty row declares no name, but a faulty `scene` or `line` row still owns the rows below it.
- A row that isn't UTF-8 is reported as that, whatever else is wrong with it, and no other encoding
  is tried. When names are compared to pass over a row, any such byte counts as `�`.
- "The story has no scenes" is reported, on row 1, only if no row is faulty.
- A file that has a mistake or can't be read is reported before redirected input is, and that before
  redirected output.
