# Notes
## Open questions
- The spec names no story format, so the program has a small one of its own, which README.md
  describes. Should it read an existing one, such as Ink or Yarn?
- "Lines that may be heard only once" is taken to mean dialogue options, like the spec's "locked
  line". A scene's prose is shown on every visit. Should prose have conditions too?
- The spec doesn't ask to save an altered list of choices, so it lasts only until the program ends.

## Rules that must always hold
1. A line is offered exactly when the story is in its scene and its condition holds.
2. Rewinding puts everything back: scores, flags, visit counts and lines that may be heard only once.
3. A replay makes my choices in order, stops at the first that's unavailable, and never skips it or
   substitutes another.
4. Changing a choice changes that choice alone. The later ones stay in my list, even if they can't
   be played.
5. The conditions that I'm shown for a locked line really fail, and they're why it's locked.
6. The scene that I'm told last set a value is the one that did.
7. My story and the tester's list are never written to.
