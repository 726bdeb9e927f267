# Notes

## Open questions
- **Is a slip that would overfill the room, or send away more ducks than there are, refused or cut
  short?** It's refused, and costs nothing. Cutting it short would make the dealt effects untrue.
- **Must par be the shortest ladder?** The spec only asks for a real one. It's the shortest, so par
  can be matched and never beaten.
- **May a ladder use a word twice?** It may, since coming back with another flock is real progress.
- **Which alphabet?** Only a to z, because the spec doesn't say which other letters are vowels.

## What must always hold
1. Every rung of my ladder is a listed word, exactly one edit from the last.
2. My flock changes just as the dealt effects say. It always fits the room, and is never below zero.
3. A rung that keeps those two rules is never refused, and a refused one changes nothing.
4. I win when I have both the right word and the right flock, and only then.
5. Every puzzle can be won: par is the length of a real ladder that meets both targets.
6. A hint never leads me astray: it's the next rung of a shortest ladder to both targets.
7. The same seed, par and words give me the same puzzle.
