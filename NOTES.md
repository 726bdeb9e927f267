# Notes

## Open questions
- **Is a slip that would overfill the room, or send away more ducks than there are, refused or cut
  short?** It's refused, and costs nothing. Cutting it short would make the dealt effects untrue.
- **Must par be the shortest ladder?** The spec only asks for a real one. It's the shortest, so par
  can be matched and never beaten.
- **May a ladder use a word twice?** It may, since coming back with another flock is real progress.
- **How long should a deal look for the wanted par, and for a puzzle whose obvious ladder fails?** It
  settles for its best once its searches have visited 200,000 words. So `--seed 1 --par 20` gets par
  16, with a warning, though the built-in list has a puzzle of 20 in that room. And a huge list with
  very few misleading puzzles may get a plain one, with no warning.
- **Should a slow deal or hint give up, or say that it's working?** It does neither. A search is
  never cut short, since par and hints have to be shortest.
- **Which alphabet?** Only a to z, because the spec doesn't say which other letters are vowels.

## What must always hold
1. Every rung of my ladder is a listed word, exactly one edit from the last.
2. My flock changes just as the dealt effects say. It always fits the room, and is never below zero.
3. A rung that keeps those two rules is never refused, and a refused one changes nothing.
4. I win when I have both the right word and the right flock, and only then.
5. Every puzzle can be won: par is the length of a real ladder that meets both targets.
6. A hint never leads me astray: it's the next rung of a shortest ladder to both targets.
7. The same seed, par and words give me the same puzzle.
8. The opening and `/rules` tell me the true targets, par, room and effects.

## Other rules
- There are seven kinds of slip: changing a vowel for a vowel, a consonant for a consonant, or one
  for the other, and adding or dropping a vowel or a consonant. Y is a consonant. Swapping two
  letters is two edits.
- Each deal has one doubling, three different additions and three different removals, of 1 to 5
  ducks. The room holds 18 to 30 ducks, and the flock starts at 5 to 9.
- The charm is never the starting word. Where the list allows it and par is above 1, a shorter
  ladder reaches the charm with the wrong flock.
- If no puzzle of the wanted par turns up, the longest one found is dealt, with a warning.
- The right word with the wrong flock is an ordinary rung, and play goes on.
- Rungs that were taken back don't count against par. Hints are counted at the end, but cost nothing.
- Commands begin with a slash, so `hint` and `undo` can be rungs. A blank line shows where you are.
- A run is one puzzle. It exits with 0 after a win, `/solve`, `/quit` or the end of input, and with
  2 for a bad option, input that can't be read, or a list with no two words one edit apart. It exits
  with 101 if its output can't be written.
