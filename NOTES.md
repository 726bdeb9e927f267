# Notes

## Open questions
None.

## What must always hold
1. Every rung of my ladder is a listed word, exactly one edit from the last.
2. My flock changes just as the dealt effects say. It always fits the room, and is never below zero.
3. A rung that keeps those two rules is never refused, and a refused one changes nothing.
4. I win when I have both the right word and the right flock, and only then.
5. Every puzzle can be won: par is the length of a real ladder that meets both targets.
6. A hint never leads me astray: it's the next rung of a shortest ladder to both targets.
7. The same seed, par and words give me the same puzzle.
8. The opening and `/rules` tell me the true targets, par, room and effects.
9. However I stop, even by killing the program, I resume with every answered line kept, and play
   goes on as if I had never left. Stopping never gains or loses me a mark.
10. My total is the sum of what my finished lessons earned, each counted once. Only a win at par
    without hints earns 10.
11. When a hint sends me back for par, par can be made from there, and from no higher rung of my
    ladder.
12. When `/undo` or `/restart` has just taken rungs back, `/redo` gives me exactly the ladder that I
    had before, flocks and all.
13. A hint that costs me marks is shown to me, at once or when I resume.
14. Once a run has failed to print, it changes my save no further.

## Other rules
### A puzzle
- A slip that would overfill the room, or send away more ducks than there are, is refused.
- Par is the shortest ladder, so it can be matched and never beaten.
- A ladder may use a word twice.
- The letters are a to z.
- There are seven kinds of slip: changing a vowel for a vowel, a consonant for a consonant, or one
  for the other, and adding or dropping a vowel or a consonant. Y is a consonant. Swapping two
  letters is two edits.
- Each deal has one doubling, three different additions and three different removals, of 1 to 5
  ducks. The room holds 18 to 30 ducks, and the flock starts at 5 to 9.
- The charm is never the starting word. Where the list allows it and par is above 1, a shorter
  ladder reaches the charm with the wrong flock.
- A deal settles for its best once its searches have visited 200,000 words. If no puzzle of the
  wanted par has turned up, the longest one found is dealt, with a warning. If none whose obvious
  ladder fails has, a plain one is dealt, with no warning.
- A slow deal or hint finishes silently. It never gives up, or says that it's working.
- The right word with the wrong flock is an ordinary rung, and play goes on.
- Rungs that were taken back don't count against par. Hints are counted at the end, and cost
  nothing outside lessons.
- If following a hint would finish over par, it adds a line with the fewest rungs to take back, from
  the present top, so that par can still be made.
- `/redo` reverses the latest `/undo` or `/restart` that it hasn't reversed yet, passing over any
  that took nothing, and shows where you are. The rungs that it puts back count against par.
- An accepted word forgets all that could have been put back, even if it's the word that was taken
  back. No other line does. Each puzzle begins with nothing to put back, and then `/redo` says so
  and changes nothing.
- Any Unicode white space at either end of a typed line is ignored. In a word list, only ASCII white
  space separates entries.
- Commands begin with a slash, so `hint`, `undo` and `redo` can be rungs. If a command's name is
  refused as a word, the refusal says how to type the command. A blank line shows where you are.
- Without lessons, a run is one puzzle, and exits with 0 after a win or `/solve`. Any run exits with
  0 after `/quit` or the end of input, and with 2 for a bad option, input that can't be read, or a
  list with no two words one edit apart.
- Any run stops at the first opening, answer or report that it can't print, says so on standard
  error and exits with 101. The line whose answer failed stays saved. A closed pipe ends it quietly.

### Lessons
- `--lessons` takes 1 to 12. Lesson 1 has the seed and par given, with par 2 by default. Each later
  one adds one to both, and is just what those options deal alone, with any warning. It's refused at
  the start if either would go out of range.
- Each opening follows a line with the lesson's number and the marks so far. A win or `/solve` ends
  the lesson, says what it earned and opens the next. After the last, the report is printed and the
  run exits with 0.
- A win earns 10, less 1 for each rung over the dealt par and 2 for each `/hint` in that lesson, but
  at least 1. `/solve` earns 0. `/undo`, `/restart` and `/redo` are free, and refund no hints.
- `/report` exists only in lessons. It gives the options that deal the apprenticeship again, a line
  for each finished lesson, and the total, out of 10 for each of those. It names a supplied list as
  this run was given it, even if the save began under another name.
- Pasted into a POSIX shell in the same folder, those options deal the same lessons. A name that
  begins with `-` gets `./` in front. Then it's bare if it has only ASCII letters, digits, `_`, `.`,
  `/` and `-`. Any other goes in single quotes, byte for byte, with each `'` written as `'\''`.

### A saved place
- Nothing is written without `--save`. A new save needs `--lessons`, and is written before the first
  opening.
- Each change is saved before its answer is printed. If that fails, the run says so and exits with
  2, without the answer, and the change may or may not have been kept. A line that changes nothing
  writes nothing.
- If two runs use one save, the first to change it goes on. The other's next change can't be saved,
  so it says so and exits with 2.
- What `/redo` could put back is saved too, as rule 9 needs. A save from before `/redo` resumes with
  nothing to put back.
- `/quit` and the end of input leave a lesson unfinished. Resuming prints its line, any warning and
  its opening, on the top rung. A finished apprenticeship prints only its report.
- If the last line that changed the open lesson was `/hint`, every resume prints that hint again
  after the opening, free, whether or not it was seen. A typed `/hint` still costs 2. A save from
  before this rule has no hint to repeat.
- On resuming, `--lessons`, `--seed` and `--par` may be left out, and are refused if they differ
  from how it began. A supplied list must be given again, and any list must have the same words.
  Its name, order, case, repeats and skipped entries don't matter.
- A save is refused if it's empty, cut short or not a save, or if any lesson's ladder breaks the
  rules or goes on past a win, or if `/redo` would put back rungs that break the rules or win.
- A refusal gives its reason on standard error, exits with 2 and leaves the file untouched.
