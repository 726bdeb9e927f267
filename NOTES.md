# Notes

## What must always hold
1. Every rung of my ladder is a listed word, exactly one edit from the last.
2. My flock changes just as the dealt effects say. It always fits the room, and is never below zero.
3. A rung that keeps those two rules is never refused, and a refused one changes nothing.
4. I win when I have both the right word and the right flock, and only then.
5. Every puzzle can be won: par is the length of a real ladder that meets both targets.
6. A hint never leads me astray: it's the next rung of a shortest ladder to both targets.
7. The same seed, par and words give me the same puzzle.
8. The opening and `/rules` tell me the true targets, par, room and effects.
9. However I stop, even by killing the program, I resume with every answered line kept, and play
   goes on as if I had never left. Stopping never gains or loses me a mark.
10. My total is the sum of what my finished lessons earned, each counted once. Only a win at par
    without hints earns 10.
11. When a hint sends me back for par, par can be made from there, and from no higher rung of my
    ladder. The rungs to undo are counted from my present top.
12. When `/undo` or `/restart` has just taken rungs back, `/redo` gives me exactly the ladder that I
    had before, flocks and all. It never reaches into an earlier puzzle.
13. A hint that costs me marks is shown to me, at once or after the opening when I resume.
14. Once a run has failed to print, it changes my save no further. The line whose answer failed
    stays saved.

## Other rules
These are the rules that neither SPEC.md nor README.md gives.

### A puzzle
- A ladder may use a word twice.
- Y is a consonant. Swapping two letters is two edits.
- A deal settles for its best once its searches have visited 200,000 words. If no puzzle of the
  wanted par has turned up, it takes the longest that it found. If none has whose obvious ladder
  fails, it takes a plain one, with no warning.
- Only the rungs on the ladder count against par, so those that were taken back don't, unless
  they're put back. A win says how many hints were taken.
- Any Unicode white space at either end of a typed line is ignored. A blank line shows where you
  are.
- Commands begin with a slash, so `hint`, `undo` and `redo` can be rungs. If a command's name is
  refused as a word, the refusal says how to type the command.
- A run exits with 0 when its puzzle or its last lesson ends, and after `/quit` or the end of input.
  It exits with 2 for a bad option, input that can't be read, or a list with no two words one edit
  apart.

### Lessons
- Each lesson is just what its seed and par deal alone, with any warning. Lessons are refused at the
  start if the last one's seed or par would be out of range.
- Each opening follows a line with the lesson's number and the marks so far. A lesson that ends says
  what it earned. `/quit` and the end of input leave it unfinished.
- The report has a line for each finished lesson, and the total, out of 10 for each of those. It
  names a supplied list as this run was given it, even if the save began under another name.
- In the report, a list's name that begins with `-` gets `./` in front. Then it's bare if it has
  only ASCII letters, digits, `_`, `.`, `/` and `-`. Any other goes in single quotes, byte for byte,
  with each `'` written as `'\''`.

### A saved place
- Nothing is written without `--save`. A new save needs `--lessons`, and is written before the first
  opening.
- Each change is saved before its answer is printed, so a change that can't be saved gets no answer.
  A line that changes nothing writes nothing.
- A run is stopped when it has a change to save, and the file holds something other than what that
  run last read or wrote. That counts as a change that can't be saved.
- Resuming prints the open lesson's line, any warning and its opening, on the top rung. A finished
  apprenticeship prints only its report.
- A save from an older version resumes. If it doesn't record rungs to put back or a hint to repeat,
  there are none.
- On resuming, `--lessons`, `--seed` and `--par` may be left out, and are refused if they differ
  from how it began. A list's name, order, case, repeats and skipped entries don't matter.
- A save is damaged if it's empty, cut short or not a save, if any lesson's ladder breaks the rules
  or goes on past a win, or if `/redo` would put back rungs that break the rules or win. Whenever a
  save is refused, the run gives its reason on standard error and exits with 2.
