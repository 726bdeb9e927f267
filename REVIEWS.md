# Reviews

## 2027-01-07, of 9b9781b
One bug, which is about speed. No wrong answer, lost save or panic turned up.

### Bug: a hint on a large list takes two minutes, where README.md says 10 to 20 seconds
The list is of the kind that test/run.sh makes. It has 500,000 entries, of 3 to 10 letters, and is
far from every possible spelling.

    python3 -c "import random; r=random.Random(1); print('\n'.join(''.join(r.choices('etaoinshrdlucm',k=r.randint(3,10))) for _ in range(500000)))" > tmp/big.txt
    printf '%s\n' oucter outer oucter oucte oucta ucta umta umia umic umin umon unmon unmona unmon \
      unmona unmon unmnn unmon unmona unmon nmon smon slon slan llan llaun llarn llrn llarn llrn \
      lnrn lnrnd lnrndi lncndi /hint | tmp/main --words tmp/big.txt --seed 1 --par 22

**Right:** README.md says that on such a list a high par, or a hint after you've wandered far, "can
take 10 to 20 seconds". It allows minutes only "if the list is nearly every possible spelling".

**Seen:** the hint alone took 116 and 137 seconds in two runs, with nothing printed meanwhile. It
took 7 seconds on the first word, 39 after the first 10 of those words, and 60 after 25. Another
long wander, with `--seed 2 --par 13`, took 21. The built-in list isn't affected.

### For the owner to decide
- **Play goes on, and is saved, when no answer can be shown.** With `--lessons 2 --seed 3 --par 4
  --save place > /dev/full`, type `/hint` and `/solve`. Both are saved, so the lesson is lost with
  0 marks, though nothing was ever printed. The run exits with 101, as NOTES.md says, but only when
  the input ends. Should it stop at the first answer that it can't print?
- **The first of two runs to change a save isn't always the one that goes on,** though NOTES.md says
  so. With the same options, run A types `beat`, and run B resumes. A types `/undo` and `/redo`, and
  B types `beet`, which is saved. A's next word exits with 2. No progress is lost, since A was back
  where B began. Likewise, if the save is moved away after A has played on, B writes its older game
  under the name, and A is stopped.
- **The report's options can't always be pasted back.** A list named `my words` is printed as
  `--words my words`, which is refused. The ticket did ask for the name "as given".
- **An edited save gains marks,** as README.md warns. Changing a finished lesson's `"hints":1` to 0
  turns 8 marks into 10. Its par can be lowered too.
- **A list of nearly every spelling is slow and silent,** as README.md warns. With every spelling of
  1 to 4 letters and `--seed 1`, a hint after 25 rungs took 29 seconds. With `--par 100` too, the
  deal took 85 seconds and the hint 274.

### Tried, and found right
- 513 random apprenticeships, of 55,000 lines, against a separate model, on the built-in list and on
  small ones. It checked par, flocks, `/moves`, `/undo`, `/restart`, `/redo`, hints' distances, dead
  ends, the way back for par, marks and totals. Each was also stopped and resumed at up to six
  points, and printed just what the unbroken run did.
- A save cut at every byte, edited in 13 ways, reached by a link or a dangling one, replaced or
  removed during a run, or given as a folder or as the word list. A saved ladder of 2,100 rungs,
  taken back and then put back after a resume.
- The largest and smallest seeds, through a save. The largest par, and bad options.
- Byte order marks, CR LF, capitals, bytes that aren't UTF-8, a 50 MB line, and the program piped
  into itself.
- Lists with a million repeats, 500,000 words without neighbors, or words of two million letters.

## 2027-01-07, of 42442f3
No new bug. This review looked where the one above didn't. The code hasn't changed since, so that
one's slow hint and its five questions are still open.

### For the owner to decide
- **A hint can cost marks and never be shown.** It happens if the run ends after the hint is saved
  and before it's printed. With `--lessons 2 --seed 3 --par 4 --save place` in a terminal, type
  Ctrl-S, `/hint` and Ctrl-C. The save counts a hint that wasn't shown. Without Ctrl-S the window is
  one sync of the disk, and a resumed win at par then earned 8. The ticket asked for saving first,
  but rule 9 says that stopping never loses a mark. Should a resume show that hint?
- **"Couldn't save" can be said of a change that was kept.** If the last sync of a save fails, the
  run exits with 2, and the file has the change anyway. On a new save with those options, type
  `/hint` into `strace -e inject=fsync:error=EIO:when=3 tmp/main --save place`. No hint is shown,
  and `beat`, `bear`, `ear`, `gear` then earns 8.
- **Par is first lowered at 13,** where README.md says "about par 15", so plain lessons can reach it.
  The last of `--lessons 12 --seed 316` gets par 12, with its warning. On the built-in list it
  happened for 1 seed in 600 at par 13, 5 in 150 at par 14, and 15 in 150 at par 15.
- **A few puzzles are shut in among two or three words.** `--seed 902` can only reach EDGE, EDGY and
  EDDY, and par's ladder goes back and forth. At par 4, that's 4 seeds in 2,000 on the built-in
  list, and 15 in 300 on a list of 175,000 entries taken from Python's library.
- **A pasted word with a no-break space beside it** gets "That word isn't in the spellbook.", though
  it looks right. Plain spaces are trimmed.

### Tried, and found right
- A real terminal: Ctrl-C, Ctrl-D in mid-line, a hangup, arrow keys, a paste that runs into the next
  lesson, and non-blocking input. Ctrl-C during a slow hint stops the run, and costs nothing.
- Four errors, a kill and an interrupt at each of 84 system calls in a resume and a save. The save
  was always whole, had every answer that was shown, and resumed, leaving no stray file.
- 150 races of eight runs on one save, new or old. It counted just the hints that were shown.
- A reader that stalls for 75 seconds, each standard stream closed, a list from a pipe, a list in
  UTF-16, and save names of 255 bytes, with a newline or with bytes that aren't UTF-8.
- 150 saves written by the program as it was before `/redo`. Each resumed as an unbroken run goes on.
- 50,000 answers against a separate model, for the wording of refusals and their tips, the room's
  picture, fizzles, being stuck and wins.
- 12,350 deals on the built-in list, at pars from 1 to 30. Above par 1, the obvious ladder always
  failed, and no deal took half a second.
- Twelve lessons with a hint in each took 5 seconds on the list of 175,000, and 49 on the one of
  500,000. On the first, the slowest hint in wanders of up to 200 rungs took under 5 seconds.
