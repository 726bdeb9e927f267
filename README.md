# One Letter, More Ducks

A word ladder for the terminal. You've mispronounced a charm, and have to work back to it by
changing, adding or dropping one letter at a time. Each kind of slip doubles, adds or removes ducks,
as dealt by the seed, and you have to arrive with just the right flock.

    stet build                      # writes tmp/main
    tmp/main                        # a random puzzle, with par 4
    tmp/main --seed 3               # the same puzzle every time
    tmp/main --par 7                # a harder one
    echo cold cord card ward warm word worm > tmp/mine.txt
    tmp/main --words tmp/mine.txt   # your own words

Seed 3 asks you to get from BET with 8 ducks to GEAR with 15. The obvious ladder, `beat`, `bear`,
`gear`, arrives with 8. This one wins:

    BET 8 > BEAT 16 > BEAR 12 > EAR 16 > GEAR 15

Type one word on each line. A word is refused, at no cost, if it isn't listed, isn't one edit from
the last, or would take the flock below zero or beyond what the room holds.

| Command | What it does |
|-|-|
| `/moves` | lists the words that you can say next, by the flock that they'd leave |
| `/hint` | gives the next rung of a shortest way to both targets, or the way out of a dead end |
| `/undo`, `/restart` | take back one rung, or all of them |
| `/redo` | puts back what the latest `/undo` or `/restart` took, and then what the one before took |
| `/ladder`, `/rules`, `/help` | show your ladder, the slips' effects or the commands |
| `/solve`, `/quit` | end the game, with or without showing par's ladder |
| `/report` | in lessons only, shows your marks so far |

Once you say a word that's accepted, there's nothing left for `/redo` to put back.

If following a hint would finish over par, it also says how many rungs to undo to make par.

The built-in list has about 2,450 everyday words of two to four letters. A supplied list has words
of any length, separated by spaces or lines, in either case. An entry with anything but the letters
a to z is skipped. A list of 500,000 entries usually deals in under a second. But a high par, or a
hint after you've wandered far, may search all of it. That can take 10 to 20 seconds, or minutes and
a gigabyte of memory if the list is nearly every possible spelling.

If no puzzle of your par turns up, you get a shorter one and a warning. On the built-in list, that
can happen at par 13, but is rare below 15.

If the program can't print, as on a full disk, it stops there, says so and exits with 101.

## An apprenticeship
    tmp/main --lessons 5                        # five puzzles, from par 2 to par 6
    tmp/main --lessons 5 --save tmp/place.json  # the same, saved after every change
    tmp/main --save tmp/place.json              # carry on from there

You can have 1 to 12 lessons. The first has the seed and par that you give, and each later one adds
one to both. A win earns 10 marks, less 1 for each rung over par and 2 for each hint, but at least 1.
`/solve` earns 0, and goes on to the next lesson. `/undo`, `/restart` and `/redo` are free. The
report at the end gives the options that deal the same lessons again, ready to paste into a shell.

With `--save`, you can stop in any way, even by killing the program, and resume on the same rung
with the same hints and marks, and the same rungs for `/redo` to put back. If the last line that
changed the lesson was `/hint`, each resume shows that hint again, free. If you supplied a list,
give the same words again.

A save that's cut short, or that doesn't match your options or words, is refused and left as it is.
If a change can't be saved, or another run has changed the file, the program says so and exits
with 2. After "couldn't save", your last line may or may not have been kept, so resume to see where
you are. A save's ladders are checked against the rules, but it isn't sealed against someone who
edits their own marks.

## What's proved
These hold for every word list, seed and typed line. They're about what the game works out. The
words and numbers that it prints to tell you are only tested.

### Any run
- **It never plays blind.** No line is taken, no puzzle is dealt and nothing is saved until all
  that was printed to standard output has been written out. The message and the exit code when
  that fails are only tested.

### A puzzle
Each lesson is a puzzle too. But that a lesson hands every line to its puzzle, and keeps what comes
of it, is only tested.
- **The list** is exactly the file's entries that are all letters, in lower case, and the rest are
  counted as skipped.
- **Every rung** of your ladder is in that list, and is exactly one edit from the last.
- **The flock** doubles, grows or shrinks by exactly the effect that was dealt to that kind of slip,
  and every edit is of just one kind. The flock always fits the room, and is never below zero.
- **A word** that keeps those rules is always accepted, and `/moves` finds just those words. A
  refused word changes nothing, and the reason for refusing it is true.
- **`/undo`** takes back one rung, and **`/restart`** takes back all of them.
- **`/redo`** reverses the latest `/undo` or `/restart` that took rungs and hasn't been reversed yet.
  Straight after one, it gives you exactly the ladder that you had, flocks and all. With nothing to
  put back, it changes nothing. An accepted word leaves nothing to put back.
- **No other command** changes your ladder, or what `/redo` could put back.
- **A win** is announced exactly when your top rung has both the target word and the target flock.
- **A single puzzle** stops at a win, `/solve`, `/quit` or the end of input, and otherwise only if
  input or output fails. Until then, each line is answered, and each answer is printed once.
- **A deal** has one doubling, three different additions and three different removals, of 1 to 5
  ducks, a room for 18 to 30, and a starting flock of 5 to 9. The charm is never the starting word.
  A list is refused only if no two of its words are one edit apart.
- **Par** is the length of a real ladder to both targets, and no ladder is shorter. It's never above
  the par that you asked for.
- **`/hint`** finds a shortest way to both targets from your ladder as it stands. It calls a rung a
  dead end only if no ladder from there could win. Every `/hint` is counted, and none is refunded.
  The puzzle remembers that you've just had one until your ladder changes, and no longer.
- **A hint sends you back for par** exactly when following it would finish over par. Par can be made
  from the rung that it names, and from no higher one.
- **No crash or endless search** can happen while the list is split into words, a word is answered,
  or a search for a deal, a hint or `/moves` runs, unless memory runs out. That doesn't say how long a
  search takes. That the rest doesn't crash is only tested: choosing among deals, the rest of each
  command, reports, saves and going from one lesson to the next.

### Marks and saves
- **Marks** are as given above, for the lesson's own par, ladder and count of hints. Only a win at
  par without hints earns 10.
- **Your total** grows by what a lesson earned as it ends, at a win or `/solve`, and no other line
  changes it or a finished lesson.
- **With `--save`,** an answer is printed only after saving has succeeded, or has found nothing new
  to write. That the file then holds your latest line is only tested.
- **A resume** that succeeds has just the finished lessons, words, hints and rungs to put back that
  were read from the save, and every ladder in it keeps the rules. Given the same puzzle, your words
  rebuild the same ladder. That a real save is accepted, and opens the same puzzle, is only tested.

## What's only tested
- All the wording, including the numbers in it. The opening and `/rules` are compared with fixed
  text, and are also read back as a player would read them, for generated rooms and deals.
- That a seed keeps its puzzle and its hints. A dozen deals are pinned, including seed 3 above, and
  so are some hints.
- That a hint on a list of 500,000 entries comes within 20 seconds, after some long wanders.
  slow/every_rung.py times each rung of one, and has to be run by hand.
- That you get the par that you asked for, and that the obvious ladder fails. On small lists, a slow,
  separate model shows that a deal does both wherever it can. On a larger list, the built-in one
  included, a deal stops looking after a while, and only some seeds are checked.
- That a word is compared only with those that might be its neighbors, which keeps a deal quick.
- Reading options and files, trimming a typed line and folding its case, and the exit codes.
- That `/moves`, `/redo`, `/ladder`, `/rules`, `/solve` and `/help` each show the right thing.
- That lessons open in turn, each with its own warning, and what `/report` shows. Its options are
  pasted into a real shell, for lists with all kinds of name.
- That stopping changes nothing. Generated games are resumed before every line and compared with
  unbroken ones. The whole program is simulated with kills, power cuts and failing disks, and with
  two runs on one save.
- That a resume shows your latest hint again, so that you see each one that you pay for.
- That older saves still resume, with nothing to put back or no hint to show again.
- Refusing a file that isn't a whole save, other options or other words, and leaving the file as it was.

That model also checks par, hints, dead ends and every word's neighbors on the built-in list.
