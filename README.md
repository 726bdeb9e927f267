# One Letter, More Ducks

This is a word ladder game for the terminal. You've mispronounced a charm, and have to work back to
it by changing, adding or dropping one letter at a time. Each kind of slip doubles, adds or removes
ducks, and you have to arrive at the right word with just the right flock.

## A first game
Build the program, and start it with a seed, which deals the same puzzle every time.

    stet build
    tmp/main --seed 3

Then type one word on each line. In this game, the obvious ladder reaches GEAR with too few ducks,
so the player takes back a rung and goes round by EAR. The lines that you type are marked here with
`>`, which isn't on the screen.

```
ONE LETTER, MORE DUCKS (seed 3)

The charm was GEAR. You said BET. Now there are ducks.
Work back to GEAR by changing, adding or dropping one letter at a time, and
arrive with exactly the 15 ducks that your master ordered. Par is 4 rungs.

The room holds 26 ducks. The vowels are a, e, i, o and u.
  changing a vowel for a vowel               brings 3 ducks
  changing a consonant for a consonant       sends 4 ducks away
  changing a vowel for a consonant, or back  brings 1 duck
  adding a vowel                             doubles the flock
  adding a consonant                         sends 1 duck away
  dropping a vowel                           sends 3 ducks away
  dropping a consonant                       brings 4 ducks

Type a word. /moves lists the ones that work, and /help has more.

[🦆🦆🦆🦆🦆🦆🦆🦆 . . . . . . . . . . . . . . . . . .]
Rung 0: BET with 8 ducks. You need GEAR with 15 ducks.

> beat
Adding a vowel doubles the flock. QUACK QUACK!
[🦆🦆🦆🦆🦆🦆🦆🦆🦆🦆🦆🦆🦆🦆🦆🦆 . . . . . . . . . .]
Rung 1: BEAT with 16 ducks. You need GEAR with 15 ducks.

> bear
Changing a consonant for a consonant sends 4 ducks away. Wet footprints lead to the door.
[🦆🦆🦆🦆🦆🦆🦆🦆🦆🦆🦆🦆 . . . . . . . . . . . . . .]
Rung 2: BEAR with 12 ducks. You need GEAR with 15 ducks.

> gear
Changing a consonant for a consonant sends 4 ducks away. Your sandwich has gone too.
Right charm, wrong flock. It fizzles.
[🦆🦆🦆🦆🦆🦆🦆🦆 . . . . . . . . . . . . . . . . . .]
Rung 3: GEAR with 8 ducks. You need GEAR with 15 ducks.

> /undo
[🦆🦆🦆🦆🦆🦆🦆🦆🦆🦆🦆🦆 . . . . . . . . . . . . . .]
Rung 2: BEAR with 12 ducks. You need GEAR with 15 ducks.

> ear
Dropping a consonant brings 4 ducks. The cat moves to a higher shelf.
[🦆🦆🦆🦆🦆🦆🦆🦆🦆🦆🦆🦆🦆🦆🦆🦆 . . . . . . . . . .]
Rung 3: EAR with 16 ducks. You need GEAR with 15 ducks.

> gear
Adding a consonant sends 1 duck away. There's a small, offended pop.
GEAR with 15 ducks! The charm takes hold, just as your master opens the door.
Your ladder: BET 8 > BEAT 16 > BEAR 12 > EAR 16 > GEAR 15
That's par, in 4 rungs.
```

## Playing a puzzle
Par is the number of rungs in the shortest ladder that wins. A word is refused, at no cost, if it
isn't listed, isn't one edit from the last, or would take the flock below zero or beyond what the
room holds. You can type a command in place of a word.

| Command | What it does |
|-|-|
| `/moves` | It lists the words that you can say next, by the flock that they'd leave. |
| `/hint` | It gives the next rung of a shortest way to win, or the way out of a dead end. If following that would finish over par, it also says how many rungs to undo to make par. |
| `/undo`, `/restart` | They take back one rung, or all of them. |
| `/redo` | It puts back what the latest `/undo` or `/restart` took, and then what the one before took. It shows where you are, or says that there's nothing to put back. Any accepted word leaves it nothing, even the word that you took back. |
| `/ladder`, `/rules`, `/help` | They show your ladder, the slips' effects or the commands. |
| `/solve`, `/quit` | They end the game, with or without showing par's ladder. |
| `/report` | In lessons only, it shows your marks so far. |

Options choose the puzzle.

    tmp/main                        # a random puzzle, with par 4
    tmp/main --par 7                # a harder one
    echo cold cord card ward warm word worm > tmp/mine.txt
    tmp/main --words tmp/mine.txt   # one from your own words

If no puzzle of your par turns up, you get a shorter one and a warning. On the built-in list, that
can happen at par 13, but is rare below 15.

The built-in list has about 2,450 everyday words of two to four letters. Your own list may have
words of any length, in either case, separated by ASCII white space such as spaces and line breaks.
An entry with anything but the letters a to z is skipped.

A list of 500,000 entries usually deals in under a second. But a high par, or a hint after you've
wandered far, may search all of it, and the game is silent until it has finished. That can take 10
to 20 seconds, or minutes and a gigabyte of memory if the list is nearly every possible spelling.

If the program can't print, as on a full disk, it stops there, says so on standard error and exits
with 101. A closed pipe ends it quietly.

## An apprenticeship
An apprenticeship is a run of 1 to 12 puzzles, called lessons, that you play for marks.

    tmp/main --lessons 5                        # five puzzles, from par 2 to par 6
    tmp/main --lessons 5 --save tmp/place.json  # the same, saved after every change
    tmp/main --save tmp/place.json              # carry on from there

The first lesson has the seed and par that you give, and each later one adds one to both. A win
earns 10 marks, less 1 for each rung over par and 2 for each hint, but at least 1. `/solve` earns 0,
and either one takes you on to the next lesson. `/undo`, `/restart` and `/redo` are free. The report
at the end gives the options that deal the same lessons again, ready to paste into a POSIX shell in
the same folder.

With `--save`, you can stop in any way, even by killing the program, and resume on the same rung
with the same hints and marks, and the same rungs for `/redo` to put back. If the last line that
changed the lesson was `/hint`, each resume shows that hint again, free. If you supplied a list,
give the same words again.

A save that's damaged, or that doesn't match your options or words, is refused and left as it is.
Its ladders are checked against the rules, but it isn't sealed against someone who edits their own
marks. If a change can't be saved, the program says so and exits with 2. Your last line may or may
not have been kept, so resume to see where you are.

## What's proved
`stet prove` shows that all of this holds for every word list, seed and typed line. It's about what
the game works out, and when it saves and prints.

### Any run
- **It never plays blind.** No line is taken, no puzzle is dealt and nothing is saved until all
  that was printed to standard output has been written out.
- **Each line** that it reads is answered, and each answer is printed once, unless saving or
  printing fails. A lesson hands every line but `/report` to its puzzle.
- **A single puzzle** stops at a win, `/solve`, `/quit` or the end of input, and otherwise only if
  input or output fails.

### A puzzle, alone or as a lesson
- **The list** is exactly the file's entries that are all letters, in lower case, and the rest are
  counted as skipped.
- **Every rung** of your ladder is in that list, and is exactly one edit from the last.
- **The flock** doubles, grows or shrinks by exactly the effect that was dealt to that kind of slip,
  and every edit is of just one kind. The flock always fits the room, and is never below zero.
- **A word** that keeps those rules is always accepted, and `/moves` finds just those words. A
  refused word changes nothing, and the reason for refusing it is true.
- **`/undo`** takes back one rung, and **`/restart`** takes back all of them.
- **`/redo`** reverses the latest `/undo` or `/restart` that took rungs and hasn't been reversed
  yet. Straight after one, it gives you exactly the ladder that you had, flocks and all. With
  nothing to put back, it changes nothing. An accepted word leaves nothing to put back.
- **No other command** changes your ladder, or what `/redo` could put back.
- **A win** is announced exactly when your top rung has both the target word and the target flock.
- **A deal** has one doubling, three different additions and three different removals, of 1 to 5
  ducks, a room for 18 to 30, and a starting flock of 5 to 9. The charm is never the starting word.
  A list is refused only if no two of its words are one edit apart.
- **Par** is the length of a real ladder to both targets, and no ladder is shorter. It's never above
  the par that you asked for.
- **`/hint`** finds a shortest way to both targets from your ladder as it stands. It calls a rung a
  dead end only if no ladder from there could win. Every `/hint` is counted, and none is refunded.
  The puzzle remembers that you've just had one until your ladder changes, and no longer.
- **A hint sends you back for par** exactly when following it would finish over par. Par can be made
  from the rung that it names, and from no higher one.
- **No crash or endless search** can happen while the list is split into words, a word is answered,
  or a search for a deal, a hint or `/moves` runs, unless memory runs out.

### Marks and saves
- **Marks** are as given above, for the lesson's own par, ladder and count of hints. Only a win at
  par without hints earns 10.
- **Your total** grows by what a lesson earned as it ends, at a win or `/solve`, and no other line
  changes it or a finished lesson.
- **With `--save`,** an answer is printed only after saving has succeeded, or has found nothing new
  to write.
- **A resume** that succeeds has just the finished lessons, words, hints and rungs to put back that
  were read from the save, and every ladder in it keeps the rules. Given the same puzzle, your words
  rebuild the same ladder.

## What's only tested
`stet test --scripts` tries these on chosen and generated cases, so a case that it missed could
still be wrong. Some tests compare the game with a slow, separate model of the rules, in
src/model.tests. That model also gives a second check of par, hints, dead ends and every word's
neighbors on the built-in list.

### Any run
- **The wording** is right, including the numbers in it. The opening and `/rules` are compared with
  fixed text, and are also read back as a player would read them, for generated rooms and deals. The
  game on this page is played as it's shown.
- **Options and files** are read correctly, and a typed line is trimmed and folded to lower case.
- **Errors** have the right message and exit code, including when the program can't print.
- **Nothing else crashes.** That covers choosing among deals, the rest of each command, reports,
  saves and going from one lesson to the next.

### A puzzle
- **Each command shows the right thing,** such as your ladder for `/ladder` and par's for `/solve`.
- **A seed** keeps its puzzle and its hints. A dozen deals are pinned, and so are some hints.
- **You get the par that you asked for,** and above par 1 a shorter ladder reaches the charm with
  the wrong flock. On small lists, the model shows that a deal does both wherever it can. On a
  larger list, the built-in one included, a deal stops looking after a while, and only some seeds
  are checked.
- **Searches are quick enough.** A word is compared only with those that might be its neighbors, and
  after some long wanders on a list of 500,000 entries, a hint comes within 20 seconds.
  slow/every_rung.py times each rung of one wander, and has to be run by hand.

### Lessons and saves
- **Lessons** open in turn, each with its own warning, and each keeps what comes of your lines.
- **`/report`** shows the right marks and options. The options are pasted into a real shell, for
  lists with all kinds of name.
- **Stopping changes nothing.** The file holds your latest line, and a real save is accepted and
  opens the same puzzle. Generated games are resumed before every line and compared with unbroken
  ones. The whole program is simulated with kills, power cuts and failing disks, and with two runs
  on one save.
- **A resume shows your latest hint again,** so that you see each one that you pay for.
- **Older saves** still resume.
- **A save is refused,** and left as it was, if it isn't whole or has other options or other words.
