# One Letter, More Ducks

A word ladder for the terminal. You've mispronounced a charm, and have to work back to it by
changing, adding or dropping one letter at a time. Each kind of slip doubles, adds or removes ducks,
as dealt by the seed, and you have to arrive with just the right flock.

    stet build                      # writes tmp/main
    tmp/main                        # a random puzzle, with par 4
    tmp/main --seed 3               # the same puzzle every time
    tmp/main --par 7                # a harder one
    echo cold cord card ward warm word worm > tmp/mine.txt
    tmp/main --words tmp/mine.txt   # your own words

Seed 3 asks you to get from BET with 8 ducks to GEAR with 15. The obvious ladder, `beat`, `bear`,
`gear`, arrives with 8. This one wins:

    BET 8 > BEAT 16 > BEAR 12 > EAR 16 > GEAR 15

Type one word on each line. A word is refused, at no cost, if it isn't listed, isn't one edit from
the last, or would take the flock below zero or beyond what the room holds.

| Command | What it does |
|-|-|
| `/moves` | lists the words that you can say next, by the flock that they'd leave |
| `/hint` | gives the next rung of a shortest way to both targets, or the way out of a dead end |
| `/undo`, `/restart` | take back one rung, or all of them |
| `/ladder`, `/rules`, `/help` | show your ladder, the slips' effects or the commands |
| `/solve`, `/quit` | end the game, with or without showing par's ladder |

The built-in list has about 2,450 everyday words of two to four letters. A supplied list has words
of any length, separated by spaces or lines, in either case. An entry with anything but the letters
a to z is skipped. A list of 500,000 entries usually deals in under a second, but asking for a par
far beyond a list's reach searches all of it, which can take seconds, or minutes if the list is
nearly every possible spelling.

## What's proved
- Every rung of your ladder is in the list that was read, and is exactly one edit from the last.
- At each rung the flock doubles, grows or shrinks by exactly its slip's effect. It always fits the
  room, and is never below zero.
- A word that keeps those rules is always accepted, and a refused word changes nothing.
- A game counts as won exactly when its top rung has both the target word and the target flock.

## What's checked as it runs
Par's ladder is replayed by those same rules on every deal, and its end is the target. Each hint's
ladder is replayed too, and has to end at both targets. It's proved that neither can skip the check.

## What's only tested
- Which of the seven kinds of slip an edit is, and that a deal always finds a puzzle if there is one.
- That par and hints are the shortest ladders, that a hint undoes as little as it can, and that
  `/moves` is complete. These are compared with a slow, separate model of the rules.
- That a seed repeats its puzzle, and that the obvious ladder fails on the built-in list.
- Reading word lists, options and typed lines, and all that's printed.
