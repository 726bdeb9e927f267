#!/bin/sh
# Plays the built program, $PROGRAM, to a win. It runs in an empty folder.
set -eu

# Asks one run for par's ladder, and checks that saying it wins another.
wins_at_par() {
  par=$1
  shift
  echo /solve | "$PROGRAM" --par "$par" "$@" | grep ' > ' | grep -oE '[A-Z]+' | tail -n +2 > ladder
  "$PROGRAM" --par "$par" "$@" < ladder > out
  grep -q "That's par, in $par rungs" out || { echo "no win with $*:"; cat out; exit 1; }
}

printf '/help\n/quit\n' | "$PROGRAM" --seed 1 > out
grep -q 'Par is 4 rungs' out
grep -q 'You tiptoe out' out

# A folder can be opened as standard input, but not read.
status=0
"$PROGRAM" --seed 1 < . > out 2> err || status=$?
[ "$status" = 2 ] && grep -q '^ducks: ' err || { echo "unreadable input gave $status:"; cat err; exit 1; }

for seed in 1 2 3; do wins_at_par 4 --seed "$seed"; done
wins_at_par 12 --seed 4

# A list with more entries than a large dictionary has.
awk 'BEGIN {
  srand(1)
  for (word = 0; word < 500000; word++) {
    for (left = 3 + int(rand() * 8); left > 0; left--) {
      printf "%s", substr("etaoinshrdlucm", 1 + int(rand() * 14), 1)
    }
    print ""
  }
}' > large
wins_at_par 6 --seed 1 --words large
echo /hint | "$PROGRAM" --seed 1 --words large > out
grep -q 'You can finish in 4 rungs' out
