#!/bin/sh
# Plays the built program, $PROGRAM, to a win. It runs in an empty folder.
set -eu

# Asks one run for par's ladder, and checks that saying it wins another.
wins_at_par() {
  par=$1
  shift
  echo /solve | "$PROGRAM" --par "$par" "$@" | grep ' > ' | grep -oE '[A-Z]+' | tail -n +2 > ladder
  "$PROGRAM" --par "$par" "$@" < ladder > out
  grep -q "That's par, in $par rungs" out || { echo "no win with $*:"; cat out; exit 1; }
}

printf '/help\n/quit\n' | "$PROGRAM" --seed 1 > out
grep -q 'Par is 4 rungs' out
grep -q 'You tiptoe out' out

# A folder can be opened as standard input, but not read.
status=0
"$PROGRAM" --seed 1 < . > out 2> err || status=$?
[ "$status" = 2 ] && grep -q '^ducks: ' err || { echo "unreadable input gave $status:"; cat err; exit 1; }

# Lessons get as far as their opening and their save.
status=0
"$PROGRAM" --lessons 2 --seed 3 --par 4 --save unread < . > out 2> err || status=$?
[ "$status" = 2 ] && grep -q '^ducks: ' err || { echo "unreadable input gave $status:"; cat err; exit 1; }
grep -q '^Lesson 1 of 2' out
grep -q '^Rung 0: BET with 8 ducks' out
[ -s unread ]

for seed in 1 2 3; do wins_at_par 4 --seed "$seed"; done
wins_at_par 12 --seed 4

# A list with more entries than a large dictionary has.
awk 'BEGIN {
  srand(1)
  for (word = 0; word < 500000; word++) {
    for (left = 3 + int(rand() * 8); left > 0; left--) {
      printf "%s", substr("etaoinshrdlucm", 1 + int(rand() * 14), 1)
    }
    print ""
  }
}' > large
wins_at_par 6 --seed 1 --words large
echo /hint | "$PROGRAM" --seed 1 --words large > out
grep -q 'You can finish in 4 rungs' out

# Lessons on that list, stopped after the first.
printf '/hint\n/solve\n' | "$PROGRAM" --lessons 3 --seed 1 --words large --save big > out
printf '/solve\n/solve\n' | "$PROGRAM" --words large --save big > out
grep -q 'Total: 0 of 30' out
grep -q 'par 2, given up, hints 1, marks 0' out

# A ladder of 70,000 rungs, taken back a rung at a time and then all at once, comes back whole.
awk 'BEGIN {
  for (lap = 0; lap < 10000; lap++) print "bat\nhat\nhit\nsit\nsat\nset\nbet"
  print "/ladder"
  for (rung = 0; rung < 60000; rung++) print "/undo"
  print "/restart"
  for (rung = 0; rung <= 60000; rung++) print "/redo"
  print "/ladder"
}' > long
"$PROGRAM" --seed 3 < long > out
[ "$(grep -c '^Rung 70000: BET with 8 ' out)" = 2 ]
[ "$(grep ' > ' out | uniq -c | awk '{ print $1 }')" = 2 ]

# A real kill, while the input is still open.
mkfifo keys
"$PROGRAM" --lessons 2 --seed 3 --par 4 --save place < keys > out &
game=$!
exec 3> keys
printf 'beat\n/hint\nbear\n' >&3
for _ in $(seq 300); do grep -q 'Rung 2' out && break; sleep 0.1; done
kill -9 "$game"
wait "$game" 2> err || true
exec 3>&-
printf 'ear\ngear\n/solve\n' | "$PROGRAM" --save place > out
grep -q 'Total: 8 of 20' out

# Nothing is written without --save.
mkdir bare
(cd bare && printf 'beat\n/solve\n' | "$PROGRAM" --lessons 2 --seed 3 > ../out)
rmdir bare
