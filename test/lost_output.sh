#!/bin/sh
# Plays the built program, $PROGRAM, with output that really fails. It runs in an empty folder.
set -eu

lessons="--lessons 2 --seed 3 --par 4 --save place"

# Runs the program, which has to say that it can't print, and exit with 101.
stops() {
  status=0
  timeout 20 "$PROGRAM" "$@" 2> err || status=$?
  [ "$status" = 101 ] && grep -q "couldn't write" err && return
  echo "lost output gave $status with $*:" >&2
  cat err >&2
  exit 1
}

# Not even the opening can be printed.
printf '/hint\n/solve\n' | stops $lessons > /dev/full
printf 'beat\nbear\near\ngear\n' | "$PROGRAM" $lessons > out
grep -q '^Rung 0: BET with 8 ducks' out
grep -q '^Lesson 1 earns 10 of 10 marks' out
[ "$(grep -c 'eldest duck' out)" = 0 ]

yes /rules | stops --seed 3 > /dev/full

# The file for the output has room for just the opening and the answer to `beat`.
rm place
echo beat | "$PROGRAM" $lessons > fits
rm place
head -c $((8 * 512 - $(wc -c < fits))) /dev/zero > out
(
  trap '' XFSZ
  ulimit -f 8
  printf 'beat\nbear\n/hint\n/solve\n' | stops $lessons >> out
)
tail -c "$(wc -c < fits)" out | cmp - fits
printf 'ear\ngear\n' | "$PROGRAM" $lessons > out
grep -q '^Rung 2: BEAR with 12 ducks' out
grep -q '^Lesson 1 earns 10 of 10 marks' out

# Only the last report is left to print.
echo /solve | "$PROGRAM" $lessons > out
stops $lessons < /dev/null > /dev/full
