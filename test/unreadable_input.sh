#!/bin/sh
# A run whose input can't be read says so, and exits with 2.
set -eu

# A folder can be opened as standard input, but not read.
stops() {
  status=0
  "$PROGRAM" "$@" < . > out 2> err || status=$?
  [ "$status" = 2 ] && grep -q '^ducks: ' err && return
  echo "unreadable input gave $status with $*:"
  cat err
  exit 1
}

stops --seed 1

# Lessons get as far as their opening and their save.
stops --lessons 2 --seed 3 --par 4 --save place
grep -q '^Lesson 1 of 2' out
grep -q '^Rung 0: BET with 8 ducks' out
[ -s place ]
