#!/bin/sh
# A ladder of 70,000 rungs, taken back a rung at a time and then all at once, comes back whole.
set -eu

awk 'BEGIN {
  for (lap = 0; lap < 10000; lap++) print "bat\nhat\nhit\nsit\nsat\nset\nbet"
  print "/ladder"
  for (rung = 0; rung < 60000; rung++) print "/undo"
  print "/restart"
  for (rung = 0; rung <= 60000; rung++) print "/redo"
  print "/ladder"
}' > long
"$PROGRAM" --seed 3 < long > out
[ "$(grep -c '^Rung 70000: BET with 8 ' out)" = 2 ]
[ "$(grep ' > ' out | uniq -c | awk '{ print $1 }')" = 2 ]
