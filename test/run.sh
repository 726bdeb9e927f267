#!/bin/sh
# Plays the built program, $PROGRAM. It runs in an empty folder.
set -eu

printf '/help\n/quit\n' | "$PROGRAM" --seed 1 > out
grep -q 'Par is 4 rungs' out
grep -q 'You tiptoe out' out
