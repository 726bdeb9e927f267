#!/bin/sh
# The built program opens a puzzle, takes commands and leaves when it's asked to.
set -eu

printf '/help\n/quit\n' | "$PROGRAM" --seed 1 > out
grep -q 'Par is 4 rungs' out
grep -q 'You tiptoe out' out
