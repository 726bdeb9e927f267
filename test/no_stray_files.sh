#!/bin/sh
# Nothing is written without --save.
set -eu

mkdir bare
(cd bare && printf 'beat\n/solve\n' | "$PROGRAM" --lessons 2 --seed 3 > ../out)
rmdir bare
