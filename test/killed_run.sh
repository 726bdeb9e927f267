#!/bin/sh
# A run that's really killed, while its input is still open, resumes where it was.
set -eu

mkfifo keys
"$PROGRAM" --lessons 2 --seed 3 --par 4 --save place < keys > out &
game=$!
exec 3> keys
printf 'beat\n/hint\nbear\n' >&3
for _ in $(seq 300); do grep -q 'Rung 2' out && break; sleep 0.1; done
kill -9 "$game"
wait "$game" 2> err || true
exec 3>&-
printf 'ear\ngear\n/solve\n' | "$PROGRAM" --save place > out
grep -q 'Total: 8 of 20' out
