#!/bin/sh
# Runs the built program, $PROGRAM, on many nights, and on harsh and large ones.
set -eu

holds() {
  "$PROGRAM" "$@" > out
  [ "$(tail -n 1 out)" = "every rule held" ]
}

holds --nights 300
holds --nights 300 --rush 20s --lose-publishers --crashes 10
grep -q '^orphans  *[1-9][0-9]* finished, [1-9][0-9]* abandoned' out
holds --nights 100 --pages 3 --publishers 6 --loss 30 --repeats 60 --late 30 --crashes 20
holds --loss 100 --crashes 100
holds --delay 20s
holds --pages 1 --publishers 1 --plants 1
holds --pages 500 --publishers 100 --plants 10 --rush 10s
holds --seed 9223372036854775807 --nights 2 --rush 1s

"$PROGRAM" --messages > first
"$PROGRAM" --messages > second
cmp first second

code=0
"$PROGRAM" --loss 101 2> err || code=$?
[ "$code" = 2 ]
grep -q 'from 0 to 100' err
