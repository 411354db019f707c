#!/bin/sh
# Runs the built program, $PROGRAM, on many nights, and on harsh and large ones.
set -eu

holds() {
  "$PROGRAM" "$@" > out
  [ "$(tail -n 1 out)" = "every rule held" ]
}

holds --nights 300
holds --nights 300 --rush 20s --lose-publishers --crashes 10
grep -q '^orphans  *[1-9][0-9]* finished, [1-9][0-9]* abandoned' out
holds --nights 100 --pages 3 --publishers 6 --loss 30 --repeats 60 --late 30 --crashes 20
holds --loss 100 --crashes 100
holds --delay 20s
holds --pages 1 --publishers 1 --plants 1
holds --pages 500 --publishers 100 --plants 10 --rush 10s
holds --seed 9223372036854775807 --nights 2 --rush 1s

"$PROGRAM" --messages > first
"$PROGRAM" --messages > second
cmp first second

code=0
"$PROGRAM" --loss 101 2> err || code=$?
[ "$code" = 2 ]
grep -q 'from 0 to 100' err

# Output that can't be written has an exit code of its own.
code=0
"$PROGRAM" > /dev/full 2> err || code=$?
[ "$code" = 101 ]

# A long script, in which each correction names the one before while all three nodes' work waits.
awk 'BEGIN {
  print "story flood 5 1\nstory trial 1 2\ncrash server 1"
  for (i = 0; i < 20000; i++) {
    print "correct 1 flood after " (i ? "r1." i : "nothing") ": Opening | Continuation"
    print "correct 2 trial after nothing: Guilty | Sentence to come\norder 1 1 5"
  }
}' > long.txt
holds --script long.txt --loss 0 --late 0
[ "$(grep -c '^r1\..* published$' out)" = 20000 ]
[ "$(grep -c '^r2\..* refused$' out)" = 19999 ]
[ "$(grep -c '^o1\..* accepted$' out)" = 20000 ]

# A story runs on from the back page to the front, with a correction for each page that it gains.
awk 'BEGIN {
  print "story flood 200\ncorrect 1 flood: 200"
  for (texts = page = 200; --page;) {
    texts = texts "|" page
    print "extend flood " page "\ncorrect 1 flood after r1." 200 - page ": " texts
  }
}' > growing.txt
holds --script growing.txt --pages 200 --show
[ "$(grep -c ' published$' out)" = 200 ]
[ "$(sed -n 's/^    flood: //p' out)" = "$(seq 200)" ]

# Three publishers race with takes of different lengths.
cat > race.txt <<END
story flood 4
correct 1 flood: a
extend flood 6
correct 2 flood: b | b
correct 1 flood after r1.1: c | c
extend flood 2
extend flood 1
correct 3 flood after r1.1: d | d | d | d
correct 2 flood after r2.1: e | e | e | e
wait 200ms
order 1 1 2 4 6
wait 20s
END
holds --script race.txt --nights 1000 --loss 30 --repeats 40 --late 15
for outcome in published refused; do grep -q "^r1.1 $outcome" out; done

# On the default network, a refused correction never costs another story its correction.
cat > refused.txt <<END
story flood 5 6
story trial 1 2
correct 1 flood: A | B
wait 20s
extend flood 2
correct 1 flood after nothing: C | D | E
wait 1s
correct 2 trial: F | G
wait 20s
END
holds --script refused.txt --nights 1000
[ "$(grep -c '^r2.1 published$' out)" = 1000 ]
