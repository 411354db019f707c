#!/bin/bash
# Checks that a long wait takes the built program, $PROGRAM, no longer if its texts are long.
set -u
. "$(dirname "$0")/timing.bash" || exit 1

# Times $script, with this many words in place of each TEXT.
script_ms() {
  local text
  text=$(yes word | head -n "$1" | tr '\n' ' ')
  shift
  echo "${script//TEXT/$text}" > waits.txt
  cpu_ms --script waits.txt "$@"
}

status=0
waits_evenly() {
  local title=$1 words=$2 short long
  shift 2
  short=$(script_ms 1 "$@") || exit 1
  long=$(script_ms "$words" "$@") || exit 1
  echo "$title: $long ms with $words words a text, against $short ms with one"
  [ "$long" -le $((2 * short + 500)) ] || { echo "  too slow"; status=1; }
}

script=$(
  for i in $(seq 0 127); do
    echo "story s$i $((i % 64 + 1)) $(((i + 32) % 64 + 1))"
    echo "correct 1 s$i: TEXT | TEXT"
  done
  echo "wait 8h"
)
waits_evenly "a full paper" 2000 --pages 64

# A correction is held up at each of its steps, while the nodes that are left keep asking.
for node in "server 1" "server 2" "server 3" "publisher 1"; do
  for ms in 0 2 4 6 8; do
    script="story flood 2 3
      extend flood 1
      correct 1 flood: TEXT | TEXT | TEXT
      wait ${ms}ms
      crash $node
      order 1 1 2 3
      wait 1h"
    waits_evenly "$node down after $ms ms" 50000 --loss 0 --late 0 --delay 1ms
  done
done

exit $status
