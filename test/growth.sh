#!/bin/bash
# Checks that the time of the built program, $PROGRAM, grows in step with the size of a night.
set -u
. "$(dirname "$0")/timing.bash" || exit 1

# One large night is as much work as 100 that are a hundredth of its size. It misses the processor's
# caches, and so takes up to about 10 times as long.
status=0
grows_evenly() {
  local option=$1 size=$2 small large
  shift 2
  small=$(cpu_ms "$option" $((size / 100)) --nights 100 "$@") || exit 1
  large=$(cpu_ms "$option" "$size" "$@") || exit 1
  echo "$option $size $*: $large ms, against $small ms for 100 small nights"
  [ "$large" -le $((30 * small + 1000)) ] || { echo "  too slow"; status=1; }
}

orphans="--rush 1s --seed 6 --lose-publishers --publishers 10 --crashes 30 --loss 50 --late 0"
grows_evenly --pages 150000 --plants 1 --rush 0s

# Publishers are left out. Each one that waits for a page asks again at every tick, so the work
# itself grows with their square.
for night in "--rush 0s" "--rush 300ms" "$orphans"; do
  grows_evenly --pages 80000 --plants 1 $night
  grows_evenly --plants 80000 --pages 2 $night
done

exit $status
