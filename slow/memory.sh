#!/bin/sh
# Checks what README.md says of memory. It takes up to 6 GB, and its figures depend on the system, so
# run it by hand, from the project's top.
set -eu
stet build slow/idle.stet -o tmp/idle > /dev/null
status=0

# Takes a budget in KiB, and then idle's arguments.
check() {
  budget=$1
  shift
  peak=$(tmp/idle "$@" | cut -d ' ' -f 1)
  verdict=ok
  [ "$peak" -le "$budget" ] || { verdict=FAILED; status=1; }
  echo "$verdict: $* took $peak KiB, for a budget of $budget"
}

# What README.md says to budget for one leaf, in bytes. Only the pages that get used take up memory,
# so this is plenty.
budget_for() { echo 65536; }

for kind in heap stack pool limited-heap; do
  check 97656 $kind 1048576 1 1000 1000

  # The rooms lie on both sides of each size at which the runtime treats a list differently.
  for room in 256 5000 33000 140000 1048576; do
    each=$(budget_for $kind $room)
    for count in 50 600; do
      budget=$((1024 + count * each / 1024))
      check $budget $kind $room 1 $count $count
      check $budget $kind $room $count 1 1
      check $((budget + each / 1024)) $kind $room 1 $count $((4 * count))
    done
  done
done

exit $status
