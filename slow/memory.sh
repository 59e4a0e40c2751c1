#!/bin/sh
# Checks what README.md says of memory. It takes up to 6 GB, and its figures depend on the system, so
# run it by hand, from the project's top.
set -eu
stet build slow/idle.stet -o tmp/idle > /dev/null
status=0

# Takes a budget in KiB, and then idle's arguments.
check() {
  budget=$1
  shift
  peak=$(tmp/idle "$@" | cut -d ' ' -f 1)
  verdict=ok
  [ "$peak" -le "$budget" ] || { verdict=FAILED; status=1; }
  echo "$verdict: $* took $peak KiB, for a budget of $budget"
}

# Only the pages that get used take up memory, so this is plenty.
for kind in heap stack pool limited-heap; do check 97656 $kind 1048576 1000; done
exit $status
