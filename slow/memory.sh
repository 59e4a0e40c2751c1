#!/bin/sh
# Checks what README.md says of memory. It takes up to 6 GB, and its figures depend on the system, so
# run it by hand, from the project's top.
set -eu
stet build slow/idle.stet -o tmp/idle > /dev/null
status=0

# Takes the least and the most that the peak may be, in KiB, and then idle's arguments.
check() {
  least=$1 most=$2
  shift 2
  peak=$(tmp/idle "$@" | cut -d ' ' -f 1)
  verdict=ok
  [ "$least" -le "$peak" ] && [ "$peak" -le "$most" ] || { verdict=FAILED; status=1; }
  echo "$verdict: $* took $peak KiB, and should take from $least to $most"
}

# These take a budget in bytes. The program itself is allowed 1 MiB.
at_most() { bytes=$1; shift; check 0 $((1024 + bytes * 105 / 100 / 1024)) "$@"; }
within_a_tenth() { bytes=$1; shift; check $((bytes * 9 / 10240)) $((bytes * 11 / 10240)) "$@"; }

# What README.md says that a leaf of some kind and room reserves, with its 2 KiB as a part.
reserved() {
  blocks=$(($2 / 16))
  case $1 in
    heap) bookkeeping=$((72 * blocks)) ;;
    limited-heap) bookkeeping=$((72 * (blocks < 1024 ? blocks : 1024))) ;;
    stack) bookkeeping=$((24 * blocks)) ;;
    pool) bookkeeping=$((16 * blocks)) ;;
  esac
  echo $(($2 + bookkeeping + 2048))
}

lookup=16384
mib=1048576

# Takes a kind, and how many bytes 400 of its large lists have.
thousand() {
  all=$((1000 * ($(reserved "$1" $mib) + lookup)))
  within_a_tenth $all "$1" $mib 1 1000 5000
  within_a_tenth $((all - $2)) "$1" $mib 1 1000 1000
}

thousand heap $((100 * (mib + 72 * mib / 16)))
thousand stack $((200 * (mib + 24 * mib / 16)))
thousand pool $((400 * mib))
thousand limited-heap $((400 * mib))

for kind in heap stack pool limited-heap; do
  for room in 256 5000 33000 65536 140000 $mib; do
    leaf=$(reserved $kind $room)
    for count in 50 600; do
      at_most $((count * (leaf + lookup))) $kind $room 1 $count $count
      at_most $((count * (leaf + 2048) + lookup)) $kind $room $count 1 1
      at_most $(((count + 1) * (leaf + lookup))) $kind $room 1 $count $((4 * count))
    done
  done
done

# These are the lists that the runtime spares.
at_most $((2 * mib)) heap $mib 1 50 50
at_most $((2 * mib)) limited-heap $((32 * mib)) 1 20 400
at_most 0 heap $((1024 * mib)) 1 1 1
exit $status
