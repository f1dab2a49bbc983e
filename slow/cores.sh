#!/bin/sh
# Checks that a report's runs are spread over all cores, however many loads are never guessed. It
# compares real times, so it needs an idle machine with at least 4 cores, and isn't in the gate.
#
#   stet build && slow/cores.sh tmp/main
set -eu

program=$(realpath "$1")
folder=$(mktemp -d)
trap 'rm -r "$folder"' EXIT
cd "$folder"

# Prints the milliseconds for a long loop of 32 guessed loads, after this many that run once.
time_after() {
  awk -v once="$1" 'BEGIN {
    for (i = 0; i < once; i++) print "ldw r3, [0]"
    print "add r9, r0, 100000\ntop:"
    for (i = 0; i < 32; i++) print "ldw r1, [" (16384 * i) "]"
    print "add r8, r8, 1\nblt r8, r9, top"
  }' > loop.s
  "$program" assemble loop.s -o loop.bin
  start=$(date +%s%N)
  "$program" run loop.bin > report
  echo $((($(date +%s%N) - start) / 1000000))
}

# The extra loads are 3% more work.
alone=$(time_after 0)
crowded=$(time_after 100000)
echo "$alone ms alone, and $crowded ms after 100,000 other loads"
[ $((10 * crowded)) -le $((13 * alone)) ]
