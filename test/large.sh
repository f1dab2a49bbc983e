#!/bin/sh
# Runs the largest inputs through the built program, $PROGRAM. It has six jobs:
#   1. Walk a list through the largest memory, on the largest machine.
#   2. Assemble, run and list a million instructions.
#   3. Meet clashes all through the largest memory.
#   4. Spare most of those loads by comparing values.
#   5. List the largest data.
#   6. Report on thousands of guessed loads, without their gains.
set -eu

# Takes a byte program, and any more options.
run_on_largest() {
  "$PROGRAM" run "$@" --width 64 --guesses 16 --miss-cycles 1000 --refetch-cycles 1000 \
    --repair-cycles 1000
}

expect_round_trip() {
  "$PROGRAM" list "$1" > listing.s
  "$PROGRAM" assemble listing.s -o copy.bin
  cmp copy.bin "$1"
}

# Each of these reads a report from the file that it's given.
unguessed_cycles() { awk '/^no guessing/ { print $3 }' "$1"; }
clashes() { awk -v run="$2" '$1 == run { print $NF; exit }' "$1"; }
other_runs() { grep -E '^(no guessing|discard)' "$1" | tr -s ' '; }

# 1. Each node of the list has a cache line of its own.
cat > walk.s <<'END'
        .memory 0x1000000
        add r9, r0, 0xffffc0
build:  add r2, r1, 64
        stw r2, [r1]
        add r1, r2, 0
        blt r1, r9, build
        add r1, r0, 0
walk:   ldw r1, [r1]
        add r3, r3, 1
        bne r1, r0, walk
        out r3
END
"$PROGRAM" assemble walk.s -o walk.bin

# Takes the number of cache lines, and the cycles with no guessing and with each kind of repair.
expect_cycles() {
  run_on_largest walk.bin --cache-lines $1 > report
  for line in 'out 262144$' "no guessing  *$2\$" "selective repair  *$3 " "discard later work  *$4 "; do
    grep -q "^$line" report || { echo "expected '$line', but got: $(cat report)"; exit 1; }
  done
}

# Every load misses. src/machine.tests checks these formulas against the plain machine.
nodes=262144
rounds=$((nodes / 17))
expect_cycles 1 $((1002 * nodes + 2006)) $((1082 * rounds + 9008)) $((1082 * rounds + 9009))

# Every load but the last takes 3 cycles instead of 1000. That one's guess is wrong.
unguessed=$((1002 * nodes + 2006 - 997 * (nodes - 1)))
expect_cycles 262144 $unguessed $((unguessed + 1000)) $((unguessed + 1001))

# 2. Half of the instructions are loads, and each has its own rows in the report.
awk 'BEGIN { for (i = 0; i < 500000; i++) print "ldb r2, [" i "]\nadd r1, r1, r2+1"; print "out r1" }' > long.s
"$PROGRAM" assemble long.s -o long.bin
"$PROGRAM" run long.bin > report
grep -qx 'out 500000' report
expect_round_trip long.bin

# 3. Half of the rows have the key 4, and the last load clashes when a guess misses that.
cat > count.s <<'END'
        .memory 0x1000000
        add r9, r0, 0x1000000
fill:   and r2, r1, 0x1000
        shr r2, r2, 10
        stw r2, [r1]
        add r1, r1, 64
        blt r1, r9, fill
        add r1, r0, 64
scan:   ldw r2, [r1]
        ldw r3, [r2]
        add r3, r3, 1
        stw r3, [r2]
        ldw r4, [4]
        add r1, r1, 64
        blt r1, r9, scan
        out r4
END
"$PROGRAM" assemble count.s -o count.bin
run_on_largest count.bin > report
run_on_largest count.bin --early-loads > early
grep -qx 'out 131072' early
[ "$(unguessed_cycles early)" -eq "$(unguessed_cycles report)" ]
[ "$(clashes early selective)" -gt 0 ]
[ "$(clashes early discard)" -eq 0 ]

# 4. The same keys, but the store sets a flag. Once that's set, the last load can be spared.
sed -e '/ldw r3/d' -e 's/add r3, r3, 1/add r3, r0, 1/' count.s > flag.s
"$PROGRAM" assemble flag.s -o flag.bin
run_on_largest flag.bin --early-loads > early
run_on_largest flag.bin --early-loads --compare-values > compared
grep -qx 'out 1' compared
[ "$(other_runs compared)" = "$(other_runs early)" ]
[ "$(clashes compared selective)" -lt "$(($(clashes early selective) / 10))" ]

# 5. The data has no row of zeros, so all of it is listed.
{ printf 'GUES\0\0\0\1\0\0\0\0'; yes 'sixteen MiB' | head -c 16777216; } > full.bin
expect_round_trip full.bin

# 6. An unrolled loop. Measuring its loads' gains would take thousands of runs, and minutes.
awk 'BEGIN {
  print "add r9, r0, 100\ntop:"
  for (i = 0; i < 8192; i++) print "ldw r1, [" 64 * i "]\nadd r2, r2, r1"
  print "add r8, r8, 1\nblt r8, r9, top"
}' > unrolled.s
"$PROGRAM" assemble unrolled.s -o unrolled.bin
(ulimit -t 10 && "$PROGRAM" run unrolled.bin --skip-load-gains > report)
[ "$(grep -c 'ldw .* -$' report)" -eq 16384 ]
[ "$(grep -c 'ldw .* 100.0% ' report)" -gt 4000 ]
