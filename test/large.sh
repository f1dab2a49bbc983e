#!/bin/sh
# Runs the largest memory on the largest machine, and then a program with a million instructions.
set -eu

cat > walk.s <<'END'
        .memory 0x1000000
        add r9, r0, 0xffffc0
build:  add r2, r1, 64
        stw r2, [r1]
        add r1, r2, 0
        blt r1, r9, build
        add r1, r0, 0
walk:   ldw r1, [r1]
        add r3, r3, 1
        bne r1, r0, walk
        out r3
END
"$PROGRAM" assemble walk.s -o walk.bin
for lines in 1 262144; do
  "$PROGRAM" run walk.bin --width 64 --guesses 16 --cache-lines $lines --miss-cycles 1000 \
    --refetch-cycles 1000 --repair-cycles 1000 > report
  grep -qx 'out 262144' report
done

awk 'BEGIN { for (i = 0; i < 500000; i++) print "ldb r2, [" i "]\nadd r1, r1, r2+1"; print "out r1" }' > long.s
"$PROGRAM" assemble long.s -o long.bin
"$PROGRAM" run long.bin > report
grep -qx 'out 500000' report
