// Whole reports of early loads and their clashes.
import server/scenarios
import ../main { expect_report }

const same_keys = """
  ; Counts 256 keys that are all 0. The store's address comes from the slow key.
  .memory 0x8000
  add r9, r0, 0x8000
  add r1, r0, 0x4000
  scan: ldw r2, [r1]
  ldw r3, [r2+8]
  add r3, r3, 1
  stw r3, [r2+8]
  add r1, r1, 64
  blt r1, r9, scan
  out r3
  """

test "without early loads, a store's guessed address holds up every later load" with scenarios {
  report = """
    out 256
    Halted after 1,540 instructions.

                        cycles  gained  speedup  guesses  accuracy  repeated  false faults
    no guessing          25609
    selective repair     25604       5    1.00x      250    100.0%         0             0
    discard later work   25604       5    1.00x      250    100.0%         0             0

    selective repair   runs  slow  guesses  right  wrong  accuracy  repeated  gained
    2: ldw r2, [r1]     256   256      250    250      0    100.0%         0       5
    3: ldw r3, [r2+8]   256     1        0      0      0         -         0       0

    discard later work  runs  slow  guesses  right  wrong  accuracy  repeated  gained
    2: ldw r2, [r1]      256   256      250    250      0    100.0%         0       5
    3: ldw r3, [r2+8]    256     1        0      0      0         -         0       0

    """

  expect_report(same_keys, "", report)
}

test "with early loads, the same program gains, and each table has two more columns"
    with scenarios {
  report = """
    out 256
    Halted after 1,540 instructions.

                        cycles  gained  speedup  guesses  accuracy  repeated  false faults  early  clashes
    no guessing          25609
    selective repair      4070   21539    6.29x      223    100.0%         0             0    417        0
    discard later work    4070   21539    6.29x      223    100.0%         0             0    417        0

    selective repair   runs  slow  guesses  right  wrong  accuracy  repeated  gained  early  clashes
    2: ldw r2, [r1]     256   256      223    223      0    100.0%         0   21539    222        0
    3: ldw r3, [r2+8]   256     1        0      0      0         -         0       0    195        0

    discard later work  runs  slow  guesses  right  wrong  accuracy  repeated  gained  early  clashes
    2: ldw r2, [r1]      256   256      223    223      0    100.0%         0   21539    222        0
    3: ldw r3, [r2+8]    256     1        0      0      0         -         0       0    195        0

    """

  expect_report(same_keys, "--early-loads", report)
}

const moved_store = """
  ; The second pointer is guessed to be 16, and is 20.
  .memory 1024
  .words 16, 1, 2, 3
  .words 0x100, 16
  .words 0x140, 20
  add r1, r0, 0x100
  add r9, r0, 0x180
  stw r0, [0]
  top: ldw r2, [r1]
  stw r1, [r2]
  ldw r3, [16]      ; takes the store's value on the wrong guess
  ldw r4, [20]      ; clashes
  ldw r5, [24]      ; is left alone
  add r6, r4, r5
  out r3
  out r6
  add r1, r1, 64
  blt r1, r9, top
  """

test "a store that moves undoes the load that it fed and the one that clashes, and no other"
    with scenarios {
  report = """
    out 256
    out 5
    out 256
    out 323
    Halted after 24 instructions.

                        cycles  gained  speedup  guesses  accuracy  repeated  false faults  early  clashes
    no guessing            209
    selective repair       211      -2    0.99x        1      0.0%         6             0      1        1
    discard later work     229     -20    0.91x        2      0.0%        10             0      0        0

    selective repair  runs  slow  guesses  right  wrong  accuracy  repeated  gained  early  clashes
    3: ldw r2, [r1]      2     2        1      0      1      0.0%         3      -2      0        0
    5: ldw r3, [16]      2     0        0      0      0         -         0       0      0        0
    6: ldw r4, [20]      2     0        0      0      0         -         3       0      0        1
    7: ldw r5, [24]      2     0        0      0      0         -         0       0      1        0

    discard later work  runs  slow  guesses  right  wrong  accuracy  repeated  gained  early  clashes
    3: ldw r2, [r1]        2     2        2      0      1      0.0%        10     -20      0        0
    5: ldw r3, [16]        2     0        0      0      0         -         0       0      0        0
    6: ldw r4, [20]        2     0        0      0      0         -         0       0      0        0
    7: ldw r5, [24]        2     0        0      0      0         -         0       0      0        0

    """

  expect_report(moved_store, "--early-loads --confidence 0", report)
}

test "a narrow machine with a slow repair meets the same clash" with scenarios {
  report = """
    out 256
    out 5
    out 256
    out 323
    Halted after 24 instructions.

                        cycles  gained  speedup  guesses  accuracy  repeated  false faults  early  clashes
    no guessing            222
    selective repair       231      -9    0.96x        1      0.0%         6             0      1        1
    discard later work     243     -21    0.91x        1      0.0%        10             0      0        0

    selective repair  runs  slow  guesses  right  wrong  accuracy  repeated  gained  early  clashes
    3: ldw r2, [r1]      2     2        1      0      1      0.0%         3      -9      0        0
    5: ldw r3, [16]      2     0        0      0      0         -         0       0      0        0
    6: ldw r4, [20]      2     0        0      0      0         -         3       0      0        1
    7: ldw r5, [24]      2     0        0      0      0         -         0       0      1        0

    discard later work  runs  slow  guesses  right  wrong  accuracy  repeated  gained  early  clashes
    3: ldw r2, [r1]        2     2        1      0      1      0.0%        10     -21      0        0
    5: ldw r3, [16]        2     0        0      0      0         -         0       0      0        0
    6: ldw r4, [20]        2     0        0      0      0         -         0       0      0        0
    7: ldw r5, [24]        2     0        0      0      0         -         0       0      0        0

    """

  expect_report(moved_store, "--early-loads --confidence 0 --width 1 --repair-cycles 9", report)
}

const stale_pointer = """
  ; The second store clears the byte at 21. Until then the word at 20 points outside memory.
  .memory 1024
  .words 20, 0x4008
  .words 0x100, 16
  .words 0x140, 21
  add r1, r0, 0x100
  add r9, r0, 0x140
  add r8, r0, 8
  stw r9, [8]
  top: ldw r2, [r1]
  stb r0, [r2]
  blt r1, r9, next
  ldw r4, [20]      ; clashes with one byte
  ldw r5, [r4]      ; faults on the stale word
  bne r4, r8, bad   ; is taken on the stale word, and mustn't turn fetch
  out r5
  halt
  next: add r1, r1, 64
  beq r0, r0, top
  bad: out r4
  """

test "a stale load's fault is dropped, and its branch doesn't turn fetch" with scenarios {
  report = """
    out 320
    Halted after 17 instructions.

                        cycles  gained  speedup  guesses  accuracy  repeated  false faults  early  clashes
    no guessing            211
    selective repair       213      -2    0.99x        1      0.0%         4             1      0        1
    discard later work     233     -22    0.91x        1      0.0%         6             0      0        0

    selective repair  runs  slow  guesses  right  wrong  accuracy  repeated  gained  early  clashes
    4: ldw r2, [r1]      2     2        1      0      1      0.0%         1      -2      0        0
    7: ldw r4, [20]      1     0        0      0      0         -         3       0      0        1
    8: ldw r5, [r4]      1     0        0      0      0         -         0       0      0        0

    discard later work  runs  slow  guesses  right  wrong  accuracy  repeated  gained  early  clashes
    4: ldw r2, [r1]        2     2        1      0      1      0.0%         6     -22      0        0
    7: ldw r4, [20]        1     0        0      0      0         -         0       0      0        0
    8: ldw r5, [r4]        1     0        0      0      0         -         0       0      0        0

    """

  expect_report(stale_pointer, "--early-loads --confidence 0", report)
}
