// Whole reports of loads that --compare-values spares, or doesn't.
import server/scenarios
import ../main { expect_report }

const marks: Str = embed "../../examples/marks.s"

test "setting a flag that's already set clashes" with scenarios {
  report = """
    out 3531176960
    Halted after 113,798 instructions.

                        cycles  gained  speedup  guesses  accuracy  repeated  false faults  early  clashes
    no guessing         829076
    selective repair    237955  591121    3.48x     6095     66.6%      8062             0  10158      253
    discard later work  241160  587916    3.44x     6096     94.4%     13462             0   8635        0

    selective repair  runs  slow  guesses  right  wrong  accuracy  repeated  gained  early  clashes
    11: ldw r2, [r1]  8128  8128     6095   4064   2031     66.6%      7365  591121   6094        0
    13: ldb r4, [0]   8128     0        0      0      0         -       697       0   4064      253

    discard later work  runs  slow  guesses  right  wrong  accuracy  repeated  gained  early  clashes
    11: ldw r2, [r1]    8128  6350     6096   4318    254     94.4%     13462  587916   4317        0
    13: ldb r4, [0]     8128     0        0      0      0         -         0       0   4318        0

    """

  expect_report(marks, "--early-loads", report)
}

test "comparing values spares most of those clashes" with scenarios {
  report = """
    out 3531176960
    Halted after 113,798 instructions.

                        cycles  gained  speedup  guesses  accuracy  repeated  false faults  early  clashes
    no guessing         829076
    selective repair    237955  591121    3.48x     6095     66.6%      7396             0  10380       31
    discard later work  241160  587916    3.44x     6096     94.4%     13462             0   8635        0

    selective repair  runs  slow  guesses  right  wrong  accuracy  repeated  gained  early  clashes
    11: ldw r2, [r1]  8128  8128     6095   4064   2031     66.6%      7365  591121   6094        0
    13: ldb r4, [0]   8128     0        0      0      0         -        31       0   4286       31

    discard later work  runs  slow  guesses  right  wrong  accuracy  repeated  gained  early  clashes
    11: ldw r2, [r1]    8128  6350     6096   4318    254     94.4%     13462  587916   4317        0
    13: ldb r4, [0]     8128     0        0      0      0         -         0       0   4318        0

    """

  expect_report(marks, "--early-loads --compare-values", report)
}

test "comparing values does nothing without early loads" with scenarios {
  report = """
    out 3531176960
    Halted after 113,798 instructions.

                        cycles  gained  speedup  guesses  accuracy  repeated  false faults
    no guessing         829076
    selective repair    830090   -1014    1.00x     5587     90.9%       507             0
    discard later work  835667   -6591    0.99x     5587     90.9%     10140             0

    selective repair  runs  slow  guesses  right  wrong  accuracy  repeated  gained
    11: ldw r2, [r1]  8128  8128     5587   5080    507     90.9%       507   -1014
    13: ldb r4, [0]   8128     0        0      0      0         -         0       0

    discard later work  runs  slow  guesses  right  wrong  accuracy  repeated  gained
    11: ldw r2, [r1]    8128  8128     5587   5080    507     90.9%     10140   -6591
    13: ldb r4, [0]     8128     0        0      0      0         -         0       0

    """

  expect_report(marks, "--compare-values", report)
}

const shared_bytes = """
  ; The second key is guessed as 16, and is 0. The stores then change only bytes 1 and 9.
  .memory 1024
  .bytes 0, 5, 6, 0, 0, 7, 7, 7, 7, 9, 0
  .words 64, 16
  add r8, r0, 0x105
  add r10, r0, 7
  add r11, r0, 9
  add r9, r0, 192
  add r1, r0, 64
  scan: ldw r2, [r1]
  stw r8, [r2]
  stb r10, [r2+6]
  stb r11, [r2+8]
  stb r11, [r2+9]
  ldb r3, [0]
  ldb r4, [1]
  ldw r5, [4]
  ldw r6, [8]
  and r7, r2, 0
  div r7, r7, 1
  add r1, r1, r7+64
  blt r1, r9, scan
  out r3
  out r4
  out r5
  out r6
  """

test "just the shared bytes are compared, for each store by itself" with scenarios {
  report = """
    out 5
    out 1
    out 117901063
    out 2313
    Halted after 36 instructions.

                        cycles  gained  speedup  guesses  accuracy  repeated  false faults  early  clashes
    no guessing            250
    selective repair       251      -1    1.00x        5      0.0%        53             0      2       10
    discard later work     261     -11    0.96x        5      0.0%        63             0      0        0

    selective repair  runs  slow  guesses  right  wrong  accuracy  repeated  gained  early  clashes
    5: ldw r2, [r1]      2     2        5      0      1      0.0%        43      -1      0        0
    10: ldb r3, [0]      2     0        0      0      0         -         0       0      1        0
    11: ldb r4, [1]      2     0        0      0      0         -         5       0      0        5
    12: ldw r5, [4]      2     0        0      0      0         -         0       0      1        0
    13: ldw r6, [8]      2     0        0      0      0         -         5       0      0        5

    discard later work  runs  slow  guesses  right  wrong  accuracy  repeated  gained  early  clashes
    5: ldw r2, [r1]        2     2        5      0      1      0.0%        63     -11      0        0
    10: ldb r3, [0]        2     0        0      0      0         -         0       0      0        0
    11: ldb r4, [1]        2     0        0      0      0         -         0       0      0        0
    12: ldw r5, [4]        2     0        0      0      0         -         0       0      0        0
    13: ldw r6, [8]        2     0        0      0      0         -         0       0      0        0

    """

  expect_report(shared_bytes, "--early-loads --compare-values --confidence 0", report)
}

const late_value = """
  ; The second key is guessed as 16, and is 0. The store writes 0 over 0,
  ; but that's worked out from the key.
  .memory 1024
  .words 64, 16
  add r9, r0, 192
  add r1, r0, 64
  scan: ldw r2, [r1]
  mul r3, r2, 0
  stw r3, [r2]
  ldw r4, [0]
  out r4
  and r7, r2, 0
  div r7, r7, 1
  add r1, r1, r7+64
  blt r1, r9, scan
  """

test "nothing waits for a store's value in order to compare it" with scenarios {
  report = """
    out 0
    out 0
    Halted after 21 instructions.

                        cycles  gained  speedup  guesses  accuracy  repeated  false faults  early  clashes
    no guessing            244
    selective repair       246      -2    0.99x        6      0.0%        51             0      0        6
    discard later work     256     -12    0.95x        6      0.0%        51             0      0        0

    selective repair  runs  slow  guesses  right  wrong  accuracy  repeated  gained  early  clashes
    2: ldw r2, [r1]      2     2        6      0      1      0.0%        39      -2      0        0
    5: ldw r4, [0]       2     1        0      0      0         -        12       0      0        6

    discard later work  runs  slow  guesses  right  wrong  accuracy  repeated  gained  early  clashes
    2: ldw r2, [r1]        2     2        6      0      1      0.0%        51     -12      0        0
    5: ldw r4, [0]         2     1        0      0      0         -         0       0      0        0

    """

  expect_report(late_value, "--early-loads --compare-values --confidence 0", report)
}

const stored_guess = """
  ; With --early-loads --compare-values --confidence 0, this must print 0 and 7.
  ; In the second round the store's value is a wrong guess of 0, which equals what the load took.
  .memory 4096
  .words 64, 4
  .words 1152, 7
  add r9, r0, 192
  add r1, r0, 64
  ldw r4, [0]
  loop: ldw r2, [r1]
  div r6, r1, 1
  ldw r3, [r6+1024]
  stw r3, [r2]
  ldw r4, [0]
  out r4
  and r7, r3, 0
  div r7, r7, 1
  add r1, r1, r7+64
  blt r1, r9, loop
  """

test "a store's wrong guess never reaches the output through a spared load" with scenarios {
  report = """
    out 0
    out 7
    Halted after 24 instructions.

                        cycles  gained  speedup  guesses  accuracy  repeated  false faults  early  clashes
    no guessing            268
    selective repair       270      -2    0.99x        8      0.0%        36             0      0        0
    discard later work     282     -14    0.95x        8      0.0%        34             0      0        0

    selective repair      runs  slow  guesses  right  wrong  accuracy  repeated  gained  early  clashes
    2: ldw r4, [0]           1     1        0      0      0         -         0       0      0        0
    3: ldw r2, [r1]          2     2        4      0      1      0.0%         1       0      0        0
    5: ldw r3, [r6+1024]     2     2        4      0      1      0.0%        35      -2      0        0
    7: ldw r4, [0]           2     0        0      0      0         -         0       0      0        0

    discard later work    runs  slow  guesses  right  wrong  accuracy  repeated  gained  early  clashes
    2: ldw r4, [0]           1     1        0      0      0         -         0       0      0        0
    3: ldw r2, [r1]          2     2        4      0      1      0.0%        34      -3      0        0
    5: ldw r3, [r6+1024]     2     1        4      0      0         -         0       0      0        0
    7: ldw r4, [0]           2     0        0      0      0         -         0       0      0        0

    """

  expect_report(stored_guess, "--early-loads --compare-values --confidence 0", report)
}

const loaded_guess = """
  ; With --early-loads --compare-values --confidence 0, this must print 7 and 7.
  ; In the second round the load's own guess of 7 equals the store's value, and memory still holds 0.
  .memory 4096
  .words 64, 4
  .words 128, 1152
  .words 1088, 7
  add r9, r0, 192
  add r8, r0, 7
  add r1, r0, 64
  loop: ldw r2, [r1]
  stw r8, [r2]
  div r6, r1, 1
  ldw r4, [r6+1024]
  out r4
  and r7, r4, 0
  div r7, r7, 1
  add r1, r1, r7+64
  blt r1, r9, loop
  """

test "a load whose own guess equals the store's value prints that value" with scenarios {
  report = """
    out 7
    out 7
    Halted after 22 instructions.

                        cycles  gained  speedup  guesses  accuracy  repeated  false faults  early  clashes
    no guessing            348
    selective repair       358     -10    0.97x        8      0.0%        31             0      1        0
    discard later work     370     -22    0.94x        8      0.0%        30             0      0        0

    selective repair      runs  slow  guesses  right  wrong  accuracy  repeated  gained  early  clashes
    3: ldw r2, [r1]          2     2        4      0      1      0.0%         1     -10      0        0
    6: ldw r4, [r6+1024]     2     2        4      0      1      0.0%        30      -8      1        0

    discard later work    runs  slow  guesses  right  wrong  accuracy  repeated  gained  early  clashes
    3: ldw r2, [r1]          2     2        4      0      1      0.0%        30     -22      0        0
    6: ldw r4, [r6+1024]     2     1        4      0      0         -         0       0      0        0

    """

  expect_report(loaded_guess, "--early-loads --compare-values --confidence 0", report)
}
