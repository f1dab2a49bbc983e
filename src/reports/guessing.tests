// Whole reports of guessing, right and wrong.
import server/scenarios
import ../main { expect_report }

// Worked by hand. Three loads show the stride, so the fourth is guessed, and the fifth starts 97
// cycles early. Its guess of 320 is wrong, which costs 2, or 11 if later work is fetched again. By
// then four branches and four more loads have used that guess. Three of those loads made guesses,
// and the last was outside memory.
const walk = """
  .memory 512
  .words 0, 64
  .words 64, 128
  .words 128, 192
  .words 192, 256
  next: ldw r1, [r1]
  bne r1, r0, next
  out r1
  """

test "run reports both kinds of repair, and each load" with scenarios {
  report = """
    out 0
    Halted after 12 instructions.

                        cycles  gained  speedup  guesses  accuracy  repeated  false faults
    no guessing            515
    selective repair       420      95    1.23x        5     50.0%         8             1
    discard later work     429      86    1.20x        5     50.0%         8             1

    selective repair  runs  slow  guesses  right  wrong  accuracy  repeated  gained
    0: ldw r1, [r1]      5     5        5      1      1     50.0%         8      95

    discard later work  runs  slow  guesses  right  wrong  accuracy  repeated  gained
    0: ldw r1, [r1]        5     5        5      1      1     50.0%         8      86

    """

  expect_report(walk, "--limit 100 --confidence 1", report)
}

const exact_cycle = """
  ; Load 7's steps are 0, 0, 128, 128, over and over.
  add r9, r0, 0x80000
  fill: stw r2, [r1]
  and r3, r1, 128
  add r2, r2, r3
  add r1, r1, 64
  blt r1, r9, fill
  add r1, r0, 0
  scan: ldw r2, [r1]
  div r2, r2, 3
  div r2, r2, 3
  add r1, r1, 64
  blt r1, r9, scan
  """

test "an exact cycle is learned under both repairs, at a low confidence too" with scenarios {
  report = """
    Halted after 81,923 instructions.

                        cycles  gained  speedup  guesses  accuracy  repeated  false faults
    no guessing          84774
    selective repair     79979    4795    1.06x     5326     99.9%         6             0
    discard later work   79980    4794    1.06x     5326     99.9%        51             0

    selective repair  runs  slow  guesses  right  wrong  accuracy  repeated  gained
    7: ldw r2, [r1]   8192  8192     5326   5322      3     99.9%         6    4795

    discard later work  runs  slow  guesses  right  wrong  accuracy  repeated  gained
    7: ldw r2, [r1]     8192  8181     5326   5317      1     99.9%        51    4794

    """

  expect_report(exact_cycle, "--confidence 1", report)
}

pub const wrapping_byte = """
  ; Load 6's byte goes up by 16, and wraps. No byte puts load 7 outside memory.
  add r9, r0, 0x80000
  fill: stb r2, [r1]
  add r2, r2, 16
  add r1, r1, 64
  blt r1, r9, fill
  add r1, r0, 0
  scan: ldb r2, [r1]
  ldb r3, [r2+0xfff00]
  add r1, r1, 64
  blt r1, r9, scan
  """

test "a byte that wraps is guessed rightly, and causes no false fault" with scenarios {
  report = """
    Halted after 65,539 instructions.

                        cycles  gained  speedup  guesses  accuracy  repeated  false faults
    no guessing          62877
    selective repair     63342    -465    0.99x     4259    100.0%         0             0
    discard later work   63342    -465    0.99x     4259    100.0%         0             0

    selective repair         runs  slow  guesses  right  wrong  accuracy  repeated  gained
    6: ldb r2, [r1]          8192  8192     4150   4150      0    100.0%         0    -465
    7: ldb r3, [r2+1048320]  8192   386      109    109      0    100.0%         0    -761

    discard later work       runs  slow  guesses  right  wrong  accuracy  repeated  gained
    6: ldb r2, [r1]          8192  8192     4150   4150      0    100.0%         0    -465
    7: ldb r3, [r2+1048320]  8192   386      109    109      0    100.0%         0    -761

    """

  expect_report(wrapping_byte, "", report)
}

const bad_last_pointer = """
  ; Walks a list whose last pointer is 2, which is a real fault.
  ; The guess for that pointer is 320, and the walk from there leaves memory.
  .memory 512
  .words 0, 64
  .words 64, 128
  .words 128, 192
  .words 192, 256
  .words 256, 2
  next: ldw r1, [r1]
  out r1
  bne r1, r0, next
  """

test "a real fault is delivered after a false one" with scenarios {
  report = """
    out 64
    out 128
    out 192
    out 256
    out 2
    Faulted after 15 instructions, at 0: ldw r1, [r1]: a word's address that isn't a multiple of 4.

                        cycles  gained  speedup  guesses  accuracy  repeated  false faults
    no guessing            503
    selective repair       408      95    1.23x        5     50.0%        12             1
    discard later work     417      86    1.21x        5     50.0%        12             1

    selective repair  runs  slow  guesses  right  wrong  accuracy  repeated  gained
    0: ldw r1, [r1]      5     5        5      1      1     50.0%        12      95

    discard later work  runs  slow  guesses  right  wrong  accuracy  repeated  gained
    0: ldw r1, [r1]        5     5        5      1      1     50.0%        12      86

    """

  expect_report(bad_last_pointer, "--confidence 1", report, exit_code: 1)
}

test "a limit just before a fault stops the run without it" with scenarios {
  report = """
    out 64
    out 128
    out 192
    out 256
    out 2
    Stopped at the limit of 15 instructions.

                        cycles  gained  speedup  guesses  accuracy  repeated  false faults
    no guessing            203
    selective repair       168      35    1.21x        2     50.0%         3             0
    discard later work     172      31    1.18x        2     50.0%         3             0

    selective repair  runs  slow  guesses  right  wrong  accuracy  repeated  gained
    0: ldw r1, [r1]      5     5        2      1      1     50.0%         3      35

    discard later work  runs  slow  guesses  right  wrong  accuracy  repeated  gained
    0: ldw r1, [r1]        5     5        2      1      1     50.0%         3      31

    """

  machine = "--guesses 2 --window 16 --cache-lines 2 --miss-cycles 40 --refetch-cycles 5"
  expect_report(bad_last_pointer, "--confidence 1 --limit 15 {machine}", report)
}
