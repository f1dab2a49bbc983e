// Whole reports with --skip-load-gains.
import server/scenarios
import ../main { expect_report, gappy_data }
import ./guessing { wrapping_byte }

test "skipping the loads' gains keeps the totals, beside other options" with scenarios {
  report = """
    Halted after 65,539 instructions.

                        cycles  gained  speedup  guesses  accuracy  repeated  false faults  early  clashes
    no guessing          62877
    selective repair     63341    -464    0.99x     4259    100.0%         0             0      0        0
    discard later work   63341    -464    0.99x     4259    100.0%         0             0      0        0

    selective repair         runs  slow  guesses  right  wrong  accuracy  repeated  gained  early  clashes
    6: ldb r2, [r1]          8192  8192     4149   4149      0    100.0%         0       -      0        0
    7: ldb r3, [r2+1048320]  8192   386      110    110      0    100.0%         0       -      0        0

    discard later work       runs  slow  guesses  right  wrong  accuracy  repeated  gained  early  clashes
    6: ldb r2, [r1]          8192  8192     4149   4149      0    100.0%         0       -      0        0
    7: ldb r3, [r2+1048320]  8192   386      110    110      0    100.0%         0       -      0        0

    """

  expect_report(wrapping_byte, "--skip-load-gains --early-loads --confidence 2", report)
}

test "skipping the loads' gains also skips those of loads that are never guessed" with scenarios {
  report = """
    Halted after 4 instructions.

                        cycles  gained  speedup  guesses  accuracy  repeated  false faults
    no guessing            116
    selective repair       116       0    1.00x        0         -         0             0
    discard later work     116       0    1.00x        0         -         0             0

    selective repair  runs  slow  guesses  right  wrong  accuracy  repeated  gained
    0: ldw r1, [4]       1     1        0      0      0         -         0       -

    discard later work  runs  slow  guesses  right  wrong  accuracy  repeated  gained
    0: ldw r1, [4]         1     1        0      0      0         -         0       -

    """

  expect_report(gappy_data, "--skip-load-gains", report)
}
