import ./assembler { assemble }
import ./design { Design }
import ./machine { Run }

fn load(index: Int, counts: [Int; 7], gained: Int) -> Load {
  [runs, slow, guesses, right, wrong, repeated, false_faults] = counts
  Load { index, tally: Tally { runs, slow, guesses, right, wrong, repeated, false_faults }, gained }
}

// No two counts are alike, so one that's in the wrong place or left out of a total shows.
test "each number is in its own column, and each total has every load" {
  program = assemble(".memory 8\nldw r1, [r1]\nout r1\nldb r2, [r1+4]\nldw r3, [4]")
  selective = [
    load(0, [900, 800, 70, 45, 15, 310, 2], 120),
    load(2, [901, 700, 50, 11, 29, 27, 5], -14),
    load(3, [902, 600, 0, 0, 0, 0, 0], 0),
  ]

  discard = [load(0, [903, 500, 61, 33, 6, 4000, 1], -90), load(3, [0, 0, 19, 8, 3, 222, 9], -160)]
  study = Study {
    design: Design {},
    baseline: Run { state: State.new(program), cycles: 1000, tallies: [] },
    trials: [
      Trial { repair: :selective, cycles: 640, loads: selective },
      Trial { repair: :discard, cycles: 1250, loads: discard },
    ],
  }

  expected = """
    Stopped at the limit of 0 instructions.

                        cycles  gained  speedup  guesses  accuracy  repeated  false faults
    no guessing           1000
    selective repair       640     360    1.56x      120     56.0%       337             7
    discard later work    1250    -250    0.80x       80     82.0%      4222            10

    selective repair   runs  slow  guesses  right  wrong  accuracy  repeated  gained
    0: ldw r1, [r1]     900   800       70     45     15     75.0%       310     120
    2: ldb r2, [r1+4]   901   700       50     11     29     27.5%        27     -14
    3: ldw r3, [4]      902   600        0      0      0         -         0       0

    discard later work  runs  slow  guesses  right  wrong  accuracy  repeated  gained
    0: ldw r1, [r1]      903   500       61     33      6     84.6%      4000     -90
    3: ldw r3, [4]         0     0       19      8      3     72.7%       222    -160

    """

  expect describe(program, study) == expected
}
