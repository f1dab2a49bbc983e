// These tests run the real main on a simulated machine.
import random
import server/scenarios { CommandResult, run_command, write_file }
import ./plain_report { cells_of, report_plainly }
import ./samples { bold_design, crowded_program, random_design, random_program }

fn with_tool(scene: fn()) { scenarios.run(main, autostart: false, scene) }

fn refusal(message: Str) -> CommandResult {
  CommandResult { exit_code: 2, stderr: "guess: {message}\n" }
}

test "list prints a byte program, and refuses other files" with scenarios {
  with_tool(() => {
    write_file("p", concat(["GUES", [0, 0, 0, 0, 1, 0, 0, 0], [1, 0, 3, 0, 0, 0, 0, 0]]))
    expect run_command("list p") == CommandResult { stdout: ".memory 0\n0: out r3\n" }
    write_file("short", "GUES")
    expect run_command("list short") == refusal("short: the program is cut short")
    expect run_command("list x") == refusal("\"x\": no such file or folder")
  })
}

test "assemble writes a byte program, or names the bad line" with scenarios {
  with_tool(() => {
    write_file("good.s", "top: ldw r1, [r1+4]\nbne r1, r0, top\n.words 4, 8")
    expect run_command("assemble good.s -o p") == CommandResult {}
    expect run_command("list p").stdout
      == ".memory 1048576\n0: ldw r1, [r1+4]\n1: bne r1, r0, 0\n.bytes 0, 0, 0, 0, 0, 8, 0, 0, 0\n"
    expect run_command("assemble good.s -o good.s")
      == refusal("good.s: the output would replace the source")
    expect run_command("assemble good.s -o missing/p").exit_code == 3

    write_file("bad.s", "halt\nout 5")
    expect run_command("assemble bad.s -o p")
      == refusal("bad.s:2: expected a register from r0 to r15")
  })
}

fn run_source(source: Str, options: Str) -> CommandResult {
  write_file("source", source)
  expect run_command("assemble source -o p") == CommandResult {}
  run_command("run p {options}")
}

// Worked by hand. Three loads show the stride, so the fourth is guessed, and the fifth starts 97
// cycles early. Its guess of 320 is wrong, which costs 2, or 11 if later work is fetched again. By
// then four branches and four more loads have used that guess. Three of those loads made guesses,
// and the last was outside memory.
const walk = """
  .memory 512
  .words 0, 64
  .words 64, 128
  .words 128, 192
  .words 192, 256
  next: ldw r1, [r1]
  bne r1, r0, next
  out r1
  """

test "run reports both kinds of repair, and each load" with scenarios {
  with_tool(() => {
    report = """
      out 0
      Halted after 12 instructions.

                          cycles  gained  speedup  guesses  accuracy  repeated  false faults
      no guessing            515
      selective repair       420      95    1.23x        5     50.0%         8             1
      discard later work     429      86    1.20x        5     50.0%         8             1

      selective repair  runs  slow  guesses  right  wrong  accuracy  repeated  gained
      0: ldw r1, [r1]      5     5        5      1      1     50.0%         8      95

      discard later work  runs  slow  guesses  right  wrong  accuracy  repeated  gained
      0: ldw r1, [r1]        5     5        5      1      1     50.0%         8      86

      """

    expect run_source(walk, "--limit 100 --confidence 1") == CommandResult { stdout: report }
  })
}

fn options_for(design: Design) -> Text {
  [
    "--width {design.width} --window {design.window} --cache-lines {design.cache_lines}",
    "--miss-cycles {design.miss_cycles} --refetch-cycles {design.refetch_cycles}",
    "--repair-cycles {design.repair_cycles} --guesses {design.guesses}",
    "--confidence {design.confidence}",
    if design.early_loads { "--early-loads" } else { "" },
    if design.compare_values { "--compare-values" } else { "" },
  ].join(" ")
}

test "all that run prints is what the plain machine did" (seed: u32) with scenarios {
  var rng = random.new(seed)
  expect_plain_report(random_program(edit rng), random_design(edit rng))
}

test "all that run prints of clashes is what the plain machine did" (seed: u32) with scenarios {
  var rng = random.new(seed)
  expect_plain_report(crowded_program(edit rng), bold_design(edit rng))
}

fn expect_plain_report(sample: Program, design: Design) {
  with_tool(() => {
    write_file("p", sample.encode())
    printed = run_command("run p --limit 80 {options_for(design)}")
    expect cells_of(printed.stdout) == report_plainly(sample, design, 80, skips_load_gains: false)
    skipped = run_command("run p --limit 80 {options_for(design)} --skip-load-gains")
    expect cells_of(skipped.stdout) == report_plainly(sample, design, 80, skips_load_gains: true)
    expect skipped.exit_code == printed.exit_code
  })
}

test "run says how the program ended, and exits with 1 if it faulted" with scenarios {
  with_tool(() => {
    faulted = run_source("add r1, r0, 7\nout r1\ndiv r2, r1, 0\nout r2", "--limit 100")
    expect faulted.exit_code == 1
    expect faulted.stdout.starts_with(
      "out 7\nFaulted after 2 instructions, at 2: div r2, r1, 0: division by zero.\n"
    )

    endless = run_source("beq r0, r0, 0", "--limit 50")
    expect endless.exit_code == 0
    expect endless.stdout.starts_with("Stopped at the limit of 50 instructions.\n")
    expect run_source("", "--limit 1").stdout.starts_with("Halted after 1 instruction.\n")
  })
}

test "run refuses a machine that can't be built" with scenarios {
  with_tool(() => {
    option = each("--window 65", "--guesses 0", "--cache-lines 3", "--miss-cycles 3", "--limit 0")
    refused = run_source("halt", option)
    expect refused.exit_code == 2 and refused.stdout == ""
    expect refused.stderr.contains(option.cut(' ').0)
  })
}

const same_keys = """
  ; Counts 256 keys that are all 0. The store's address comes from the slow key.
  .memory 0x8000
  add r9, r0, 0x8000
  add r1, r0, 0x4000
  scan: ldw r2, [r1]
  ldw r3, [r2+8]
  add r3, r3, 1
  stw r3, [r2+8]
  add r1, r1, 64
  blt r1, r9, scan
  out r3
  """

test "without early loads, a store's guessed address holds up every later load" with scenarios {
  with_tool(() => {
    report = """
      out 256
      Halted after 1,540 instructions.

                          cycles  gained  speedup  guesses  accuracy  repeated  false faults
      no guessing          25609
      selective repair     25604       5    1.00x      250    100.0%         0             0
      discard later work   25604       5    1.00x      250    100.0%         0             0

      selective repair   runs  slow  guesses  right  wrong  accuracy  repeated  gained
      2: ldw r2, [r1]     256   256      250    250      0    100.0%         0       5
      3: ldw r3, [r2+8]   256     1        0      0      0         -         0       0

      discard later work  runs  slow  guesses  right  wrong  accuracy  repeated  gained
      2: ldw r2, [r1]      256   256      250    250      0    100.0%         0       5
      3: ldw r3, [r2+8]    256     1        0      0      0         -         0       0

      """

    expect run_source(same_keys, "") == CommandResult { stdout: report }
  })
}

test "with early loads, the same program gains, and each table has two more columns"
    with scenarios {
  with_tool(() => {
    report = """
      out 256
      Halted after 1,540 instructions.

                          cycles  gained  speedup  guesses  accuracy  repeated  false faults  early  clashes
      no guessing          25609
      selective repair      4070   21539    6.29x      223    100.0%         0             0    417        0
      discard later work    4070   21539    6.29x      223    100.0%         0             0    417        0

      selective repair   runs  slow  guesses  right  wrong  accuracy  repeated  gained  early  clashes
      2: ldw r2, [r1]     256   256      223    223      0    100.0%         0   21539    222        0
      3: ldw r3, [r2+8]   256     1        0      0      0         -         0       0    195        0

      discard later work  runs  slow  guesses  right  wrong  accuracy  repeated  gained  early  clashes
      2: ldw r2, [r1]      256   256      223    223      0    100.0%         0   21539    222        0
      3: ldw r3, [r2+8]    256     1        0      0      0         -         0       0    195        0

      """

    expect run_source(same_keys, "--early-loads") == CommandResult { stdout: report }
  })
}

const moved_store = """
  ; The second pointer is guessed to be 16, and is 20.
  .memory 1024
  .words 16, 1, 2, 3
  .words 0x100, 16
  .words 0x140, 20
  add r1, r0, 0x100
  add r9, r0, 0x180
  stw r0, [0]
  top: ldw r2, [r1]
  stw r1, [r2]
  ldw r3, [16]      ; takes the store's value on the wrong guess
  ldw r4, [20]      ; clashes
  ldw r5, [24]      ; is left alone
  add r6, r4, r5
  out r3
  out r6
  add r1, r1, 64
  blt r1, r9, top
  """

test "a store that moves undoes the load that it fed and the one that clashes, and no other"
    with scenarios {
  with_tool(() => {
    report = """
      out 256
      out 5
      out 256
      out 323
      Halted after 24 instructions.

                          cycles  gained  speedup  guesses  accuracy  repeated  false faults  early  clashes
      no guessing            209
      selective repair       211      -2    0.99x        1      0.0%         6             0      1        1
      discard later work     229     -20    0.91x        2      0.0%        10             0      0        0

      selective repair  runs  slow  guesses  right  wrong  accuracy  repeated  gained  early  clashes
      3: ldw r2, [r1]      2     2        1      0      1      0.0%         3      -2      0        0
      5: ldw r3, [16]      2     0        0      0      0         -         0       0      0        0
      6: ldw r4, [20]      2     0        0      0      0         -         3       0      0        1
      7: ldw r5, [24]      2     0        0      0      0         -         0       0      1        0

      discard later work  runs  slow  guesses  right  wrong  accuracy  repeated  gained  early  clashes
      3: ldw r2, [r1]        2     2        2      0      1      0.0%        10     -20      0        0
      5: ldw r3, [16]        2     0        0      0      0         -         0       0      0        0
      6: ldw r4, [20]        2     0        0      0      0         -         0       0      0        0
      7: ldw r5, [24]        2     0        0      0      0         -         0       0      0        0

      """

    expect run_source(moved_store, "--early-loads --confidence 0")
      == CommandResult { stdout: report }
  })
}

test "a narrow machine with a slow repair meets the same clash" with scenarios {
  with_tool(() => {
    report = """
      out 256
      out 5
      out 256
      out 323
      Halted after 24 instructions.

                          cycles  gained  speedup  guesses  accuracy  repeated  false faults  early  clashes
      no guessing            222
      selective repair       231      -9    0.96x        1      0.0%         6             0      1        1
      discard later work     243     -21    0.91x        1      0.0%        10             0      0        0

      selective repair  runs  slow  guesses  right  wrong  accuracy  repeated  gained  early  clashes
      3: ldw r2, [r1]      2     2        1      0      1      0.0%         3      -9      0        0
      5: ldw r3, [16]      2     0        0      0      0         -         0       0      0        0
      6: ldw r4, [20]      2     0        0      0      0         -         3       0      0        1
      7: ldw r5, [24]      2     0        0      0      0         -         0       0      1        0

      discard later work  runs  slow  guesses  right  wrong  accuracy  repeated  gained  early  clashes
      3: ldw r2, [r1]        2     2        1      0      1      0.0%        10     -21      0        0
      5: ldw r3, [16]        2     0        0      0      0         -         0       0      0        0
      6: ldw r4, [20]        2     0        0      0      0         -         0       0      0        0
      7: ldw r5, [24]        2     0        0      0      0         -         0       0      0        0

      """

    expect run_source(moved_store, "--early-loads --confidence 0 --width 1 --repair-cycles 9")
      == CommandResult { stdout: report }
  })
}

const stale_pointer = """
  ; The second store clears the byte at 21. Until then the word at 20 points outside memory.
  .memory 1024
  .words 20, 0x4008
  .words 0x100, 16
  .words 0x140, 21
  add r1, r0, 0x100
  add r9, r0, 0x140
  add r8, r0, 8
  stw r9, [8]
  top: ldw r2, [r1]
  stb r0, [r2]
  blt r1, r9, next
  ldw r4, [20]      ; clashes with one byte
  ldw r5, [r4]      ; faults on the stale word
  bne r4, r8, bad   ; is taken on the stale word, and mustn't turn fetch
  out r5
  halt
  next: add r1, r1, 64
  beq r0, r0, top
  bad: out r4
  """

test "a stale load's fault is dropped, and its branch doesn't turn fetch" with scenarios {
  with_tool(() => {
    report = """
      out 320
      Halted after 17 instructions.

                          cycles  gained  speedup  guesses  accuracy  repeated  false faults  early  clashes
      no guessing            211
      selective repair       213      -2    0.99x        1      0.0%         4             1      0        1
      discard later work     233     -22    0.91x        1      0.0%         6             0      0        0

      selective repair  runs  slow  guesses  right  wrong  accuracy  repeated  gained  early  clashes
      4: ldw r2, [r1]      2     2        1      0      1      0.0%         1      -2      0        0
      7: ldw r4, [20]      1     0        0      0      0         -         3       0      0        1
      8: ldw r5, [r4]      1     0        0      0      0         -         0       0      0        0

      discard later work  runs  slow  guesses  right  wrong  accuracy  repeated  gained  early  clashes
      4: ldw r2, [r1]        2     2        1      0      1      0.0%         6     -22      0        0
      7: ldw r4, [20]        1     0        0      0      0         -         0       0      0        0
      8: ldw r5, [r4]        1     0        0      0      0         -         0       0      0        0

      """

    expect run_source(stale_pointer, "--early-loads --confidence 0")
      == CommandResult { stdout: report }
  })
}

const marks = """
  ; Marks each key of a table as seen, and hashes the mark of key 0 after each row.
  ; The keys come in runs of 16, and every other run has key 0.
  .memory 0x80000
  add r9, r0, 0x80000
  add r1, r0, 0x1000
  fill: shr r2, r1, 10
  and r3, r2, 1
  mul r2, r2, r3
  and r2, r2, 31
  stw r2, [r1]
  add r1, r1, 64
  blt r1, r9, fill
  add r8, r0, 1
  add r1, r0, 0x1000
  scan: ldw r2, [r1]
  stb r8, [r2]
  ldb r4, [0]
  mul r5, r5, 31
  add r5, r5, r4
  add r1, r1, 64
  blt r1, r9, scan
  out r5
  """

test "setting a flag that's already set clashes" with scenarios {
  with_tool(() => {
    report = """
      out 3531176960
      Halted after 113,798 instructions.

                          cycles  gained  speedup  guesses  accuracy  repeated  false faults  early  clashes
      no guessing         829076
      selective repair    237955  591121    3.48x     6095     66.6%      8062             0  10158      253
      discard later work  241160  587916    3.44x     6096     94.4%     13462             0   8635        0

      selective repair  runs  slow  guesses  right  wrong  accuracy  repeated  gained  early  clashes
      11: ldw r2, [r1]  8128  8128     6095   4064   2031     66.6%      7365  591121   6094        0
      13: ldb r4, [0]   8128     0        0      0      0         -       697       0   4064      253

      discard later work  runs  slow  guesses  right  wrong  accuracy  repeated  gained  early  clashes
      11: ldw r2, [r1]    8128  6350     6096   4318    254     94.4%     13462  587916   4317        0
      13: ldb r4, [0]     8128     0        0      0      0         -         0       0   4318        0

      """

    expect run_source(marks, "--early-loads") == CommandResult { stdout: report }
  })
}

test "comparing values spares most of those clashes" with scenarios {
  with_tool(() => {
    report = """
      out 3531176960
      Halted after 113,798 instructions.

                          cycles  gained  speedup  guesses  accuracy  repeated  false faults  early  clashes
      no guessing         829076
      selective repair    237955  591121    3.48x     6095     66.6%      7396             0  10380       31
      discard later work  241160  587916    3.44x     6096     94.4%     13462             0   8635        0

      selective repair  runs  slow  guesses  right  wrong  accuracy  repeated  gained  early  clashes
      11: ldw r2, [r1]  8128  8128     6095   4064   2031     66.6%      7365  591121   6094        0
      13: ldb r4, [0]   8128     0        0      0      0         -        31       0   4286       31

      discard later work  runs  slow  guesses  right  wrong  accuracy  repeated  gained  early  clashes
      11: ldw r2, [r1]    8128  6350     6096   4318    254     94.4%     13462  587916   4317        0
      13: ldb r4, [0]     8128     0        0      0      0         -         0       0   4318        0

      """

    expect run_source(marks, "--early-loads --compare-values") == CommandResult { stdout: report }
  })
}

test "comparing values does nothing without early loads" with scenarios {
  with_tool(() => {
    report = """
      out 3531176960
      Halted after 113,798 instructions.

                          cycles  gained  speedup  guesses  accuracy  repeated  false faults
      no guessing         829076
      selective repair    830090   -1014    1.00x     5587     90.9%       507             0
      discard later work  835667   -6591    0.99x     5587     90.9%     10140             0

      selective repair  runs  slow  guesses  right  wrong  accuracy  repeated  gained
      11: ldw r2, [r1]  8128  8128     5587   5080    507     90.9%       507   -1014
      13: ldb r4, [0]   8128     0        0      0      0         -         0       0

      discard later work  runs  slow  guesses  right  wrong  accuracy  repeated  gained
      11: ldw r2, [r1]    8128  8128     5587   5080    507     90.9%     10140   -6591
      13: ldb r4, [0]     8128     0        0      0      0         -         0       0

      """

    expect run_source(marks, "--compare-values") == CommandResult { stdout: report }
  })
}

const shared_bytes = """
  ; The second key is guessed as 16, and is 0. The stores then change only bytes 1 and 9.
  .memory 1024
  .bytes 0, 5, 6, 0, 0, 7, 7, 7, 7, 9, 0
  .words 64, 16
  add r8, r0, 0x105
  add r10, r0, 7
  add r11, r0, 9
  add r9, r0, 192
  add r1, r0, 64
  scan: ldw r2, [r1]
  stw r8, [r2]
  stb r10, [r2+6]
  stb r11, [r2+8]
  stb r11, [r2+9]
  ldb r3, [0]
  ldb r4, [1]
  ldw r5, [4]
  ldw r6, [8]
  and r7, r2, 0
  div r7, r7, 1
  add r1, r1, r7+64
  blt r1, r9, scan
  out r3
  out r4
  out r5
  out r6
  """

test "just the shared bytes are compared, for each store by itself" with scenarios {
  with_tool(() => {
    report = """
      out 5
      out 1
      out 117901063
      out 2313
      Halted after 36 instructions.

                          cycles  gained  speedup  guesses  accuracy  repeated  false faults  early  clashes
      no guessing            250
      selective repair       251      -1    1.00x        5      0.0%        53             0      2       10
      discard later work     261     -11    0.96x        5      0.0%        63             0      0        0

      selective repair  runs  slow  guesses  right  wrong  accuracy  repeated  gained  early  clashes
      5: ldw r2, [r1]      2     2        5      0      1      0.0%        43      -1      0        0
      10: ldb r3, [0]      2     0        0      0      0         -         0       0      1        0
      11: ldb r4, [1]      2     0        0      0      0         -         5       0      0        5
      12: ldw r5, [4]      2     0        0      0      0         -         0       0      1        0
      13: ldw r6, [8]      2     0        0      0      0         -         5       0      0        5

      discard later work  runs  slow  guesses  right  wrong  accuracy  repeated  gained  early  clashes
      5: ldw r2, [r1]        2     2        5      0      1      0.0%        63     -11      0        0
      10: ldb r3, [0]        2     0        0      0      0         -         0       0      0        0
      11: ldb r4, [1]        2     0        0      0      0         -         0       0      0        0
      12: ldw r5, [4]        2     0        0      0      0         -         0       0      0        0
      13: ldw r6, [8]        2     0        0      0      0         -         0       0      0        0

      """

    expect run_source(shared_bytes, "--early-loads --compare-values --confidence 0")
      == CommandResult { stdout: report }
  })
}

const late_value = """
  ; The second key is guessed as 16, and is 0. The store writes 0 over 0,
  ; but that's worked out from the key.
  .memory 1024
  .words 64, 16
  add r9, r0, 192
  add r1, r0, 64
  scan: ldw r2, [r1]
  mul r3, r2, 0
  stw r3, [r2]
  ldw r4, [0]
  out r4
  and r7, r2, 0
  div r7, r7, 1
  add r1, r1, r7+64
  blt r1, r9, scan
  """

test "nothing waits for a store's value in order to compare it" with scenarios {
  with_tool(() => {
    report = """
      out 0
      out 0
      Halted after 21 instructions.

                          cycles  gained  speedup  guesses  accuracy  repeated  false faults  early  clashes
      no guessing            244
      selective repair       246      -2    0.99x        6      0.0%        51             0      0        6
      discard later work     256     -12    0.95x        6      0.0%        51             0      0        0

      selective repair  runs  slow  guesses  right  wrong  accuracy  repeated  gained  early  clashes
      2: ldw r2, [r1]      2     2        6      0      1      0.0%        39      -2      0        0
      5: ldw r4, [0]       2     1        0      0      0         -        12       0      0        6

      discard later work  runs  slow  guesses  right  wrong  accuracy  repeated  gained  early  clashes
      2: ldw r2, [r1]        2     2        6      0      1      0.0%        51     -12      0        0
      5: ldw r4, [0]         2     1        0      0      0         -         0       0      0        0

      """

    expect run_source(late_value, "--early-loads --compare-values --confidence 0")
      == CommandResult { stdout: report }
  })
}

test "run's help describes comparing values" with scenarios {
  with_tool(() => {
    expect run_command("run --help").stdout.contains("--compare-values    spare an early load")
  })
}

const exact_cycle = """
  ; Load 7's steps are 0, 0, 128, 128, over and over.
  add r9, r0, 0x80000
  fill: stw r2, [r1]
  and r3, r1, 128
  add r2, r2, r3
  add r1, r1, 64
  blt r1, r9, fill
  add r1, r0, 0
  scan: ldw r2, [r1]
  div r2, r2, 3
  div r2, r2, 3
  add r1, r1, 64
  blt r1, r9, scan
  """

test "an exact cycle is learned under both repairs, at a low confidence too" with scenarios {
  with_tool(() => {
    report = """
      Halted after 81,923 instructions.

                          cycles  gained  speedup  guesses  accuracy  repeated  false faults
      no guessing          84774
      selective repair     79979    4795    1.06x     5326     99.9%         6             0
      discard later work   79980    4794    1.06x     5326     99.9%        51             0

      selective repair  runs  slow  guesses  right  wrong  accuracy  repeated  gained
      7: ldw r2, [r1]   8192  8192     5326   5322      3     99.9%         6    4795

      discard later work  runs  slow  guesses  right  wrong  accuracy  repeated  gained
      7: ldw r2, [r1]     8192  8181     5326   5317      1     99.9%        51    4794

      """

    expect run_source(exact_cycle, "--confidence 1") == CommandResult { stdout: report }
  })
}

const wrapping_byte = """
  ; Load 6's byte goes up by 16, and wraps. No byte puts load 7 outside memory.
  add r9, r0, 0x80000
  fill: stb r2, [r1]
  add r2, r2, 16
  add r1, r1, 64
  blt r1, r9, fill
  add r1, r0, 0
  scan: ldb r2, [r1]
  ldb r3, [r2+0xfff00]
  add r1, r1, 64
  blt r1, r9, scan
  """

test "a byte that wraps is guessed rightly, and causes no false fault" with scenarios {
  with_tool(() => {
    report = """
      Halted after 65,539 instructions.

                          cycles  gained  speedup  guesses  accuracy  repeated  false faults
      no guessing          62877
      selective repair     63342    -465    0.99x     4259    100.0%         0             0
      discard later work   63342    -465    0.99x     4259    100.0%         0             0

      selective repair         runs  slow  guesses  right  wrong  accuracy  repeated  gained
      6: ldb r2, [r1]          8192  8192     4150   4150      0    100.0%         0    -465
      7: ldb r3, [r2+1048320]  8192   386      109    109      0    100.0%         0    -761

      discard later work       runs  slow  guesses  right  wrong  accuracy  repeated  gained
      6: ldb r2, [r1]          8192  8192     4150   4150      0    100.0%         0    -465
      7: ldb r3, [r2+1048320]  8192   386      109    109      0    100.0%         0    -761

      """

    expect run_source(wrapping_byte, "") == CommandResult { stdout: report }
  })
}

const gappy_data = """
  ; Has data with a gap of zeros, data that ends in zeros, and a branch to its end.
  .memory 0x100
  .words 4, 0x1ff
  .bytes 47, 7, 8
  .bytes 82, 0
  ldw r1, [4]
  top: sub r1, r1, 0x100
  bge r1, r2, end
  beq r0, r0, top
  end:
  """

test "list prints the memory's size, a label for the end, and the data" with scenarios {
  with_tool(() => {
    listing = """
      .memory 256
      0: ldw r1, [4]
      1: sub r1, r1, 256
      2: bge r1, r2, 4
      3: beq r0, r0, 1
      4:
      .bytes 0, 0, 0, 0, 0, 255, 1, 0, 0, 0, 0, 0, 0, 0, 0, 0, 0
      .bytes 32, 0, 0, 0, 0, 0, 0, 0, 0, 0, 0, 0, 0, 0, 0, 0, 7
      .bytes 48, 8, 0, 0, 0, 0, 0, 0, 0, 0, 0, 0, 0, 0, 0, 0, 0
      .bytes 80, 0, 0, 0

      """

    write_file("source", gappy_data)
    expect run_command("assemble source -o p") == CommandResult {}
    expect run_command("list p") == CommandResult { stdout: listing }
  })
}

test "skipping the loads' gains keeps the totals, beside other options" with scenarios {
  with_tool(() => {
    report = """
      Halted after 65,539 instructions.

                          cycles  gained  speedup  guesses  accuracy  repeated  false faults  early  clashes
      no guessing          62877
      selective repair     63341    -464    0.99x     4259    100.0%         0             0      0        0
      discard later work   63341    -464    0.99x     4259    100.0%         0             0      0        0

      selective repair         runs  slow  guesses  right  wrong  accuracy  repeated  gained  early  clashes
      6: ldb r2, [r1]          8192  8192     4149   4149      0    100.0%         0       -      0        0
      7: ldb r3, [r2+1048320]  8192   386      110    110      0    100.0%         0       -      0        0

      discard later work       runs  slow  guesses  right  wrong  accuracy  repeated  gained  early  clashes
      6: ldb r2, [r1]          8192  8192     4149   4149      0    100.0%         0       -      0        0
      7: ldb r3, [r2+1048320]  8192   386      110    110      0    100.0%         0       -      0        0

      """

    expect run_source(wrapping_byte, "--skip-load-gains --early-loads --confidence 2")
      == CommandResult { stdout: report }
  })
}

test "skipping the loads' gains also skips those of loads that are never guessed" with scenarios {
  with_tool(() => {
    report = """
      Halted after 4 instructions.

                          cycles  gained  speedup  guesses  accuracy  repeated  false faults
      no guessing            116
      selective repair       116       0    1.00x        0         -         0             0
      discard later work     116       0    1.00x        0         -         0             0

      selective repair  runs  slow  guesses  right  wrong  accuracy  repeated  gained
      0: ldw r1, [4]       1     1        0      0      0         -         0       -

      discard later work  runs  slow  guesses  right  wrong  accuracy  repeated  gained
      0: ldw r1, [4]         1     1        0      0      0         -         0       -

      """

    expect run_source(gappy_data, "--skip-load-gains") == CommandResult { stdout: report }
  })
}
