// These tests run the real main on a simulated machine.
import random
import server/scenarios { CommandResult, run_command, write_file }
import ./plain_report { cells_of, report_plainly }
import ./samples { random_design, random_program }

fn with_tool(scene: fn()) { scenarios.run(main, autostart: false, scene) }

fn refusal(message: Str) -> CommandResult {
  CommandResult { exit_code: 2, stderr: "guess: {message}\n" }
}

test "list prints a byte program, and refuses other files" with scenarios {
  with_tool(() => {
    write_file("p", concat(["GUES", [0, 0, 0, 0, 1, 0, 0, 0], [1, 0, 3, 0, 0, 0, 0, 0]]))
    expect run_command("list p") == CommandResult { stdout: "0: out r3\n" }
    write_file("short", "GUES")
    expect run_command("list short") == refusal("short: the program is cut short")
    expect run_command("list x") == refusal("\"x\": no such file or folder")
  })
}

test "assemble writes a byte program, or names the bad line" with scenarios {
  with_tool(() => {
    write_file("good.s", "top: ldw r1, [r1+4]\nbne r1, r0, top\n.words 4, 8")
    expect run_command("assemble good.s -o p") == CommandResult {}
    expect run_command("list p").stdout == "0: ldw r1, [r1+4]\n1: bne r1, r0, 0\n"
    expect run_command("assemble good.s -o good.s")
      == refusal("good.s: the output would replace the source")
    expect run_command("assemble good.s -o missing/p").exit_code == 3

    write_file("bad.s", "halt\nout 5")
    expect run_command("assemble bad.s -o p")
      == refusal("bad.s:2: expected a register from r0 to r15")
  })
}

fn run_source(source: Str, options: Str) -> CommandResult {
  write_file("source", source)
  expect run_command("assemble source -o p") == CommandResult {}
  run_command("run p {options}")
}

// Worked by hand. Three loads show the stride, so the fourth is guessed, and the fifth starts 97
// cycles early. Its guess of 320 is wrong, which costs 2, or 11 if later work is fetched again. By
// then four branches and four more loads have used that guess. Three of those loads made guesses,
// and the last was outside memory.
const walk = """
  .memory 512
  .words 0, 64
  .words 64, 128
  .words 128, 192
  .words 192, 256
  next: ldw r1, [r1]
  bne r1, r0, next
  out r1
  """

test "run reports both kinds of repair, and each load" with scenarios {
  with_tool(() => {
    report = """
      out 0
      Halted after 12 instructions.

                          cycles  gained  speedup  guesses  accuracy  repeated  false faults
      no guessing            515
      selective repair       420      95    1.23x        5     50.0%         8             1
      discard later work     429      86    1.20x        5     50.0%         8             1

      selective repair  runs  slow  guesses  right  wrong  accuracy  repeated  gained
      0: ldw r1, [r1]      5     5        5      1      1     50.0%         8      95

      discard later work  runs  slow  guesses  right  wrong  accuracy  repeated  gained
      0: ldw r1, [r1]        5     5        5      1      1     50.0%         8      86

      """

    expect run_source(walk, "--limit 100 --confidence 1") == CommandResult { stdout: report }
  })
}

fn options_for(design: Design) -> Text {
  [
    "--width {design.width} --window {design.window} --cache-lines {design.cache_lines}",
    "--miss-cycles {design.miss_cycles} --refetch-cycles {design.refetch_cycles}",
    "--repair-cycles {design.repair_cycles} --guesses {design.guesses}",
    "--confidence {design.confidence}",
    if design.early_loads { "--early-loads" } else { "" },
  ].join(" ")
}

test "all that run prints is what the plain machine did" (seed: u32) with scenarios {
  var rng = random.new(seed)
  (sample, design) = (random_program(edit rng), random_design(edit rng))
  with_tool(() => {
    write_file("p", sample.encode())
    printed = run_command("run p --limit 80 {options_for(design)}")
    expect cells_of(printed.stdout) == report_plainly(sample, design, 80)
  })
}

test "run says how the program ended, and exits with 1 if it faulted" with scenarios {
  with_tool(() => {
    faulted = run_source("add r1, r0, 7\nout r1\ndiv r2, r1, 0\nout r2", "--limit 100")
    expect faulted.exit_code == 1
    expect faulted.stdout.starts_with(
      "out 7\nFaulted after 2 instructions, at 2: div r2, r1, 0: division by zero.\n"
    )

    endless = run_source("beq r0, r0, 0", "--limit 50")
    expect endless.exit_code == 0
    expect endless.stdout.starts_with("Stopped at the limit of 50 instructions.\n")
    expect run_source("", "--limit 1").stdout.starts_with("Halted after 1 instruction.\n")
  })
}

test "run refuses a machine that can't be built" with scenarios {
  with_tool(() => {
    option = each("--window 65", "--guesses 0", "--cache-lines 3", "--miss-cycles 3", "--limit 0")
    refused = run_source("halt", option)
    expect refused.exit_code == 2 and refused.stdout == ""
    expect refused.stderr.contains(option.cut(' ').0)
  })
}
