// These tests run the real main on a simulated machine. Those of whole reports are in reports/.
import server/scenarios { CommandResult, run_command, write_file }

pub fn with_tool(scene: fn()) { scenarios.run(main, autostart: false, scene) }

fn refusal(message: Str) -> CommandResult {
  CommandResult { exit_code: 2, stderr: "guess: {message}\n" }
}

// Leaves the byte program in the file p.
fn assemble_source(source: Str) {
  write_file("source", source)
  expect run_command("assemble source -o p") == CommandResult {}
}

fn run_source(source: Str, options: Str) -> CommandResult {
  assemble_source(source)
  run_command("run p {options}")
}

pub fn expect_report(source: Str, options: Str, report: Str, exit_code: u8 = 0) {
  with_tool(() => {
    expect run_source(source, options) == CommandResult { exit_code, stdout: report }
  })
}

// Assembling

test "assemble writes a byte program, or names the bad line" with scenarios {
  with_tool(() => {
    write_file("good.s", "top: ldw r1, [r1+4]\nbne r1, r0, top\n.words 4, 8")
    expect run_command("assemble good.s -o p") == CommandResult {}
    expect run_command("list p").stdout
      == ".memory 1048576\n0: ldw r1, [r1+4]\n1: bne r1, r0, 0\n.bytes 0, 0, 0, 0, 0, 8, 0, 0, 0\n"
    expect run_command("assemble good.s -o good.s")
      == refusal("good.s: the output would replace the source")
    expect run_command("assemble good.s -o missing/p").exit_code == 3

    write_file("bad.s", "halt\nout 5")
    expect run_command("assemble bad.s -o p")
      == refusal("bad.s:2: expected a register from r0 to r15")
  })
}

test "assemble refuses a register that doesn't come first, or a second one" with scenarios {
  with_tool(() => {
    write_file("order.s", "ldw r2, [r1+4]\n{each("ldw r2, [4+r1]", "add r1, r1, r2+r3")}\n")
    expect run_command("assemble order.s -o order.bin")
      == refusal("order.s:2: expected a number that fits in 32 bits")
  })
}

// Listing

test "list prints a byte program, and refuses other files" with scenarios {
  with_tool(() => {
    write_file("p", concat(["GUES", [0, 0, 0, 0, 1, 0, 0, 0], [1, 0, 3, 0, 0, 0, 0, 0]]))
    expect run_command("list p") == CommandResult { stdout: ".memory 0\n0: out r3\n" }
    write_file("short", "GUES")
    expect run_command("list short") == refusal("short: the program is cut short")
    expect run_command("list x") == refusal("\"x\": no such file or folder")
  })
}

pub const gappy_data = """
  ; Has data with a gap of zeros, data that ends in zeros, and a branch to its end.
  .memory 0x100
  .words 4, 0x1ff
  .bytes 47, 7, 8
  .bytes 82, 0
  ldw r1, [4]
  top: sub r1, r1, 0x100
  bge r1, r2, end
  beq r0, r0, top
  end:
  """

test "list prints the memory's size, a label for the end, and the data" with scenarios {
  with_tool(() => {
    listing = """
      .memory 256
      0: ldw r1, [4]
      1: sub r1, r1, 256
      2: bge r1, r2, 4
      3: beq r0, r0, 1
      4:
      .bytes 0, 0, 0, 0, 0, 255, 1, 0, 0, 0, 0, 0, 0, 0, 0, 0, 0
      .bytes 32, 0, 0, 0, 0, 0, 0, 0, 0, 0, 0, 0, 0, 0, 0, 0, 7
      .bytes 48, 8, 0, 0, 0, 0, 0, 0, 0, 0, 0, 0, 0, 0, 0, 0, 0
      .bytes 80, 0, 0, 0

      """

    assemble_source(gappy_data)
    expect run_command("list p") == CommandResult { stdout: listing }
  })
}

// Running

test "run says how the program ended, and exits with 1 if it faulted" with scenarios {
  with_tool(() => {
    faulted = run_source("add r1, r0, 7\nout r1\ndiv r2, r1, 0\nout r2", "--limit 100")
    expect faulted.exit_code == 1
    expect faulted.stdout.starts_with(
      "out 7\nFaulted after 2 instructions, at 2: div r2, r1, 0: division by zero.\n"
    )

    endless = run_source("beq r0, r0, 0", "--limit 50")
    expect endless.exit_code == 0
    expect endless.stdout.starts_with("Stopped at the limit of 50 instructions.\n")
    expect run_source("", "--limit 1").stdout.starts_with("Halted after 1 instruction.\n")
  })
}

test "run refuses a machine that can't be built" with scenarios {
  with_tool(() => {
    option = each("--window 65", "--guesses 0", "--cache-lines 3", "--miss-cycles 3", "--limit 0")
    refused = run_source("halt", option)
    expect refused.exit_code == 2 and refused.stdout == ""
    expect refused.stderr.contains(option.cut(' ').0)
  })
}

// Help

test "run's help describes comparing values" with scenarios {
  with_tool(() => {
    expect run_command("run --help").stdout.contains("--compare-values    spare an early load")
  })
}
