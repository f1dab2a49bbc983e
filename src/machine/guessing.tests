// Right and wrong guesses, and the two kinds of repair.
import random
import ../assembler { assemble }
import ../design { Design }
import ../machine { Policy, Repair, Tally, expect_plain_run, run }
import ../program { Program }
import ../samples { random_design }
import ./twice { eager, run_twice }

test "a right guess lets dependent work finish in the load's shadow" {
  body = "mul r3, r2, 5\nout r3"
  guessed = run_twice(eager, each(Repair.all), 8, body)
  expect guessed.state.output == [40, 40]
  expect guessed.cycles < run_twice(eager, none, 8, body).cycles
  expect guessed.tallies[1] == Tally { runs: 2, slow: 2, guesses: 1, right: 1 }
}

test "selective repair repeats the users of a wrong value, through registers and memory" {
  users = "add r3, r2, 1\nstw r3, [0]\nldb r4, [0]\nout r4"
  independent = "add r5, r5, 1\nstw r5, [4]\nldw r6, [4]\nout r6\nadd r3, r0, 0\nout r3"
  selective = run_twice(eager, :selective, 20, "{users}\n{independent}")
  discard = run_twice(eager, :discard, 20, "{users}\n{independent}")
  expect selective.state.output == [9, 1, 0, 21, 2, 0] and discard.state == selective.state

  // The two divisions after the body use the value too.
  expect selective.tallies[1].repeated == 4 + 2
  expect discard.tallies[1].repeated >= 4 + 2 + 6 + 2
}

test "a branch that a wrong guess sends the other way discards nothing" {
  // r3 is really 4 on both passes, but the guess makes it 0 on the second.
  body = "shr r3, r1, 4\nsub r3, r2, r3\nbeq r3, OTHER, skip\ndiv r5, r1, 3\nskip: out r5"
  misled = run_twice(eager, :selective, 12, body.replace("OTHER", "r0"))
  steady = run_twice(eager, :selective, 12, body.replace("OTHER", "r1"))
  expect misled.tallies[1].wrong == 1 and misled == steady
}

test "a fault that comes only from a wrong guess is dropped" {
  // On the second pass, r3 is 0 if r2 is guessed to be 8, and 4 with its true value of 12.
  faulting = each("div r4, r1, r3", "ldw r4, [r3-4]", "stw r1, [r3-4]")
  body = "shr r3, r1, 4\nsub r3, r2, r3\n{faulting}"
  guessed = run_twice(eager, each(Repair.all), 12, body)
  expect guessed.state.ending == :halted and guessed.tallies[1].false_faults == 1
  expect guessed.state == run_twice(eager, none, 12, body).state
}

test "a real fault is delivered, whether the guess shows it or hides it" {
  repair = each(Repair.all)
  shown = run_twice(eager, repair, 8, "shr r3, r1, 4\nsub r3, r2, r3\nrem r4, r1, r3")
  expect shown.state.ending == :faulted(:division_by_zero, 4) and shown.tallies[1].right == 1
  hidden = run_twice(eager, repair, 1000, "ldw r3, [r2]\nout r2")
  expect hidden.state.ending == :faulted(:outside_memory, 2) and hidden.state.output == [8]
}

// Instruction 1 reads each byte from a cache line of its own. No byte puts 2 outside memory.
fn byte_scan(bytes: [u8]) -> Program {
  var source = """
    .memory 0x2000
    add r9, r0, {64 * bytes.size}
    scan: ldb r2, [r1]
    ldb r3, [r2+0x1f00]
    add r1, r1, 64
    blt r1, r9, scan
    """

  for at, byte in bytes { source.add("\n.bytes {64 * at}, {byte}") }
  assemble(source)
}

test "no guess of a byte gives an address that a byte couldn't" (bytes: [u8; 24], seed: u32) {
  var rng = random.new(seed)
  (sample, design) = (byte_scan(bytes), random_design(edit rng))
  expect run(sample, design, Policy { repair: each(Repair.all) }, none).tallies[1].false_faults == 0
  expect_plain_run(sample, design, 200)
}

test "a short cycle of a byte's steps is always guessed rightly, however it wraps" (
  start: u8,
  steps: [u8; 4],
) {
  period = each(1..5)
  var bytes: List<u8> = [start]
  for i in 0..60 { bytes.push(bytes[i] +% steps[i % period]) }
  tally =
    run(byte_scan(bytes), Design { window: 16 }, Policy { repair: :selective }, none).tallies[1]
  expect tally.wrong == 0 and tally.right >= 45
}
