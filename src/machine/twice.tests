// A small loop whose second pass starts with a guess, for cases that are worked by hand.
import ../assembler { assemble }
import ../design { Design }
import ../machine { Policy, Repair, Run, expect_plain_run, run }

// These guess a load as soon as it has run once.
pub const eager = Design { confidence: 0 }
pub const eager_and_early = Design { ..eager, early_loads: true }

// Runs `body` twice. Instruction 1 loads r2, which is 8 the first time and `second` the next, when
// it's slow and is guessed to be 8 again. Each pass waits for the one before, through r9.
pub fn run_twice(design: Design, repair: Repair?, second: Int, body: Str) -> Run {
  source = """
    .memory 256
    .words 64, 8
    .words 128, {second}
    top: add r1, r1, r9+64
    ldw r2, [r1]
    {body}
    div r9, r2, -1
    div r9, r9, 1
    add r8, r0, 128
    blt r1, r8, top
    """

  sample = assemble(source)
  expect_plain_run(sample, design, 200)
  run(sample, design, Policy { repair }, none)
}
