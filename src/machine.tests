import random
import ./assembler { assemble }
import ./interpreter { Finish, interpret }
import ./samples { random_design, random_program }

test "a program does what it would do one instruction at a time" (seed: u32) {
  var rng = random.new(seed)
  for _ in 0..10 {
    (sample, limit) = (random_program(edit rng), 1 + rng.below(400))
    expect Finish.of(run(sample, random_design(edit rng), limit).state) == interpret(sample, limit)
  }
}

fn cycles_of(source: Str) -> Int {
  run(assemble(".memory 256\n{source}"), Design {}, none).cycles
}

// A lone halt is fetched in one cycle, starts in the next, and commits in the third.
test cycles_of {
  ""                                       => 3
  "add r1, r1, 1\nadd r2, r2, 1"           => 3
  "add r1, r1, 1\nadd r1, r1, 1"           => 4
  "mul r1, r1, 1\ndiv r1, r1, 1"           => 17
  "ldw r1, [0]\nldw r2, [64]"              => 102
  "ldw r1, [0]\nldw r2, [r1+64]"           => 202
  "ldw r1, [0]\nldw r2, [r1+4]"            => 105
  "stw r1, [0]\nldb r2, [1]"               => 6
  "stb r1, [1]\nldw r2, [0]"               => 6
  "ldw r1, [0]\nstw r1, [8]\nldw r2, [64]" => 103
  "ldw r1, [0]\nstw r0, [r1+8]\nldw r2, [64]" => 202
  "bne r0, r0, 1"                          => 3
  "beq r0, r0, 1"                          => 15
}

test "a fault beyond a mispredicted branch is never delivered" {
  source = ".memory 4\nldw r1, [0]\nbeq r1, r0, end\ndiv r1, r1, 0\nend: out r1"
  expect run(assemble(source), Design {}, none).state.ending == :halted
}
