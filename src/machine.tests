// The machine as a whole. The cases of guessing, clashing and sparing are in machine/.
import random
import ./assembler { assemble }
import ./interpreter { Finish, interpret }
import ./plain_machine { time_plainly }
import ./samples {
  bold_design, crowded_program, extreme_design, random_design, random_program, repetitive_program,
  roomy_program, wild_program,
}

const policies = [Policy {}, Policy { repair: :selective }, Policy { repair: :discard }]

// Checks the results against the plain interpreter, and the cycles and tallies against the plain
// machine, with no guessing and with each kind of repair.
pub fn expect_plain_run(sample: Program, design: Design, limit: Int) {
  for policy in policies {
    fast = run(sample, design, policy, limit)
    expect Finish.of(fast.state) == interpret(sample, limit)
    expect (fast.cycles, fast.tallies) == time_plainly(sample, design, policy, limit)
  }
}

// Random programs

test "a program does what it would do one instruction at a time" (seed: u32) {
  var rng = random.new(seed)
  for _ in 0..10 {
    (sample, limit) = (random_program(edit rng), 1 + rng.below(400))
    (design, expected) = (random_design(edit rng), interpret(sample, limit))
    for policy in policies {
      expect Finish.of(run(sample, design, policy, limit).state) == expected
    }
  }
}

// The plain machine repeats just what really used a wrong value, so this checks the masks.
test "every cycle and every tally is the plain machine's" (seed: u32) {
  var rng = random.new(seed)
  (sample, design) = (random_program(edit rng), random_design(edit rng))
  never_guessed: Int? = if rng.chance(0.2) { rng.below(sample.code.size) } else { none }
  for Policy { repair, .. } in policies {
    policy = Policy { repair, never_guessed }
    fast = run(sample, design, policy, 200)
    expect (fast.cycles, fast.tallies) == time_plainly(sample, design, policy, 200)
  }
}

test "the default machine is the plain one too" (seed: u32) {
  var rng = random.new(seed)
  (early_loads, compare_values) = each((false, false), (true, false), (true, true))
  expect_plain_run(roomy_program(edit rng), Design { early_loads, compare_values }, 200)
}

test "a machine with extreme dimensions is the plain one too" (seed: u32) {
  var rng = random.new(seed)
  (sample, design) = (roomy_program(edit rng), extreme_design(edit rng))
  expect_plain_run(sample, design, 200)
}

// The proofs say nothing of a run that stalls or panics, or of its timing.
test "code of any shape runs to its end, in the plain machine's time" (seed: u32) {
  var rng = random.new(seed)
  for _ in 0..5 {
    (sample, design) = (wild_program(edit rng), random_design(edit rng))
    expect_plain_run(sample, design, 100)
  }
}

test "loads that crowd round guessed stores take the plain machine's time" (seed: u32) {
  var rng = random.new(seed)
  for _ in 0..3 {
    (sample, design) = (crowded_program(edit rng), bold_design(edit rng))
    expect_plain_run(sample, design, 150)
  }
}

test "loads that are spared, often on guesses, take the plain machine's time" (seed: u32) {
  var rng = random.new(seed)
  for _ in 0..3 {
    sample = repetitive_program(edit rng)
    design = Design { ..bold_design(edit rng), guesses: 16, compare_values: true }
    expect_plain_run(sample, design, 150)
  }
}

// What the random programs reach. Without these, the tests above could pass by never guessing.

test "the random programs meet every kind of event" {
  var rng = random.new(1), tallies = List<Tally>(), fault_count = 0
  for _ in 0..300 {
    sample = random_program(edit rng)
    result = run(sample, random_design(edit rng), Policy { repair: :selective }, 200)
    tallies.extend(result.tallies)
    fault_count += Int(result.state.ending is some(:faulted(_, _)))
  }

  expect 30 < fault_count < 150
  expect tallies.sum(each => each.right) > 300 and tallies.sum(each => each.wrong) > 300
  expect tallies.sum(each => each.guesses - each.right - each.wrong) > 100
  expect tallies.sum(each => each.false_faults) > 10
}

test "the default and the extreme machines guess too, rightly and wrongly" {
  is_default = each(true, false)
  var rng = random.new(1), tallies = List<Tally>()
  for _ in 0..100 {
    design = if is_default { Design {} } else { extreme_design(edit rng) }
    result = run(roomy_program(edit rng), design, Policy { repair: :selective }, 200)
    tallies.extend(result.tallies)
  }

  expect tallies.sum(each => each.right) > 300 and tallies.sum(each => each.wrong) > 50
}

test "the crowded programs' loads start early and clash, and clashes drop faults" {
  var rng = random.new(1), tallies = List<Tally>()
  for _ in 0..3000 {
    sample = crowded_program(edit rng)
    design = Design { ..bold_design(edit rng), compare_values: false }
    tallies.extend(run(sample, design, Policy { repair: :selective }, 150).tallies)
  }

  expect tallies.sum(each => each.early) > 30_000 and tallies.sum(each => each.clashes) > 4000
  expect tallies.count(each => each.clashes > 0 and each.guesses > 0) > 1000
  unguessed = tallies.filter(each => each.guesses == 0)
  expect unguessed.sum(each => each.repeated - each.clashes) > 1000
  expect unguessed.sum(each => each.false_faults) > 0
}

// What an option can't change

test "early loads change nothing without guessing, and never clash under discarding" (seed: u32) {
  var rng = random.new(seed)
  for _ in 0..10 {
    (sample, design) = (crowded_program(edit rng), bold_design(edit rng))
    expect run(sample, design, Policy {}, 400)
      == run(sample, Design { ..design, early_loads: false }, Policy {}, 400)
    expect run(sample, design, Policy { repair: :discard }, 400).tallies
      .all(each => each.clashes == 0)
  }
}

test "comparing values changes only selective repair with early loads" (seed: u32) {
  var rng = random.new(seed)
  for _ in 0..5 {
    (sample, bold) = (crowded_program(edit rng), bold_design(edit rng))
    for policy in policies {
      design = Design { ..bold, early_loads: policy.repair != :selective, compare_values: false }
      expect run(sample, Design { ..design, compare_values: true }, policy, 400)
        == run(sample, design, policy, 400)
    }
  }
}

// Cases that are worked by hand

fn cycles_of(source: Str) -> Int {
  run(assemble(".memory 256\n{source}"), Design {}, Policy {}, none).cycles
}

// A lone halt is fetched in one cycle, starts in the next, and commits in the third.
test cycles_of {
  ""                                       => 3
  "add r1, r1, 1\nadd r2, r2, 1"           => 3
  "add r1, r1, 1\nadd r1, r1, 1"           => 4
  "mul r1, r1, 1\ndiv r1, r1, 1"           => 17
  "ldw r1, [0]\nldw r2, [64]"              => 102
  "ldw r1, [0]\nldw r2, [r1+64]"           => 202
  "ldw r1, [0]\nldw r2, [r1+4]"            => 105
  "stw r1, [0]\nldb r2, [1]"               => 6
  "stb r1, [1]\nldw r2, [0]"               => 6
  "ldw r1, [0]\nstw r1, [8]\nldw r2, [64]" => 103
  "ldw r1, [0]\nstw r0, [r1+8]\nldw r2, [64]" => 202
  "bne r0, r0, 1"                          => 3
  "beq r0, r0, 1"                          => 15
}

test "the longest delays are waited out to the cycle" {
  slowest = Design { miss_cycles: 1000, refetch_cycles: 1000 }
  (source, cycles) = each(("ldw r1, [0]\nldw r2, [r1+64]", 2002), ("beq r0, r0, 1", 1005))
  expect run(assemble(".memory 256\n{source}"), slowest, Policy {}, none).cycles == cycles
}

// This is test/large.sh's walk, made short enough for the plain machine. With guessing, each 17
// nodes take 34 cycles to build, 48 to guess 16 of them, and 1000 to wait for the last.
test "the largest machine walks a list in the plain one's time" {
  rounds = each(2, 3)
  nodes = 17 * rounds + 4
  walk = assemble("""
    .memory {64 * nodes}
    add r9, r0, {64 * (nodes - 1)}
    build: add r2, r1, 64
    stw r2, [r1]
    add r1, r2, 0
    blt r1, r9, build
    add r1, r0, 0
    walk: ldw r1, [r1]
    add r3, r3, 1
    bne r1, r0, walk
    out r3
    """)

  slowest = Design { miss_cycles: 1000, refetch_cycles: 1000, repair_cycles: 1000 }
  largest = Design { ..slowest, width: 64, guesses: 16, cache_lines: 1 }
  expect_plain_run(walk, largest, 1000)
  expect policies.map(policy => run(walk, largest, policy, none).cycles)
    == [1002 * nodes + 2006, 1082 * rounds + 9008, 1082 * rounds + 9009]
}

test "a fault beyond a mispredicted branch is never delivered" {
  source = ".memory 4\nldw r1, [0]\nbeq r1, r0, end\ndiv r1, r1, 0\nend: out r1"
  expect run(assemble(source), Design {}, Policy {}, none).state.ending == :halted
}
