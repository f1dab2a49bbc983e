import random
import ./assembler { assemble }
import ./interpreter { Finish, interpret }
import ./plain_machine { time_plainly }
import ./samples {
  bold_design, crowded_program, extreme_design, random_design, random_program, repetitive_program,
  roomy_program, wild_program,
}

const policies = [Policy {}, Policy { repair: :selective }, Policy { repair: :discard }]

test "a program does what it would do one instruction at a time" (seed: u32) {
  var rng = random.new(seed)
  for _ in 0..10 {
    (sample, limit) = (random_program(edit rng), 1 + rng.below(400))
    (design, expected) = (random_design(edit rng), interpret(sample, limit))
    for policy in policies {
      expect Finish.of(run(sample, design, policy, limit).state) == expected
    }
  }
}

// The plain machine repeats just what really used a wrong value, so this checks the masks.
test "every cycle and every tally is the plain machine's" (seed: u32) {
  var rng = random.new(seed)
  (sample, design) = (random_program(edit rng), random_design(edit rng))
  never_guessed: Int? = if rng.chance(0.2) { rng.below(sample.code.size) } else { none }
  for Policy { repair, .. } in policies {
    policy = Policy { repair, never_guessed }
    fast = run(sample, design, policy, 200)
    expect (fast.cycles, fast.tallies) == time_plainly(sample, design, policy, 200)
  }
}

fn expect_plain_run(sample: Program, design: Design, limit: Int) {
  for policy in policies {
    fast = run(sample, design, policy, limit)
    expect Finish.of(fast.state) == interpret(sample, limit)
    expect (fast.cycles, fast.tallies) == time_plainly(sample, design, policy, limit)
  }
}

test "the default machine is the plain one too" (seed: u32) {
  var rng = random.new(seed)
  (early_loads, compare_values) = each((false, false), (true, false), (true, true))
  expect_plain_run(roomy_program(edit rng), Design { early_loads, compare_values }, 200)
}

test "a machine with extreme dimensions is the plain one too" (seed: u32) {
  var rng = random.new(seed)
  (sample, design) = (roomy_program(edit rng), extreme_design(edit rng))
  expect_plain_run(sample, design, 200)
}

// The proofs say nothing of a run that stalls or panics, or of its timing.
test "code of any shape runs to its end, in the plain machine's time" (seed: u32) {
  var rng = random.new(seed)
  for _ in 0..5 {
    (sample, design) = (wild_program(edit rng), random_design(edit rng))
    expect_plain_run(sample, design, 100)
  }
}

test "loads that crowd round guessed stores take the plain machine's time" (seed: u32) {
  var rng = random.new(seed)
  for _ in 0..3 {
    (sample, design) = (crowded_program(edit rng), bold_design(edit rng))
    expect_plain_run(sample, design, 150)
  }
}

test "loads that are spared, often on guesses, take the plain machine's time" (seed: u32) {
  var rng = random.new(seed)
  for _ in 0..3 {
    sample = repetitive_program(edit rng)
    design = Design { ..bold_design(edit rng), guesses: 16, compare_values: true }
    expect_plain_run(sample, design, 150)
  }
}

test "early loads change nothing without guessing, and never clash under discarding" (seed: u32) {
  var rng = random.new(seed)
  for _ in 0..10 {
    (sample, design) = (crowded_program(edit rng), bold_design(edit rng))
    expect run(sample, design, Policy {}, 400)
      == run(sample, Design { ..design, early_loads: false }, Policy {}, 400)
    expect run(sample, design, Policy { repair: :discard }, 400).tallies
      .all(each => each.clashes == 0)
  }
}

test "comparing values changes only selective repair with early loads" (seed: u32) {
  var rng = random.new(seed)
  for _ in 0..5 {
    (sample, bold) = (crowded_program(edit rng), bold_design(edit rng))
    for policy in policies {
      design = Design { ..bold, early_loads: policy.repair != :selective, compare_values: false }
      expect run(sample, Design { ..design, compare_values: true }, policy, 400)
        == run(sample, design, policy, 400)
    }
  }
}

// Instruction 1 reads each byte from a cache line of its own. No byte puts 2 outside memory.
fn byte_scan(bytes: [u8]) -> Program {
  var source = """
    .memory 0x2000
    add r9, r0, {64 * bytes.size}
    scan: ldb r2, [r1]
    ldb r3, [r2+0x1f00]
    add r1, r1, 64
    blt r1, r9, scan
    """

  for at, byte in bytes { source.add("\n.bytes {64 * at}, {byte}") }
  assemble(source)
}

test "no guess of a byte gives an address that a byte couldn't" (bytes: [u8; 24], seed: u32) {
  var rng = random.new(seed)
  (sample, design) = (byte_scan(bytes), random_design(edit rng))
  expect run(sample, design, Policy { repair: each(Repair.all) }, none).tallies[1].false_faults == 0
  expect_plain_run(sample, design, 200)
}

test "a short cycle of a byte's steps is always guessed rightly, however it wraps" (
  start: u8,
  steps: [u8; 4],
) {
  period = each(1..5)
  var bytes: List<u8> = [start]
  for i in 0..60 { bytes.push(bytes[i] +% steps[i % period]) }
  tally =
    run(byte_scan(bytes), Design { window: 16 }, Policy { repair: :selective }, none).tallies[1]
  expect tally.wrong == 0 and tally.right >= 45
}

fn cycles_of(source: Str) -> Int {
  run(assemble(".memory 256\n{source}"), Design {}, Policy {}, none).cycles
}

// A lone halt is fetched in one cycle, starts in the next, and commits in the third.
test cycles_of {
  ""                                       => 3
  "add r1, r1, 1\nadd r2, r2, 1"           => 3
  "add r1, r1, 1\nadd r1, r1, 1"           => 4
  "mul r1, r1, 1\ndiv r1, r1, 1"           => 17
  "ldw r1, [0]\nldw r2, [64]"              => 102
  "ldw r1, [0]\nldw r2, [r1+64]"           => 202
  "ldw r1, [0]\nldw r2, [r1+4]"            => 105
  "stw r1, [0]\nldb r2, [1]"               => 6
  "stb r1, [1]\nldw r2, [0]"               => 6
  "ldw r1, [0]\nstw r1, [8]\nldw r2, [64]" => 103
  "ldw r1, [0]\nstw r0, [r1+8]\nldw r2, [64]" => 202
  "bne r0, r0, 1"                          => 3
  "beq r0, r0, 1"                          => 15
}

test "the longest delays are waited out to the cycle" {
  slowest = Design { miss_cycles: 1000, refetch_cycles: 1000 }
  (source, cycles) = each(("ldw r1, [0]\nldw r2, [r1+64]", 2002), ("beq r0, r0, 1", 1005))
  expect run(assemble(".memory 256\n{source}"), slowest, Policy {}, none).cycles == cycles
}

// This is test/large.sh's walk, made short enough for the plain machine. With guessing, each 17
// nodes take 34 cycles to build, 48 to guess 16 of them, and 1000 to wait for the last.
test "the largest machine walks a list in the plain one's time" {
  rounds = each(2, 3)
  nodes = 17 * rounds + 4
  walk = assemble("""
    .memory {64 * nodes}
    add r9, r0, {64 * (nodes - 1)}
    build: add r2, r1, 64
    stw r2, [r1]
    add r1, r2, 0
    blt r1, r9, build
    add r1, r0, 0
    walk: ldw r1, [r1]
    add r3, r3, 1
    bne r1, r0, walk
    out r3
    """)

  slowest = Design { miss_cycles: 1000, refetch_cycles: 1000, repair_cycles: 1000 }
  largest = Design { ..slowest, width: 64, guesses: 16, cache_lines: 1 }
  expect_plain_run(walk, largest, 1000)
  expect policies.map(policy => run(walk, largest, policy, none).cycles)
    == [1002 * nodes + 2006, 1082 * rounds + 9008, 1082 * rounds + 9009]
}

test "a fault beyond a mispredicted branch is never delivered" {
  source = ".memory 4\nldw r1, [0]\nbeq r1, r0, end\ndiv r1, r1, 0\nend: out r1"
  expect run(assemble(source), Design {}, Policy {}, none).state.ending == :halted
}

// Runs `body` twice. Instruction 1 loads r2, which is 8 the first time and `second` the next, when
// it's slow and is guessed to be 8 again. Each pass waits for the one before, through r9.
fn twice(second: Int, body: Str) -> Program {
  source = """
    .memory 256
    .words 64, 8
    .words 128, {second}
    top: add r1, r1, r9+64
    ldw r2, [r1]
    {body}
    div r9, r2, -1
    div r9, r9, 1
    add r8, r0, 128
    blt r1, r8, top
    """

  assemble(source)
}

fn with_guess(repair: Repair?, second: Int, body: Str, early_loads: Bool = false) -> Run {
  run(twice(second, body), Design { confidence: 0, early_loads }, Policy { repair }, none)
}

test "a right guess lets dependent work finish in the load's shadow" {
  body = "mul r3, r2, 5\nout r3"
  guessed = with_guess(each(Repair.all), 8, body)
  expect guessed.state.output == [40, 40]
  expect guessed.cycles < with_guess(none, 8, body).cycles
  expect guessed.tallies[1] == Tally { runs: 2, slow: 2, guesses: 1, right: 1 }
}

test "selective repair repeats the users of a wrong value, through registers and memory" {
  users = "add r3, r2, 1\nstw r3, [0]\nldb r4, [0]\nout r4"
  independent = "add r5, r5, 1\nstw r5, [4]\nldw r6, [4]\nout r6\nadd r3, r0, 0\nout r3"
  selective = with_guess(:selective, 20, "{users}\n{independent}")
  discard = with_guess(:discard, 20, "{users}\n{independent}")
  expect selective.state.output == [9, 1, 0, 21, 2, 0] and discard.state == selective.state

  // The two divisions after the body use the value too.
  expect selective.tallies[1].repeated == 4 + 2
  expect discard.tallies[1].repeated >= 4 + 2 + 6 + 2
}

test "a branch that a wrong guess sends the other way discards nothing" {
  // r3 is really 4 on both passes, but the guess makes it 0 on the second.
  body = "shr r3, r1, 4\nsub r3, r2, r3\nbeq r3, OTHER, skip\ndiv r5, r1, 3\nskip: out r5"
  misled = with_guess(:selective, 12, body.replace("OTHER", "r0"))
  steady = with_guess(:selective, 12, body.replace("OTHER", "r1"))
  expect misled.tallies[1].wrong == 1 and misled == steady
}

test "a fault that comes only from a wrong guess is dropped" {
  // On the second pass, r3 is 0 if r2 is guessed to be 8, and 4 with its true value of 12.
  faulting = each("div r4, r1, r3", "ldw r4, [r3-4]", "stw r1, [r3-4]")
  body = "shr r3, r1, 4\nsub r3, r2, r3\n{faulting}"
  guessed = with_guess(each(Repair.all), 12, body)
  expect guessed.state.ending == :halted and guessed.tallies[1].false_faults == 1
  expect guessed.state == with_guess(none, 12, body).state
}

test "a real fault is delivered, whether the guess shows it or hides it" {
  repair = each(Repair.all)
  shown = with_guess(repair, 8, "shr r3, r1, 4\nsub r3, r2, r3\nrem r4, r1, r3")
  expect shown.state.ending == :faulted(:division_by_zero, 4) and shown.tallies[1].right == 1
  hidden = with_guess(repair, 1000, "ldw r3, [r2]\nout r2")
  expect hidden.state.ending == :faulted(:outside_memory, 2) and hidden.state.output == [8]
}

// Instruction 2 stores at r2, so it's guessed to write the word at 8, and really writes at
// `second`. On the first pass, a load that follows it is slow, since the cache is empty.
fn after_guessed_store(second: Int, body: Str) -> Run {
  code = "stw r1, [r2]\n{body}"
  early = with_guess(:selective, second, code, early_loads: true)
  expect early.state == with_guess(none, second, code).state
  early
}

test "a load that passes a store and shares no byte is left alone, whatever the guess" {
  (second, load) = (each(8, 20), each("ldw r3, [16]", "ldb r3, [19]", "ldb r3, [24]"))
  expect after_guessed_store(second, "{load}\nout r3").tallies[3]
    == Tally { runs: 2, slow: 1, early: 1 }
}

test "a clash undoes the load and its users, through registers and memory, and nothing else" {
  users = "add r4, r3, 1\nstw r4, [32]\nldb r5, [32]\nout r5"
  independent = "ldw r6, [36]\nout r6\nadd r3, r0, 0\nout r3"
  early = after_guessed_store(20, "ldw r3, [20]\n{users}\n{independent}")
  expect early.state.output == [1, 0, 0, 129, 0, 0]
  expect early.tallies[3] == Tally { runs: 2, slow: 1, repeated: 5, clashes: 1 }
  expect early.tallies[8].early == 1
}

test "a load clashes even if its value is the same" {
  expect after_guessed_store(20, "ldb r3, [23]").tallies[3].clashes == 1
}

test "a load that faults doesn't clash" {
  early = after_guessed_store(20, "shr r3, r1, 7\nldw r4, [r3+20]")
  expect early.state.ending == :faulted(:misaligned, 4) and early.tallies[4].clashes == 0
}

test "a load that a later store fed doesn't clash" {
  expect after_guessed_store(20, "stw r0, [20]\nldw r3, [20]").tallies[4]
    == Tally { runs: 2, early: 1 }
}

test "a load that an older load's clash has undone doesn't clash itself" {
  early = after_guessed_store(20, "ldb r3, [21]\nldw r4, [r3+20]")
  expect early.tallies[3] == Tally { runs: 2, slow: 1, repeated: 2, clashes: 1 }
  expect early.tallies[4] == Tally { runs: 2 }
}

test "a store whose address came from a clashing load isn't certain until that's redone" {
  early = after_guessed_store(20, "ldw r3, [20]\nstw r1, [r3+32]\nldw r4, [160]\nout r4")
  expect early.state.output == [0, 128] and early.tallies[5].clashes == 1
}

test "a fault that comes only from a clashing load is dropped, and one that it hid is delivered" {
  // On the second pass, r4 is 0 with the stale word, and -128 with the stored one.
  dropped = after_guessed_store(20, "ldw r3, [20]\nsub r4, r1, r3+128\nrem r5, r1, r4")
  expect dropped.state.ending == :halted and dropped.tallies[3].false_faults == 1
  hidden = after_guessed_store(20, "ldw r3, [20]\nldw r4, [r3+128]")
  expect hidden.state.ending == :faulted(:outside_memory, 4)
}

test "a branch that a stale load sends the other way discards nothing" {
  // r4 is really 128 on the second pass, but the stale word makes it 0.
  route = each("add r4, r3, 0", "stw r3, [32]\nldw r4, [32]")
  branches = "add r7, r0, 64\nbeq r1, r7, skip\nbeq r4, OTHER, skip\ndiv r5, r1, 3\nskip: out r5"
  body = "ldw r3, [20]\n{route}\n{branches}"
  misled = after_guessed_store(20, body.replace("OTHER", "r0"))
  steady = after_guessed_store(20, body.replace("OTHER", "r7"))
  expect misled.tallies[3].clashes == 1 and misled == steady
}

// Whether a branch on r4 turns fetch too late to be hidden by the second pass's slow load.
fn is_turn_late(opening: Str) -> Bool {
  body = "{opening}\nadd r4, r4, r1\nadd r7, r0, OTHER\nbeq r4, r7, next\nnext:"
  turned = with_guess(:selective, 8, body.replace("OTHER", "128"), early_loads: true)
  steady = with_guess(:selective, 8, body.replace("OTHER", "1"), early_loads: true)
  turned.cycles > steady.cycles
}

test is_turn_late {
  "stw r1, [r2]\nldw r4, [20]"                             => true
  "stw r1, [r2]\nldw r3, [20]\nstw r3, [32]\nldw r4, [32]" => true
  "stw r1, [r2]\nldw r3, [20]"                             => false
  "stw r1, [r2]\nldw r3, [20]\ndiv r4, r1, -1"             => false
  "ldw r4, [20]\nstw r1, [r2]"                             => false
}

// On the second pass, a store at r2 is guessed to be at 8, and is really at `second`.
fn with_comparing(second: Int, body: Str) -> Run {
  sample = twice(second, body)
  design = Design { confidence: 0, early_loads: true, compare_values: true }
  expect_plain_run(sample, design, 200)
  run(sample, design, Policy { repair: :selective }, none)
}

// Instruction 5 reads 80 and then 208, where it's guessed to find 0x0201 again. The store's byte
// agrees with that guess, whatever memory holds.
test "a load that's spared on its own guess ends up with the store's byte, and memory's others" {
  (held, loaded, wrong) = each((0x0201, 0x0201, 0), (0x0701, 0x0201, 1), (0x0709, 0x0209, 1))
  spared = with_comparing(208, """
    .words 80, 0x0201
    .words 208, {held}
    add r5, r0, 2
    stb r5, [r2+1]
    add r7, r1, r1
    ldw r3, [r7-48]
    out r3
    """)

  expect spared.state.output == [0x0201, u32(loaded)]
  expect spared.tallies[5]
    == Tally { runs: 2, slow: 1, guesses: 1, right: 1 - wrong, wrong, repeated: wrong, early: 1 }
}

test "a guessed load that two stores spare ends up with the bytes of both" {
  stores = "add r5, r0, 2\nstb r5, [r2+1]\nstb r0, [r2+2]"
  load = "add r7, r1, r1\nldw r3, [r7-48]\nout r3"
  spared = with_comparing(208, ".words 80, 0x0201\n.words 208, 0x09080706\n{stores}\n{load}")
  expect spared.state.output == [0x0201, 0x0900_0206]
  expect spared.tallies[6].wrong == 1 and spared.tallies[6].clashes == 0
}

// Instruction 4 loads r5 from 80 and then 208. The second time, it's guessed to be 12 again, and
// that's still open when instruction 5 becomes certain that it's storing r5 over the 12 at 84.
fn after_guessed_value(value: Int, body: Str) -> Run {
  with_comparing(84, """
    .words 80, 12, 12
    .words 208, {value}
    div r7, r1, 1
    add r7, r7, r7
    ldw r5, [r7-48]
    stw r5, [r2]
    {body}
    """)
}

test "a load that's spared on a store's guessed value is repeated only if that's wrong" {
  (value, repeated) = each((12, 0), (16, 3))
  spared = after_guessed_value(value, "ldw r3, [84]\nout r3\nldw r4, [88]\nout r4")
  expect spared.state.output == [12, 0, u32(value), 0]
  expect spared.tallies[4].guesses == 1 and spared.tallies[4].repeated == repeated
  expect spared.tallies[6].clashes == 0 and spared.tallies[6].early == Int(value == 12)
}

test "a store whose address came from such a load isn't certain until the guess is checked" {
  spared = after_guessed_value(16, "ldw r3, [84]\nstw r1, [r3+32]\nldw r4, [48]\nout r4")
  expect spared.state.output == [0, 128] and spared.tallies[8].clashes == 1
  expect spared.tallies[6].clashes == 0
}

test "a fault that comes only from such a load is dropped" {
  // On the second pass, r4 is 0 with the guess, and -4 with the true value.
  spared = after_guessed_value(16, "ldw r3, [84]\nsub r4, r1, r3+116\nrem r6, r1, r4")
  expect spared.state.ending == :halted and spared.tallies[4].false_faults == 1
}

test "a branch that such a load sends the other way discards nothing" {
  // On the second pass, r4 is 140 with the guess, and 144 with the true value.
  body = "ldw r3, [84]\nadd r4, r3, r1\nadd r6, r0, OTHER\nbeq r4, r6, skip\nout r1\nskip:"
  misled = after_guessed_value(16, body.replace("OTHER", "140"))
  steady = after_guessed_value(16, body.replace("OTHER", "1"))
  expect misled.tallies[4].wrong == 1
  expect misled.cycles == steady.cycles and misled.tallies == steady.tallies
}

// Without this, the two tests of random programs could pass by never guessing.
test "the random programs meet every kind of event" {
  var rng = random.new(1), tallies = List<Tally>(), fault_count = 0
  for _ in 0..300 {
    sample = random_program(edit rng)
    result = run(sample, random_design(edit rng), Policy { repair: :selective }, 200)
    tallies.extend(result.tallies)
    fault_count += Int(result.state.ending is some(:faulted(_, _)))
  }

  expect 30 < fault_count < 150
  expect tallies.sum(each => each.right) > 300 and tallies.sum(each => each.wrong) > 300
  expect tallies.sum(each => each.guesses - each.right - each.wrong) > 100
  expect tallies.sum(each => each.false_faults) > 10
}

test "the default and the extreme machines guess too, rightly and wrongly" {
  is_default = each(true, false)
  var rng = random.new(1), tallies = List<Tally>()
  for _ in 0..100 {
    design = if is_default { Design {} } else { extreme_design(edit rng) }
    result = run(roomy_program(edit rng), design, Policy { repair: :selective }, 200)
    tallies.extend(result.tallies)
  }

  expect tallies.sum(each => each.right) > 300 and tallies.sum(each => each.wrong) > 50
}

test "the crowded programs' loads start early and clash, and clashes drop faults" {
  var rng = random.new(1), tallies = List<Tally>()
  for _ in 0..3000 {
    sample = crowded_program(edit rng)
    design = Design { ..bold_design(edit rng), compare_values: false }
    tallies.extend(run(sample, design, Policy { repair: :selective }, 150).tallies)
  }

  expect tallies.sum(each => each.early) > 30_000 and tallies.sum(each => each.clashes) > 4000
  expect tallies.count(each => each.clashes > 0 and each.guesses > 0) > 1000
  unguessed = tallies.filter(each => each.guesses == 0)
  expect unguessed.sum(each => each.repeated - each.clashes) > 1000
  expect unguessed.sum(each => each.false_faults) > 0
}
