import random
import ./assembler { assemble }
import ./plain_machine { time_plainly }
import ./samples { random_design, random_program }

test "a load gains what the plain machine loses without its guesses" (seed: u32) {
  var rng = random.new(seed)
  (sample, design) = (random_program(edit rng), random_design(edit rng))
  study = Study.of(sample, design, Extent { limit: 80 })
  expect study.trials.map(trial => trial.repair) == [:selective, :discard]
  for Trial { repair, cycles, loads } in study.trials {
    (plain_cycles, tallies) = time_plainly(sample, design, Policy { repair }, 80)
    expect cycles == plain_cycles
    expect loads.sum(load => load.tally.guesses) == tallies.sum(tally => tally.guesses)
    for load in loads {
      without = time_plainly(sample, design, Policy { repair, never_guessed: load.index }, 80)
      expect load.tally == tallies[load.index] and load.gained == without.0 - cycles
    }
  }
}

test "the gain goes to the load whose guess earned it, and not to the one that stalls first" {
  source = """
    .memory 8192
    next: ldw r2, [r1+4]  ; Nothing uses this, but it's the first to miss.
    ldw r3, [r1]          ; The next address waits for this.
    add r1, r1, r3+64
    beq r0, r0, next
    """

  study = Study.of(assemble(source), Design {}, Extent { limit: 400 })
  [unused, needed] = study.trials[0].loads else panic("there are two loads")
  expect unused.tally.right > 0 and unused.gained is some(cycles) and cycles <= 0
  whole_gain = study.baseline.cycles - study.trials[0].cycles
  expect needed.gained == whole_gain and whole_gain > 5000
}

test "a load that only clashes on a wrong path is listed" {
  source = """
    .memory 256
    .words 64, 8
    .words 128, 20
    add r7, r0, 64
    top: add r1, r1, r9+64
    ldw r2, [r1]       ; On the second pass, this is guessed to be 8.
    stw r1, [r2]
    div r9, r2, -1
    beq r1, r7, top
    bne r2, r0, end    ; This always branches, but not until the guess is checked.
    ldb r3, [20]
    end: halt
    """

  study = Study.of(assemble(source), Design { confidence: 0, early_loads: true }, Extent {})
  expect study.trials[0].loads.last()
    == Load { index: 7, tally: Tally { repeated: 1, clashes: 1 }, gained: 0 }
}
