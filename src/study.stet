// Runs one program without guessing and with each kind of repair, and measures what each load
// gains.
import parallel
import ./design { Design }
import ./machine { Policy, Repair, Run, Tally }
import ./meaning
import ./program { Program }

// `gained` is how many more cycles the run takes if this load is never guessed, or none if that
// wasn't measured.
pub data Load { index: Int, tally: Tally, gained: Int? }

// `loads` has each load that was committed, was guessed or clashed.
pub data Trial { repair: Repair, cycles: Int, loads: List<Load> }

pub data Study { baseline: Run, trials: List<Trial>, has_early_loads: Bool = false }

pub fn Study.of(
  program: Program,
  design: Design,
  limit: Int?,
  skips_load_gains: Bool = false,
) -> Study {
  claim meaning.run(program, limit else Int.max_value()).matches(result.baseline.state)

  baseline = machine.run(program, design, Policy {}, limit)
  setup = Setup { program, design, limit, skips_load_gains, baseline }
  trials = parallel.map(Repair.all, repair => setup.trial(repair))
  Study { baseline, trials, has_early_loads: design.early_loads }
}

type Setup {
  program: read Program,
  design: Design,
  limit: Int?,
  skips_load_gains: Bool,
  baseline: read Run,
}

fn Setup.run(self, policy: Policy) -> Run {
  result = machine.run(@program, @design, policy, @limit)
  if result.state != @baseline.state { panic("guessing changed what the program did") }
  result
}

fn Setup.trial(self, repair: Repair) -> Trial {
  Run { cycles, tallies, .. } = @run(Policy { repair })
  var guessed = List<Load>(), unguessed = List<Load>()
  for index, tally in tallies {
    load = Load { index, tally, gained: none }
    if tally.guesses > 0 {
      guessed.push(load)
    } else if tally.runs > 0 or tally.clashes > 0 {
      unguessed.push(load)
    }
  }

  if not @skips_load_gains {
    for edit load in unguessed { load.gained = 0 }

    // Only a guessed load needs its own run. They're kept apart so that each core gets a share.
    guessed.parallel_each((_, edit load) => {
      load.gained = @run(Policy { repair, never_guessed: load.index }).cycles - cycles
    })
  }

  Trial { repair, cycles, loads: (guessed + unguessed).sorted_by(load => load.index) }
}
