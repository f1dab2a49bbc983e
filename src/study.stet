// Runs one program without guessing and with each kind of repair, and measures what each load
// gains.
import cli
import parallel
import ./design { Design }
import ./machine { Policy, Repair, Run, Tally }
import ./meaning
import ./program { Program }

pub type Limit = Int where it >= 1

// How much a study measures. Like a Design's, each field is an option of the `run` command.
pub data Extent {
  limit: Limit? = none,  // stop after this many instructions
  // don't measure each load's gain, so that a report takes just three runs
  skip_load_gains: Bool = false,
}

pub Extent is cli.Cli

// `gained` is how many more cycles the run takes if this load is never guessed, or none if that
// wasn't measured.
pub data Load { index: Int, tally: Tally, gained: Int? }

// `loads` has each load that was committed, was guessed or clashed.
pub data Trial { repair: Repair, cycles: Int, loads: List<Load> }

pub data Study { design: Design, baseline: Run, trials: List<Trial> }

pub fn Study.of(program: Program, design: Design, extent: Extent) -> Study {
  claim meaning.run(program, extent.limit else Int.max_value()).matches(result.baseline.state)

  baseline = machine.run(program, design, Policy {}, extent.limit)
  setup = Setup { program, design, extent, baseline }
  trials = parallel.map(Repair.all, repair => setup.trial(repair))
  Study { design, baseline, trials }
}

// What all the runs that guess have in common.
type Setup { program: read Program, design: Design, extent: Extent, baseline: read Run }

fn Setup.run(self, policy: Policy) -> Run {
  result = machine.run(@program, @design, policy, @extent.limit)
  if result.state != @baseline.state { panic("guessing changed what the program did") }
  result
}

fn Setup.trial(self, repair: Repair) -> Trial {
  Run { cycles, tallies, .. } = @run(Policy { repair })
  var trial = Trial { repair, cycles, loads: loads_in(tallies) }
  if not @extent.skip_load_gains { @measure_gains(edit trial) }
  trial
}

fn loads_in(tallies: [Tally]) -> List<Load> {
  var loads = List<Load>()
  for index, tally in tallies {
    if tally.runs > 0 or tally.guesses > 0 or tally.clashes > 0 {
      loads.push(Load { index, tally, gained: none })
    }
  }

  loads
}

// Only a guessed load needs a run of its own. Just those are spread over the cores, so that each
// core gets a share of the real work.
fn Setup.measure_gains(self, edit trial: Trial) {
  guessed = trial.loads.filter(load => load.tally.guesses > 0)
  gains = Map.of_pairs(parallel.map(guessed, load => (load.index, @gain_of(load, trial))))
  for edit load in trial.loads { load.gained = gains.get(load.index) else 0 }
}

fn Setup.gain_of(self, load: Load, trial: Trial) -> Int {
  @run(Policy { repair: trial.repair, never_guessed: load.index }).cycles - trial.cycles
}
