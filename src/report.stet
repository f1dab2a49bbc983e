// Lays out a study for the terminal.
import unicode
import ./machine { Repair }
import ./program { Program }
import ./state { State }
import ./study { Load, Study, Trial }

table title(repair: Repair) -> Str {
  :selective => "selective repair"
  :discard   => "discard later work"
}

pub fn describe(program: Program, study: Study) -> Text {
  var sections: List<Text> = [describe_ending(program, study.baseline.state), compare_trials(study)]
  for trial in study.trials {
    if not trial.loads.is_empty() { sections.push(describe_loads(program, study, trial)) }
  }

  sections.join("\n")
}

fn describe_ending(program: Program, state: State) -> Text {
  var text = ""
  for value in state.output { text.add("out {value}\n") }
  count = state.instruction_count.with_noun("instruction", "instructions")
  text.add(match state.ending {
    some(:halted) => "Halted after {count}.\n"
    some(:faulted(fault, index)) => {
      "Faulted after {count}, at {index}: {program.code[index]}: {fault.message}.\n"
    }
    none => "Stopped at the limit of {count}.\n"
  })

  text
}

fn compare_trials(study: Study) -> Text {
  baseline = study.baseline.cycles
  var rows: List<List<Text>> = [
    ["", "cycles", "gained", "speedup", "guesses", "accuracy", "repeated", "false faults"]
      + early_titles(study),
    ["no guessing", "{baseline}"],
  ]

  for Trial { repair, cycles, loads } in study.trials {
    rows.push(
      [
        title(repair),
        "{cycles}",
        "{baseline - cycles}",
        "{(F64(baseline) / F64(cycles)).to_fixed(2)}x",
        "{loads.sum(load => load.tally.guesses)}",
        accuracy(loads.sum(load => load.tally.right), loads.sum(load => load.tally.wrong)),
        "{loads.sum(load => load.tally.repeated)}",
        "{loads.sum(load => load.tally.false_faults)}",
      ] + early_cells(study, loads)
    )
  }

  format_rows(rows)
}

fn describe_loads(program: Program, study: Study, trial: Trial) -> Text {
  var rows: List<List<Text>> = [
    [
      title(trial.repair),
      "runs",
      "slow",
      "guesses",
      "right",
      "wrong",
      "accuracy",
      "repeated",
      "gained",
    ] + early_titles(study),
  ]

  for load in trial.loads {
    Load { index, tally, gained } = load
    rows.push(
      [
        "{index}: {program.code[index]}",
        "{tally.runs}",
        "{tally.slow}",
        "{tally.guesses}",
        "{tally.right}",
        "{tally.wrong}",
        accuracy(tally.right, tally.wrong),
        "{tally.repeated}",
        if gained is some(cycles) { "{cycles}" } else { "-" },
      ] + early_cells(study, [load])
    )
  }

  format_rows(rows)
}

// With early loads, every table ends with two more columns.
fn early_titles(study: Study) -> List<Text> {
  if study.design.early_loads { ["early", "clashes"] } else { [] }
}

fn early_cells(study: Study, loads: [Load]) -> List<Text> {
  if not study.design.early_loads { return [] }
  ["{loads.sum(load => load.tally.early)}", "{loads.sum(load => load.tally.clashes)}"]
}

// This rounds down, so that 100.0% means that no guess was wrong.
fn accuracy(right: Int, wrong: Int) -> Text {
  if right + wrong == 0 { return "-" }
  tenths = 1000 * right / (right + wrong)
  "{tenths / 10}.{tenths % 10}%"
}

test accuracy {
  0, 0      => "-"
  0, 3      => "0.0%"
  2, 1      => "66.6%"
  99_999, 1 => "99.9%"
  5, 0      => "100.0%"
}

fn format_rows(rows: [List<Text>]) -> Text {
  alignments = List.filled_by(rows[0].size, i => if i == 0 { unicode.Align.left } else { :right })
  unicode.format_table(rows, alignments)
}
