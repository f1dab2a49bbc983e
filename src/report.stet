// Lays out a study for the terminal.
import unicode
import ./machine { Repair, Tally }
import ./program { Program }
import ./state { State }
import ./study { Load, Study, Trial }

table title(repair: Repair) -> Str {
  :selective => "selective repair"
  :discard   => "discard later work"
}

// A column that needs early loads is left out of a report without them.
table Column   | title: Str     | needs_early_loads: Bool {
  cycles       | "cycles"       | false
  gained       | "gained"       | false
  speedup      | "speedup"      | false
  runs         | "runs"         | false
  slow         | "slow"         | false
  guesses      | "guesses"      | false
  right        | "right"        | false
  wrong        | "wrong"        | false
  accuracy     | "accuracy"     | false
  repeated     | "repeated"     | false
  false_faults | "false faults" | false
  early        | "early"        | true
  clashes      | "clashes"      | true
}

const trial_columns: List<Column> = [
  :cycles,
  :gained,
  :speedup,
  :guesses,
  :accuracy,
  :repeated,
  :false_faults,
  :early,
  :clashes,
]

const load_columns: List<Column> = [
  :runs,
  :slow,
  :guesses,
  :right,
  :wrong,
  :accuracy,
  :repeated,
  :gained,
  :early,
  :clashes,
]

// A whole trial, or one of its loads. Its counts are the totals of `loads`, and `cycles` is always
// the trial's.
type Row { cycles: Int, gained: Int?, loads: [Load] }

pub fn describe(program: Program, study: Study) -> Text {
  var sections: List<Text> = [describe_ending(program, study.baseline.state), compare_trials(study)]
  for trial in study.trials {
    if not trial.loads.is_empty() { sections.push(describe_loads(program, study, trial)) }
  }

  sections.join("\n")
}

fn describe_ending(program: Program, state: State) -> Text {
  var text = ""
  for value in state.output { text.add("out {value}\n") }
  count = state.instruction_count.with_noun("instruction", "instructions")
  text.add(match state.ending {
    some(:halted) => "Halted after {count}.\n"
    some(:faulted(fault, index)) => {
      "Faulted after {count}, at {index}: {program.code[index]}: {fault.message}.\n"
    }
    none => "Stopped at the limit of {count}.\n"
  })

  text
}

fn compare_trials(study: Study) -> Text {
  (columns, baseline) = (shown(trial_columns, study), study.baseline.cycles)
  unguessed = line("no guessing", columns, each => if each == :cycles { "{baseline}" } else { "" })
  var lines: List<List<Text>> = [heading("", columns), unguessed]
  for Trial { repair, cycles, loads } in study.trials {
    row = Row { cycles, gained: baseline - cycles, loads }
    lines.push(line(title(repair), columns, column => row.cell(column, baseline)))
  }

  format_lines(lines)
}

fn describe_loads(program: Program, study: Study, trial: Trial) -> Text {
  (columns, baseline) = (shown(load_columns, study), study.baseline.cycles)
  var lines: List<List<Text>> = [heading(title(trial.repair), columns)]
  for at, load in trial.loads {
    name = "{load.index}: {program.code[load.index]}"
    row = Row { cycles: trial.cycles, gained: load.gained, loads: trial.loads[at..at + 1] }
    lines.push(line(name, columns, column => row.cell(column, baseline)))
  }

  format_lines(lines)
}

fn shown(columns: [Column], study: Study) -> List<Column> {
  columns.filter(column => study.design.early_loads or not column.needs_early_loads)
}

fn heading(name: Str, columns: [Column]) -> List<Text> {
  line(name, columns, column => column.title)
}

fn line(take name: Text, columns: [Column], cell: fn(Column) -> Text) -> List<Text> {
  [name] + columns.map(cell)
}

// `baseline` is the cycles with no guessing.
fn Row.cell(self, column: Column, baseline: Int) -> Text {
  match column {
    :cycles => "{@cycles}"
    :gained => if @gained is some(cycles) { "{cycles}" } else { "-" }
    :speedup => "{(F64(baseline) / F64(@cycles)).to_fixed(2)}x"
    :runs => "{@total(tally => tally.runs)}"
    :slow => "{@total(tally => tally.slow)}"
    :guesses => "{@total(tally => tally.guesses)}"
    :right => "{@total(tally => tally.right)}"
    :wrong => "{@total(tally => tally.wrong)}"
    :accuracy => accuracy(@total(tally => tally.right), @total(tally => tally.wrong))
    :repeated => "{@total(tally => tally.repeated)}"
    :false_faults => "{@total(tally => tally.false_faults)}"
    :early => "{@total(tally => tally.early)}"
    :clashes => "{@total(tally => tally.clashes)}"
  }
}

fn Row.total(self, count: fn(Tally) -> Int) -> Int { @loads.sum(load => count(load.tally)) }

// This rounds down, so that 100.0% means that no guess was wrong.
fn accuracy(right: Int, wrong: Int) -> Text {
  if right + wrong == 0 { return "-" }
  tenths = 1000 * right / (right + wrong)
  "{tenths / 10}.{tenths % 10}%"
}

test accuracy {
  0, 0      => "-"
  0, 3      => "0.0%"
  2, 1      => "66.6%"
  99_999, 1 => "99.9%"
  5, 0      => "100.0%"
}

fn format_lines(lines: [List<Text>]) -> Text {
  alignments = List.filled_by(lines[0].size, i => if i == 0 { unicode.Align.left } else { :right })
  unicode.format_table(lines, alignments)
}
