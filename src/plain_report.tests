// What a report should say, by README.md's table of columns. All of its numbers come from the plain
// interpreter and the plain machine.
import ./design { Design }
import ./interpreter { Finish, interpret }
import ./machine { Policy, Repair, Tally }
import ./plain_machine { time_plainly }
import ./program { Program }

// Returns a report's lines without their padding, and with " | " between the columns.
pub fn cells_of(report: Str) -> List<Text> {
  report.lines().filter(line => not line.is_empty()).map(line => {
    line.split_text("  ").map(cell => cell.trim()).filter(cell => not cell.is_empty()).join(" | ")
  })
}

pub fn report_plainly(
  program: Program,
  design: Design,
  limit: Int,
  skips_load_gains: Bool,
) -> List<Text> {
  finish = interpret(program, limit)
  baseline = time_plainly(program, design, Policy {}, limit).0
  var lines = finish.output.map(value => "out {value}"), tables = List<Text>()
  lines.push(ending_of(program, finish))
  more = if design.early_loads { " | early | clashes" } else { "" }
  lines.push("cycles | gained | speedup | guesses | accuracy | repeated | false faults{more}")
  lines.push("no guessing | {baseline}")

  for (repair, title) in [
    (Repair.selective, "selective repair"),
    (:discard, "discard later work"),
  ] {
    (cycles, tallies) = time_plainly(program, design, Policy { repair }, limit)
    speedup = (F64(baseline) / F64(cycles)).to_fixed(2)
    guesses = tallies.sum(each => each.guesses)
    repeated = tallies.sum(each => each.repeated)
    false_faults = tallies.sum(each => each.false_faults)
    timing = "{cycles} | {baseline - cycles} | {speedup}x"
    counts = "{guesses} | {accuracy(tallies)} | {repeated} | {false_faults}"
    lines.push("{title} | {timing} | {counts}{early_counts(design, tallies)}")

    if tallies.any(each => each != Tally {}) {
      tables.push(
        "{title} | runs | slow | guesses | right | wrong | accuracy | repeated | gained{more}"
      )
    }

    for index, tally in tallies {
      if tally == Tally {} { continue }
      without = time_plainly(program, design, Policy { repair, never_guessed: index }, limit).0
      gained = if skips_load_gains { "-" } else { "{without - cycles}" }
      ending = "{gained}{early_counts(design, [tally])}"
      tables.push("{index}: {program.code[index]} | {counts_of(tally)} | {ending}")
    }
  }

  lines + tables
}

fn ending_of(program: Program, finish: Finish) -> Text {
  count = finish.instruction_count.with_noun("instruction", "instructions")
  match finish.ending {
    none => "Stopped at the limit of {count}."
    some(:halted) => "Halted after {count}."
    some(:faulted(fault, at)) => {
      "Faulted after {count}, at {at}: {program.code[at]}: {fault.message}."
    }
  }
}

fn counts_of(tally: Tally) -> Text {
  Tally { runs, slow, guesses, right, wrong, repeated, .. } = tally
  "{runs} | {slow} | {guesses} | {right} | {wrong} | {accuracy([tally])} | {repeated}"
}

fn early_counts(design: Design, tallies: [Tally]) -> Text {
  if not design.early_loads { return "" }
  " | {tallies.sum(each => each.early)} | {tallies.sum(each => each.clashes)}"
}

fn accuracy(tallies: [Tally]) -> Text {
  right = tallies.sum(each => each.right)
  checked = right + tallies.sum(each => each.wrong)
  if checked == 0 { "-" } else { "{100 * right / checked}.{1000 * right / checked % 10}%" }
}
