// Whole reports of random programs on random machines, compared with the plain report.
import random
import server/scenarios { run_command, write_file }
import ../design { Design }
import ../main { with_tool }
import ../plain_report { cells_of, report_plainly }
import ../program { Program }
import ../samples { bold_design, crowded_program, random_design, random_program }

fn options_for(design: Design) -> Text {
  [
    "--width {design.width} --window {design.window} --cache-lines {design.cache_lines}",
    "--miss-cycles {design.miss_cycles} --refetch-cycles {design.refetch_cycles}",
    "--repair-cycles {design.repair_cycles} --guesses {design.guesses}",
    "--confidence {design.confidence}",
    if design.early_loads { "--early-loads" } else { "" },
    if design.compare_values { "--compare-values" } else { "" },
  ].join(" ")
}

fn expect_plain_report(sample: Program, design: Design) {
  with_tool(() => {
    write_file("p", sample.encode())
    printed = run_command("run p --limit 80 {options_for(design)}")
    expect cells_of(printed.stdout) == report_plainly(sample, design, 80, skips_load_gains: false)
    skipped = run_command("run p --limit 80 {options_for(design)} --skip-load-gains")
    expect cells_of(skipped.stdout) == report_plainly(sample, design, 80, skips_load_gains: true)
    expect skipped.exit_code == printed.exit_code
  })
}

test "all that run prints is what the plain machine did" (seed: u32) with scenarios {
  var rng = random.new(seed)
  expect_plain_report(random_program(edit rng), random_design(edit rng))
}

test "all that run prints of clashes is what the plain machine did" (seed: u32) with scenarios {
  var rng = random.new(seed)
  expect_plain_report(crowded_program(edit rng), bold_design(edit rng))
}
