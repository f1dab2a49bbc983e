// The command line. This is the only module that reads or writes anything.
import cli
import io
import system
import ./assembler
import ./design { Design }
import ./program { Program }
import ./report
import ./study { Extent, Study }

// Emulates a processor that guesses the values of slow loads.
type Command =
  | run(program: cli.File, Design, Extent)  // run a byte program, and report what guessing gains
  | assemble(source: cli.File, Assemble)    // turn a text file into a byte program
  | list(program: cli.File)                 // print a byte program as a source

data Assemble {
  out: cli.File,  // where to write the byte program
}

Command is cli.Cli
Assemble is cli.Cli { out as "-o --out FILE" }

// Each case holds the message for the user.
type Failure = bad_input(Text) | write_failed(Text)

fn read_program(path: Path) -> Program {
  bytes = io.read(path) catch e { fail Failure.bad_input("{e}") }
  Program.decode(bytes) catch e { fail Failure.bad_input("{path}: {e}") }
}

fn assemble_file(source: Path, out: Path) {
  text = io.read_text(source) catch e { fail Failure.bad_input("{e}") }
  assembled = assembler.assemble(text) catch mistake {
    fail Failure.bad_input("{source}:{mistake.line_number}: {mistake.problem.message}")
  }

  is_source = io.is_same_file(source, out) catch e { fail Failure.write_failed("{e}") }
  if is_source {
    fail Failure.bad_input("{out}: the output would replace the source")
  }

  io.save(out, assembled.encode()) catch e { fail Failure.write_failed("{e}") }
}

fn print(text: Str) {
  io.with_stdout(add => add(text)) catch e { fail Failure.write_failed("output was lost: {e}") }
}

// Returns 1 if the program faults, and otherwise 0.
fn run_file(path: Path, design: Design, extent: Extent) -> u8 {
  loaded = read_program(path)
  results = Study.of(loaded, design, extent)
  print(report.describe(loaded, results))
  if results.baseline.state.ending is some(:faulted(_, _)) { 1 } else { 0 }
}

fn perform(command: Command) -> u8 {
  match command {
    :run(file, design, extent) => return run_file(file.path(), design, extent)
    :assemble(source, options) => assemble_file(source.path(), options.out.path())
    :list(file) => print(read_program(file.path()).listing())
  }

  0
}

// Returns the exit code.
fn follow_arguments() -> u8 {
  command = cli.read<Command>("guess", prints_help: false) catch e {
    if e.reason != :help { return cli.report(e) }
    print(e.help.map(line => "{line.unquoted()}\n").join(""))
    return 0
  }

  perform(command)
}

fn report_error(exit_code: u8, message: Str) -> u8 {
  io.report(exit_code, "guess: {system.unquoted_line(message)}")
}

fn main() -> u8 {
  // All of standard output goes through `print`, which says if it's lost. Even cli prints none.
  claim never uses Stdout except [print, cli.read, cli.report]
  claim Console.print never called and Console.line never called

  follow_arguments() catch failure {
    match failure {
      :bad_input(message) => report_error(2, message)
      :write_failed(message) => report_error(3, message)
    }
  }
}
