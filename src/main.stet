// The command line. This is the only module that reads or writes anything.
import cli
import io
import system
import ./program { Program }

// Emulates a processor that guesses the values of slow loads.
type Command =
  | list(program: cli.File)  // print a byte program's instructions

Command is cli.Cli

// Each case holds the message for the user.
type Failure = bad_input(Text) | write_failed(Text)

fn read_program(path: Path) -> Program {
  bytes = io.read(path) catch e { fail Failure.bad_input("{e}") }
  Program.decode(bytes) catch e { fail Failure.bad_input("{path}: {e}") }
}

fn print(text: Str) {
  io.with_stdout(add => add(text)) catch e { fail Failure.write_failed("output was lost: {e}") }
}

fn perform(command: Command) {
  match command {
    :list(file) => print(read_program(file.path()).listing())
  }
}

fn report_error(exit_code: u8, message: Str) -> u8 {
  io.report(exit_code, "guess: {system.unquoted_line(message)}")
}

fn main() -> u8 {
  command = cli.read<Command>("guess") catch e { return cli.report(e) }
  perform(command) catch failure {
    return match failure {
      :bad_input(message) => report_error(2, message)
      :write_failed(message) => report_error(3, message)
    }
  }

  0
}
