// The command line: reads a program's file, and prints what the other modules make of it.
import cli
import io
import scan
import system
import ./machine
import ./parser
import ./syntax { Dialect, FunctionId, Program }

// Translates a lazy program into an eager one, with delays only where they may be needed.
type Command =
  | run(file: cli.FileOrDash, numbers: List<Int>, Limits)  // run an eager program's main

data Limits {
  max_calls: Size?,  // stop a run that makes more than N calls
}

Command is cli.Cli

table Problem | exit_code: u8 {
  program     | 1
  usage       | 2
  lost_output | 3
}

data Failure { problem: Problem, message: Text }

fn main() -> u8 {
  command = cli.read<Command>("needful") catch e { return cli.report(e) }
  perform(command) catch failure {
    return io.report(failure.problem.exit_code, "needful: {system.unquoted_line(failure.message)}")
  }

  0
}

fn perform(command: Command) {
  match command {
    :run(file, numbers, limits) => {
      program = load(file, :eager)
      entry = find_main(program, numbers)
        else fail Failure { problem: :program, message: "there's no function `main` to run" }
      print("{run(program, entry, numbers, limits).value}\n")
    }
  }
}

fn load(file: cli.FileOrDash, dialect: Dialect) -> Program {
  bytes = io.reader_or_stdin(file.path()).read_all() catch e {
    fail Failure { problem: :usage, message: "{e}" }
  }

  text = bytes.utf8() else fail Failure { problem: :program, message: "{file.text()} isn't UTF-8" }
  source = text.trim_prefix("\u{feff}")
  parser.parse(source, dialect) catch e {
    at = scan.position(source, e.offset)
    fail Failure { problem: :program, message: "{file.text()}:{at.line}:{at.column}: {e.message}" }
  }
}

// Returns none if there's no `main`, and fails if it doesn't take these numbers.
fn find_main(program: Program, numbers: [Int]) -> FunctionId? {
  entry = try program.functions.find_where(function => function.name == "main")
  count = program.functions[entry].parameters.size
  if count != numbers.size {
    message = "`main` takes {count.with_noun("number", "numbers")}, but is given {numbers.size}"
    fail Failure { problem: :usage, message }
  }

  entry
}

fn run(program: Program, entry: FunctionId, numbers: [Int], limits: Limits) -> machine.Run {
  machine.run(program, entry, numbers, machine.Options { max_calls: limits.max_calls }) catch e {
    fail Failure { problem: :program, message: e.message }
  }
}

fn print(text: Str) {
  io.write_stdout(text) catch e {
    fail Failure { problem: :lost_output, message: "the output is incomplete: {e.text()}" }
  }
}
