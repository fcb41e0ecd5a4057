// The command line: reads a program's file, and prints what the other modules make of it.
import cli
import io
import scan
import system
import ./machine
import ./needs { Analysis }
import ./parser
import ./printer
import ./report { Both }
import ./solver { analyze }
import ./syntax { Dialect, FunctionId, Program }
import ./translation { translate }

// Translates a lazy program into an eager one, with delays only where they may be needed.
type Command =
  // print a lazy program's needs, translation and delays
  | report(file: cli.FileOrDash, numbers: List<Int>, Limits)
  | compile(file: cli.FileOrDash, CompileOptions)          // print only the translation
  | run(file: cli.FileOrDash, numbers: List<Int>, Limits)  // run an eager program's main

data CompileOptions {
  no_analysis: Bool,  // delay every argument and let that computes something
}

data Limits {
  max_calls: Size?,  // stop a run that makes more than N calls
}

Command is cli.Cli

table Problem | exit_code: u8 {
  program     | 1
  usage       | 2
  lost_output | 3
}

data Failure { problem: Problem, message: Text }

fn main() -> u8 {
  command = cli.read<Command>("needful") catch e { return cli.report(e) }
  perform(command) catch failure {
    return io.report(failure.problem.exit_code, "needful: {system.unquoted_line(failure.message)}")
  }

  0
}

fn perform(command: Command) {
  // What's translated is the program that was read, so `translate`'s claims are about that one.
  claim before translate(analysis) {
    last parser.parse(_, :lazy) returned program and analysis.program == program
  }

  claim before printer.program_text(eager) { translate returned eager }

  match command {
    :report(file, numbers, limits) => print_report(load(file, :lazy), numbers, limits)
    :compile(file, options) => {
      program = load(file, :lazy)
      analysis = if options.no_analysis { Analysis.skipped(program) } else { analyze(program) }
      print(printer.program_text(translate(analysis)))
    }
    :run(file, numbers, limits) => {
      program = load(file, :eager)
      entry = find_main(program, numbers) else fail no_main()
      print("{run(program, entry, numbers, limits).value}\n")
    }
  }
}

fn print_report(program: Program, numbers: [Int], limits: Limits) {
  // Only translations are run, and the counts "with analysis" are those of the one that's printed.
  claim before run(eager, _, inputs, _) { translate returned eager and inputs == numbers }
  claim before report.delays_table(eager, runs) {
    printer.program_text(eager.analyzed) called
      and if runs is some(counts) {
        last run(eager.analyzed, _, _, _) returned ran and ran.counts == counts.analyzed
      }
  }

  entry = find_main(program, numbers)
  analysis = analyze(program)
  eager = Both { plain: translate(Analysis.skipped(program)), analyzed: translate(analysis) }

  // These come before the runs, which may never end.
  print(report.section("Needs", report.needs_table(analysis)))
  print(report.section("Eager program", printer.program_text(eager.analyzed)))
  some(function) = entry else return print(report.delays_table(eager, none))

  // The plain translation goes first, since its error is the one that the lazy program has.
  plain = run(eager.plain, function, numbers, limits) catch failure {
    print(report.delays_table(eager, none))
    fail failure
  }

  // This one makes no more calls, so it's within the same limit.
  analyzed = run(eager.analyzed, function, numbers, limits) catch _ {
    panic("the analysis lost the program's value")
  }

  if analyzed.value != plain.value { panic("the analysis changed the program's value") }
  print(report.section("Value", analyzed.value))
  print(report.delays_table(eager, Both { plain: plain.counts, analyzed: analyzed.counts }))
}

fn load(file: cli.FileOrDash, dialect: Dialect) -> Program {
  bytes = io.reader_or_stdin(file.path()).read_all() catch e {
    fail Failure { problem: :usage, message: "{e}" }
  }

  text = bytes.utf8() else fail Failure { problem: :program, message: "{file.text()} isn't UTF-8" }
  source = text.trim_prefix("\u{feff}")
  parser.parse(source, dialect) catch e {
    at = scan.position(source, e.offset)
    fail Failure { problem: :program, message: "{file.text()}:{at.line}:{at.column}: {e.message}" }
  }
}

// Fails if `main` doesn't take these numbers, or if there are numbers and no `main` to take them.
fn find_main(program: Program, numbers: [Int]) -> FunctionId? {
  entry = program.functions.find_where(function => function.name == "main") else {
    if not numbers.is_empty() { fail no_main() }
    return none
  }

  count = program.functions[entry].parameters.size
  if count != numbers.size {
    message = "`main` takes {count.with_noun("number", "numbers")}, but is given {numbers.size}"
    fail Failure { problem: :usage, message }
  }

  entry
}

fn no_main() -> Failure {
  Failure { problem: :program, message: "there's no function `main`" }
}

fn run(program: Program, entry: FunctionId, numbers: [Int], limits: Limits) -> machine.Run {
  machine.run(program, entry, numbers, machine.Options { max_calls: limits.max_calls }) catch e {
    fail Failure { problem: :program, message: e.message }
  }
}

fn print(text: Str) {
  io.with_stdout(add => add(text)) catch e {
    fail Failure { problem: :lost_output, message: "the output is incomplete: {e.text()}" }
  }
}
