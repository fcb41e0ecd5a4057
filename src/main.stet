// The command line: reads a program's file, and prints what the other modules make of it.
import cli
import io
import scan
import system
import ./machine { Counts }
import ./needs { Analysis }
import ./parser { Parsed }
import ./printer
import ./report { Both }
import ./sites
import ./solver { analyze }
import ./source { Source }
import ./syntax { Dialect, FunctionId, Program }
import ./translation { translate }

// Translates a lazy program into an eager one, with delays only where they may be needed.
type Command =
  // print a lazy program's needs, translation and delays
  | report(file: cli.FileOrDash, numbers: List<Int>, Limits)
  // count each delay of a lazy program's translation
  | delays(file: cli.FileOrDash, numbers: List<Int>, CompileOptions, Limits)
  | compile(file: cli.FileOrDash, CompileOptions)          // print only the translation
  | run(file: cli.FileOrDash, numbers: List<Int>, Limits)  // run an eager program's main

data CompileOptions {
  no_analysis: Bool,  // delay every unmarked argument and let that computes something
}

data Limits {
  max_calls: Size?,  // stop a run that makes more than N calls
}

Command is cli.Cli

table Problem | exit_code: u8 {
  program     | 1
  usage       | 2
  lost_output | 3
}

data Failure { problem: Problem, message: Text, details: List<Text> = [] }

data Loaded { source: Source, parsed: Parsed }

fn main() -> u8 {
  command = cli.read<Command>("needful") catch e { return cli.report(e) }
  perform(command) catch failure {
    Log.line("needful: {system.unquoted_line(failure.message)}")
    for line in failure.details { io.print_error(line) }
    return failure.problem.exit_code
  }

  0
}

fn perform(command: Command) {
  // What's translated is the program that was read, so `translate`'s claims are about that one.
  claim before translate(analysis) {
    last parser.parse_with_places(_, :lazy) returned parsed and analysis.program == parsed.program
  }

  claim before printer.program_text(eager) { translate returned eager }

  match command {
    :report(file, numbers, limits) =>
      print_report(load(file, :lazy).parsed.program, numbers, limits)
    :delays(file, numbers, options, limits) =>
      print_delays(load(file, :lazy), numbers, options, limits)
    :compile(file, options) => {
      program = load(file, :lazy).parsed.program
      print(printer.program_text(compile(program, options)))
    }
    :run(file, numbers, limits) => {
      program = load(file, :eager).parsed.program
      entry = find_main(program, numbers) else fail no_main()
      (value, _) = run(program, entry, numbers, limits)
      print("{value}\n")
    }
  }
}

fn compile(program: Program, options: CompileOptions) -> Program {
  translate(if options.no_analysis { Analysis.skipped(program) } else { analyze(program) })
}

fn print_report(program: Program, numbers: [Int], limits: Limits) {
  // Only translations are run, and the counts "with analysis" are those of the one that's printed.
  claim before run(eager, _, inputs, _) { translate returned eager and inputs == numbers }
  claim before report.totals_table(eager, runs) {
    printer.program_text(eager.analyzed) called
      and if runs is some(counts) {
        last run(eager.analyzed, _, _, _) returned (_, ran) and ran == counts.analyzed
      }
  }

  entry = find_main(program, numbers)
  analysis = analyze(program)
  eager = Both { plain: translate(Analysis.skipped(program)), analyzed: translate(analysis) }

  // These come before the runs, which may never end.
  print(report.section("Needs", report.needs_table(analysis)))
  print(report.section("Eager program", printer.program_text(eager.analyzed)))
  some(function) = entry else return print(report.totals_table(eager, none))

  // The plain translation goes first, since its error is the one that the lazy program has.
  (value, plain) = run(eager.plain, function, numbers, limits) catch failure {
    print(report.totals_table(eager, none))
    fail failure
  }

  // This one makes no more calls, so it's within the same limit.
  (analyzed_value, analyzed) = run(eager.analyzed, function, numbers, limits) catch _ {
    panic("the analysis lost the program's value")
  }

  if analyzed_value != value { panic("the analysis changed the program's value") }
  print(report.section("Value", value))
  print(report.totals_table(eager, Both { plain, analyzed }))
}

fn print_delays(loaded: Loaded, numbers: [Int], options: CompileOptions, limits: Limits) {
  // The rows and their counts are both those of what `compile` gives.
  claim before sites.find(eager, _) { compile(_, options) returned eager }
  claim before machine.run(eager, _, inputs, _, _) {
    compile(_, options) returned eager and inputs == numbers
  }

  Parsed { program, places } = loaded.parsed
  entry = find_main(program, numbers) else fail no_main()
  eager = compile(program, options)
  ended = machine.run(eager, entry, numbers, limits.max_calls, _ => {})
  print(report.delays_table(loaded.source, eager, sites.find(eager, places), ended.counts.tallies))
  if ended.error is some(error) { fail run_failure(eager, error) }
}

fn load(file: cli.FileOrDash, dialect: Dialect) -> Loaded {
  bytes = io.reader_or_stdin(file.path()).read_all() catch e {
    fail Failure { problem: :usage, message: "{e}" }
  }

  text = bytes.utf8() else fail Failure { problem: :program, message: "{file.text()} isn't UTF-8" }
  source = Source(text)
  parsed = parser.parse_with_places(source, dialect) catch e {
    at = scan.position(source.text, e.offset)
    fail Failure { problem: :program, message: "{file.text()}:{at.line}:{at.column}: {e.message}" }
  }

  Loaded { source, parsed }
}

// Fails if `main` doesn't take these numbers, or if there are numbers and no `main` to take them.
fn find_main(program: Program, numbers: [Int]) -> FunctionId? {
  entry = program.functions.find_where(function => function.name == "main") else {
    if not numbers.is_empty() { fail no_main() }
    return none
  }

  count = program.functions[entry].parameters.size
  if count != numbers.size {
    message = "`main` takes {count.with_noun("number", "numbers")}, but is given {numbers.size}"
    fail Failure { problem: :usage, message }
  }

  entry
}

fn no_main() -> Failure {
  Failure { problem: :program, message: "there's no function `main`" }
}

fn run(program: Program, entry: FunctionId, numbers: [Int], limits: Limits) -> (Text, Counts) {
  var value = ""
  ended = machine.run(program, entry, numbers, limits.max_calls, text => value.add(text))
  if ended.error is some(error) { fail run_failure(program, error) }
  (value, ended.counts)
}

fn run_failure(program: Program, error: machine.RunError) -> Failure {
  details = report.trail_lines(program, error.trail)
  Failure { problem: :program, message: error.message, details }
}

fn print(text: Str) {
  io.with_stdout(add => add(text)) catch e {
    fail Failure { problem: :lost_output, message: "the output is incomplete: {e.text()}" }
  }
}
