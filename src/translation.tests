import random
import ./eager_model { Ending }
import ./model
import ./parser
import ./printer
import ./samples
import ./solver
import ./source { Source }
import ./tokens

const helpers = "fun first(a, b) = a  fun g(x) = x"

// Returns the translation of a function's body, on one line.
fn translated(body: Str, is_analyzed: Bool = true) -> Text {
  program = parser.parse("fun f(x, y) = {body}  {helpers}", :lazy)
  analysis = if is_analyzed { solver.analyze(program) } else { Analysis.skipped(program) }
  text = printer.program_text(translate(analysis))
  text.cut_text("\n\n").0.trim_prefix("fun f(x, y) =").words().list().join(" ")
}

test "only the arguments that may not be needed are delayed" {
  expect translated("first(x + 1, y + 1)") == "first(x + 1, delay(force(y) + 1))"
  expect translated("first(x + 1, y + 1)", false)
    == "first(delay(force(x) + 1), delay(force(y) + 1))"
}

test "a `let` is delayed unless its body needs it" {
  expect translated("let a = g(x) in a + a") == "let a = g(x) in a + a"
  expect translated("let a = g(x) in a + a", false) == "let a = delay(g(x)) in force(a) + force(a)"
  expect translated("let a = g(x) in y and a") == "let a = delay(g(force(x))) in y and force(a)"
}

test "what's already a value is passed as it is" {
  expect translated("first(0, y)") == "first(0, y)"
  expect translated("first(0, [1, x, g(2)])") == "first(0, [1, x, delay(g(2))])"
  expect translated("let a = 1 in y and a") == "let a = 1 in y and a"
}

test "a marked `let` is evaluated at once, and its uses aren't forced" {
  is_analyzed = each(false, true)
  expect translated("let !a = 1 + 2 in first(0, a * a)", is_analyzed)
    == "let a = 1 + 2 in first(0, delay(a * a))"
  expect translated("let !a = [1 + 2] in 0", is_analyzed) == "let a = [delay(1 + 2)] in 0"
}

// Runs a translation from its printed text, as a user would.
fn run_printed(analysis: Analysis, input: Int) -> Ending {
  eager = translate(analysis)
  reread = parser.parse(printer.program_text(eager), :eager)
  expect reread == eager
  eager_model.checked_ending(reread, input)
}

const walks = """
  fun avg(xs, n) = sum(xs, 0) / n
  fun f(c, xs, ys) = if c then sum(xs, 0) + 1 else sum(ys, 0)
  fun upto(a, b) = if a > b then [] else a :: upto(a + 1, b)
  fun sum(xs, t) = case xs of [] -> t | x :: r -> sum(r, t + x)
  fun mean(xs, acc) = case acc of (!s, !c) -> case xs of [] -> s / c | x :: r -> mean(r, (s + x, c + 1))
  fun keep(n, xs) = case xs of [] -> [] | x :: r -> append(if x == n then [x] else [], keep(n, r))
  fun append(a, b) = case a of [] -> b | x :: r -> x :: append(r, b)
  fun choose(c, a, b) = if c then a else b
  fun second(xs, t) = t
  """

// Returns the most cells that are in use at once, when `main` has this body and is given `n`.
fn most_kept(body: Str, n: Int) -> Int? {
  program = parser.parse("fun main(n) = {body}  {walks}", :lazy)
  :returned(run) = run_printed(solver.analyze(program), n) else panic("it has a value")
  run.cells_kept.max()
}

test "a list that's walked once takes no more memory when it's long, whether or not it has a name" {
  body = each(
    "sum(upto(1, n), 0) + 1",
    "avg(upto(1, n), n)",
    "let xs = upto(1, n) in sum(xs, 0) + 1",
    "case upto(1, n) of [] -> 0 | x :: r -> sum(r, 0) + x",
    "let xs = upto(1, n) in [sum(xs, 0) + 1]",
    "let xs = upto(1, n) in case (xs, xs) of (ys, _) -> sum(ys, 0) + 1",
    "let xs = upto(1, n) in f(n > 0, xs, xs)",
  )
  expect most_kept(body, 200) == most_kept(body, 5)
}

test "a pair that's carried along takes no more memory on a long walk, once its parts are marked" {
  expect most_kept("mean(upto(1, n), (0, 0))", 200) == most_kept("mean(upto(1, n), (0, 0))", 5)
}

test "a chain of delays that each end by forcing the next takes no more memory when it's long" {
  body = each("sum(keep(n, upto(1, n)), 0)", "choose(n == 0, 0, main(n - 1))")
  expect most_kept(body, 100) == most_kept(body, 5)
}

test "a list isn't kept for a parameter that's never used" {
  body = "let xs = upto(1, n) in second(xs, sum(xs, 0))"
  expect most_kept(body, 100) == most_kept(body, 5)
}

// Checks every rule on one program. Returns the delays that the analysis saved, or none if
// the program has no value.
fn compare_with_model(program: Program, input: Int) -> Int? {
  analysis = solver.analyze(program)
  plain_ending = run_printed(Analysis.skipped(program), input)
  analyzed_ending = run_printed(analysis, input)
  lazy = model.run(program, input) catch reason {
    // The analysis may bring another failure forward, but it can't make a value appear.
    expect plain_ending is :failed(found, _)
      and found == reason
      and analyzed_ending is :failed(_, _)
    return none
  }

  for call in lazy.returns {
    expect not analysis.never_returns(call.function)
    for position, was_computed in call.was_computed {
      expect was_computed or not analysis.needs_argument(call.function, position)
    }
  }

  :returned(plain) = plain_ending else panic("the translation lost the value")
  :returned(analyzed) = analyzed_ending else panic("the analysis lost the value")
  for run in [plain, analyzed] {
    expect run.value == lazy.value

    // Computing anything twice, or anything that laziness leaves out, would take more of these.
    expect run.counts.calls == lazy.calls and run.counts.steps == lazy.steps
  }

  expect plain.counts.delays_computed == lazy.resumed

  // The analysis only saves delays that would have been computed.
  saved = plain.counts.delays_created - analyzed.counts.delays_created
  expect saved >= 0 and saved == plain.counts.delays_computed - analyzed.counts.delays_computed
  saved
}

test "translations agree with a lazy interpreter" (seed: u64, input: u8) {
  _ = compare_with_model(samples.program(seed), input % 6)
}

test "translations obey marks as a lazy interpreter does" (seed: u64, input: u8) {
  _ = compare_with_model(samples.program(seed, has_marks: true), input % 6)
}

fn without_marks(program: Program) -> Program {
  words = tokens.split(Source(printer.program_text(program))).map(token => token.text)
  parser.parse(words.filter(word => word != "!").join(" "), :lazy)
}

test "marks may add work or lose a value, but they never change one" {
  set_time_limit(120s)
  var with_more_work = 0, with_value_lost = 0
  for seed in 0..2_000 {
    program = samples.program(u64(seed), has_marks: true)
    unmarked_ending = run_printed(solver.analyze(without_marks(program)), 3)
    :returned(marked) = run_printed(solver.analyze(program), 3) else {
      if unmarked_ending is :returned(_) { with_value_lost += 1 }
      continue
    }

    :returned(plain) = unmarked_ending else panic("only the marks gave it a value")
    expect plain.value == marked.value
    if plain.counts.steps < marked.counts.steps { with_more_work += 1 }
  }

  expect with_more_work > 100 and with_value_lost > 30
}

test "many of the random programs return a value, and are helped by the analysis" {
  set_time_limit(120s)
  savings = List.filled_by(2_000, seed => compare_with_model(samples.program(u64(seed)), 3))
  expect savings.count(saved => saved is not none) > 1_000
  expect savings.count(saved => saved is some(count) and count > 0) > 500
}

// Returns a random program's text, with one token left out or replaced by another of them.
fn mistyped(seed: u64) -> Text {
  var words =
    tokens.split(Source(printer.program_text(samples.program(seed)))).map(token => token.text)
  var rng = random.new(seed)
  words[rng.below(words.size)] = if rng.below(5) == 0 { "" } else { words[rng.below(words.size)] }
  words.join(" ")
}

test "a mistyped program is refused, or else it keeps every rule" {
  var accepted = 0
  for seed in 0..4_000 {
    source = mistyped(u64(seed))
    program = parser.parse(source, :lazy) catch e {
      expect e.offset <= source.size and not e.message.is_empty()
      continue
    }

    if program.functions[0].parameters.size != 1 { continue }
    _ = compare_with_model(program, 3)
    accepted += 1
  }

  expect 300 < accepted < 2_000
}
