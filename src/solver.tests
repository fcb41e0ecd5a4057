import random
import ./needs { Facts }
import ./parser
import ./printer
import ./report
import ./samples
import ./translation

const choose = "fun choose(c, a, b) = if c then a else b"

// Returns the parameters that the program's first function needs.
fn needed(source: Str) -> Text {
  analysis = analyze(parser.parse(source, :lazy))
  var names = List<Text>()
  for slot, parameter in analysis.program.functions[0].parameters {
    if analysis.needs_argument(0, slot) { names.push(parameter.name) }
  }

  names.join(" ")
}

test "a value is needed if every path uses it" {
  expect needed("fun f(a, b, c) = a + b") == "a b"
  expect needed("fun f(a, b, c) = if a then b + c else c") == "a c"
  expect needed("fun f(a, b) = a and b") == "a"
  expect needed("fun f(a, b, c) = case a of [] -> b + c | x :: _ -> x + c") == "a c"
  expect needed("fun f(a, b) = case a of (b, _) -> b") == "a"
}

test "building a pair or a list needs nothing" {
  expect needed("fun f(a, b) = (a, b + 1)") == ""
  expect needed("fun f(a, b) = a :: f(a + 1, b)") == ""
}

test "a `let` needs what its value does, where its variable is used" {
  expect needed("fun f(a, b) = let x = a + 1 in let y = b + 1 in x") == "a"
  expect needed("fun f(a, b) = let x = b + 1 in let y = b + 2 in if a then x else y") == "a b"
}

test "a marked parameter is needed, and so is whatever its argument needs" {
  expect needed("fun f(a, !b) = 0") == "b"
  expect needed("fun f(a, b) = g(a + 1, b + 1)  fun g(_, !x) = []") == "b"
  expect needed("fun f(a, b) = a :: g(b)  fun g(!x) = []") == ""
  expect needed("fun f(a, b) = g((a, b))  fun g(!x) = []") == ""
  expect needed("fun f(n, a) = if n == 0 then g(a) else f(n - 1, a + 1)  fun g(!x) = 0") == "n a"
}

test "a marked `let` needs what its value does, where it's sure to be reached" {
  expect needed("fun f(a, b) = let !x = a + 1 in let y = b + 1 in 0") == "a"
  expect needed("fun f(a, b) = let x = a + 1 in let !y = x in b") == "a b"
  expect needed("fun f(a, b) = if a then let !x = b in 1 else 2") == "a"
  expect needed("fun f(a, b) = let x = (let !y = a in 1) in [let !y = b in 1]") == ""
  expect needed("fun f(a, b) = let !x = (a, b) in 0") == ""
}

test "a path that doesn't return doesn't count" {
  expect needed("fun f(a, b) = if a then error(\"no\") else b") == "a b"
  expect needed("fun f(a, b) = if a then g() else b  fun g() = g()") == "a b"

  analysis = analyze(parser.parse("fun f(a) = f(1)  fun g() = 1 :: g()", :lazy))
  expect analysis.never_returns(0)
    and analysis.needs_argument(0, 0)
    and not analysis.never_returns(1)
}

test "needs are followed through recursive calls" {
  expect needed("fun f(n, total) = if n == 0 then total else f(n - 1, total + n)") == "n total"
  expect needed("fun f(n, unused) = if n == 0 then 0 else f(n - 1, unused + n)") == "n"
  expect needed("fun f(n, a, b) = if n == 0 then a else f(n - 1, b, a)") == "n"
  expect needed("fun f(n, a, b) = if n == 0 then a else f(n - 1, a + b, a)") == "n a"
  expect needed("fun f(n, a, b, c) = if n == 0 then a + b else f(n - 1, b, c, a)") == "n"

  through_g = "fun f(n, a) = if n == 0 then a else g(n - 1, a) fun g(n, a) = if n == 0 then"
  expect needed("{through_g} a + 1 else f(n, a)") == "n a"
  expect needed("{through_g} 1 else f(n, a)") == "n"
}

test "a function can need one of several arguments" {
  expect needed("fun f(c, x, y) = choose(c, x, x + y) {choose}") == "c x"
  expect needed("fun f(n, total) = choose(n == 0, total, f(n - 1, total * n)) {choose}")
    == "n total"

  analysis = analyze(parser.parse("fun f(c) = let x = 1 + 2 in choose(c, x, x) {choose}", :lazy))
  expect analysis.program.functions[0].body is :bind(_, _, body)
    and analysis.needs_variable(body, 1)
}

// Assumes every group of every function, and reviews them all until none is dropped.
fn exhaustive_facts(program: Program) -> Facts {
  var facts: Facts = program.functions.map(function => all_groups(function.parameters.size))
  loop {
    before = copy facts
    for id, function in program.functions {
      facts[id].retain(group => {
        var stuck = needs.flags(group, function.parameters.size)
        group.any(slot => function.parameters[slot].is_marked)
          or needs.is_stuck(before, function.body, edit stuck)
      })
    }

    if facts == before { return facts }
  }
}

fn all_groups(count: Size) -> List<Group> {
  var groups: List<Group> = [[]]
  for slot in 0..count { groups += groups.map(group => group + [slot]) }
  groups
}

test "asking only what comes up finds as much as asking everything" {
  has_marks = each(false, true)
  for seed in 0..2_000 {
    program = samples.program(u64(seed), :lazy, has_marks)
    exhaustive = Analysis.checked(program, exhaustive_facts(program)) else panic("a fixed point")
    expect translation.translate(analyze(program)) == translation.translate(exhaustive)
  }
}

const tangled_parameters = 5

// An expression that mostly chooses among its variables, and shuffles them into calls.
fn tangle(edit rng: random.Rng, functions: Size, scope_size: Size, depth: Int) -> Text {
  if depth == 0 {
    return if rng.below(12) == 0 { "1" } else { "x{rng.below(scope_size)}" }
  }

  first = tangle(edit rng, functions, scope_size, rng.below(depth))
  second = tangle(edit rng, functions, scope_size, depth - 1)
  match rng.below(12) {
    0 => "({first} + {second})"
    1..=4 => "(if true then {first} else {second})"
    5 => {
      mark = if rng.below(4) == 0 { "!" } else { "" }
      "(let {mark}x{scope_size} = {first} in {tangle(edit rng, functions, scope_size + 1, depth - 1)})"
    }
    6 => {
      if_cell = tangle(edit rng, functions, scope_size + 2, depth - 1)
      "(case {first} of [] -> {second} | x{scope_size} :: x{scope_size + 1} -> {if_cell})"
    }
    else => {
      var arguments = List.filled_by(tangled_parameters, slot => "x{slot}")
      rng.shuffle(edit arguments)
      for at in 0..rng.below(3) {
        arguments[at] = if at == 0 { first } else { second }
      }

      "f{rng.below(functions)}({arguments.join(", ")})"
    }
  }
}

// A program whose needs turn on many groups of two or more. It isn't meant to be run.
fn tangled_program(seed: u64) -> Program {
  var rng = random.new(seed), source = ""
  functions = 1 + rng.below(4)
  for id in 0..functions {
    parameters = List.filled_by(tangled_parameters, slot => {
      if rng.below(30) == 0 { "!x{slot}" } else { "x{slot}" }
    })

    sum = List.filled_by(1 + rng.below(6), _ => "x{rng.below(tangled_parameters)}").join(" + ")
    other = tangle(edit rng, functions, tangled_parameters, 3)
    source.add("fun f{id}({parameters.join(", ")}) = if true then {sum} else {other}\n")
  }

  // Whether this needs `a` turns on a group of any size.
  arguments = List.filled_by(tangled_parameters, _ => if rng.below(4) == 0 { "b" } else { "a" })
  source.add("fun start(a, b) = f0({arguments.join(", ")})")

  parser.parse(source, :lazy)
}

const limit_line = "  (the analysis reached its limit, so some needs may be missing)"

// Expects the analysis to find all that an exhaustive one does, or else to say that it may not
// have. Returns whether it says so.
fn checked_warning(program: Program, limit: Size) -> Bool {
  analysis = analyze(program, limit)
  exhaustive = Analysis.checked(program, exhaustive_facts(program)) else panic("a fixed point")
  needs_table = report.needs_table(analysis)
  if report.section("Needs", needs_table).ends_with("\n{limit_line}\n\n") { return true }
  expect needs_table == report.needs_table(exhaustive)
  expect translation.translate(analysis) == translation.translate(exhaustive)
  false
}

test "whatever the limit, the Needs table has every need or says that it may not" (seed: u64) {
  _ = checked_warning(tangled_program(seed), each(0, 1, 3))
}

test "a limit that leaves room for every group is never said to be reached" (seed: u64) {
  expect not checked_warning(tangled_program(seed), 32 - 1 - tangled_parameters)
}

test "the table warns if the limit has only cost a `let` its need" {
  program = parser.parse("fun f(c) = let x = 1 + 2 in choose(c, x, x) {choose}", :lazy)
  expect checked_warning(program, 0) and not checked_warning(program, 1)
}

test "a low limit is reached by many of those programs, and not by many others" {
  warnings = List.filled_by(300, seed => checked_warning(tangled_program(u64(seed)), 1))
  expect 50 < warnings.count(has_warning => has_warning) < 250
}

test "parameters past the first 64 are followed as the first are" (seed: u64) {
  // Each function gets more parameters in front, which nothing uses.
  unused = List.filled_by(62, _ => "_")
  program = tangled_program(seed)
  var text = printer.program_text(program)
  for id in 0..program.functions.size - 1 {
    text = text
      .replace("f{id}(", "f{id}({"0, ".repeat(unused.size)}")
      .replace("fun f{id}({"0, ".repeat(unused.size)}", "fun f{id}({unused.join(", ")}, ")
  }

  (narrow, wide) = (analyze(program), analyze(parser.parse(text, :lazy)))
  for id, function in program.functions {
    offset = wide.program.functions[id].parameters.size - function.parameters.size
    for slot in 0..function.parameters.size {
      expect wide.needs_argument(id, offset + slot) == narrow.needs_argument(id, slot)
    }
  }
}

test "the check refuses a fact that doesn't follow" {
  program = parser.parse(choose, :lazy)
  expect Analysis.checked(program, [[[0], [1, 2]]]) is not none
  expect Analysis.checked(program, [[[0], [1]]]) is none
  expect Analysis.checked(program, []) is none

  marked = parser.parse("fun f(a, !b) = 0", :lazy)
  expect Analysis.checked(marked, [[[1], [0, 1]]]) is not none
  expect Analysis.checked(marked, [[[0]]]) is none
}

// `f` is stuck if any two of its xs are, and shuffles them into every order. `start` passes `a` for
// half of them, so showing that it needs `a` takes every group of that size.
fn shuffling_program(count: Size) -> Text {
  xs = List.filled_by(count, index => "x{index}")
  var any_two = "0"
  for index in 1..count {
    any_two += " + choose(n, x{index}, {xs[..index].join(" + ")})"
  }

  """
    fun start(n, a) = f(n{", a".repeat(count / 2)}{", 1".repeat(count / 2)})
    fun f(n, {xs.join(", ")}) =
      if n then {any_two}
      else if n then f(n, {xs[1..].join(", ")}, x0)
      else f(n, x1, x0, {xs[2..].join(", ")})
    {choose}
    """
}

test "a program that asks about millions of groups gets a safe answer" {
  expect needed(shuffling_program(10)) == "n a"
  expect needed(shuffling_program(24)) == "n"
}
