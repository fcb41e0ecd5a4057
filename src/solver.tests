import ./parser
import ./samples
import ./translation

const choose = "fun choose(c, a, b) = if c then a else b"

// Returns the parameters that the program's first function needs.
fn needed(source: Str) -> Text {
  analysis = analyze(parser.parse(source, :lazy))
  var names = List<Text>()
  for slot, parameter in analysis.program.functions[0].parameters {
    if analysis.needs_argument(0, slot) { names.push(parameter.name) }
  }

  names.join(" ")
}

test "a value is needed if every path uses it" {
  expect needed("fun f(a, b, c) = a + b") == "a b"
  expect needed("fun f(a, b, c) = if a then b + c else c") == "a c"
  expect needed("fun f(a, b) = a and b") == "a"
  expect needed("fun f(a, b, c) = case a of [] -> b + c | x :: _ -> x + c") == "a c"
  expect needed("fun f(a, b) = case a of (b, _) -> b") == "a"
}

test "building a pair or a list needs nothing" {
  expect needed("fun f(a, b) = (a, b + 1)") == ""
  expect needed("fun f(a, b) = a :: f(a + 1, b)") == ""
}

test "a `let` needs what its value does, where its variable is used" {
  expect needed("fun f(a, b) = let x = a + 1 in let y = b + 1 in x") == "a"
  expect needed("fun f(a, b) = let x = b + 1 in let y = b + 2 in if a then x else y") == "a b"
}

test "a marked parameter is needed, and so is whatever its argument needs" {
  expect needed("fun f(a, !b) = 0") == "b"
  expect needed("fun f(a, b) = g(a + 1, b + 1)  fun g(_, !x) = []") == "b"
  expect needed("fun f(a, b) = a :: g(b)  fun g(!x) = []") == ""
  expect needed("fun f(a, b) = g((a, b))  fun g(!x) = []") == ""
  expect needed("fun f(n, a) = if n == 0 then g(a) else f(n - 1, a + 1)  fun g(!x) = 0") == "n a"
}

test "a marked `let` needs what its value does, where it's sure to be reached" {
  expect needed("fun f(a, b) = let !x = a + 1 in let y = b + 1 in 0") == "a"
  expect needed("fun f(a, b) = let x = a + 1 in let !y = x in b") == "a b"
  expect needed("fun f(a, b) = if a then let !x = b in 1 else 2") == "a"
  expect needed("fun f(a, b) = let x = (let !y = a in 1) in [let !y = b in 1]") == ""
  expect needed("fun f(a, b) = let !x = (a, b) in 0") == ""
}

test "a path that doesn't return doesn't count" {
  expect needed("fun f(a, b) = if a then error(\"no\") else b") == "a b"
  expect needed("fun f(a, b) = if a then g() else b  fun g() = g()") == "a b"

  analysis = analyze(parser.parse("fun f(a) = f(1)  fun g() = 1 :: g()", :lazy))
  expect analysis.never_returns(0)
    and analysis.needs_argument(0, 0)
    and not analysis.never_returns(1)
}

test "needs are followed through recursive calls" {
  expect needed("fun f(n, total) = if n == 0 then total else f(n - 1, total + n)") == "n total"
  expect needed("fun f(n, unused) = if n == 0 then 0 else f(n - 1, unused + n)") == "n"
  expect needed("fun f(n, a, b) = if n == 0 then a else f(n - 1, b, a)") == "n"
  expect needed("fun f(n, a, b) = if n == 0 then a else f(n - 1, a + b, a)") == "n a"
  expect needed("fun f(n, a, b, c) = if n == 0 then a + b else f(n - 1, b, c, a)") == "n"

  through_g = "fun f(n, a) = if n == 0 then a else g(n - 1, a) fun g(n, a) = if n == 0 then"
  expect needed("{through_g} a + 1 else f(n, a)") == "n a"
  expect needed("{through_g} 1 else f(n, a)") == "n"
}

test "a function can need one of several arguments" {
  expect needed("fun f(c, x, y) = choose(c, x, x + y) {choose}") == "c x"
  expect needed("fun f(n, total) = choose(n == 0, total, f(n - 1, total * n)) {choose}")
    == "n total"

  analysis = analyze(parser.parse("fun f(c) = let x = 1 + 2 in choose(c, x, x) {choose}", :lazy))
  expect analysis.program.functions[0].body is :bind(_, _, body)
    and analysis.needs_variable(body, 1)
}

// Assumes every group of every function, and reviews them all until none is dropped.
fn exhaustive_facts(program: Program) -> Facts {
  var facts: Facts = program.functions.map(function => all_groups(function.parameters.size))
  loop {
    before = copy facts
    for id, function in program.functions {
      facts[id].retain(group => {
        var stuck = needs.flags(group, function.parameters.size), questions = List<Question>()
        group.any(slot => function.parameters[slot].is_marked)
          or needs.is_stuck(before, function.body, edit stuck, edit questions)
      })
    }

    if facts == before { return facts }
  }
}

fn all_groups(count: Size) -> List<Group> {
  var groups: List<Group> = [[]]
  for slot in 0..count { groups += groups.map(group => group + [slot]) }
  groups
}

test "asking only what comes up finds as much as asking everything" {
  has_marks = each(false, true)
  for seed in 0..2_000 {
    program = samples.program(u64(seed), :lazy, has_marks)
    exhaustive = Analysis.checked(program, exhaustive_facts(program)) else panic("a fixed point")
    expect translation.translate(analyze(program)) == translation.translate(exhaustive)
  }
}

test "the check refuses a fact that doesn't follow" {
  program = parser.parse(choose, :lazy)
  expect Analysis.checked(program, [[[0], [1, 2]]]) is not none
  expect Analysis.checked(program, [[[0], [1]]]) is none
  expect Analysis.checked(program, []) is none

  marked = parser.parse("fun f(a, !b) = 0", :lazy)
  expect Analysis.checked(marked, [[[1], [0, 1]]]) is not none
  expect Analysis.checked(marked, [[[0]]]) is none
}

// `f` is stuck if any two of its xs are, and shuffles them into every order. `start` passes `a` for
// half of them, so showing that it needs `a` takes every group of that size.
fn shuffling_program(count: Size) -> Text {
  xs = List.filled_by(count, index => "x{index}")
  var any_two = "0"
  for index in 1..count {
    any_two += " + choose(n, x{index}, {xs[..index].join(" + ")})"
  }

  """
    fun start(n, a) = f(n{", a".repeat(count / 2)}{", 1".repeat(count / 2)})
    fun f(n, {xs.join(", ")}) =
      if n then {any_two}
      else if n then f(n, {xs[1..].join(", ")}, x0)
      else f(n, x1, x0, {xs[2..].join(", ")})
    {choose}
    """
}

test "a program that asks about millions of groups gets a safe answer" {
  expect needed(shuffling_program(10)) == "n a"
  expect needed(shuffling_program(24)) == "n"
}
