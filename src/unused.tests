import ./parser

fn program_with(body: Str) -> Program {
  parser.parse("fun f(x, y) = {body}  fun g(_, t) = t  fun pass(u) = g(u, 0)", :eager)
}

// Says whether one body of `f` is rewritten as the other.
fn becomes(before: Str, after: Str) -> Bool {
  program = program_with(before)
  Uses(program).drop_arguments(program.functions[0]) == program_with(after).functions[0].body
}

expect becomes("g(x, y)", "g([], y)")
expect becomes("g(if x then y else 1 / y, 0)", "g(if x then [] else 1 / y, 0)")
expect becomes("g((x, force(y)), 0)", "g(let _ = ([], let _ = force(y) in []) in [], 0)")
expect becomes("g(delay(f(x, delay(y))), 0)", "g(let _ = delay(f([], delay([]))) in [], 0)")
expect becomes("g(let a = x in let b = y in a + 1, 0)", "g(let a = x in let b = [] in a + 1, 0)")

// A parameter that's only passed on is still used.
expect becomes("pass(x) + g(x, 0)", "pass(x) + g([], 0)")
