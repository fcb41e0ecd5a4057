import ./parser
import ./samples

fn instructions(source: Str) -> List<Instruction> {
  compile(parser.parse(source, :eager)).instructions
}

test "only a call in tail position replaces its frame" {
  expect instructions("fun f(x) = f(f(x))") == [:load(0), :call(0, 1), :tail_call(0, 1)]
}

test "a variable is found above the values that are waiting for it" {
  expect instructions("fun f(x) = x + (let y = 1 in [y])") == [
    :load(0),
    :push(:number(1)),
    :load(2),
    :push(:empty),
    :join(:cell),
    :unbind(1),
    :operate(:add),
    :leave,
  ]
}

test "a `let` whose body is its own variable is just its value" {
  expect instructions("fun f(x) = let y = f(x) in y") == [:load(0), :tail_call(0, 1)]
  expect instructions("fun f(x) = x + (let y = 1 in y)") == instructions("fun f(x) = x + 1")
}

test "every instruction that was reserved is filled in" (seed: u64) {
  expect not compile(samples.program(seed, :eager)).instructions.has(:reserved)
}

test "a delay captures only what it uses" {
  expect instructions("fun f(x, y) = delay(y * y)")
    == [:load(1), :delay(0), :load(0), :load(0), :operate(:multiply), :leave, :leave]
  expect compile(parser.parse("fun f(x, y) = delay(y * y)", :eager)).delays
    == [Delay { captured: 1, entry: 2, end: 6 }]
}

// For each call of `g` in the code, the offsets of the variables that nothing after it uses.
fn dead_at_calls(body: Str) -> List<List<Size>> {
  code = compile(parser.parse("fun g() = 0  fun f(x, y) = {body}", :eager))
  var found = List<List<Size>>()
  for position, instruction in code.instructions {
    if instruction is not :call(0, _) { continue }
    var offsets = List<Size>()
    code.liveness.each_dead(position, offset => offsets.push(offset))
    found.push(offsets.sorted())
  }

  found
}

test "a variable is dead once what's left of its function doesn't mention it" {
  expect dead_at_calls("g() + x + g() + y + g()") == [[], [0], [0, 1]]
  expect dead_at_calls("x + (let x = g() in g() + x + g()) + y") == [[0], [0], [0, 3]]
  expect dead_at_calls("case x of (a, _) -> g() + a") == [[0, 1, 3]]
}

test "an arm that may still be taken counts, and one that was passed over doesn't" {
  expect dead_at_calls("if g() then g() + x else g() + y") == [[], [1], [0]]
  expect dead_at_calls("case g() of [] -> g() + x | a :: _ -> g() + a + y") == [[], [1], [0, 3]]
  expect dead_at_calls("(if 1 then (if 2 then g() else x) else g() + x) + y") == [[0], []]
  expect dead_at_calls("if 1 then g() + x else if 2 then g() + y else g() + x") == [[1], [0], [1]]
}

test "making a delay uses what it mentions, and then it has variables of its own" {
  expect dead_at_calls("(g(), (delay(y + g() + x + g()), g()))") == [[], [0], [0, 1], [0, 1]]
}
