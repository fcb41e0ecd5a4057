import ./parser

fn instructions(source: Str) -> List<Instruction> {
  compile(parser.parse(source, :eager)).instructions
}

test "only a call in tail position replaces its frame" {
  expect instructions("fun f(x) = f(f(x))") == [:load(0), :call(0, 1), :tail_call(0, 1)]
}

test "a variable is found above the values that are waiting for it" {
  expect instructions("fun f(x) = x + (let y = 1 in y)")
    == [:load(0), :push(:number(1)), :load(2), :unbind(1), :operate(:add), :leave]
}

test "a delay captures only what it uses" {
  expect instructions("fun f(x, y) = delay(y * y)")
    == [:load(1), :delay(1, 6), :load(0), :load(0), :operate(:multiply), :leave, :leave]
}
