// The proofs would all hold of a meaning in which every program is stuck, so these tests compare it
// with what the machine prints.
import ./machine
import ./parser
import ./printer
import ./solver
import ./translation

spec fn text_of(answer: Answer) -> [u8] {
  match answer {
    :constant(constant) => printer.constant_text(constant).bytes
    :joined(:pair, first, second) =>
      "(".bytes + text_of(first) + ", ".bytes + text_of(second) + ")".bytes
    :joined(:cell, item, rest) => "[".bytes + text_of(item) + rest_text_of(rest)
  }
}

spec fn rest_text_of(rest: Answer) -> [u8] {
  :joined(:cell, item, others) = rest else return "]".bytes
  ", ".bytes + text_of(item) + rest_text_of(others)
}

table Example | source: Str {
  sum         | sum_source
  primes      | primes_source
  choose      | choose_source
}

const sum_source: Str = embed "../examples/sum.lazy"
const primes_source: Str = embed "../examples/primes.lazy"
const choose_source: Str = embed "../examples/choose.lazy"

// The meaning has no sharing, so it's slow on anything larger.
type Input = Int where 0 <= it <= 4

fn Example.program(self) -> Program {
  parser.parse(@source, :lazy) catch _ { panic("it parses") }
}

fn printed_value(example: Example, input: Input) -> Text {
  spec trial = Trial { function: 0, inputs: [:number(input)], fuel: 100 }
  tested claim succeeds
    and lazy_answer(example.program(), trial) is some(answer)
    and text_of(answer) == result.bytes

  eager_program = translation.translate(solver.analyze(example.program()))
  machine.run(eager_program, 0, [input], machine.Options {}).value
}

test "the examples mean what the machine prints" {
  expect printed_value(:sum, 4) == "10"
  expect printed_value(:primes, 3) == "[2, 3, 5]"
  expect printed_value(:choose, 4) == "(24, 4)"
}
