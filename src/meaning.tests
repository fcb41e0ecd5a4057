// The proofs would all hold of a meaning in which every program is stuck, so these tests compare it
// with what the machine prints.
import ./eager_model { Ending }
import ./machine
import ./needs { Analysis }
import ./parser
import ./printer
import ./samples
import ./solver
import ./syntax { Dialect }
import ./translation

spec fn text_of(answer: Answer) -> [u8] {
  match answer {
    :constant(constant) => printer.constant_text(constant).bytes
    :joined(:pair, first, second) =>
      "(".bytes + text_of(first) + ", ".bytes + text_of(second) + ")".bytes
    :joined(:cell, item, rest) => "[".bytes + text_of(item) + rest_text_of(rest)
  }
}

spec fn rest_text_of(rest: Answer) -> [u8] {
  :joined(:cell, item, others) = rest else return "]".bytes
  ", ".bytes + text_of(item) + rest_text_of(others)
}

table Example | source: Str {
  sum         | sum_source
  primes      | primes_source
  choose      | choose_source
}

const sum_source: Str = embed "../examples/sum.lazy"
const primes_source: Str = embed "../examples/primes.lazy"
const choose_source: Str = embed "../examples/choose.lazy"

// The meaning has no sharing, so it's slow on anything larger.
type Input = Int where 0 <= it <= 4

fn Example.program(self) -> Program {
  parser.parse(@source, :lazy) catch _ { panic("it parses") }
}

fn printed_value(example: Example, input: Input) -> Text {
  spec trial = Trial { function: 0, inputs: [:number(input)], fuel: 100 }
  tested claim succeeds
    and lazy_answer(example.program(), trial) is some(answer)
    and text_of(answer) == result.bytes

  eager_program = translation.translate(solver.analyze(example.program()))
  machine.returned(eager_program, [input]).value
}

test "the examples mean what the machine prints" {
  expect printed_value(:sum, 4) == "10"
  expect printed_value(:primes, 3) == "[2, 3, 5]"
  expect printed_value(:choose, 4) == "(24, 4)"
}

// The meaning allows `1 :: 2`, which the machine refuses to print.
spec fn is_printable(answer: Answer) -> Bool {
  :joined(shape, first, second) = answer else return true
  is_printable(first)
    and is_printable(second)
    and if shape is :cell { second is :constant(:empty) | :joined(:cell, _, _) }
}

spec fn is_meant(ending: Ending, meaning: Answer?) -> Bool {
  if meaning is some(answer) and is_printable(answer) {
    ending is :returned(run) and run.value.bytes == text_of(answer)
  } else {
    ending is :failed(_, _)
  }
}

data Sample { program: Program, ending: Ending }

// Without sharing, a rare program takes exponential time, so the same ones are always tried.
type Seed = Int where 0 <= it < 1_000

fn sample(seed: Seed, dialect: Dialect, has_marks: Bool) -> Sample {
  spec trial = Trial { function: 0, inputs: [:number(2)], fuel: 100 }
  tested claim succeeds
    and if result.ending is not :failed(:too_many_calls, _) {
      match dialect {
        :lazy => is_meant(result.ending, lazy_answer(result.program, trial))
        :eager => is_meant(result.ending, eager_answer(result.program, trial))
      }
    }

  program = samples.program(u64(seed), dialect, has_marks and dialect is :lazy)
  eager_program = match dialect {
    :lazy => translation.translate(Analysis.skipped(program))
    :eager => program
  }

  Sample { program, ending: eager_model.checked_ending(eager_program, 2) }
}

test "random programs mean what the machine prints, and are stuck if it fails" {
  _ = sample(each(0..1_000), each(Dialect.lazy, :eager), false)
}

test "so do random programs with marks" { _ = sample(each(0..1_000), :lazy, true) }
