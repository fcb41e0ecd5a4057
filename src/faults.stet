// The ways that a run can fail, and the words for each.
import ./arithmetic
import ./heap { Value }
import ./printer
import ./syntax { Operator }

pub type Fault =
  | error(message: Text)  // The program called `error`.
  | arithmetic(arithmetic.Problem)
  | mismatch(Expected, found: Value)
  | too_many_calls(limit: Int)
  | delay_in_delay

pub type Expected = number(Operator) | truth | pair | list | rest_of_list

pub fn Fault.message(self) -> Text {
  match self {
    :error(message) => message
    :arithmetic(problem) => problem.message
    :mismatch(expected, found) =>
      "expected {expected.description()}, but found {description(found)}"
    :too_many_calls(limit) => "stopped after {limit.with_noun("call", "calls")}"
    :delay_in_delay => "a delay in the result holds another delay"
  }
}

pub fn Fault.message_in(self, function_name: Str) -> Text { "in `{function_name}`: {@message()}" }

fn Expected.description(self) -> Text {
  match self {
    :number(operator) => "a number for `{operator.symbol}`"
    :truth => "true or false"
    :pair => "a pair"
    :list => "a list"
    :rest_of_list => "a list after `::` in the result"
  }
}

fn description(value: Value) -> Text {
  match value {
    :constant(constant) => printer.constant_text(constant)
    :joined(:pair, _) => "a pair"
    :joined(:cell, _) => "a list"
    :delay(_) => "a delay that wasn't forced"
    :forgotten => panic("a forgotten variable is never loaded")
  }
}
