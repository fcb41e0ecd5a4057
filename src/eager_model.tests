// A plain interpreter for eager programs, to compare the machine and its counts with. It walks the
// tree, and has no instructions, frames or garbage collector.
import ./machine { Counts, Run }
import ./model { NoValue, is_step, max_calls, operate }
import ./syntax { Constant, Expr, Program, Shape }

type Value = constant(Constant) | joined(Shape, first: Size, second: Size) | delay(Size)
type Delay = unforced(Expr, scope: List<Value>) | running | done(Value)

type Model {
  program: read Program,
  parts: List<Value> = [],
  delays: List<Delay> = [],
  calls: Size = 0,
  steps: Size = 0,
  most_unforced: Int = 0,
}

// How a run ends.
pub type Ending = returned(Run) | failed(NoValue)

// Runs the program's first function on the machine, and expects it to end as it does here.
pub fn checked_ending(program: Program, input: Int) -> Ending {
  options = machine.Options { max_calls, collects_always: true }
  ending = Ending.returned(machine.run(program, 0, [input], options)) catch error {
    :failed(reason_in(error.message))
  }

  expected = Ending.returned(run(program, input)) catch reason { :failed(reason) }
  expect (if ending is :returned(ran) { :returned(Run { ..ran, cells_kept: [] }) } else { ending })
    == expected
  ending
}

// Reads one of the machine's messages, which may start by naming a function.
fn reason_in(message: Str) -> NoValue {
  text = message.cut_text("`: ").1 else message
  if text.starts_with("expected ") or text.ends_with("holds another delay") { return :wrong_kind }
  match text {
    "a number doesn't fit in 64 bits" => :overflow
    "division by zero" => :division_by_zero
    else => if text == "stopped after {max_calls} calls" { :too_many_calls } else { :error(text) }
  }
}

fn run(program: Program, input: Int) -> Run {
  var model = Model { program }
  result = model.evaluate(program.functions[0].body, [:constant(:number(input))])
  value = model.show(result)
  Run { value, counts: model.counts(), cells_kept: [] }
}

fn Model.counts(self) -> Counts {
  Counts {
    calls: @calls,
    steps: @steps,
    delays_created: @delays.size,
    delays_computed: @delays.count(delay => delay is :done(_)),
    most_unforced: @most_unforced,
  }
}

fn Model.evaluate(edit self, expr: Expr, scope: [Value]) -> Value {
  if is_step(expr) { @steps += 1 }
  match expr {
    :constant(constant) => :constant(constant)
    :variable(slot) => scope[slot]
    :operation(operator, left, right) => {
      operands = (@evaluate(left, scope), @evaluate(right, scope))
      (:constant(:number(a)), :constant(:number(b))) = operands else fail NoValue.wrong_kind
      :constant(operate(operator, a, b))
    }
    :branch(condition, if_true, if_false) => {
      :constant(:truth(truth)) = @evaluate(condition, scope) else fail NoValue.wrong_kind
      if truth { @evaluate(if_true, scope) } else { @evaluate(if_false, scope) }
    }
    :bind(_, value, body) => {
      bound = @evaluate(value, scope)
      @evaluate(body, scope + [bound])
    }
    :join(shape, first, second) => :joined(shape, @part(first, scope), @part(second, scope))
    :split_pair(pair, _, body) => {
      :joined(:pair, first, second) = @evaluate(pair, scope) else fail NoValue.wrong_kind
      @evaluate(body, scope + [@parts[first], @parts[second]])
    }
    :split_list(list, if_empty, _, if_cell) => match @evaluate(list, scope) {
      :constant(:empty) => @evaluate(if_empty, scope)
      :joined(:cell, item, rest) => @evaluate(if_cell, scope + [@parts[item], @parts[rest]])
      else => fail NoValue.wrong_kind
    }
    :call(function, arguments) => {
      program = @program
      values = arguments.map(argument => @evaluate(argument, scope))
      if @calls == max_calls { fail NoValue.too_many_calls }
      @calls += 1
      @evaluate(program.functions[function].body, values)
    }
    :error(message) => fail NoValue.error(message)
    :delay(work) => {
      @delays.push(:unforced(work, scope))
      @most_unforced = max(@most_unforced, @delays.count(delay => delay is :unforced(_, _)))
      :delay(@delays.size - 1)
    }
    :force(inner) => @force(@evaluate(inner, scope))
  }
}

fn Model.part(edit self, expr: Expr, scope: [Value]) -> Size {
  value = @evaluate(expr, scope)
  @parts.push(value)
  @parts.size - 1
}

fn Model.force(edit self, value: Value) -> Value {
  :delay(index) = value else return value
  computed = match replace(edit @delays[index], :running) {
    :unforced(work, scope) => @evaluate(work, scope)
    :done(computed) => computed
    :running => panic("a delay can't refer to itself")
  }

  @delays[index] = :done(computed)
  computed
}

fn Model.show(edit self, value: Value) -> Text {
  var rest = @force(value)
  match rest {
    :constant(:number(number)) => "{number}"
    :constant(:truth(truth)) => if truth { "true" } else { "false" }
    :joined(:pair, first, second) => "({@show(@parts[first])}, {@show(@parts[second])})"
    :delay(_) => fail NoValue.wrong_kind
    :constant(:empty) | :joined(:cell, _, _) => {
      var items = List<Text>()
      while rest is :joined(:cell, item, others) {
        items.push(@show(@parts[item]))
        rest = @force(@parts[others])
      }

      if rest is not :constant(:empty) { fail NoValue.wrong_kind }
      "[{items.join(", ")}]"
    }
  }
}
