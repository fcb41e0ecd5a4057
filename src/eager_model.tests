// A plain interpreter for eager programs, to compare the machine and its counts with. It walks the
// tree, and has no instructions or frames. It frees nothing, but before it makes a pair, a list
// cell or a delay, it counts those that what's left to run can reach.
import ./machine { Counts, Run }
import ./model { NoValue, is_step, max_calls, operate }
import ./syntax { Constant, Expr, Program, Shape }

type Value = constant(Constant) | joined(Shape, first: Size, second: Size) | delay(Size)
type Delay = unforced(Expr, scope: List<Value>) | running | done(Value)

type Model {
  program: read Program,
  parts: List<Value> = [],
  delays: List<Delay> = [],
  calls: Size = 0,
  steps: Size = 0,
  most_unforced: Int = 0,
  held: List<Value> = [],  // by whatever is waiting for the expression that's being evaluated
  cells_kept: List<Int> = [],
}

// How a run ends.
pub type Ending = returned(Run) | failed(NoValue)

// Runs the program's first function on the machine, and expects it to end as it does here.
pub fn checked_ending(program: Program, input: Int) -> Ending {
  options = machine.Options { max_calls, collects_always: true }
  ending = Ending.returned(machine.run(program, 0, [input], options)) catch error {
    :failed(reason_in(error.message))
  }

  expect ending == (Ending.returned(run(program, input)) catch reason { :failed(reason) })
  ending
}

// Reads one of the machine's messages, which may start by naming a function.
fn reason_in(message: Str) -> NoValue {
  text = message.cut_text("`: ").1 else message
  if text.starts_with("expected ") or text.ends_with("holds another delay") { return :wrong_kind }
  match text {
    "a number doesn't fit in 64 bits" => :overflow
    "division by zero" => :division_by_zero
    else => if text == "stopped after {max_calls} calls" { :too_many_calls } else { :error(text) }
  }
}

fn run(program: Program, input: Int) -> Run {
  var model = Model { program }
  result = model.evaluate(program.functions[0].body, [:constant(:number(input))])
  value = model.show(result)
  Run { value, counts: model.counts(), cells_kept: model.cells_kept }
}

fn Model.counts(self) -> Counts {
  Counts {
    calls: @calls,
    steps: @steps,
    delays_created: @delays.size,
    delays_computed: @delays.count(delay => delay is :done(_)),
    most_unforced: @most_unforced,
  }
}

fn Model.evaluate(edit self, expr: Expr, scope: [Value]) -> Value {
  if is_step(expr) { @steps += 1 }
  match expr {
    :constant(constant) => :constant(constant)
    :variable(slot) => scope[slot]
    :operation(operator, left, right) => {
      operands = @evaluate_both(left, right, scope)
      (:constant(:number(a)), :constant(:number(b))) = operands else fail NoValue.wrong_kind
      :constant(operate(operator, a, b))
    }
    :branch(condition, if_true, if_false) => {
      later = mentioned(if_true, scope) + mentioned(if_false, scope)
      :constant(:truth(truth)) =
        @evaluate_holding(later, condition, scope) else fail NoValue.wrong_kind
      if truth { @evaluate(if_true, scope) } else { @evaluate(if_false, scope) }
    }
    :bind(_, value, body) => {
      bound = @evaluate_holding(mentioned(body, scope), value, scope)
      @evaluate(body, scope + [bound])
    }
    :join(shape, first, second) => {
      (first_part, second_part) = @evaluate_both(first, second, scope)
      @count_kept([first_part, second_part])
      @parts.extend([first_part, second_part])
      :joined(shape, @parts.size - 2, @parts.size - 1)
    }
    :split_pair(pair, _, body) => {
      :joined(:pair, first, second) =
        @evaluate_holding(mentioned(body, scope), pair, scope) else fail NoValue.wrong_kind
      @evaluate(body, scope + [@parts[first], @parts[second]])
    }
    :split_list(list, if_empty, _, if_cell) => {
      later = mentioned(if_empty, scope) + mentioned(if_cell, scope)
      match @evaluate_holding(later, list, scope) {
        :constant(:empty) => @evaluate(if_empty, scope)
        :joined(:cell, item, rest) => @evaluate(if_cell, scope + [@parts[item], @parts[rest]])
        else => fail NoValue.wrong_kind
      }
    }
    :call(function, arguments) => {
      program = @program
      var values = List<Value>()
      for at, argument in arguments {
        later = arguments[at + 1..].flat_map(other => mentioned(other, scope))
        values.push(@evaluate_holding(values + later, argument, scope))
      }

      if @calls == max_calls { fail NoValue.too_many_calls }
      @calls += 1
      @evaluate(program.functions[function].body, values)
    }
    :error(message) => fail NoValue.error(message)
    :delay(work) => {
      @count_kept(mentioned(work, scope))
      @delays.push(:unforced(work, scope))
      @most_unforced = max(@most_unforced, @delays.count(delay => delay is :unforced(_, _)))
      :delay(@delays.size - 1)
    }
    :force(inner) => @force(@evaluate(inner, scope))
  }
}

fn Model.evaluate_both(edit self, first: Expr, second: Expr, scope: [Value]) -> (Value, Value) {
  value = @evaluate_holding(mentioned(second, scope), first, scope)
  (value, @evaluate_holding([value], second, scope))
}

fn Model.evaluate_holding(edit self, values: [Value], expr: Expr, scope: [Value]) -> Value {
  @held.extend(values)
  value = @evaluate(expr, scope)
  @held.truncate(@held.size - values.size)
  value
}

// The values of the variables in this scope that the expression mentions, in any of its arms.
fn mentioned(expr: Expr, scope: [Value]) -> List<Value> {
  var values = List<Value>()
  if expr is :variable(slot) and slot < scope.size { values.push(scope[slot]) }
  expr.each_child((child, _) => values.append(mentioned(child, scope)))
  values
}

// Counts the cells that are reached from what's held, or from what a new cell is about to hold.
fn Model.count_kept(edit self, contents: [Value]) {
  var pending = @held + contents, cells = Set<Value>()
  while pending.pop() is some(value) {
    if value is :constant(_) or not cells.add(value) { continue }
    if value is :joined(_, first, second) { pending.extend([@parts[first], @parts[second]]) }
    if value is :delay(index) {
      match @delays[index] {
        :unforced(work, scope) => pending.append(mentioned(work, scope))
        :running => {}
        :done(computed) => pending.push(computed)
      }
    }
  }

  @cells_kept.push(cells.size)
}

fn Model.force(edit self, value: Value) -> Value {
  :delay(index) = value else return value
  computed = match replace(edit @delays[index], :running) {
    :unforced(work, scope) => @evaluate_holding([value], work, scope)
    :done(computed) => computed
    :running => panic("a delay can't refer to itself")
  }

  @delays[index] = :done(computed)
  computed
}

fn Model.show(edit self, value: Value) -> Text {
  var rest = @force(value)
  match rest {
    :constant(:number(number)) => "{number}"
    :constant(:truth(truth)) => if truth { "true" } else { "false" }
    :joined(:pair, first, second) => "({@show_before(first, second)}, {@show(@parts[second])})"
    :delay(_) => fail NoValue.wrong_kind
    :constant(:empty) | :joined(:cell, _, _) => {
      var items = List<Text>()
      while rest is :joined(:cell, item, others) {
        items.push(@show_before(item, others))
        rest = @force(@parts[others])
      }

      if rest is not :constant(:empty) { fail NoValue.wrong_kind }
      "[{items.join(", ")}]"
    }
  }
}

// Shows one part of a pair or a list cell, while the other waits to be shown.
fn Model.show_before(edit self, part: Size, other: Size) -> Text {
  @held.push(@parts[other])
  text = @show(@parts[part])
  _ = @held.pop()
  text
}
