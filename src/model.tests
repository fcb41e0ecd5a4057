// A plain lazy interpreter, to compare the translations with. It postpones every argument, `let`
// and part of a pair or a list, and computes each one the first time that it's used. Only what's
// marked is computed at once.
import ./samples
import ./syntax { Binder, Constant, Expr, Operator, Program, Shape }

pub const max_calls = 500

pub type NoValue = error(Text) | wrong_kind | overflow | division_by_zero | too_many_calls

pub data Outcome { value: Text, calls: Int, steps: Int, resumed: Int, returns: List<Return> }

// A call that returned, and which of its arguments had been computed by then.
pub data Return { function: Size, was_computed: List<Bool> }

type Value = constant(Constant) | joined(Shape, first: Size, second: Size)
type Thunk = postponed(Expr, scope: List<Size>) | computed(Value)

type Model {
  program: read Program,
  thunks: List<Thunk> = [],
  calls: Int = 0,
  steps: Int = 0,
  resumed: Int = 0,  // the postponed expressions that were used, and had something to compute
  returns: List<Return> = [],
}

// Runs the program's first function.
pub fn run(program: Program, input: Int) -> Outcome {
  var model = Model { program, thunks: [:computed(:constant(:number(input)))] }
  result = model.evaluate(program.functions[0].body, [0])
  value = model.show(result)
  Outcome {
    value,
    calls: model.calls,
    steps: model.steps,
    resumed: model.resumed,
    returns: model.returns,
  }
}

fn Model.evaluate(edit self, expr: Expr, scope: [Size]) -> Value {
  if is_step(expr) { @steps += 1 }
  match expr {
    :constant(constant) => :constant(constant)
    :variable(slot) => @use(scope[slot])
    :operation(operator, left, right) => {
      operands = (@evaluate(left, scope), @evaluate(right, scope))
      (:constant(:number(a)), :constant(:number(b))) = operands else fail NoValue.wrong_kind
      :constant(operate(operator, a, b))
    }
    :branch(condition, if_true, if_false) => {
      :constant(:truth(truth)) = @evaluate(condition, scope) else fail NoValue.wrong_kind
      if truth { @evaluate(if_true, scope) } else { @evaluate(if_false, scope) }
    }
    :bind(binder, value, body) => {
      thunk = @bind(binder, value, scope)
      @evaluate(body, scope + [thunk])
    }
    :join(shape, first, second) => :joined(shape, @postpone(first, scope), @postpone(second, scope))
    :split_pair(pair, _, body) => {
      :joined(:pair, first, second) = @evaluate(pair, scope) else fail NoValue.wrong_kind
      @evaluate(body, scope + [first, second])
    }
    :split_list(list, if_empty, _, if_cell) => match @evaluate(list, scope) {
      :constant(:empty) => @evaluate(if_empty, scope)
      :joined(:cell, item, rest) => @evaluate(if_cell, scope + [item, rest])
      else => fail NoValue.wrong_kind
    }
    :call(function, arguments) => @call(function, arguments, scope)
    :error(message) => fail NoValue.error(message)
    :delay(_) | :force(_) => panic("these aren't in a lazy program")
  }
}

fn Model.call(edit self, function: Size, arguments: [Expr], scope: [Size]) -> Value {
  program = @program
  var thunks = List<Size>()
  for position, parameter in program.functions[function].parameters {
    thunks.push(@bind(parameter, arguments[position], scope))
  }

  if @calls == max_calls { fail NoValue.too_many_calls }
  @calls += 1
  value = @evaluate(program.functions[function].body, thunks)
  @returns.push(Return { function, was_computed: thunks.map(at => @thunks[at] is :computed(_)) })
  value
}

fn Model.bind(edit self, binder: Binder, expr: Expr, scope: [Size]) -> Size {
  if not binder.is_marked { return @postpone(expr, scope) }
  value = @evaluate(expr, scope)
  @thunks.push(:computed(value))
  @thunks.size - 1
}

fn Model.postpone(edit self, expr: Expr, scope: [Size]) -> Size {
  @thunks.push(:postponed(expr, scope))
  @thunks.size - 1
}

fn Model.use(edit self, thunk: Size) -> Value {
  value = match copy @thunks[thunk] {
    :computed(value) => value
    :postponed(expr, scope) => {
      if expr is not :constant(_) | :variable(_) | :join(_, _, _) { @resumed += 1 }
      @evaluate(expr, scope)
    }
  }

  @thunks[thunk] = :computed(value)
  value
}

fn Model.show(edit self, value: Value) -> Text {
  match value {
    :constant(:number(number)) => "{number}"
    :constant(:truth(truth)) => if truth { "true" } else { "false" }
    :joined(:pair, first, second) => "({@show(@use(first))}, {@show(@use(second))})"
    :constant(:empty) | :joined(:cell, _, _) => {
      var items = List<Text>(), rest = value
      while rest is :joined(:cell, item, others) {
        items.push(@show(@use(item)))
        rest = @use(others)
      }

      if rest is not :constant(:empty) { fail NoValue.wrong_kind }
      "[{items.join(", ")}]"
    }
  }
}

pub fn is_step(expr: Expr) -> Bool {
  expr is :operation(_, _, _) | :branch(_, _, _) | :split_pair(_, _, _) | :split_list(_, _, _, _)
}

pub fn operate(operator: Operator, a: i128, b: i128) -> Constant {
  exact = match operator {
    :equal => return :truth(a == b)
    :unequal => return :truth(a != b)
    :less => return :truth(a < b)
    :at_most => return :truth(a <= b)
    :greater => return :truth(a > b)
    :at_least => return :truth(a >= b)
    :add => a + b
    :subtract => a - b
    :multiply => a * b
    :divide => quotient(a, b)
    :remainder => a - b * quotient(a, b)
  }

  :number(Int.of(exact) else fail NoValue.overflow)
}

fn quotient(a: i128, b: i128) -> i128 {
  if b == 0 { fail NoValue.division_by_zero }
  if a % b != 0 and (a < 0) != (b < 0) { a / b - 1 } else { a / b }
}

test "the random programs return values of every shape" {
  var outlines = Set<Text>()
  for seed in 0..2_000 {
    value = run(samples.program(u64(seed)), 3).value catch _ { continue }
    outlines.add(value.bytes.filter(byte => not byte.is_digit() and byte != '-').utf8_lossy())
  }

  // With its numbers left out, this is how a pair of numbers starts, a list of pairs, and so on.
  for start in ["(, )", "[(, )", "[[, ]", "(, [", "((, ), ", "[true"] {
    expect outlines.any(outline => outline.starts_with(start))
  }
}

test "the random programs fail in every way" {
  var reasons = List<NoValue>()
  for seed in 0..2_000 {
    _ = run(samples.program(u64(seed)), 3) catch reason { reasons.push_unique(reason) }
  }

  for reason in [
    NoValue.error("planted"),
    :wrong_kind,
    :overflow,
    :division_by_zero,
    :too_many_calls,
  ] {
    expect reasons.has(reason)
  }
}
