// What programs mean, for the claims about the analysis and the translation. None of this is built.
//
// Evaluation is given fuel, which limits how deeply calls and postponed work may nest. A program
// that fails is stuck, and so is one that never ends, however much fuel it has. Sharing can't
// change a value, so it's left out here: that's the heap's job.
import ./arithmetic
import ./syntax { Binder, Constant, Expr, Function, FunctionId, Operator, Program, Shape }

part proofs/marks

// An expression that a lazy program has postponed, with its variables.
pub spec data Closure { expr: Expr, scope: List<Closure> }

pub spec type Lazy = stuck | constant(Constant) | joined(Shape, Closure, Closure)

pub spec fn lazy(program: Program, expr: Expr, scope: [Closure], fuel: Int) -> Lazy {
  decreases (max(fuel, 0), size_of(expr))

  match expr {
    :constant(constant) => :constant(constant)
    :variable(slot) => {
      if fuel <= 0 or slot >= scope.size { return :stuck }
      lazy(program, scope[slot].expr, scope[slot].scope, fuel - 1)
    }
    :operation(operator, left, right) => {
      :constant(a) = lazy(program, left, scope, fuel) else return :stuck
      :constant(b) = lazy(program, right, scope, fuel) else return :stuck
      if applied(operator, a, b) is some(answer) { :constant(answer) } else { :stuck }
    }
    :branch(condition, if_true, if_false) => {
      :constant(:truth(truth)) = lazy(program, condition, scope, fuel) else return :stuck
      if truth { lazy(program, if_true, scope, fuel) } else { lazy(program, if_false, scope, fuel) }
    }
    :bind(binder, value, body) => {
      if binder.is_marked and lazy(program, value, scope, fuel) is :stuck { return :stuck }
      lazy(program, body, scope + [postponed(value, scope)], fuel)
    }
    :join(shape, first, second) => :joined(shape, postponed(first, scope), postponed(second, scope))
    :split_pair(pair, _, body) => {
      :joined(:pair, first, second) = lazy(program, pair, scope, fuel) else return :stuck
      lazy(program, body, scope + [first, second], fuel)
    }
    :split_list(list, if_empty, _, if_cell) => match lazy(program, list, scope, fuel) {
      :constant(:empty) => lazy(program, if_empty, scope, fuel)
      :joined(:cell, item, rest) => lazy(program, if_cell, scope + [item, rest], fuel)
      else => :stuck
    }
    :call(function, arguments) => {
      if fuel <= 0 or not can_call(program, function, arguments.size) { return :stuck }
      if any at in 0..arguments.size {
        is_marked(program, function, at) and lazy(program, arguments[at], scope, fuel) is :stuck
      } {
        return :stuck
      }

      lazy(program, program.functions[function].body, all_postponed(arguments, scope), fuel - 1)
    }
    :error(_) | :delay(_) | :force(_) => :stuck
  }
}

pub spec fn postponed(expr: Expr, scope: [Closure]) -> Closure {
  if expr is :variable(slot) and slot < scope.size { scope[slot] } else { Closure { expr, scope } }
}

pub spec fn all_postponed(arguments: [Expr], scope: [Closure]) -> [Closure] {
  arguments.map(argument => postponed(argument, scope))
}

pub spec fn resumed(program: Program, closure: Closure, fuel: Int) -> Lazy {
  lazy(program, closure.expr, closure.scope, fuel)
}

// Says that using a variable that holds this closure gives no value.
pub spec fn is_stuck_in_use(program: Program, closure: Closure, fuel: Int) -> Bool {
  fuel <= 0 or resumed(program, closure, fuel - 1) is :stuck
}

pub spec fn can_call(program: Program, function: FunctionId, argument_count: Int) -> Bool {
  function < program.functions.size
    and program.functions[function].parameters.size == argument_count
}

pub spec fn is_marked(program: Program, function: FunctionId, position: Int) -> Bool {
  function < program.functions.size
    and 0 <= position < program.functions[function].parameters.size
    and program.functions[function].parameters[position].is_marked
}

pub spec fn applied(operator: Operator, left: Constant, right: Constant) -> Constant? {
  opaque

  if left is :number(a)
      and right is :number(b)
      and arithmetic.apply(operator, a, b) returns answer {
    answer
  } else {
    none
  }
}

pub spec fn size_of(expr: Expr) -> Int {
  claim result > 0
  claim if expr is :call(_, arguments) {
    every argument in arguments { size_of(argument) < result }
  }

  1 + match expr {
    :constant(_) | :variable(_) | :error(_) => 0
    :operation(_, a, b) | :bind(_, a, b) | :join(_, a, b) | :split_pair(a, _, b) =>
      size_of(a) + size_of(b)
    :branch(a, b, c) | :split_list(a, b, _, c) => size_of(a) + size_of(b) + size_of(c)
    :call(_, arguments) => arguments.sum(argument => size_of(argument))
    :delay(inner) | :force(inner) => size_of(inner)
  }
}

// Once an expression has a value, more fuel gives the same one.
pub proof fn more_fuel(program: Program, expr: Expr, scope: [Closure], fuel: Int, more: Int) {
  require fuel <= more
  claim lazy(program, expr, scope, fuel) is :stuck
    or lazy(program, expr, scope, more) == lazy(program, expr, scope, fuel)
}

// What's stuck is still stuck when it's postponed, both in a `let` and inside a call.
pub proof fn stays_stuck(program: Program, expr: Expr, scope: [Closure], fuel: Int) {
  claim if lazy(program, expr, scope, fuel) is :stuck {
    is_stuck_in_use(program, postponed(expr, scope), fuel)
      and is_stuck_in_use(program, postponed(expr, scope), fuel - 1)
  }

  closure = postponed(expr, scope)
  more_fuel(program, closure.expr, closure.scope, fuel - 1, fuel)
  more_fuel(program, closure.expr, closure.scope, fuel - 2, fuel - 1)
}

pub spec type Eager =
  | stuck
  | constant(Constant)
  | joined(Shape, Eager, Eager)
  | delay(Expr, scope: List<Eager>)

// Everything but the inside of a `delay` is evaluated at once, and only `force` looks into one.
pub spec fn eager(program: Program, expr: Expr, scope: [Eager], fuel: Int) -> Eager {
  decreases (max(fuel, 0), size_of(expr), 0)

  match expr {
    :constant(constant) => :constant(constant)
    :variable(slot) => if slot < scope.size { scope[slot] } else { :stuck }
    :operation(operator, left, right) => {
      :constant(a) = eager(program, left, scope, fuel) else return :stuck
      :constant(b) = eager(program, right, scope, fuel) else return :stuck
      if applied(operator, a, b) is some(answer) { :constant(answer) } else { :stuck }
    }
    :branch(condition, if_true, if_false) => {
      :constant(:truth(truth)) = eager(program, condition, scope, fuel) else return :stuck
      if truth {
        eager(program, if_true, scope, fuel)
      } else {
        eager(program, if_false, scope, fuel)
      }
    }
    :bind(_, value, body) => {
      bound = eager(program, value, scope, fuel)
      if bound is :stuck { :stuck } else { eager(program, body, scope + [bound], fuel) }
    }
    :join(shape, first, second) => {
      a = eager(program, first, scope, fuel)
      b = eager(program, second, scope, fuel)
      if a is :stuck or b is :stuck { :stuck } else { :joined(shape, a, b) }
    }
    :split_pair(pair, _, body) => {
      :joined(:pair, first, second) = eager(program, pair, scope, fuel) else return :stuck
      eager(program, body, scope + [first, second], fuel)
    }
    :split_list(list, if_empty, _, if_cell) => match eager(program, list, scope, fuel) {
      :constant(:empty) => eager(program, if_empty, scope, fuel)
      :joined(:cell, item, rest) => eager(program, if_cell, scope + [item, rest], fuel)
      else => :stuck
    }
    :call(function, arguments) => {
      if fuel <= 0 or not can_call(program, function, arguments.size) { return :stuck }
      values = all_eager(program, arguments, scope, fuel)
      if any value in values { value is :stuck } { return :stuck }
      eager(program, program.functions[function].body, values, fuel - 1)
    }
    :error(_) => :stuck
    :delay(inner) => :delay(inner, scope)
    :force(inner) => match eager(program, inner, scope, fuel) {
      :delay(work, captured) => if fuel <= 0 {
        :stuck
      } else {
        eager(program, work, captured, fuel - 1)
      }
      other => other
    }
  }
}

pub spec fn all_eager(program: Program, arguments: [Expr], scope: [Eager], fuel: Int) -> [Eager] {
  decreases (max(fuel, 0), arguments.sum(argument => size_of(argument)), 1)

  last = arguments.last() else return []
  all_eager(program, arguments[..arguments.size - 1], scope, fuel)
    + [eager(program, last, scope, fuel)]
}

pub proof fn each_is_evaluated(program: Program, arguments: [Expr], scope: [Eager], fuel: Int) {
  claim all_eager(program, arguments, scope, fuel)
    == arguments.map(argument => eager(program, argument, scope, fuel))

  if not arguments.is_empty() {
    each_is_evaluated(program, arguments[..arguments.size - 1], scope, fuel)
  }
}

// A value with all of its parts computed, as it's printed.
pub spec type Answer = constant(Constant) | joined(Shape, Answer, Answer)

// A call from outside the program. Its fuel may be any number, however large.
pub spec data Trial { function: FunctionId, inputs: List<Constant>, fuel: Int }

// What a lazy program returns, if it does so within the fuel.
pub spec fn lazy_answer(program: Program, trial: Trial) -> Answer? {
  Trial { function, inputs, fuel } = trial
  if not can_call(program, function, inputs.size) { return none }
  arguments = inputs.map(input => Closure { expr: :constant(input), scope: [] })
  lazy_in_full(
    program,
    lazy(program, program.functions[function].body, arguments, fuel),
    fuel,
    fuel,
  )
}

// Says that the call returns this answer, given enough fuel.
pub spec fn returns_lazily(
  program: Program,
  function: FunctionId,
  inputs: [Constant],
  answer: Answer,
) -> Bool {
  any trial: Trial {
    trial.function == function and trial.inputs == inputs and lazy_answer(program, trial) == answer
  }
}

pub spec fn lazy_in_full(program: Program, value: Lazy, fuel: Int, depth: Int) -> Answer? {
  if depth <= 0 { return none }
  match value {
    :stuck => none
    :constant(constant) => :constant(constant)
    :joined(shape, first, second) => :joined(
      shape,
      try lazy_in_full(program, resumed(program, first, fuel), fuel, depth - 1),
      try lazy_in_full(program, resumed(program, second, fuel), fuel, depth - 1),
    )
  }
}

pub spec fn eager_answer(program: Program, trial: Trial) -> Answer? {
  Trial { function, inputs, fuel } = trial
  if not can_call(program, function, inputs.size) { return none }
  arguments = inputs.map(input => Eager.constant(input))
  value = eager(program, program.functions[function].body, arguments, fuel)
  eager_in_full(program, forced(program, value, fuel), fuel, fuel)
}

pub spec fn eager_in_full(program: Program, value: Eager, fuel: Int, depth: Int) -> Answer? {
  if depth <= 0 { return none }
  match value {
    :stuck | :delay(_, _) => none
    :constant(constant) => :constant(constant)
    :joined(shape, first, second) => :joined(
      shape,
      try eager_in_full(program, forced(program, first, fuel), fuel, depth - 1),
      try eager_in_full(program, forced(program, second, fuel), fuel, depth - 1),
    )
  }
}

pub spec fn forced(program: Program, value: Eager, fuel: Int) -> Eager {
  if value is :delay(work, captured) { eager(program, work, captured, fuel) } else { value }
}
