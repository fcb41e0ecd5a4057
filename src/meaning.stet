// What programs mean, for the claims about the analysis and the translation. None of this is built.
//
// Evaluation is given fuel, which limits how deeply calls and postponed work may nest. A program
// that fails is stuck, and so is one that never ends, however much fuel it has. Sharing can't
// change a value, so it's left out here: that's the heap's job.
import ./arithmetic
import ./syntax { Constant, Expr, FunctionId, Operator, Program, Shape }

// An expression that a lazy program has postponed, with its variables.
pub spec data Closure { expr: Expr, scope: List<Closure> }

pub spec type Lazy = stuck | constant(Constant) | joined(Shape, Closure, Closure)

pub spec fn lazy(program: Program, expr: Expr, scope: [Closure], fuel: Int) -> Lazy {
  decreases (max(fuel, 0), size_of(expr))

  match expr {
    :constant(constant) => :constant(constant)
    :variable(slot) => {
      if fuel <= 0 or slot >= scope.size { return :stuck }
      lazy(program, scope[slot].expr, scope[slot].scope, fuel - 1)
    }
    :operation(operator, left, right) => {
      :constant(a) = lazy(program, left, scope, fuel) else return :stuck
      :constant(b) = lazy(program, right, scope, fuel) else return :stuck
      if applied(operator, a, b) is some(answer) { :constant(answer) } else { :stuck }
    }
    :branch(condition, if_true, if_false) => {
      :constant(:truth(truth)) = lazy(program, condition, scope, fuel) else return :stuck
      if truth { lazy(program, if_true, scope, fuel) } else { lazy(program, if_false, scope, fuel) }
    }
    :bind(_, value, body) => lazy(program, body, scope + [postponed(value, scope)], fuel)
    :join(shape, first, second) => :joined(shape, postponed(first, scope), postponed(second, scope))
    :split_pair(pair, _, body) => {
      :joined(:pair, first, second) = lazy(program, pair, scope, fuel) else return :stuck
      lazy(program, body, scope + [first, second], fuel)
    }
    :split_list(list, if_empty, _, if_cell) => match lazy(program, list, scope, fuel) {
      :constant(:empty) => lazy(program, if_empty, scope, fuel)
      :joined(:cell, item, rest) => lazy(program, if_cell, scope + [item, rest], fuel)
      else => :stuck
    }
    :call(function, arguments) => {
      if fuel <= 0 or not can_call(program, function, arguments.size) { return :stuck }
      lazy(program, program.functions[function].body, all_postponed(arguments, scope), fuel - 1)
    }
    :error(_) | :delay(_) | :force(_) => :stuck
  }
}

pub spec fn postponed(expr: Expr, scope: [Closure]) -> Closure {
  if expr is :variable(slot) and slot < scope.size { scope[slot] } else { Closure { expr, scope } }
}

pub spec fn all_postponed(arguments: [Expr], scope: [Closure]) -> [Closure] {
  arguments.map(argument => postponed(argument, scope))
}

pub spec fn resumed(program: Program, closure: Closure, fuel: Int) -> Lazy {
  lazy(program, closure.expr, closure.scope, fuel)
}

pub spec fn can_call(program: Program, function: FunctionId, argument_count: Int) -> Bool {
  function < program.functions.size
    and program.functions[function].parameters.size == argument_count
}

pub spec fn applied(operator: Operator, left: Constant, right: Constant) -> Constant? {
  opaque

  if left is :number(a)
      and right is :number(b)
      and arithmetic.apply(operator, a, b) returns answer {
    answer
  } else {
    none
  }
}

pub spec fn size_of(expr: Expr) -> Int {
  claim result > 0
  claim if expr is :call(_, arguments) {
    every argument in arguments { size_of(argument) < result }
  }

  1 + match expr {
    :constant(_) | :variable(_) | :error(_) => 0
    :operation(_, a, b) | :bind(_, a, b) | :join(_, a, b) | :split_pair(a, _, b) =>
      size_of(a) + size_of(b)
    :branch(a, b, c) | :split_list(a, b, _, c) => size_of(a) + size_of(b) + size_of(c)
    :call(_, arguments) => arguments.sum(argument => size_of(argument))
    :delay(inner) | :force(inner) => size_of(inner)
  }
}

// Once an expression has a value, more fuel gives the same one.
pub proof fn more_fuel(program: Program, expr: Expr, scope: [Closure], fuel: Int, more: Int) {
  require fuel <= more
  claim lazy(program, expr, scope, fuel) is :stuck
    or lazy(program, expr, scope, more) == lazy(program, expr, scope, fuel)
}
