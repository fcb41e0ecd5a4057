// Why a program with marks that returns a value returns the same one without them. The two are run
// side by side, and each value of one is the other's with the marks erased from what it postpones.
part of meaning

pub proof fn marks_change_no_value(program: Program, trial: Trial) {
  claim if lazy_answer(program, trial) is some(answer) {
    lazy_answer(erased_program(program), trial) == answer
  }

  if lazy_answer(program, trial) is not none {
    Trial { function, inputs, fuel } = trial
    body = program.functions[function].body
    scope = inputs.map(input => Closure { expr: :constant(input), scope: [] })
    prove erased_scope(scope) == scope
    erasing_keeps_value(program, body, scope, fuel)
    erasing_keeps_parts(program, lazy(program, body, scope, fuel), fuel, fuel)
  }
}

spec fn erased_program(program: Program) -> Program {
  Program {
    functions: program.functions.map(function => Function {
      name: function.name,
      parameters: function.parameters.map(parameter => Binder { name: parameter.name }),
      body: erased(function.body),
    }),
  }
}

spec fn erased(expr: Expr) -> Expr {
  match expr {
    :constant(_) | :variable(_) | :error(_) | :delay(_) | :force(_) => expr
    :operation(operator, a, b) => :operation(operator, erased(a), erased(b))
    :branch(a, b, c) => :branch(erased(a), erased(b), erased(c))
    :bind(binder, a, b) => :bind(Binder { name: binder.name }, erased(a), erased(b))
    :join(shape, a, b) => :join(shape, erased(a), erased(b))
    :split_pair(a, names, b) => :split_pair(erased(a), names, erased(b))
    :split_list(a, b, names, c) => :split_list(erased(a), erased(b), names, erased(c))
    :call(function, arguments) => :call(function, arguments.map(argument => erased(argument)))
  }
}

spec fn erased_closure(closure: Closure) -> Closure {
  Closure { expr: erased(closure.expr), scope: closure.scope.map(inner => erased_closure(inner)) }
}

spec fn erased_scope(scope: [Closure]) -> [Closure] {
  scope.map(closure => erased_closure(closure))
}

spec fn erased_value(value: Lazy) -> Lazy {
  :joined(shape, first, second) = value else return value
  :joined(shape, erased_closure(first), erased_closure(second))
}

proof fn erasing_keeps_postponed(expr: Expr, scope: [Closure]) {
  claim postponed(erased(expr), erased_scope(scope)) == erased_closure(postponed(expr, scope))
}

proof fn erasing_keeps_value(program: Program, expr: Expr, scope: [Closure], fuel: Int) {
  decreases (max(fuel, 0), size_of(expr))
  claim if lazy(program, expr, scope, fuel) is not :stuck {
    lazy(erased_program(program), erased(expr), erased_scope(scope), fuel)
      == erased_value(lazy(program, expr, scope, fuel))
  }

  match expr {
    :constant(_) | :join(_, _, _) | :error(_) | :delay(_) | :force(_) => {}
    :variable(slot) => if fuel > 0 and slot < scope.size {
      erasing_keeps_value(program, scope[slot].expr, scope[slot].scope, fuel - 1)
    }
    :operation(_, left, right) => {
      erasing_keeps_value(program, left, scope, fuel)
      erasing_keeps_value(program, right, scope, fuel)
    }
    :branch(condition, if_true, if_false) => {
      erasing_keeps_value(program, condition, scope, fuel)
      erasing_keeps_value(program, if_true, scope, fuel)
      erasing_keeps_value(program, if_false, scope, fuel)
    }
    :bind(_, value, body) => {
      inner = scope + [postponed(value, scope)]
      prove erased_scope(inner) == erased_scope(scope) + [erased_closure(postponed(value, scope))]
      erasing_keeps_value(program, body, inner, fuel)
    }
    :split_pair(whole, _, body) | :split_list(whole, _, _, body) => {
      erasing_keeps_value(program, whole, scope, fuel)
      if expr is :split_list(_, if_empty, _, _) {
        erasing_keeps_value(program, if_empty, scope, fuel)
      }

      if lazy(program, whole, scope, fuel) is :joined(_, first, second) {
        inner = scope + [first, second]
        prove erased_scope(inner)
          == erased_scope(scope) + [erased_closure(first), erased_closure(second)]
        erasing_keeps_value(program, body, inner, fuel)
      }
    }
    :call(id, arguments) => if fuel > 0 and can_call(program, id, arguments.size) {
      closures = all_postponed(arguments, scope)
      prove every at in 0..arguments.size {
        postponed(erased(arguments[at]), erased_scope(scope)) == erased_closure(closures[at])
      } by {
        erasing_keeps_postponed(arguments[at], scope)
      }

      prove all_postponed(arguments.map(argument => erased(argument)), erased_scope(scope))
        == erased_scope(closures)
      erasing_keeps_value(program, program.functions[id].body, closures, fuel - 1)
    }
  }
}

proof fn erasing_keeps_parts(program: Program, value: Lazy, fuel: Int, depth: Int) {
  decreases max(depth, 0)
  claim if lazy_in_full(program, value, fuel, depth) is some(answer) {
    lazy_in_full(erased_program(program), erased_value(value), fuel, depth) == answer
  }

  if depth > 0 and value is :joined(_, first, second) {
    erasing_keeps_value(program, first.expr, first.scope, fuel)
    erasing_keeps_value(program, second.expr, second.scope, fuel)
    erasing_keeps_parts(program, resumed(program, first, fuel), fuel, depth - 1)
    erasing_keeps_parts(program, resumed(program, second, fuel), fuel, depth - 1)
  }
}
