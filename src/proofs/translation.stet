// Why a translation returns the value that the lazy program does. The two are run side by side, and
// each variable of the eager one stands for the lazy one's: it's either its value or a delay of it.
part of translation

spec fn is_translation(analysis: Analysis, output: Program) -> Bool {
  output.functions.size == analysis.program.functions.size
    and every id in 0..output.functions.size {
      is_function_translation(analysis, id, output.functions[id])
    }
}

spec fn is_function_translation(analysis: Analysis, id: Int, output: Function) -> Bool {
  if not 0 <= id < analysis.program.functions.size { return false }
  source = analysis.program.functions[id]
  output.name == source.name
    and output.parameters == source.parameters.map(parameter => Binder { name: parameter.name })
    and is_now(
      analysis,
      output.body,
      source.body,
      needed_flags(analysis, id, source.parameters.size),
    )
}

spec fn needed_flags(analysis: Analysis, id: FunctionId, count: Int) -> [Bool] {
  range_list(0, count).map(slot => analysis.finds_argument_needed(id, slot))
}

// Says that `code` evaluates `expr`, and evaluates early just what's marked or found to be needed.
spec fn is_now(analysis: Analysis, code: Expr, expr: Expr, ready: [Bool]) -> Bool {
  decreases (size_of(code), 0)

  match expr {
    :constant(_) | :error(_) => code == expr
    :variable(slot) =>
      slot < ready.size and (code == :force(expr) or (code == expr and ready[slot]))
    :operation(operator, left, right) => code is :operation(same, a, b)
      and same == operator
      and is_now(analysis, a, left, ready)
      and is_now(analysis, b, right, ready)
    :branch(condition, if_true, if_false) => code is :branch(a, b, c)
      and is_now(analysis, a, condition, ready)
      and is_now(analysis, b, if_true, ready)
      and is_now(analysis, c, if_false, ready)
    :bind(binder, value, body) => {
      is_needed = binder.is_marked or analysis.finds_variable_needed(body, ready.size)
      code is :bind(_, a, b)
        and is_passed(analysis, a, value, is_needed, ready)
        and is_now(analysis, b, body, ready + [is_needed or is_known_value(value, ready)])
    }
    :join(shape, first, second) => code is :join(same, a, b)
      and same == shape
      and is_passed(analysis, a, first, false, ready)
      and is_passed(analysis, b, second, false, ready)
    :split_pair(pair, _, body) => code is :split_pair(a, _, b)
      and is_now(analysis, a, pair, ready)
      and is_now(analysis, b, body, ready + [false, false])
    :split_list(list, if_empty, _, if_cell) => code is :split_list(a, b, _, c)
      and is_now(analysis, a, list, ready)
      and is_now(analysis, b, if_empty, ready)
      and is_now(analysis, c, if_cell, ready + [false, false])
    :call(id, arguments) => code is :call(same, codes)
      and same == id
      and codes.size == arguments.size
      and every at in 0..codes.size {
        is_passed(analysis, codes[at], arguments[at], analysis.finds_argument_needed(id, at), ready)
      }
    :delay(_) | :force(_) => false
  }
}

// Says that `code` evaluates `expr` if it's needed, and otherwise computes nothing.
spec fn is_passed(
  analysis: Analysis,
  code: Expr,
  expr: Expr,
  is_needed: Bool,
  ready: [Bool],
) -> Bool {
  decreases (size_of(code), 1)

  if is_needed or expr is :constant(_) | :join(_, _, _) {
    return is_now(analysis, code, expr, ready)
  }

  if expr is :variable(slot) { return code == expr and slot < ready.size }
  code is :delay(work) and is_now(analysis, work, expr, ready)
}

spec fn is_known_value(expr: Expr, ready: [Bool]) -> Bool {
  if expr is :variable(slot) {
    slot < ready.size and ready[slot]
  } else {
    expr is :constant(_) | :join(_, _, _)
  }
}

// The two programs, and the fuel that the whole lazy run has.
spec data Runs { analysis: Analysis, output: Program, limit: Int }

spec fn stands_for(runs: Runs, value: Eager, closure: Closure) -> Bool {
  match value {
    :stuck => false
    :constant(constant) =>
      resumed(runs.analysis.program, closure, runs.limit) == :constant(constant)
    :joined(shape, first, second) => resumed(runs.analysis.program, closure, runs.limit)
        is :joined(same, a, b)
      and same == shape
      and stands_for(runs, first, a)
      and stands_for(runs, second, b)
    :delay(work, captured) => captured.size == closure.scope.size
      and is_now(runs.analysis, work, closure.expr, readiness(captured))
      and every slot in 0..captured.size { stands_for(runs, captured[slot], closure.scope[slot]) }
  }
}

spec fn readiness(values: [Eager]) -> [Bool] { values.map(value => value is not :delay(_, _)) }

// Both have been evaluated, to the same constant or to parts that stand for each other.
spec fn agrees(runs: Runs, value: Eager, lazy_value: Lazy) -> Bool {
  match value {
    :stuck | :delay(_, _) => false
    :constant(constant) => lazy_value == :constant(constant)
    :joined(shape, first, second) => lazy_value is :joined(same, a, b)
      and same == shape
      and stands_for(runs, first, a)
      and stands_for(runs, second, b)
  }
}

spec fn scopes_match(runs: Runs, values: [Eager], scope: [Closure], ready: [Bool]) -> Bool {
  values.size == scope.size and ready.size == scope.size and every slot in 0..scope.size {
    stands_for(runs, values[slot], scope[slot])
      and if ready[slot] { values[slot] is not :delay(_, _) }
  }
}

// Code stays right if more of its variables are ready than it counts on.
proof fn more_ready(analysis: Analysis, code: Expr, expr: Expr, ready: [Bool], more: [Bool]) {
  require more.size == ready.size,
    every slot in 0..ready.size {
      if ready[slot] { more[slot] }
    }

  decreases size_of(code)
  claim if is_now(analysis, code, expr, ready) { is_now(analysis, code, expr, more) }
  claim if is_passed(analysis, code, expr, false, ready) {
    is_passed(analysis, code, expr, false, more)
  }

  if code is :delay(work) { more_ready(analysis, work, expr, ready, more) }
  match (code, expr) {
    (:operation(_, a, b), :operation(_, first, second))
        | (:join(_, a, b), :join(_, first, second)) => {
      more_ready(analysis, a, first, ready, more)
      more_ready(analysis, b, second, ready, more)
    }
    (:branch(a, b, c), :branch(condition, if_true, if_false)) => {
      more_ready(analysis, a, condition, ready, more)
      more_ready(analysis, b, if_true, ready, more)
      more_ready(analysis, c, if_false, ready, more)
    }
    (:bind(_, a, b), :bind(binder, value, body)) => {
      is_needed = binder.is_marked or analysis.finds_variable_needed(body, ready.size)
      more_ready(analysis, a, value, ready, more)
      more_ready(
        analysis,
        b,
        body,
        ready + [is_needed or is_known_value(value, ready)],
        more + [is_needed or is_known_value(value, more)],
      )
    }
    (:split_pair(a, _, b), :split_pair(pair, _, body)) => {
      more_ready(analysis, a, pair, ready, more)
      more_ready(analysis, b, body, ready + [false, false], more + [false, false])
    }
    (:split_list(a, b, _, c), :split_list(list, if_empty, _, if_cell)) => {
      more_ready(analysis, a, list, ready, more)
      more_ready(analysis, b, if_empty, ready, more)
      more_ready(analysis, c, if_cell, ready + [false, false], more + [false, false])
    }
    (:call(_, codes), :call(id, arguments)) => if codes.size == arguments.size {
      prove every at in 0..codes.size {
        is_needed = analysis.finds_argument_needed(id, at)
        if is_passed(analysis, codes[at], arguments[at], is_needed, ready) {
          is_passed(analysis, codes[at], arguments[at], is_needed, more)
        }
      } by {
        more_ready(analysis, codes[at], arguments[at], ready, more)
      }
    }
    else => {}
  }
}

// Code for what isn't needed always gives something, which stands for the postponed expression.
proof fn postponing_matches(
  runs: Runs,
  code: Expr,
  expr: Expr,
  values: [Eager],
  scope: [Closure],
  ready: [Bool],
  fuel: Int,
) {
  require scopes_match(runs, values, scope, ready),
    is_passed(runs.analysis, code, expr, false, ready)
  decreases size_of(code)
  claim stands_for(runs, eager(runs.output, code, values, fuel), postponed(expr, scope))
  claim if is_known_value(expr, ready) {
    eager(runs.output, code, values, fuel) is not :delay(_, _)
  }

  if code is :delay(work) {
    more_ready(runs.analysis, work, expr, ready, readiness(values))
  }

  if code is :join(_, a, b) and expr is :join(_, first, second) {
    postponing_matches(runs, a, first, values, scope, ready, fuel)
    postponing_matches(runs, b, second, values, scope, ready, fuel)
  }
}

// If a lazy expression has a value, its translation has the same one, for the same fuel.
proof fn evaluation_matches(
  runs: Runs,
  code: Expr,
  expr: Expr,
  values: [Eager],
  scope: [Closure],
  ready: [Bool],
  fuel: Int,
) {
  require is_translation(runs.analysis, runs.output), fuel <= runs.limit
  require scopes_match(runs, values, scope, ready), is_now(runs.analysis, code, expr, ready)
  require lazy(runs.analysis.program, expr, scope, fuel) is not :stuck
  decreases (max(fuel, 0), size_of(expr), 0)
  claim agrees(
    runs,
    eager(runs.output, code, values, fuel),
    lazy(runs.analysis.program, expr, scope, fuel),
  )

  (analysis, program) = (runs.analysis, runs.analysis.program)
  if expr is :variable(slot) {
    more_fuel(program, scope[slot].expr, scope[slot].scope, fuel - 1, runs.limit)
    if values[slot] is :delay(work, captured) {
      evaluation_matches(
        runs,
        work,
        scope[slot].expr,
        captured,
        scope[slot].scope,
        readiness(captured),
        fuel - 1,
      )
    }
  }

  match (code, expr) {
    (:operation(_, a, b), :operation(_, left, right)) => {
      evaluation_matches(runs, a, left, values, scope, ready, fuel)
      evaluation_matches(runs, b, right, values, scope, ready, fuel)
    }
    (:branch(a, b, c), :branch(condition, if_true, if_false)) => {
      evaluation_matches(runs, a, condition, values, scope, ready, fuel)
      if lazy(program, condition, scope, fuel) == :constant(:truth(true)) {
        evaluation_matches(runs, b, if_true, values, scope, ready, fuel)
      } else {
        evaluation_matches(runs, c, if_false, values, scope, ready, fuel)
      }
    }
    (:bind(_, a, b), :bind(binder, value, body)) => {
      is_needed = binder.is_marked or analysis.finds_variable_needed(body, ready.size)
      inner = scope + [postponed(value, scope)]
      if is_needed and not binder.is_marked {
        variable_is_needed(analysis, body, scope.size, inner, fuel)
      }

      stays_stuck(program, value, scope, fuel)
      passing_matches(runs, a, value, is_needed, values, scope, ready, fuel)
      bound = eager(runs.output, a, values, fuel)
      is_ready = is_needed or is_known_value(value, ready)
      evaluation_matches(runs, b, body, values + [bound], inner, ready + [is_ready], fuel)
    }
    (:join(_, a, b), :join(_, first, second)) => {
      postponing_matches(runs, a, first, values, scope, ready, fuel)
      postponing_matches(runs, b, second, values, scope, ready, fuel)
    }
    (:split_pair(a, _, b), :split_pair(pair, _, body)) => {
      evaluation_matches(runs, a, pair, values, scope, ready, fuel)
      if lazy(program, pair, scope, fuel) is :joined(_, first, second)
          and eager(runs.output, a, values, fuel) is :joined(_, x, y) {
        evaluation_matches(
          runs,
          b,
          body,
          values + [x, y],
          scope + [first, second],
          ready + [false, false],
          fuel,
        )
      }
    }
    (:split_list(a, b, _, c), :split_list(list, if_empty, _, if_cell)) => {
      evaluation_matches(runs, a, list, values, scope, ready, fuel)
      if lazy(program, list, scope, fuel) is :joined(_, item, rest)
          and eager(runs.output, a, values, fuel) is :joined(_, x, y) {
        evaluation_matches(
          runs,
          c,
          if_cell,
          values + [x, y],
          scope + [item, rest],
          ready + [false, false],
          fuel,
        )
      } else {
        evaluation_matches(runs, b, if_empty, values, scope, ready, fuel)
      }
    }
    (:call(_, codes), :call(id, arguments)) => {
      closures = all_postponed(arguments, scope)
      each_is_evaluated(runs.output, codes, values, fuel)
      given = codes.map(argument => eager(runs.output, argument, values, fuel))
      needed = needed_flags(analysis, id, arguments.size)
      prove every at in 0..arguments.size {
        stands_for(runs, given[at], closures[at])
          and if needed[at] { given[at] is not :delay(_, _) }
      } by {
        // The call returns, so a needed argument isn't stuck, and it's safe to evaluate it first.
        call_needs_argument(analysis, expr, at, scope, fuel)
        passing_matches(runs, codes[at], arguments[at], needed[at], values, scope, ready, fuel)
      }

      evaluation_matches(
        runs,
        runs.output.functions[id].body,
        program.functions[id].body,
        given,
        closures,
        needed,
        fuel - 1,
      )
    }
    else => {}
  }
}

// An argument, or the value of a `let`, stands for the expression that the lazy program postponed.
proof fn passing_matches(
  runs: Runs,
  code: Expr,
  expr: Expr,
  is_needed: Bool,
  values: [Eager],
  scope: [Closure],
  ready: [Bool],
  fuel: Int,
) {
  require is_translation(runs.analysis, runs.output), fuel <= runs.limit
  require scopes_match(runs, values, scope, ready),
    is_passed(runs.analysis, code, expr, is_needed, ready)
  require not is_needed or lazy(runs.analysis.program, expr, scope, fuel) is not :stuck
  decreases (max(fuel, 0), size_of(expr), 1)
  claim stands_for(runs, eager(runs.output, code, values, fuel), postponed(expr, scope))
  claim if is_needed or is_known_value(expr, ready) {
    eager(runs.output, code, values, fuel) is not :delay(_, _)
  }

  if is_needed {
    evaluation_matches(runs, code, expr, values, scope, ready, fuel)
    closure = postponed(expr, scope)
    more_fuel(runs.analysis.program, closure.expr, closure.scope, fuel, runs.limit)
    more_fuel(runs.analysis.program, closure.expr, closure.scope, fuel - 1, runs.limit)
  } else {
    postponing_matches(runs, code, expr, values, scope, ready, fuel)
  }
}

proof fn forcing_matches(runs: Runs, value: Eager, closure: Closure) {
  require is_translation(runs.analysis, runs.output), stands_for(runs, value, closure)
  require resumed(runs.analysis.program, closure, runs.limit) is not :stuck
  claim agrees(
    runs,
    forced(runs.output, value, runs.limit),
    resumed(runs.analysis.program, closure, runs.limit),
  )

  if value is :delay(work, captured) {
    evaluation_matches(
      runs,
      work,
      closure.expr,
      captured,
      closure.scope,
      readiness(captured),
      runs.limit,
    )
  }
}

proof fn parts_match(runs: Runs, value: Eager, lazy_value: Lazy, depth: Int) {
  require is_translation(runs.analysis, runs.output), agrees(runs, value, lazy_value)
  require lazy_in_full(runs.analysis.program, lazy_value, runs.limit, depth) is not none
  decreases depth
  claim eager_in_full(runs.output, value, runs.limit, depth)
    == lazy_in_full(runs.analysis.program, lazy_value, runs.limit, depth)

  (program, output, limit) = (runs.analysis.program, runs.output, runs.limit)
  if value is :joined(_, a, b) and lazy_value is :joined(_, first, second) {
    // Printing forces both parts.
    forcing_matches(runs, a, first)
    forcing_matches(runs, b, second)
    parts_match(runs, forced(output, a, limit), resumed(program, first, limit), depth - 1)
    parts_match(runs, forced(output, b, limit), resumed(program, second, limit), depth - 1)
  }
}

proof fn answers_match(analysis: Analysis, output: Program, trial: Trial) {
  require is_translation(analysis, output)
  claim if lazy_answer(analysis.program, trial) is some(answer) {
    eager_answer(output, trial) == answer
  }

  if lazy_answer(analysis.program, trial) is not none {
    Trial { function: id, inputs, fuel } = trial
    runs = Runs { analysis, output, limit: fuel }
    (code, expr) = (output.functions[id].body, analysis.program.functions[id].body)
    values = inputs.map(input => Eager.constant(input))
    scope = inputs.map(input => Closure { expr: :constant(input), scope: [] })
    evaluation_matches(
      runs,
      code,
      expr,
      values,
      scope,
      needed_flags(analysis, id, inputs.size),
      fuel,
    )
    parts_match(
      runs,
      eager(output, code, values, fuel),
      lazy(analysis.program, expr, scope, fuel),
      fuel,
    )
  }
}
