// Why a translation returns a value only if the lazy program does. The two are run side by side, as
// in translation.stet. But what the eager one computed early, the lazy one computes at a deeper
// level, so it takes more fuel: at most one unit for each expression that the eager one evaluates.
part of translation

// How many expressions `eager` evaluates.
spec fn effort(program: Program, code: Expr, values: [Eager], fuel: Int) -> Int {
  decreases (max(fuel, 0), size_of(code), 0)
  claim result > 0

  1 + match code {
    :constant(_) | :variable(_) | :error(_) | :delay(_) | :join(_, _, _) => 0
    :operation(_, a, b) => effort(program, a, values, fuel) + effort(program, b, values, fuel)
    :branch(a, b, c) => effort(program, a, values, fuel)
      + if eager(program, a, values, fuel) == :constant(:truth(true)) {
        effort(program, b, values, fuel)
      } else {
        effort(program, c, values, fuel)
      }
    :bind(_, a, b) => effort(program, a, values, fuel)
      + effort(program, b, values + [eager(program, a, values, fuel)], fuel)
    :split_pair(a, _, b) => effort(program, a, values, fuel)
      + if eager(program, a, values, fuel) is :joined(_, x, y) {
        effort(program, b, values + [x, y], fuel)
      } else {
        0
      }
    :split_list(a, b, _, c) => effort(program, a, values, fuel)
      + if eager(program, a, values, fuel) is :joined(_, x, y) {
        effort(program, c, values + [x, y], fuel)
      } else {
        effort(program, b, values, fuel)
      }
    :call(id, codes) => total_effort(program, codes, values, fuel)
      + if fuel > 0 and id < program.functions.size {
        effort(
          program,
          program.functions[id].body,
          all_eager(program, codes, values, fuel),
          fuel - 1,
        )
      } else {
        0
      }
    :force(inner) => if fuel > 0 and eager(program, inner, values, fuel) is :delay(work, captured) {
      effort(program, work, captured, fuel - 1)
    } else {
      0
    }
  }
}

spec fn total_effort(program: Program, codes: [Expr], values: [Eager], fuel: Int) -> Int {
  decreases (max(fuel, 0), codes.sum(code => size_of(code)), 1)
  claim result >= 0 and every code in codes { effort(program, code, values, fuel) <= result }

  last = codes.last() else return 0
  total_effort(program, codes[..codes.size - 1], values, fuel) + effort(program, last, values, fuel)
}

spec fn forcing_effort(program: Program, value: Eager, fuel: Int) -> Int {
  if value is :delay(work, captured) { effort(program, work, captured, fuel) } else { 0 }
}

spec fn printing_effort(program: Program, value: Eager, fuel: Int, depth: Int) -> Int {
  claim result >= 0

  if depth <= 0 { return 0 }
  :joined(_, a, b) = value else return 0
  forcing_effort(program, a, fuel)
    + forcing_effort(program, b, fuel)
    + printing_effort(program, forced(program, a, fuel), fuel, depth - 1)
    + printing_effort(program, forced(program, b, fuel), fuel, depth - 1)
}

spec fn Runs.until(self, limit: Int) -> Runs { Runs { ..self, limit } }

// More fuel doesn't change what a value stands for.
proof fn still_stands_for(runs: Runs, limit: Int, value: Eager, closure: Closure) {
  require runs.limit <= limit, stands_for(runs, value, closure)
  claim stands_for(runs.until(limit), value, closure)

  more_fuel(runs.analysis.program, closure.expr, closure.scope, runs.limit, limit)
  if value is :joined(_, x, y)
      and resumed(runs.analysis.program, closure, runs.limit) is :joined(_, a, b) {
    still_stands_for(runs, limit, x, a)
    still_stands_for(runs, limit, y, b)
  }

  if value is :delay(_, captured) {
    prove every slot in 0..captured.size {
      stands_for(runs.until(limit), captured[slot], closure.scope[slot])
    } by {
      still_stands_for(runs, limit, captured[slot], closure.scope[slot])
    }
  }
}

proof fn still_agrees(runs: Runs, limit: Int, value: Eager, lazy_value: Lazy) {
  require runs.limit <= limit, agrees(runs, value, lazy_value)
  claim agrees(runs.until(limit), value, lazy_value)

  if value is :joined(_, x, y) and lazy_value is :joined(_, a, b) {
    still_stands_for(runs, limit, x, a)
    still_stands_for(runs, limit, y, b)  // The second part goes as the first does.
  }
}

// If a translation has a value, the lazy expression has the same one, given `limit` as its fuel.
proof fn value_is_lazy(
  runs: Runs,
  limit: Int,
  code: Expr,
  expr: Expr,
  values: [Eager],
  scope: [Closure],
  ready: [Bool],
  fuel: Int,
) {
  require is_translation(runs.analysis, runs.output)
  require scopes_match(runs, values, scope, ready), is_now(runs.analysis, code, expr, ready)
  require eager(runs.output, code, values, fuel) is not :stuck
  require 0 <= runs.limit <= limit - effort(runs.output, code, values, fuel)
  decreases (max(fuel, 0), size_of(code), 1)
  claim agrees(
    runs.until(limit),
    eager(runs.output, code, values, fuel),
    lazy(runs.analysis.program, expr, scope, limit),
  )

  (analysis, program, output) = (runs.analysis, runs.analysis.program, runs.output)
  if expr is :variable(slot) {
    variable_is_lazy(runs, limit, code, slot, values, scope, ready, fuel)
  }

  match (code, expr) {
    (:operation(_, a, b), :operation(_, left, right)) => {
      value_is_lazy(runs, limit, a, left, values, scope, ready, fuel)
      value_is_lazy(runs, limit, b, right, values, scope, ready, fuel)
    }
    (:branch(a, b, c), :branch(condition, if_true, if_false)) => {
      value_is_lazy(runs, limit, a, condition, values, scope, ready, fuel)
      if eager(output, a, values, fuel) == :constant(:truth(true)) {
        value_is_lazy(runs, limit, b, if_true, values, scope, ready, fuel)
      } else {
        value_is_lazy(runs, limit, c, if_false, values, scope, ready, fuel)
      }
    }
    (:bind(_, a, b), :bind(binder, value, body)) => {
      is_needed = binder.is_marked or analysis.finds_variable_needed(body, ready.size)
      midway = runs.limit + effort(output, a, values, fuel)
      passed_is_lazy(runs, midway, a, value, is_needed, values, scope, ready, fuel)
      value_is_lazy(
        runs.until(midway),
        limit,
        b,
        body,
        values + [eager(output, a, values, fuel)],
        scope + [postponed(value, scope)],
        ready + [is_needed or is_known_value(value, ready)],
        fuel,
      )
    }
    (:join(_, a, b), :join(_, first, second)) => {
      postponing_matches(runs.until(limit), a, first, values, scope, ready, fuel)
      postponing_matches(runs.until(limit), b, second, values, scope, ready, fuel)
    }
    (:split_pair(a, _, b), :split_pair(whole, _, body))
        | (:split_list(a, _, _, b), :split_list(whole, _, _, body)) => {
      midway = runs.limit + effort(output, a, values, fuel)
      value_is_lazy(runs, midway, a, whole, values, scope, ready, fuel)
      more_fuel(program, whole, scope, midway, limit)
      if lazy(program, whole, scope, midway) is :joined(_, first, second)
          and eager(output, a, values, fuel) is :joined(_, x, y) {
        value_is_lazy(
          runs.until(midway),
          limit,
          b,
          body,
          values + [x, y],
          scope + [first, second],
          ready + [false, false],
          fuel,
        )
      } else if code is :split_list(_, c, _, _) and expr is :split_list(_, if_empty, _, _) {
        value_is_lazy(runs, limit, c, if_empty, values, scope, ready, fuel)
      }
    }
    (:call(_, codes), :call(id, arguments)) => {
      each_is_evaluated(output, codes, values, fuel)
      given = all_eager(output, codes, values, fuel)
      closures = all_postponed(arguments, scope)
      needed = needed_flags(analysis, id, arguments.size)
      midway = runs.limit + total_effort(output, codes, values, fuel)
      prove every at in 0..arguments.size {
        stands_for(runs.until(midway), given[at], closures[at])
          and if needed[at] {
            given[at] is not :delay(_, _)
              and lazy(program, arguments[at], scope, limit) is not :stuck
          }
      } by {
        passed_is_lazy(
          runs,
          midway,
          codes[at],
          arguments[at],
          needed[at],
          values,
          scope,
          ready,
          fuel,
        )
      }

      (body_code, body) = (output.functions[id].body, program.functions[id].body)
      value_is_lazy(
        runs.until(midway),
        limit - 1,
        body_code,
        body,
        given,
        closures,
        needed,
        fuel - 1,
      )
      still_agrees(
        runs.until(limit - 1),
        limit,
        eager(output, body_code, given, fuel - 1),
        lazy(program, body, closures, limit - 1),
      )
    }
    else => {}
  }
}

proof fn variable_is_lazy(
  runs: Runs,
  limit: Int,
  code: Expr,
  slot: Slot,
  values: [Eager],
  scope: [Closure],
  ready: [Bool],
  fuel: Int,
) {
  require is_translation(runs.analysis, runs.output)
  require scopes_match(runs, values, scope, ready),
    is_now(runs.analysis, code, :variable(slot), ready)
  require eager(runs.output, code, values, fuel) is not :stuck
  require 0 <= runs.limit <= limit - effort(runs.output, code, values, fuel)
  decreases (max(fuel, 0), size_of(code), 0)
  claim agrees(
    runs.until(limit),
    eager(runs.output, code, values, fuel),
    lazy(runs.analysis.program, :variable(slot), scope, limit),
  )

  closure = scope[slot]
  if values[slot] is :delay(work, captured) {
    value_is_lazy(
      runs,
      limit - 1,
      work,
      closure.expr,
      captured,
      closure.scope,
      readiness(captured),
      fuel - 1,
    )
  } else {
    still_stands_for(runs, limit - 1, values[slot], closure)
  }

  still_agrees(
    runs.until(limit - 1),
    limit,
    eager(runs.output, code, values, fuel),
    resumed(runs.analysis.program, closure, limit - 1),
  )
}

// An argument, or the value of a `let`, stands for the expression that the lazy program postponed.
proof fn passed_is_lazy(
  runs: Runs,
  limit: Int,
  code: Expr,
  expr: Expr,
  is_needed: Bool,
  values: [Eager],
  scope: [Closure],
  ready: [Bool],
  fuel: Int,
) {
  require is_translation(runs.analysis, runs.output), scopes_match(runs, values, scope, ready)
  require is_passed(runs.analysis, code, expr, is_needed, ready)
  require eager(runs.output, code, values, fuel) is not :stuck
  require 0 <= runs.limit <= limit - effort(runs.output, code, values, fuel)
  decreases (max(fuel, 0), size_of(code), 2)
  claim stands_for(
    runs.until(limit),
    eager(runs.output, code, values, fuel),
    postponed(expr, scope),
  )
  claim if is_needed or is_known_value(expr, ready) {
    eager(runs.output, code, values, fuel) is not :delay(_, _)
  }

  claim if is_needed {
    lazy(runs.analysis.program, expr, scope, limit) is not :stuck
  }

  if is_needed {
    value_is_lazy(runs, limit, code, expr, values, scope, ready, fuel)
    closure = postponed(expr, scope)
    more_fuel(runs.analysis.program, closure.expr, closure.scope, limit - 1, limit)
  } else {
    postponing_matches(runs.until(limit), code, expr, values, scope, ready, fuel)
  }
}

// A part of the result is printed the same by both programs.
proof fn part_is_lazy(
  runs: Runs,
  limit: Int,
  value: Eager,
  closure: Closure,
  fuel: Int,
  depth: Int,
  lazy_depth: Int,
) {
  spec computed = forced(runs.output, value, fuel)

  require is_translation(runs.analysis, runs.output), stands_for(runs, value, closure)
  require eager_in_full(runs.output, computed, fuel, depth) is not none, depth <= lazy_depth
  require 0
    <= runs.limit
    <= limit
      - forcing_effort(runs.output, value, fuel)
      - printing_effort(runs.output, computed, fuel, depth)
  decreases (max(depth, 0), 1)

  claim lazy_in_full(
    runs.analysis.program,
    resumed(runs.analysis.program, closure, limit),
    limit,
    lazy_depth,
  ) == eager_in_full(runs.output, computed, fuel, depth)

  midway = runs.limit + forcing_effort(runs.output, value, fuel)
  if value is :delay(work, captured) {
    value_is_lazy(
      runs,
      midway,
      work,
      closure.expr,
      captured,
      closure.scope,
      readiness(captured),
      fuel,
    )
  }

  more_fuel(runs.analysis.program, closure.expr, closure.scope, midway, limit)
  whole_is_lazy(
    runs.until(midway),
    limit,
    computed,
    resumed(runs.analysis.program, closure, midway),
    fuel,
    depth,
    lazy_depth,
  )
}

proof fn whole_is_lazy(
  runs: Runs,
  limit: Int,
  value: Eager,
  lazy_value: Lazy,
  fuel: Int,
  depth: Int,
  lazy_depth: Int,
) {
  require is_translation(runs.analysis, runs.output), agrees(runs, value, lazy_value)
  require eager_in_full(runs.output, value, fuel, depth) is not none, depth <= lazy_depth
  require 0 <= runs.limit <= limit - printing_effort(runs.output, value, fuel, depth)
  decreases (max(depth, 0), 0)
  claim lazy_in_full(runs.analysis.program, lazy_value, limit, lazy_depth)
    == eager_in_full(runs.output, value, fuel, depth)

  if value is :joined(_, x, y) and lazy_value is :joined(_, first, second) {
    part_is_lazy(runs, limit, x, first, fuel, depth - 1, lazy_depth - 1)
    part_is_lazy(runs, limit, y, second, fuel, depth - 1, lazy_depth - 1)
  }
}

proof fn answer_is_lazy(analysis: Analysis, output: Program, trial: Trial) {
  require is_translation(analysis, output)
  claim if eager_answer(output, trial) is some(answer) {
    returns_lazily(analysis.program, trial.function, trial.inputs, answer)
  }

  if eager_answer(output, trial) is some(answer) {
    Trial { function: id, inputs, fuel } = trial
    runs = Runs { analysis, output, limit: fuel }
    (code, expr) = (output.functions[id].body, analysis.program.functions[id].body)
    values = inputs.map(input => Eager.constant(input))
    scope = inputs.map(input => Closure { expr: :constant(input), scope: [] })
    value = eager(output, code, values, fuel)
    midway = fuel + effort(output, code, values, fuel)
    limit = midway + printing_effort(output, value, fuel, fuel)
    value_is_lazy(
      runs,
      midway,
      code,
      expr,
      values,
      scope,
      needed_flags(analysis, id, inputs.size),
      fuel,
    )
    more_fuel(analysis.program, expr, scope, midway, limit)
    whole_is_lazy(
      runs.until(midway),
      limit,
      value,
      lazy(analysis.program, expr, scope, midway),
      fuel,
      fuel,
      limit,
    )
    prove lazy_answer(analysis.program, Trial { ..trial, fuel: limit }) == answer
  }
}
