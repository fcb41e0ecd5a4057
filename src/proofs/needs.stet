// Why facts that pass the check are true of the lazy program.
part of needs

// What `is_stuck` works out.
spec fn looks_stuck(facts: Facts, expr: Expr, stuck: [Bool]) -> Bool {
  match expr {
    :constant(_) | :join(_, _, _) | :delay(_) | :force(_) => false
    :error(_) => true
    :variable(slot) => slot < stuck.size and stuck[slot]
    :operation(_, left, right) =>
      looks_stuck(facts, left, stuck) or looks_stuck(facts, right, stuck)
    :branch(condition, if_true, if_false) => looks_stuck(facts, condition, stuck)
      or (looks_stuck(facts, if_true, stuck) and looks_stuck(facts, if_false, stuck))
    :bind(binder, value, body) => (binder.is_marked and looks_stuck(facts, value, stuck))
      or looks_stuck(facts, body, stuck + [looks_stuck(facts, value, stuck)])
    :split_pair(pair, _, body) =>
      looks_stuck(facts, pair, stuck) or looks_stuck(facts, body, stuck + [false, false])
    :split_list(list, if_empty, _, if_cell) => looks_stuck(facts, list, stuck)
      or (looks_stuck(facts, if_empty, stuck)
        and looks_stuck(facts, if_cell, stuck + [false, false]))
    :call(function, arguments) => has_stuck_group(
      facts,
      function,
      arguments.map(argument => looks_stuck(facts, argument, stuck)),
    )
  }
}

spec fn has_stuck_group(facts: Facts, function: FunctionId, stuck_arguments: [Bool]) -> Bool {
  function < facts.size and any group in facts[function] { is_all_stuck(group, stuck_arguments) }
}

spec fn is_all_stuck(group: [Slot], stuck: [Bool]) -> Bool {
  every slot in group { slot < stuck.size and stuck[slot] }
}

spec fn flags_of(group: [Slot], scope_size: Int) -> [Bool] {
  range_list(0, scope_size).map(slot => any member in group { member == slot })
}

spec fn is_borne_out(facts: Facts, function: Function, group: [Slot]) -> Bool {
  (any slot in group {
    slot < function.parameters.size and function.parameters[slot].is_marked
  }) or looks_stuck(facts, function.body, flags_of(group, function.parameters.size))
}

spec fn is_fixed_point(program: Program, facts: Facts) -> Bool {
  facts.size <= program.functions.size and every id in 0..facts.size {
    every group in facts[id] { is_borne_out(facts, program.functions[id], group) }
  }
}

// Each variable that's flagged really is stuck.
spec fn is_flagged_truly(program: Program, stuck: [Bool], scope: [Closure], fuel: Int) -> Bool {
  stuck.size == scope.size and every slot in 0..scope.size {
    if stuck[slot] { is_stuck_in_use(program, scope[slot], fuel) }
  }
}

// What looks stuck is stuck. A recursive call has less fuel, so it's no circle to assume the facts
// about it.
proof fn looks_are_right(
  program: Program,
  facts: Facts,
  expr: Expr,
  stuck: [Bool],
  scope: [Closure],
  fuel: Int,
) {
  require is_fixed_point(program, facts), is_flagged_truly(program, stuck, scope, fuel)
  decreases (max(fuel, 0), size_of(expr))
  claim if looks_stuck(facts, expr, stuck) { lazy(program, expr, scope, fuel) is :stuck }

  match expr {
    :constant(_) | :variable(_) | :join(_, _, _) | :delay(_) | :force(_) | :error(_) => {}
    :operation(_, left, right) => {
      looks_are_right(program, facts, left, stuck, scope, fuel)
      looks_are_right(program, facts, right, stuck, scope, fuel)
    }
    :branch(condition, if_true, if_false) => {
      looks_are_right(program, facts, condition, stuck, scope, fuel)
      looks_are_right(program, facts, if_true, stuck, scope, fuel)
      looks_are_right(program, facts, if_false, stuck, scope, fuel)
    }
    :bind(_, value, body) => {
      looks_are_right(program, facts, value, stuck, scope, fuel)
      stays_stuck(program, value, scope, fuel)
      inner = stuck + [looks_stuck(facts, value, stuck)]
      looks_are_right(program, facts, body, inner, scope + [postponed(value, scope)], fuel)
    }
    :split_pair(pair, _, body) => {
      looks_are_right(program, facts, pair, stuck, scope, fuel)
      if lazy(program, pair, scope, fuel) is :joined(_, first, second) {
        looks_are_right(program, facts, body, stuck + [false, false], scope + [first, second], fuel)
      }
    }
    :split_list(list, if_empty, _, if_cell) => {
      looks_are_right(program, facts, list, stuck, scope, fuel)
      looks_are_right(program, facts, if_empty, stuck, scope, fuel)
      if lazy(program, list, scope, fuel) is :joined(_, item, rest) {
        looks_are_right(program, facts, if_cell, stuck + [false, false], scope + [item, rest], fuel)
      }
    }
    :call(id, arguments) => if fuel > 0
        and can_call(program, id, arguments.size)
        and id < facts.size {
      stuck_arguments = arguments.map(argument => looks_stuck(facts, argument, stuck))
      closures = all_postponed(arguments, scope)
      prove every at in 0..arguments.size {
        if stuck_arguments[at] {
          lazy(program, arguments[at], scope, fuel) is :stuck
            and is_stuck_in_use(program, closures[at], fuel - 1)
        }
      } by {
        looks_are_right(program, facts, arguments[at], stuck, scope, fuel)
        stays_stuck(program, arguments[at], scope, fuel)
      }

      if facts[id].first_where(group => is_all_stuck(group, stuck_arguments)) is some(group) {
        body = program.functions[id].body
        looks_are_right(program, facts, body, flags_of(group, arguments.size), closures, fuel - 1)
      }
    }
  }
}

// A call can't return without an argument that it's said to need, whether or not that's marked.
pub proof fn call_needs_argument(
  analysis: Analysis,
  call: Expr,
  position: Int,
  scope: [Closure],
  fuel: Int,
) {
  claim if call is :call(id, arguments)
      and 0 <= position < arguments.size
      and analysis.finds_argument_needed(id, position)
      and lazy(analysis.program, arguments[position], scope, fuel) is :stuck {
    lazy(analysis.program, call, scope, fuel) is :stuck
  }

  if call is :call(id, arguments)
      and 0 <= position < arguments.size
      and can_call(analysis.program, id, arguments.size)
      and analysis.finds_argument_needed(id, position)
      and not is_marked(analysis.program, id, position) {
    stays_stuck(analysis.program, arguments[position], scope, fuel)
    argument_is_needed(analysis, id, position, all_postponed(arguments, scope), fuel - 1)
  }
}

// A function's body can't return without an unmarked argument that it's said to need.
pub proof fn argument_is_needed(
  analysis: Analysis,
  id: FunctionId,
  position: Int,
  arguments: [Closure],
  fuel: Int,
) {
  require can_call(analysis.program, id, arguments.size), 0 <= position < arguments.size
  require analysis.finds_argument_needed(id, position),
    not is_marked(analysis.program, id, position)
  claim if is_stuck_in_use(analysis.program, arguments[position], fuel) {
    lazy(analysis.program, analysis.program.functions[id].body, arguments, fuel) is :stuck
  }

  if is_stuck_in_use(analysis.program, arguments[position], fuel)
      and analysis.facts[id].first_where(group => is_only(group, position)) is some(group) {
    body = analysis.program.functions[id].body
    stuck = flags_of(group, arguments.size)
    looks_are_right(analysis.program, analysis.facts, body, stuck, arguments, fuel)
  }
}

// The body of a `let` can't return without a variable that it's said to need.
pub proof fn variable_is_needed(
  analysis: Analysis,
  body: Expr,
  variable: Int,
  scope: [Closure],
  fuel: Int,
) {
  require 0 <= variable == scope.size - 1, analysis.finds_variable_needed(body, variable)
  claim if is_stuck_in_use(analysis.program, scope[variable], fuel) {
    lazy(analysis.program, body, scope, fuel) is :stuck
  }

  if is_stuck_in_use(analysis.program, scope[variable], fuel) {
    stuck = range_list(0, scope.size).map(slot => slot == variable)
    looks_are_right(analysis.program, analysis.facts, body, stuck, scope, fuel)
  }
}

// A function that's said never to return doesn't, whatever it's given.
pub proof fn nothing_is_returned(
  analysis: Analysis,
  id: FunctionId,
  arguments: [Closure],
  fuel: Int,
) {
  require can_call(analysis.program, id, arguments.size), analysis.never_returns(id)
  claim lazy(analysis.program, analysis.program.functions[id].body, arguments, fuel) is :stuck

  body = analysis.program.functions[id].body
  looks_are_right(
    analysis.program,
    analysis.facts,
    body,
    flags_of([], arguments.size),
    arguments,
    fuel,
  )
}
