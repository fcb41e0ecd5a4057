// Translates a lazy program into an eager one.
//
// A variable is either ready, when it's known to hold a value, or else it may hold a delay and is
// forced wherever it's used. A function's needed parameters are ready, since callers evaluate them.
import ./meaning {
  Closure, Eager, Lazy, Trial, all_eager, all_postponed, each_is_evaluated, eager, eager_answer,
  eager_in_full, forced, lazy, lazy_answer, lazy_in_full, more_fuel, postponed, resumed,
  returns_lazily, size_of, stays_stuck,
}
import ./needs { Analysis, call_needs_argument, variable_is_needed }
import ./syntax { Binder, Expr, Function, FunctionId, Program, Slot }

part proofs/converse, proofs/translation

pub fn translate(analysis: Analysis) -> Program {
  // Only what's marked or found to be needed is evaluated early, and none of that is delayed.
  claim is_translation(analysis, result)

  // Whatever a function returns lazily, it returns after translation.
  claim every trial: Trial {
    if lazy_answer(analysis.program, trial) is some(answer) {
      eager_answer(result, trial) == answer
    }
  } by {
    answers_match(analysis, result, trial)
  }

  // And it returns nothing else: what fails or never ends lazily still has no value.
  claim every trial: Trial {
    if eager_answer(result, trial) is some(answer) {
      returns_lazily(analysis.program, trial.function, trial.inputs, answer)
    }
  } by {
    answer_is_lazy(analysis, result, trial)
  }

  var functions = List<Function>()
  for id, function in analysis.program.functions {
    var ready = ready_parameters(analysis, id)
    parameters = function.parameters.map(unmarked)
    body = now(analysis, function.body, edit ready)
    functions.push(Function { name: function.name, parameters, body })
  }

  Program { functions }
}

fn unmarked(binder: Binder) -> Binder { Binder { name: binder.name } }

fn ready_parameters(analysis: Analysis, id: FunctionId) -> List<Bool> {
  claim result == needed_flags(analysis, id, analysis.program.functions[id].parameters.size)

  count = analysis.program.functions[id].parameters.size
  List.filled_by(count, slot => analysis.needs_argument(id, slot))
}

// Returns code that evaluates the expression, and so never gives a delay.
fn now(analysis: Analysis, expr: Expr, edit ready: List<Bool>) -> Expr {
  claim ready == old ready and is_now(analysis, result, expr, ready)

  match expr {
    :constant(_) | :error(_) => expr
    :variable(slot) => if ready[slot] { expr } else { :force(expr) }
    :operation(operator, left, right) =>
      :operation(operator, now(analysis, left, edit ready), now(analysis, right, edit ready))
    :branch(condition, if_true, if_false) => :branch(
      now(analysis, condition, edit ready),
      now(analysis, if_true, edit ready),
      now(analysis, if_false, edit ready),
    )
    :bind(binder, value, body) => {
      is_needed = binder.is_marked or analysis.needs_variable(body, ready.size)
      is_ready = is_needed or is_value(value, ready)
      :bind(
        unmarked(binder),
        passed(analysis, value, is_needed, edit ready),
        now_with([is_ready], analysis, body, edit ready),
      )
    }
    :join(shape, first, second) =>
      :join(shape, later(analysis, first, edit ready), later(analysis, second, edit ready))
    :split_pair(pair, names, body) => :split_pair(
      now(analysis, pair, edit ready),
      names,
      now_with([false, false], analysis, body, edit ready),
    )
    :split_list(list, if_empty, names, if_cell) => :split_list(
      now(analysis, list, edit ready),
      now(analysis, if_empty, edit ready),
      names,
      now_with([false, false], analysis, if_cell, edit ready),
    )
    :call(function, arguments) => {
      var codes = List<Expr>()
      for position, argument in arguments {
        is_needed = analysis.needs_argument(function, position)
        codes.push(passed(analysis, argument, is_needed, edit ready))
      }

      :call(function, codes)
    }
    :delay(_) | :force(_) => panic("the parser keeps these out of a lazy program")
  }
}

fn now_with(new_variables: [Bool], analysis: Analysis, body: Expr, edit ready: List<Bool>) -> Expr {
  claim ready == old ready and is_now(analysis, result, body, ready + new_variables)

  outer_size = ready.size
  ready.extend(new_variables)
  code = now(analysis, body, edit ready)
  ready.truncate(outer_size)
  code
}

// Returns code that computes nothing, and gives the expression's value or a delay of it. A variable
// is passed on as it is, so that all of its users share one delay.
fn later(analysis: Analysis, expr: Expr, edit ready: List<Bool>) -> Expr {
  claim ready == old ready and is_passed(analysis, result, expr, false, ready)

  match expr {
    :variable(slot) => if slot < ready.size { expr } else { panic("the parser resolves names") }
    :constant(_) | :join(_, _, _) => now(analysis, expr, edit ready)
    else => :delay(now(analysis, expr, edit ready))
  }
}

// Returns the code for an argument, or for the value of a `let`.
fn passed(analysis: Analysis, expr: Expr, is_needed: Bool, edit ready: List<Bool>) -> Expr {
  claim ready == old ready and is_passed(analysis, result, expr, is_needed, ready)

  if is_needed { now(analysis, expr, edit ready) } else { later(analysis, expr, edit ready) }
}

// Says whether the code from `later` is sure not to give a delay.
fn is_value(expr: Expr, ready: [Bool]) -> Bool {
  if expr is :variable(slot) { ready[slot] } else { expr is :constant(_) | :join(_, _, _) }
}
