// Says which values a function is sure to need. The question is always asked the same way: suppose
// that a value were stuck, meaning that it fails or never ends. Would the function be stuck too?
import ./meaning {
  Closure, all_postponed, can_call, is_marked, is_stuck_in_use, lazy, postponed, size_of,
  stays_stuck,
}
import ./syntax { Expr, Function, FunctionId, Program, Slot }

part proofs/needs

// Some of a function's parameters. It's a fact about the function if the function is stuck whenever
// all of them are. So a group of one is a parameter that's needed, and an empty group says that the
// function never returns. Larger ones help callers: `choose(c, a, b)` needs neither `a` nor `b`,
// but it needs one of them, so `choose(c, x, x + 1)` needs `x`.
pub type Group = List<Slot>

// The groups of each function.
pub type Facts = List<List<Group>>

// A program, with facts about it that have been checked.
pub type Analysis {
  pub readonly program: Program,
  facts: Facts,
  is_skipped: Bool,
  pub readonly has_reached_limit: Bool = false,  // If so, facts may be missing.
}
  claim is_fixed_point(@program, @facts)

// Returns none unless each fact follows from a mark, or from its function's body given the facts
// about its calls.
pub fn Analysis.checked(
  program: Program,
  take facts: Facts,
  has_reached_limit: Bool = false,
) -> Analysis? {
  claim if result is some(analysis) { analysis.program == program }

  if facts.size != program.functions.size { return none }
  for id, function in program.functions {
    for group in facts[id] {
      if not follows(facts, function, group) { return none }
    }
  }

  Analysis { program, facts, is_skipped: false, has_reached_limit }
}

// An analysis that finds nothing but the marks, to compare with.
pub fn Analysis.skipped(program: Program) -> Analysis {
  claim result.program == program
  claim every function: FunctionId {
    every position: Slot {
      result.finds_argument_needed(function, position) == is_marked(program, function, position)
    }
  }

  claim every body: Expr {
    every variable: Slot { not result.finds_variable_needed(body, variable) }
  }

  Analysis { program, facts: [], is_skipped: true }
}

pub fn Analysis.needs_argument(self, function: FunctionId, position: Slot) -> Bool {
  claim result == @finds_argument_needed(function, position)

  if @program.functions[function].parameters[position].is_marked { return true }
  groups = @facts.get(function) else return false
  groups.any(group => group.all(slot => slot == position))
}

pub spec fn Analysis.finds_argument_needed(self, function: FunctionId, position: Int) -> Bool {
  is_marked(@program, function, position)
    or (function < @facts.size and any group in @facts[function] { is_only(group, position) })
}

spec fn is_only(group: [Slot], position: Int) -> Bool {
  every slot in group { slot == position }
}

// Says whether the body of a `let` needs its variable, which is the last one in its scope.
pub fn Analysis.needs_variable(self, body: Expr, variable: Slot) -> Bool {
  claim result == @finds_variable_needed(body, variable)

  if @is_skipped { return false }
  var stuck = flags([variable], variable + 1)
  is_stuck(@facts, body, edit stuck)
}

pub spec fn Analysis.finds_variable_needed(self, body: Expr, variable: Int) -> Bool {
  not @is_skipped
    and looks_stuck(@facts, body, range_list(0, variable + 1).map(slot => slot == variable))
}

pub fn Analysis.never_returns(self, function: FunctionId) -> Bool {
  groups = @facts.get(function) else return false
  groups.any(group => group.is_empty())
}

fn follows(facts: Facts, function: Function, group: Group) -> Bool {
  claim result == is_borne_out(facts, function, group)

  if has_mark(function, group) { return true }
  var stuck = flags(group, function.parameters.size)
  is_stuck(facts, function.body, edit stuck)
}

// A call is stuck if a marked argument is, whatever the function's body does.
pub fn has_mark(function: Function, group: [Slot]) -> Bool {
  group.any(slot => function.parameters[slot].is_marked)
}

// Says for each variable in a scope whether it's in the group.
pub fn flags(group: [Slot], scope_size: Size) -> List<Bool> {
  claim result == flags_of(group, scope_size)

  List.filled_by(scope_size, slot => group.has(slot))
}

// Says whether an expression is sure to be stuck, given which of its variables are.
pub fn is_stuck(facts: Facts, expr: Expr, edit stuck: List<Bool>) -> Bool {
  claim stuck == old stuck and result == looks_stuck(facts, expr, stuck)

  match expr {
    :constant(_) | :join(_, _, _) | :delay(_) | :force(_) => false
    :error(_) => true
    :variable(slot) => stuck[slot]
    :operation(_, left, right) =>
      is_stuck(facts, left, edit stuck) or is_stuck(facts, right, edit stuck)
    :branch(condition, if_true, if_false) => is_stuck(facts, condition, edit stuck)
      or (is_stuck(facts, if_true, edit stuck) and is_stuck(facts, if_false, edit stuck))
    :bind(binder, value, body) => {
      is_value_stuck = is_stuck(facts, value, edit stuck)
      (binder.is_marked and is_value_stuck)
        or is_stuck_with([is_value_stuck], facts, body, edit stuck)
    }
    :split_pair(pair, _, body) =>
      is_stuck(facts, pair, edit stuck) or is_stuck_with([false, false], facts, body, edit stuck)
    :split_list(list, if_empty, _, if_cell) => is_stuck(facts, list, edit stuck)
      or (is_stuck(facts, if_empty, edit stuck)
        and is_stuck_with([false, false], facts, if_cell, edit stuck))
    :call(function, arguments) => {
      stuck_arguments = arguments.map(argument => is_argument_stuck(facts, argument, edit stuck))
      is_call_stuck(facts, function, stuck_arguments)
    }
  }
}

// Most arguments are variables, which aren't worth a call.
inline fn is_argument_stuck(facts: Facts, argument: Expr, edit stuck: List<Bool>) -> Bool {
  claim stuck == old stuck and result == looks_stuck(facts, argument, stuck)

  if argument is :variable(slot) { stuck[slot] } else { is_stuck(facts, argument, edit stuck) }
}

fn is_stuck_with(new_variables: [Bool], facts: Facts, body: Expr, edit stuck: List<Bool>) -> Bool {
  claim stuck == old stuck and result == looks_stuck(facts, body, stuck + new_variables)

  outer_size = stuck.size
  stuck.extend(new_variables)
  answer = is_stuck(facts, body, edit stuck)
  stuck.truncate(outer_size)
  answer
}

fn is_call_stuck(facts: Facts, function: FunctionId, stuck_arguments: [Bool]) -> Bool {
  claim result == has_stuck_group(facts, function, stuck_arguments)

  facts[function].any(group => group.all(slot => stuck_arguments[slot]))
}
