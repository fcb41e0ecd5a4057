// Says whether an expression is stuck, by what the solver believes so far, and why.
//
// `needs.is_stuck` gives only the answer. The reason is what saves the solver work: it needn't ask
// again until something that the answer rested on is dropped, and one way to return rules out many
// groups at once.
import bitset { BitSet }
import ./beliefs { Assumption, Beliefs, slots_where }
import ./needs { Group }
import ./reasons { Grounds, Question, Reason, Reasons }
import ./syntax { Expr, FunctionId }

// `open` means stuck if some calls are, which nothing is believed of yet.
pub type Verdict = stuck | open | returns

data Finding { verdict: Verdict, reason: Reason = :plain }

// The parts of a pair or a list cell are never known to be stuck.
const parts = [Finding { verdict: :returns }; 2]

type Walk {
  beliefs: [Beliefs],
  subject: Subject,
  scope: List<Finding>,
  arguments: List<Finding> = [],  // of the calls that the walk is inside
  reasons: Reasons = Reasons(),
}

// Nothing is believed of a `let`, so its grounds name no assumptions and no parameters.
pub type Subject = function_body | let_body

// Supposes that the variables in the group are stuck, and that the others in the scope aren't.
pub fn of(
  beliefs: [Beliefs],
  subject: Subject,
  expr: Expr,
  group: Group,
  scope_size: Size,
) -> (Verdict, Grounds) {
  parameters = if subject is :function_body { scope_size } else { 0 }
  var scope = List.filled(scope_size, Finding { verdict: :returns })
  for slot, edit finding in scope[..parameters] { finding.reason = :parameter(slot) }
  for slot in group { scope[slot] = Finding { verdict: :stuck } }
  var walk = Walk { beliefs, subject, scope }
  finding = walk.find(expr)
  (finding.verdict, walk.reasons.gather(finding.reason, parameters))
}

// Most parts of a program are variables, which aren't worth a call.
inline fn Walk.find(edit self, expr: Expr) -> Finding {
  if expr is :variable(slot) { @scope[slot] } else { @find_any(expr) }
}

fn Walk.find_any(edit self, expr: Expr) -> Finding {
  match expr {
    :constant(_) | :join(_, _, _) | :delay(_) | :force(_) => Finding { verdict: :returns }
    :error(_) => Finding { verdict: :stuck }
    :variable(slot) => @scope[slot]
    :operation(_, left, right) => {
      first = @find(left)
      if first.verdict is :stuck { first } else { @in_turn(first, @find(right)) }
    }
    :branch(condition, if_true, if_false) => {
      first = @find(condition)
      if first.verdict is :stuck { first } else { @in_turn(first, @arms(if_true, [], if_false)) }
    }
    :bind(binder, value, body) => {
      first = @find(value)
      if not binder.is_marked { return @find_with([first], body) }
      if first.verdict is :stuck { first } else { @in_turn(first, @find_with([first], body)) }
    }
    :split_pair(pair, _, body) => {
      first = @find(pair)
      if first.verdict is :stuck { first } else { @in_turn(first, @find_with(parts, body)) }
    }
    :split_list(list, if_empty, _, if_cell) => {
      first = @find(list)
      if first.verdict is :stuck { first } else { @in_turn(first, @arms(if_empty, parts, if_cell)) }
    }
    :call(function, arguments) => {
      from = @arguments.size
      for argument in arguments { @arguments.push(@find(argument)) }
      finding = @call(function, from)
      @arguments.truncate(from)
      finding
    }
  }
}

inline fn Walk.find_with(edit self, new_variables: [Finding], body: Expr) -> Finding {
  @scope.extend(new_variables)
  finding = @find(body)
  @scope.truncate(@scope.size - new_variables.size)
  finding
}

// Two parts that are both computed, of which the first isn't known to be stuck. If both are open,
// either would do, but asking one at a time would take a walk for each.
fn Walk.in_turn(edit self, first: Finding, second: Finding) -> Finding {
  if first.verdict == second.verdict {
    return Finding { verdict: first.verdict, reason: @reasons.both(first.reason, second.reason) }
  }

  if second.verdict is :returns { first } else { second }
}

// Two arms, of which either may be taken.
inline fn Walk.arms(edit self, one: Expr, new_variables: [Finding], other: Expr) -> Finding {
  first = @find(one)
  if first.verdict is :returns { return first }
  second = @find_with(new_variables, other)
  if second.verdict is :returns { return second }
  verdict: Verdict = if first.verdict is :open { :open } else { second.verdict }
  Finding { verdict, reason: @reasons.both(first.reason, second.reason) }
}

// The call's arguments are the last in the walk's list, and start at `from`.
fn Walk.call(edit self, function: FunctionId, from: Size) -> Finding {
  all_beliefs = @beliefs
  beliefs = all_beliefs[function]
  count = @arguments.size - from
  if beliefs.covering(slot => @arguments[from + slot].verdict is :stuck) is some(id) {
    if @subject is :let_body { return Finding { verdict: :stuck } }
    var reason = @reasons.assumption(Assumption { function, id })
    for slot in beliefs.group(id) {
      reason = @reasons.both(reason, @arguments[from + slot].reason)
    }

    return Finding { verdict: :stuck, reason }
  }

  // An argument that's open is taken to be stuck, as it will be once its questions are assumed.
  stuck = slots_where(count, slot => @arguments[from + slot].verdict is not :returns)
  if beliefs.way_around(stuck) is some(way) {
    return Finding { verdict: :returns, reason: @of_arguments(from, way) }
  }

  has_open_argument = @arguments[from..].any(argument => argument.verdict is :open)
  if has_open_argument and beliefs.covering(slot => stuck.has(slot)) is not none {
    return Finding { verdict: :open, reason: @of_arguments(from, stuck) }
  }

  if beliefs.is_full() {
    others = @of_arguments(from, stuck.complement(count))
    return Finding { verdict: :returns, reason: @reasons.both(others, @reasons.limit()) }
  }

  arguments = @of_arguments(from, stuck)
  question = @reasons.question(Question { function, stuck })
  Finding { verdict: :open, reason: @reasons.both(question, arguments) }
}

fn Walk.of_arguments(edit self, from: Size, slots: BitSet) -> Reason {
  @reasons.of_slots(slots, @arguments.size - from, slot => @arguments[from + slot].reason)
}
