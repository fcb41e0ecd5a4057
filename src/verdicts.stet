// Says whether an expression is stuck, by what the solver believes so far, and why.
//
// `needs.is_stuck` gives only the answer. The reason is what saves the solver work: it needn't ask
// again until something that the answer rested on is dropped, and one way to return rules out many
// groups at once.
import bitset { BitSet }
import ./beliefs { Assumption, Beliefs, Way, slots_where }
import ./needs { Group }
import ./syntax { Expr, FunctionId, Slot }

// A call that nothing is believed of, with the arguments that are stuck.
pub data Question { function: FunctionId, stuck: BitSet }

pub type Verdict =
  | stuck(rests_on: List<Assumption>)
  | open(List<Question>)  // It's stuck if all of these calls are.
  | returns(Way, has_reached_limit: Bool)

// A verdict without its reasons.
type Answer = stuck | open | returns

// Why parts of the expression have their answers. A reason only points at earlier ones, and all the
// uses of a `let` share one.
type Reason =
  | assumption(Assumption)
  | question(Size)
  | limit
  | both(ReasonId, ReasonId)
  | arguments(from: Size, to: Size)  // a range of the walk's `argument_reasons`

// 0 is no reason at all. The parameters come next, and then the walk's list of reasons.
type ReasonId = Size

data Finding { answer: Answer, reason: ReasonId = 0 }

// The parts of a pair or a list cell are never known to be stuck.
const parts = [Finding { answer: :returns }; 2]

type Walk {
  beliefs: [Beliefs],
  subject: Subject,
  scope: List<Finding>,
  arguments: List<Finding> = [],  // of the calls that the walk is inside
  first_reason: ReasonId,
  reasons: List<Reason> = [],
  argument_reasons: List<ReasonId> = [],
  questions: List<Question> = [],
}

// Nothing is believed of a `let`, so its verdict names no assumptions and has an empty way.
pub type Subject = function_body | let_body

// Supposes that the variables in the group are stuck, and that the others in the scope aren't.
pub fn of(
  beliefs: [Beliefs],
  subject: Subject,
  expr: Expr,
  group: Group,
  scope_size: Size,
) -> Verdict {
  parameters = if subject is :function_body { scope_size } else { 0 }
  var scope = List.filled_by(scope_size, slot => {
    Finding { answer: :returns, reason: if slot < parameters { 1 + slot } else { 0 } }
  })

  for slot in group { scope[slot] = Finding { answer: :stuck } }
  var walk = Walk { beliefs, subject, scope, first_reason: 1 + parameters }
  walk.verdict(walk.find(expr))
}

// Most parts of a program are variables, which aren't worth a call.
inline fn Walk.find(edit self, expr: Expr) -> Finding {
  if expr is :variable(slot) { @scope[slot] } else { @find_any(expr) }
}

fn Walk.find_any(edit self, expr: Expr) -> Finding {
  match expr {
    :constant(_) | :join(_, _, _) | :delay(_) | :force(_) => Finding { answer: :returns }
    :error(_) => Finding { answer: :stuck }
    :variable(slot) => @scope[slot]
    :operation(_, left, right) => {
      first = @find(left)
      if first.answer is :stuck { first } else { @in_turn(first, @find(right)) }
    }
    :branch(condition, if_true, if_false) => {
      first = @find(condition)
      if first.answer is :stuck { first } else { @in_turn(first, @arms(if_true, [], if_false)) }
    }
    :bind(binder, value, body) => {
      first = @find(value)
      if not binder.is_marked { return @find_with([first], body) }
      if first.answer is :stuck { first } else { @in_turn(first, @find_with([first], body)) }
    }
    :split_pair(pair, _, body) => {
      first = @find(pair)
      if first.answer is :stuck { first } else { @in_turn(first, @find_with(parts, body)) }
    }
    :split_list(list, if_empty, _, if_cell) => {
      first = @find(list)
      if first.answer is :stuck { first } else { @in_turn(first, @arms(if_empty, parts, if_cell)) }
    }
    :call(function, arguments) => {
      from = @arguments.size
      for argument in arguments { @arguments.push(@find(argument)) }
      finding = @call(function, from)
      @arguments.truncate(from)
      finding
    }
  }
}

inline fn Walk.find_with(edit self, new_variables: [Finding], body: Expr) -> Finding {
  @scope.extend(new_variables)
  finding = @find(body)
  @scope.truncate(@scope.size - new_variables.size)
  finding
}

// Two parts that are both computed, of which the first isn't known to be stuck. If both are open,
// either would do, but asking one at a time would take a walk for each.
fn Walk.in_turn(edit self, first: Finding, second: Finding) -> Finding {
  if first.answer == second.answer {
    return Finding { answer: first.answer, reason: @both(first.reason, second.reason) }
  }

  if second.answer is :returns { first } else { second }
}

// Two arms, of which either may be taken.
inline fn Walk.arms(edit self, one: Expr, new_variables: [Finding], other: Expr) -> Finding {
  first = @find(one)
  if first.answer is :returns { return first }
  second = @find_with(new_variables, other)
  if second.answer is :returns { return second }
  answer: Answer = if first.answer is :open { :open } else { second.answer }
  Finding { answer, reason: @both(first.reason, second.reason) }
}

// The call's arguments are the last in the walk's list, and start at `from`.
fn Walk.call(edit self, function: FunctionId, from: Size) -> Finding {
  all_beliefs = @beliefs
  beliefs = all_beliefs[function]
  count = @arguments.size - from
  if beliefs.covering(slot => @arguments[from + slot].answer is :stuck) is some(id) {
    if @subject is :let_body { return Finding { answer: :stuck } }
    var reason = @add(:assumption(Assumption { function, id }))
    for slot in beliefs.group(id) { reason = @both(reason, @arguments[from + slot].reason) }
    return Finding { answer: :stuck, reason }
  }

  // An argument that's open is taken to be stuck, as it will be once its questions are assumed.
  stuck = slots_where(count, slot => @arguments[from + slot].answer is not :returns)
  if beliefs.way_around(stuck) is some(way) {
    return Finding { answer: :returns, reason: @of_arguments(from, way) }
  }

  has_open_argument = @arguments[from..].any(argument => argument.answer is :open)
  if has_open_argument and beliefs.covering(slot => stuck.has(slot)) is not none {
    return Finding { answer: :open, reason: @of_arguments(from, stuck) }
  }

  if beliefs.is_full() {
    others = @of_arguments(from, stuck.complement(count))
    return Finding { answer: :returns, reason: @both(others, @add(:limit)) }
  }

  @questions.push(Question { function, stuck })
  question = @add(:question(@questions.size - 1))
  Finding { answer: :open, reason: @both(question, @of_arguments(from, stuck)) }
}

fn Walk.of_arguments(edit self, from: Size, slots: BitSet) -> ReasonId {
  start = @argument_reasons.size
  slots.each_in(0, @arguments.size - from, slot => {
    reason = @arguments[from + slot].reason
    if reason != 0 { @argument_reasons.push(reason) }
  })

  if @argument_reasons.size == start { 0 } else { @add(:arguments(start, @argument_reasons.size)) }
}

inline fn Walk.both(edit self, first: ReasonId, second: ReasonId) -> ReasonId {
  if first == 0 or first == second { return second }
  if second == 0 { first } else { @add(:both(first, second)) }
}

inline fn Walk.add(edit self, reason: Reason) -> ReasonId {
  @reasons.push(reason)
  @first_reason + @reasons.size - 1
}

// Gathers the reasons that counted in the end.
fn Walk.verdict(self, finding: Finding) -> Verdict {
  var rests_on = List<Assumption>(), questions = List<Question>(), has_reached_limit = false
  var counts = List.filled(@first_reason + @reasons.size, false)
  counts[finding.reason] = true
  for at, reason in reverse @reasons {
    if not counts[@first_reason + at] { continue }
    match reason {
      :assumption(assumption) => rests_on.push(assumption)
      :question(question) => questions.push(@questions[question])
      :limit => has_reached_limit = true
      :both(first, second) => {
        counts[first] = true
        counts[second] = true
      }
      :arguments(from, to) => for id in @argument_reasons[from..to] { counts[id] = true }
    }
  }

  match finding.answer {
    :stuck => :stuck(rests_on)
    :open => :open(questions.reversed())
    :returns =>
      :returns(slots_where(@first_reason - 1, slot => counts[1 + slot]), has_reached_limit)
  }
}
