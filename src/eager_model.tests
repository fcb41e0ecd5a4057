// A plain interpreter for eager programs, to compare the machine and its counts with. It walks the
// tree, and has no instructions or frames. It frees nothing, but before it makes a pair, a list
// cell or a delay, it counts those that what's left to run can reach. It lists every call and delay
// that's under way, and treats a tail call like any other. Of a chain of delays that each end by
// forcing the next, only the first is held for its value, and the others lead to that one. An
// argument for a parameter that's never used holds only what it takes to compute it.
import ./heap { Tally }
import ./machine { Counts, Returned }
import ./model { NoValue, is_step, max_calls, operate }
import ./plain_trail
import ./syntax { Constant, DelayId, Expr, FunctionId, Program, Shape, Slot }
import ./trail { Activity, Trail }

type Value = constant(Constant) | joined(Shape, first: Size, second: Size) | delay(Size)
type Delay = unforced(Expr, DelayId, scope: List<Value>) | running | done(Value)

// What becomes of an expression's value.
type Fate = used | ends_chain(first: Size) | unused

type Model {
  program: read Program,
  parameters_used: List<List<Bool>>,
  parts: List<Value> = [],
  delays: List<Delay> = [],
  firsts: Map<Size, Size> = Map(),  // for each delay that was forced as the next in a chain
  tallies: List<Tally>,
  calls: Size = 0,
  steps: Size = 0,
  most_unforced: Int = 0,
  held: List<Value> = [],  // by whatever is waiting for the expression that's being evaluated
  cells_kept: List<Int> = [],
  under_way: List<Activity> = [],  // A failure leaves this as it was.
}

// How a run ends.
pub type Ending = returned(Returned) | failed(NoValue, Trail)

// Runs the program's first function on the machine, and expects it to end as it does here.
pub fn checked_ending(program: Program, input: Int) -> Ending {
  ending = Ending.returned(
    machine.returned(program, [input], max_calls, is_audited: true)
  ) catch error {
    :failed(reason_in(error.message), error.trail)
  }

  expect ending == run(program, input)
  ending
}

// Reads one of the machine's messages, which may start by naming a function.
fn reason_in(message: Str) -> NoValue {
  text = message.cut_text("`: ").1 else message
  if text.starts_with("expected ") or text.ends_with("holds another delay") { return :wrong_kind }
  match text {
    "a number doesn't fit in 64 bits" => :overflow
    "division by zero" => :division_by_zero
    else => if text == "stopped after {max_calls} calls" { :too_many_calls } else { :error(text) }
  }
}

fn run(program: Program, input: Int) -> Ending {
  var model = Model {
    program,
    parameters_used: program.functions.map(function => {
      List.filled_by(function.parameters.size, slot => has_variable(function.body, slot))
    }),
    tallies: List.filled(delays_before(program, program.functions.size), Tally {}),
  }

  value = model.show(model.call(0, [:constant(:number(input))], :used)) catch reason {
    return :failed(reason, plain_trail.of(model.under_way))
  }

  :returned(Returned { value, counts: model.counts(), cells_kept: model.cells_kept })
}

fn Model.counts(self) -> Counts {
  Counts {
    calls: @calls,
    steps: @steps,
    delays_created: @delays.size,
    delays_computed: @delays.count(delay => delay is :done(_)),
    most_unforced: @most_unforced,
    tallies: @tallies,
  }
}

fn delays_in(expr: Expr) -> Size {
  var count = if expr is :delay(_) { 1 } else { 0 }
  expr.each_child((child, _) => count += delays_in(child))
  count
}

fn delays_before(program: Program, function: Size) -> Size {
  program.functions[..function].sum(earlier => delays_in(earlier.body))
}

fn function_with(program: Program, id: DelayId) -> FunctionId {
  var function = 0
  while delays_before(program, function + 1) <= id { function += 1 }
  function
}

// How many delays are written before each of the expression's children.
fn child_ids(expr: Expr, id: DelayId) -> List<DelayId> {
  var ids = List<DelayId>(), next = id
  expr.each_child((child, _) => {
    ids.push(next)
    next += delays_in(child)
  })

  ids
}

// `id` is how many delays are written before the expression.
fn Model.evaluate(edit self, expr: Expr, id: DelayId, scope: [Value], fate: Fate) -> Value {
  value = @compute(expr, id, scope, fate)
  if fate is :unused { :constant(:empty) } else { value }
}

fn Model.compute(edit self, expr: Expr, id: DelayId, scope: [Value], fate: Fate) -> Value {
  ids = child_ids(expr, id)
  if is_step(expr) { @steps += 1 }
  match expr {
    :constant(constant) => :constant(constant)
    :variable(slot) => scope[slot]
    :operation(operator, left, right) => {
      operands = @evaluate_both(left, right, ids, scope, :used)
      (:constant(:number(a)), :constant(:number(b))) = operands else fail NoValue.wrong_kind
      :constant(operate(operator, a, b))
    }
    :branch(condition, if_true, if_false) => {
      later = @mentioned(if_true, scope, fate) + @mentioned(if_false, scope, fate)
      :constant(:truth(truth)) =
        @evaluate_holding(later, condition, ids[0], scope) else fail NoValue.wrong_kind
      if truth {
        @evaluate(if_true, ids[1], scope, fate)
      } else {
        @evaluate(if_false, ids[2], scope, fate)
      }
    }
    :bind(_, value, body) => {
      if body == :variable(scope.size) { return @evaluate(value, ids[0], scope, fate) }
      later = @mentioned(body, scope, fate, new_variables: 1)
      bound = @evaluate_holding(later, value, ids[0], scope, @fates(expr, scope.size, fate)[0])
      @evaluate(body, ids[1], scope + [bound], fate)
    }
    :join(shape, first, second) => {
      (first_part, second_part) =
        @evaluate_both(first, second, ids, scope, @fates(expr, scope.size, fate)[0])
      @count_kept([first_part, second_part])
      @parts.extend([first_part, second_part])
      :joined(shape, @parts.size - 2, @parts.size - 1)
    }
    :split_pair(pair, _, body) => {
      later = @mentioned(body, scope, fate, new_variables: 2)
      :joined(:pair, first, second) =
        @evaluate_holding(later, pair, ids[0], scope) else fail NoValue.wrong_kind
      @evaluate(body, ids[1], scope + [@parts[first], @parts[second]], fate)
    }
    :split_list(list, if_empty, _, if_cell) => {
      later = @mentioned(if_empty, scope, fate) + @mentioned(if_cell, scope, fate, new_variables: 2)
      match @evaluate_holding(later, list, ids[0], scope) {
        :constant(:empty) => @evaluate(if_empty, ids[1], scope, fate)
        :joined(:cell, item, rest) =>
          @evaluate(if_cell, ids[2], scope + [@parts[item], @parts[rest]], fate)
        else => fail NoValue.wrong_kind
      }
    }
    :call(function, arguments) => {
      var values = List<Value>()
      fates = @fates(expr, scope.size, fate)
      mentions = List.filled_by(arguments.size, at => @mentioned(arguments[at], scope, fates[at]))
      for at, argument in arguments {
        later = mentions[at + 1..].flat_map(others => others)
        values.push(@evaluate_holding(values + later, argument, ids[at], scope, fates[at]))
      }

      if @calls == max_calls { fail NoValue.too_many_calls }
      @calls += 1
      @call(function, values, if fate is :unused { :used } else { fate })
    }
    :error(message) => fail NoValue.error(message)
    :delay(work) => {
      @count_kept(@mentioned(expr, scope, fate))
      @delays.push(:unforced(work, id, scope))
      @most_unforced = max(@most_unforced, @delays.count(delay => delay is :unforced(_, _, _)))
      unforced = @delays.count(delay => delay is :unforced(_, other, _) and other == id)
      @tallies[id].created += 1
      @tallies[id].most_unforced = max(@tallies[id].most_unforced, unforced)
      :delay(@delays.size - 1)
    }
    :force(inner) => @force(@evaluate(inner, ids[0], scope, :used), fate)
  }
}

fn Model.call(edit self, function: FunctionId, arguments: [Value], fate: Fate) -> Value {
  program = @program
  @under_way.push(:call(function))
  value =
    @evaluate(program.functions[function].body, delays_before(program, function), arguments, fate)
  _ = @under_way.pop()
  value
}

fn Model.evaluate_both(
  edit self,
  first: Expr,
  second: Expr,
  ids: [DelayId],
  scope: [Value],
  fate: Fate,
) -> (Value, Value) {
  value = @evaluate_holding(@mentioned(second, scope, fate), first, ids[0], scope, fate)
  (value, @evaluate_holding([value], second, ids[1], scope, fate))
}

fn Model.evaluate_holding(
  edit self,
  values: [Value],
  expr: Expr,
  id: DelayId,
  scope: [Value],
  fate: Fate = :used,
) -> Value {
  @held.extend(values)
  value = @evaluate(expr, id, scope, fate)
  @held.truncate(@held.size - values.size)
  value
}

fn has_variable(expr: Expr, slot: Slot) -> Bool {
  var is_found = expr == :variable(slot)
  expr.each_child((child, _) => is_found = is_found or has_variable(child, slot))
  is_found
}

// Says for each of the expression's children whether its value is used.
fn Model.fates(self, expr: Expr, scope_size: Size, fate: Fate) -> List<Fate> {
  is_used = fate is not :unused
  are_used: List<Bool> = match expr {
    :constant(_) | :variable(_) | :error(_) => []
    :operation(_, _, _) => [true, true]
    :branch(_, _, _) | :split_list(_, _, _, _) => [true, is_used, is_used]
    :split_pair(_, _, _) => [true, is_used]
    :bind(_, _, body) => [is_used or @slots(body, scope_size + 1, fate).has(scope_size), is_used]
    :join(_, _, _) => [is_used, is_used]
    :call(function, _) => @parameters_used[function]
    :delay(_) | :force(_) => [true]
  }

  are_used.map(is_child_used => if is_child_used { Fate.used } else { Fate.unused })
}

// The variables that the expression may read, in any of its arms. A delay that's unused never runs.
fn Model.slots(self, expr: Expr, scope_size: Size, fate: Fate) -> List<Slot> {
  var slots = List<Slot>()
  @add_slots(expr, scope_size, fate, edit slots)
  slots
}

fn Model.add_slots(self, expr: Expr, scope_size: Size, fate: Fate, edit slots: List<Slot>) {
  if expr is :constant(_) or (expr is :variable(_) | :delay(_) and fate is :unused) { return }
  if expr is :variable(slot) { return slots.push(slot) }
  var fates = @fates(expr, scope_size, fate)
  expr.each_child(
    (child, count) => @add_slots(child, scope_size + count, fates.remove(0), edit slots)
  )
}

// The values of those that are in this scope.
fn Model.mentioned(
  self,
  expr: Expr,
  scope: [Value],
  fate: Fate,
  new_variables: Size = 0,
) -> List<Value> {
  slots = @slots(expr, scope.size + new_variables, fate)
  slots.filter(slot => slot < scope.size).map(slot => scope[slot])
}

// Counts the cells that are reached from what's held, or from what a new cell is about to hold.
fn Model.count_kept(edit self, contents: [Value]) {
  var pending = @held + contents, cells = Set<Value>()
  while pending.pop() is some(value) {
    if value is :constant(_) or not cells.add(value) { continue }
    if value is :joined(_, first, second) { pending.extend([@parts[first], @parts[second]]) }
    if value is :delay(index) {
      if @firsts.get(index) is some(first) { pending.push(:delay(first)) }
      match @delays[index] {
        :unforced(work, _, scope) => pending.append(@mentioned(work, scope, :used))
        :running => {}
        :done(computed) => pending.push(computed)
      }
    }
  }

  @cells_kept.push(cells.size)
}

fn Model.force(edit self, value: Value, fate: Fate = :used) -> Value {
  :delay(index) = value else return value
  computed = match replace(edit @delays[index], :running) {
    :unforced(work, id, scope) => {
      @tallies[id].computed += 1
      @under_way.push(:delay_in(function_with(@program, id)))
      result = if fate is :ends_chain(first) {
        @firsts[index] = first
        @evaluate(work, id + 1, scope, fate)
      } else {
        @evaluate_holding([value], work, id + 1, scope, :ends_chain(index))
      }

      _ = @under_way.pop()
      result
    }
    :done(computed) => computed
    :running => panic("a delay can't refer to itself")
  }

  @delays[index] = :done(computed)
  computed
}

fn Model.show(edit self, value: Value) -> Text {
  var rest = @force(value)
  match rest {
    :constant(:number(number)) => "{number}"
    :constant(:truth(truth)) => if truth { "true" } else { "false" }
    :joined(:pair, first, second) => "({@show_before(first, second)}, {@show(@parts[second])})"
    :delay(_) => fail NoValue.wrong_kind
    :constant(:empty) | :joined(:cell, _, _) => {
      var items = List<Text>()
      while rest is :joined(:cell, item, others) {
        items.push(@show_before(item, others))
        rest = @force(@parts[others])
      }

      if rest is not :constant(:empty) { fail NoValue.wrong_kind }
      "[{items.join(", ")}]"
    }
  }
}

// Shows one part of a pair or a list cell, while the other waits to be shown.
fn Model.show_before(edit self, part: Size, other: Size) -> Text {
  @held.push(@parts[other])
  text = @show(@parts[part])
  _ = @held.pop()
  text
}
