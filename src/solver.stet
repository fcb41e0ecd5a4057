// Finds the facts about a program, by iterating to a fixed point. It starts by assuming that every
// function needs every argument, and drops each assumption that the function's body doesn't bear
// out. That may undo its callers' assumptions, so they're looked at again, until nothing changes.
import ./needs { Analysis, Facts, Group, Question }
import ./syntax { Expr, FunctionId, Program }

// A function with n parameters has 2^n groups, and a contrived program can ask about them all. Past
// this many of two or more, the answer is "not known", which may cost a need.
const max_larger_groups = 1_024

type Solver {
  program: read Program,
  limit: Size,
  facts: Facts,
  assumed: List<Set<Group>>,  // every group that has been in `facts`
  callers: List<Set<FunctionId>>,
  due: Set<FunctionId> = Set(),  // the functions to look at in the next round
  has_reached_limit: Bool = false,
}

pub fn analyze(program: Program, limit: Size = max_larger_groups) -> Analysis {
  claim result.program == program

  count = program.functions.size
  var solver = Solver {
    program,
    limit,
    facts: List.filled(count, []),
    assumed: List.filled(count, Set()),
    callers: List.filled(count, Set()),
  }

  for id, function in program.functions {
    solver.note_calls(id, function.body)
    _ = solver.assume(id, [])
    for slot in 0..function.parameters.size { _ = solver.assume(id, [slot]) }
  }

  solver.settle()
  for function in program.functions { solver.settle_lets(function.body, function.parameters.size) }
  Analysis.checked(program, solver.facts, solver.has_reached_limit)
    else panic("the solver stops only at a fixed point")
}

fn Solver.note_calls(edit self, caller: FunctionId, expr: Expr) {
  if expr is :call(function, _) { @callers[function].add(caller) }
  expr.each_child((child, _) => @note_calls(caller, child))
}

// Returns whether the assumption is new. One that has been dropped never comes back, so the
// iteration ends.
fn Solver.assume(edit self, function: FunctionId, take group: Group) -> Bool {
  max_groups = 1 + @program.functions[function].parameters.size + @limit
  if @assumed[function].has(group) { return false }
  if @assumed[function].size == max_groups {
    @has_reached_limit = true
    return false
  }

  @assumed[function].add(group)
  @facts[function].push(group)
  @due.add(function)
  true
}

fn Solver.settle(edit self) {
  while not @due.is_empty() {
    for function in replace(edit @due, Set()) { @review(function) }
  }
}

fn Solver.review(edit self, id: FunctionId) {
  program = @program
  function = program.functions[id]
  for group in copy @facts[id] {
    if needs.has_mark(function, group) { continue }
    if not @is_stuck(function.body, group, function.parameters.size) {
      @facts[id].retain(other => other != group)
      @due.add_all(@callers[id])
    }
  }
}

// Assumes the best about each new question that the expression raises, for `settle` to review.
fn Solver.is_stuck(edit self, expr: Expr, group: Group, scope_size: Size) -> Bool {
  var stuck = needs.flags(group, scope_size)
  loop {
    var questions = List<Question>(), has_assumed = false
    if needs.is_stuck(@facts, expr, edit stuck, edit questions) { return true }
    for question in take questions {
      if @assume(question.function, question.group) { has_assumed = true }
    }

    if not has_assumed { return false }
  }
}

// Finds the facts that it takes to say whether each unmarked `let` needs its variable.
fn Solver.settle_lets(edit self, expr: Expr, scope_size: Size) {
  if expr is :bind(binder, _, body) and not binder.is_marked {
    loop {
      _ = @is_stuck(body, [scope_size], scope_size + 1)
      if @due.is_empty() { break }
      @settle()
    }
  }

  expr.each_child((child, new_variables) => @settle_lets(child, scope_size + new_variables))
}
