// Finds the facts about a program, by iterating to a fixed point. It starts by assuming that every
// function needs every argument. When a function's body doesn't bear an assumption out, it has
// found a way to return, and drops every assumption that this rules out. That may undo those of its
// callers that rested on one, so they're looked at again, until nothing changes.
import ./agenda { Agenda }
import ./beliefs { Assumption, Beliefs, is_in_doubt, slots_where }
import ./needs { Analysis, Facts, Group }
import ./reasons { Grounds, Question }
import ./syntax { Expr, FunctionId, Program }
import ./verdicts { Subject, Verdict }

// A function with n parameters has 2^n groups, and a contrived program can ask about them all. Past
// this many of two or more, the answer is "not known", which may cost a need.
const max_larger_groups = 1_024

type Solver {
  program: read Program,
  beliefs: List<Beliefs>,  // for each function
  agenda: Agenda,
  has_reached_limit: Bool = false,
}

pub fn analyze(program: Program, limit: Size = max_larger_groups) -> Analysis {
  claim result.program == program

  var solver = Solver {
    program,
    beliefs: program.functions.map(function => Beliefs(function.parameters.size, limit)),
    agenda: Agenda(program),
  }

  solver.settle()
  for function in program.functions { solver.settle_lets(function.body, function.parameters.size) }
  facts: Facts =
    solver.beliefs.map(beliefs => beliefs.standing_ids().map(id => copy beliefs.group(id)))
  Analysis.checked(program, facts, solver.has_reached_limit)
    else panic("the solver stops only at a fixed point")
}

fn Solver.settle(edit self) {
  while @agenda.take_next() is some(function) { @review(function) }
}

fn Solver.review(edit self, id: FunctionId) {
  program = @program
  function = program.functions[id]
  var has_dropped = false
  for assumption in @beliefs[id].standing_ids() {
    if not is_in_doubt(@beliefs, Assumption { function: id, id: assumption }) { continue }
    group = copy @beliefs[id].group(assumption)
    if needs.has_mark(function, group) { continue }
    (verdict, grounds) = @judge(:function_body, function.body, group, function.parameters.size)
    if verdict is :stuck {
      @beliefs[id].confirm(assumption, grounds.rests_on)
    } else {
      @learn(id, grounds.is_used)
      has_dropped = true
    }
  }

  if has_dropped { @agenda.add_callers_of(id) }
}

// Assumes the best about each new question that the expression raises, for `settle` to review.
fn Solver.judge(
  edit self,
  subject: Subject,
  expr: Expr,
  group: Group,
  scope_size: Size,
) -> (Verdict, Grounds) {
  claim result.0 is not :open

  loop {
    (verdict, grounds) = verdicts.of(@beliefs, subject, expr, group, scope_size)
    if verdict is :returns and grounds.has_reached_limit { @has_reached_limit = true }
    if verdict is not :open { return (verdict, grounds) }
    for question in grounds.questions { @assume(question) }
  }
}

// An earlier question of the same walk may have covered this one, or left no room for it.
fn Solver.assume(edit self, question: Question) {
  edit beliefs = @beliefs[question.function]
  if beliefs.is_full() or beliefs.covering(slot => question.stuck.has(slot)) is not none { return }
  beliefs.assume(question.stuck.list())
  @agenda.add(question.function)
}

// Notes a way for the function's body to return. A call also uses each argument that's marked.
fn Solver.learn(edit self, function: FunctionId, is_used: [Bool]) {
  parameters = @program.functions[function].parameters
  way = slots_where(parameters.size, slot => is_used[slot] or parameters[slot].is_marked)
  @beliefs[function].learn(way)
}

// Finds the facts that it takes to say whether each unmarked `let` needs its variable.
fn Solver.settle_lets(edit self, expr: Expr, scope_size: Size) {
  if expr is :bind(binder, _, body) and not binder.is_marked {
    loop {
      _ = @judge(:let_body, body, [scope_size], scope_size + 1)
      if @agenda.is_empty() { break }
      @settle()
    }
  }

  expr.each_child((child, new_variables) => @settle_lets(child, scope_size + new_variables))
}
