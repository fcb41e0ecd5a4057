// Says which function the solver should review next.
import ./syntax { Expr, FunctionId, Program }

type Entry {
  callers: List<FunctionId> = [],
  reviews: Size = 0,  // how often it has been reviewed
  is_due: Bool = false,
}

pub type Agenda {
  entries: List<Entry>,                    // for each function
  due: Heap<(Size, FunctionId)> = Heap(),  // each function that's due, after its `reviews`
}

// Every function is due at first.
pub fn Agenda.new(program: Program) -> Agenda {
  var agenda = Agenda { entries: List.filled(program.functions.size, Entry {}) }
  for id, function in program.functions {
    agenda.note_calls(id, function.body)
    agenda.add(id)
  }

  agenda
}

fn Agenda.note_calls(edit self, caller: FunctionId, expr: Expr) {
  if expr is :call(function, _) and @entries[function].callers.last() != caller {
    @entries[function].callers.push(caller)
  }

  expr.each_child((child, _) => @note_calls(caller, child))
}

pub fn Agenda.is_empty(self) -> Bool { @due.is_empty() }

pub fn Agenda.add(edit self, function: FunctionId) {
  edit entry = @entries[function]
  if not replace(edit entry.is_due, true) { @due.push((entry.reviews, function), (a, b) => a < b) }
}

pub fn Agenda.add_callers_of(edit self, function: FunctionId) {
  for caller in copy @entries[function].callers { @add(caller) }
}

// The function that's been reviewed least goes first. So one that calls thousands of others waits
// for them, and isn't walked again each time that one of them changes.
pub fn Agenda.take_next(edit self) -> FunctionId? {
  (_, function) = try @due.pop((a, b) => a < b)
  @entries[function].is_due = false
  @entries[function].reviews += 1
  function
}
