// Rewrites eager code so that an argument keeps nothing alive if its parameter is never used.
//
// Such an argument does all the work that it did, and makes the same delays. But it only reads the
// variables that the work takes, and lets go of each part of its value as soon as that's made.
import ./syntax { Binder, Expr, Function, Program }

// What becomes of an expression's value. The code in a delay that's dropped is never run.
type Fate = used | dropped | never_run

// Says for each parameter of each function whether the body mentions it.
pub type Uses { parameters: List<List<Bool>> }

pub fn Uses.new(program: Program) -> Uses {
  parameters = program.functions.map(function => {
    used = function.body.variables(function.parameters.size)
    List.filled_by(function.parameters.size, slot => used.has(slot))
  })

  Uses { parameters }
}

// Returns the function's new body, or none if it has no such argument. Most have none, so it pays
// to look first: rewriting copies the whole body, which takes a wide program a fifth more memory.
pub fn Uses.drop_arguments(self, function: Function) -> Expr? {
  if not @has_unused_argument(function.body) { return none }
  @rewritten(function.body, function.parameters.size, :used)
}

fn Uses.has_unused_argument(self, expr: Expr) -> Bool {
  var is_found = expr is :call(function, _) and @parameters[function].has(false)
  expr.each_child((child, _) => is_found = is_found or @has_unused_argument(child))
  is_found
}

fn Uses.rewritten(self, expr: Expr, scope_size: Size, fate: Fate) -> Expr {
  // Whatever it takes to compute the expression is used, even if its own value isn't.
  operand: Fate = if fate is :never_run { :never_run } else { :used }
  match expr {
    :constant(_) | :error(_) => expr
    :variable(_) => if fate is :used { expr } else { nothing() }
    :operation(operator, left, right) => :operation(
      operator,
      @rewritten(left, scope_size, operand),
      @rewritten(right, scope_size, operand),
    )
    :branch(condition, if_true, if_false) => :branch(
      @rewritten(condition, scope_size, operand),
      @rewritten(if_true, scope_size, fate),
      @rewritten(if_false, scope_size, fate),
    )
    :bind(binder, value, body) => {
      new_body = @rewritten(body, scope_size + 1, fate)
      is_read = fate is :dropped and new_body.variables(scope_size + 1).has(scope_size)
      :bind(binder, @rewritten(value, scope_size, if is_read { :used } else { fate }), new_body)
    }
    :join(shape, first, second) => let_go(
      :join(shape, @rewritten(first, scope_size, fate), @rewritten(second, scope_size, fate)),
      fate,
    )
    :split_pair(pair, names, body) => :split_pair(
      @rewritten(pair, scope_size, operand),
      names,
      @rewritten(body, scope_size + 2, fate),
    )
    :split_list(list, if_empty, names, if_cell) => :split_list(
      @rewritten(list, scope_size, operand),
      @rewritten(if_empty, scope_size, fate),
      names,
      @rewritten(if_cell, scope_size + 2, fate),
    )
    :call(function, arguments) => {
      new_arguments = List.filled_by(arguments.size, slot => {
        is_dropped = fate is not :never_run and not @parameters[function][slot]
        @rewritten(arguments[slot], scope_size, if is_dropped { :dropped } else { operand })
      })

      let_go(:call(function, new_arguments), fate)
    }
    :delay(work) => let_go(
      :delay(@rewritten(work, scope_size, if fate is :used { :used } else { :never_run })),
      fate,
    )
    :force(inner) => let_go(:force(@rewritten(inner, scope_size, operand)), fate)
  }
}

fn nothing() -> Expr { :constant(:empty) }

// If the value is dropped, returns `let _ = expr in []`.
fn let_go(take expr: Expr, fate: Fate) -> Expr {
  if fate is :dropped { :bind(Binder { name: "_" }, expr, nothing()) } else { expr }
}
