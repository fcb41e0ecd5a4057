// The tree of a program. The lazy and the eager language share it, and differ in three ways: only
// the eager one has `delay` and `force`, only the lazy one has marks, and only the lazy one
// postpones anything without being told.

pub type Dialect = lazy | eager

pub data Program { functions: List<Function> }
pub data Function { name: Text, parameters: List<Binder>, body: Expr }

// A name where it's bound. If it has the mark `!`, its value is computed before its scope starts.
pub data Binder { name: Text, is_marked: Bool = false }

pub fn names_of(binders: [Binder]) -> List<Text> { binders.map(binder => binder.name) }

// A variable's position in its scope. The parameters come first, and each `let` or pattern adds its
// names at the end.
pub type Slot = Size

// A function's position in its program.
pub type FunctionId = Size

// A delay's position among those of an eager program, in the order that the printer writes them.
pub type DelayId = Size

pub type Expr =
  | constant(Constant)
  | variable(Slot)
  | operation(Operator, left: Expr, right: Expr)
  | branch(condition: Expr, if_true: Expr, if_false: Expr)
  | bind(Binder, value: Expr, body: Expr)
  | join(Shape, first: Expr, second: Expr)
  | split_pair(pair: Expr, names: Names, body: Expr)
  | split_list(list: Expr, if_empty: Expr, names: Names, if_cell: Expr)
  | call(FunctionId, arguments: List<Expr>)
  | error(message: Text)
  | delay(Expr)
  | force(Expr)

pub type Constant = number(Int) | truth(Bool) | empty

// What has two parts: a pair, or a list cell with an item and the rest of the list.
pub type Shape = pair | cell

// The names that a pattern gives to those two parts.
pub data Names { first: Text, second: Text }

// How tightly each kind of expression binds, from loosest to tightest.
pub type Level = open | either | both | negation | comparison | cell | sum | product | atom

pub table Operator | symbol: Str | level: Level {
  equal            | "=="        | :comparison
  unequal          | "!="        | :comparison
  less             | "<"         | :comparison
  at_most          | "<="        | :comparison
  greater          | ">"         | :comparison
  at_least         | ">="        | :comparison
  add              | "+"         | :sum
  subtract         | "-"         | :sum
  multiply         | "*"         | :product
  divide           | "/"         | :product
  remainder        | "%"         | :product
}

pub fn Level.is_looser_than(self, other: Level) -> Bool { Int(self) < Int(other) }

pub fn Level.tighter(self) -> Level { Level.all[Int(self) + 1] }

// Visits the expressions that are directly inside this one, each with the number of variables that
// this one adds to its scope.
pub fn Expr.each_child<E>(self, visit: fn(Expr, Size) fails E) {
  match self {
    :constant(_) | :variable(_) | :error(_) => {}
    :operation(_, first, second) | :join(_, first, second) => {
      visit(first, 0)
      visit(second, 0)
    }
    :branch(condition, if_true, if_false) => {
      visit(condition, 0)
      visit(if_true, 0)
      visit(if_false, 0)
    }
    :bind(_, value, body) => {
      visit(value, 0)
      visit(body, 1)
    }
    :split_pair(pair, _, body) => {
      visit(pair, 0)
      visit(body, 2)
    }
    :split_list(list, if_empty, _, if_cell) => {
      visit(list, 0)
      visit(if_empty, 0)
      visit(if_cell, 2)
    }
    :call(_, arguments) => for argument in arguments { visit(argument, 0) }
    :delay(inner) | :force(inner) => visit(inner, 0)
  }
}

// The variables of its scope that the expression mentions.
pub fn Expr.variables(self, scope_size: Size) -> Set<Slot> {
  var used = Set<Slot>()
  add_variables(self, scope_size, edit used)
  used
}

fn add_variables(expr: Expr, scope_size: Size, edit used: Set<Slot>) {
  if expr is :variable(slot) and slot < scope_size { used.add(slot) }
  expr.each_child((child, _) => add_variables(child, scope_size, edit used))
}
