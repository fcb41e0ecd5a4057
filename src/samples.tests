// Makes random programs. Most are well typed and count down as they recurse, so that they
// return a value. Errors, wrong types and endless calls are scattered through them, so that
// evaluating anything too early shows. Their variables share a few names, and so hide each other.
import random
import ./syntax { Binder, Dialect, Expr, Function, Names, Operator, Program, Slot, names_of }

type Sort = number | truth | list(item: Sort) | pair(Sort, Sort)

data Variable { name: Text, sort: Sort }

// The first parameter is the countdown.
data Signature { parameters: List<Variable>, returns: Sort }

// Nothing hides the countdown. `f1` is also a function's name, and `iffy` starts with a keyword.
const countdown = "n"
const variable_names: List<Text> = ["a", "b", "c", "f1", "iffy", "_"]

const messages: List<Text> = ["planted", "", "fun # in", "déjà vu"]

type Maker {
  dialect: Dialect,
  has_marks: Bool,
  rng: random.Rng,
  sorts: List<Sort> = [],  // A program uses only a few, so that its variables and functions fit.
  signatures: List<Signature> = [],
  scope: List<Variable> = [],
  first_callable: Size = 0,
}

// The program's first function is `main`, and takes one number.
pub fn program(seed: u64, dialect: Dialect = :lazy, has_marks: Bool = false) -> Program {
  var maker = Maker { dialect, has_marks, rng: random.new(seed) }
  maker.sorts = [:number, :truth, :list(maker.new_sort(1)), maker.new_pair(1)]
  for id in 0..2 + maker.rng.below(4) {
    var parameters: List<Variable> = [Variable { name: countdown, sort: :number }]
    for _ in 0..if id == 0 { 0 } else { maker.rng.below(4) } {
      parameters.push(maker.variable(maker.sort(), parameters))
    }

    maker.signatures.push(Signature { parameters, returns: maker.sort() })
  }

  Program { functions: List.filled_by(maker.signatures.size, id => maker.function(id)) }
}

fn Maker.new_sort(edit self, depth: Int) -> Sort {
  match @rng.below(if depth == 0 { 4 } else { 8 }) {
    0..=2 => :number
    3 => :truth
    4 | 5 => :list(@new_sort(depth - 1))
    else => @new_pair(depth - 1)
  }
}

fn Maker.new_pair(edit self, depth: Int) -> Sort { :pair(@new_sort(depth), @new_sort(depth)) }

fn Maker.sort(edit self) -> Sort {
  if @rng.below(2) == 0 { :number } else { @sorts[@rng.below(@sorts.size)] }
}

// Only `_` may be repeated in one heading or pattern.
fn Maker.variable(edit self, sort: Sort, siblings: [Variable]) -> Variable {
  names = variable_names.filter(name => name == "_" or siblings.all(other => other.name != name))
  Variable { name: names[@rng.below(names.size)], sort }
}

fn Maker.binder(edit self, variable: Variable) -> Binder {
  is_marked = @has_marks and variable.name != "_" and @rng.below(3) == 0
  Binder { name: variable.name, is_marked }
}

// The variables that an expression can name here.
fn Maker.visible(self) -> List<Slot> {
  var slots = List<Slot>()
  for slot, variable in @scope {
    is_hidden = @scope[slot + 1..].any(later => later.name == variable.name)
    if variable.name != "_" and not is_hidden { slots.push(slot) }
  }

  slots
}

fn Maker.function(edit self, id: Size) -> Function {
  signature = @signatures[id]
  @scope = signature.parameters
  @first_callable = id + 1
  var body = @expr(signature.returns, 3)
  if @rng.below(3) > 0 {
    @first_callable = 0
    is_over = Expr.operation(:at_most, :variable(0), :constant(:number(0)))
    body = :branch(is_over, body, @expr(signature.returns, 4))
  }

  name = if id == 0 { "main" } else { "f{id}" }
  Function { name, parameters: signature.parameters.map(parameter => @binder(parameter)), body }
}

fn Maker.expr(edit self, sort: Sort, depth: Int) -> Expr {
  if depth == 0 { return @leaf(sort) }
  match @rng.below(12) {
    0 => @leaf(sort)
    1 | 2 => :branch(@expr(:truth, depth - 1), @expr(sort, depth - 1), @expr(sort, depth - 1))
    3 | 4 => {
      bound = @variable(@sort(), [])
      :bind(@binder(bound), @passed(bound.sort, depth - 1), @expr_with([bound], sort, depth - 1))
    }
    5 | 6 => @split(sort, depth - 1)
    7..=9 => @call(sort, depth - 1) else @built(sort, depth - 1)
    else => @built(sort, depth - 1)
  }
}

// Makes an argument, the value of a `let` or a part. An eager program delays these at random, so
// it has what no translation does, such as a delayed constant or a delay of a delay.
fn Maker.passed(edit self, sort: Sort, depth: Int) -> Expr {
  expr = @expr(sort, depth)
  if @dialect is :lazy { return expr }
  match @rng.below(40) {
    0 => :delay(:delay(expr))
    1 => :force(:delay(:delay(expr)))
    2..=9 => expr
    else => :delay(expr)
  }
}

// An eager program sometimes forgets to force a variable.
fn Maker.use(edit self, slot: Slot) -> Expr {
  if @dialect is :lazy or @rng.below(20) == 0 { :variable(slot) } else { :force(:variable(slot)) }
}

// Takes apart a pair or a list, which may have come out of another.
fn Maker.split(edit self, sort: Sort, depth: Int) -> Expr {
  known = @sorts + @scope.map(variable => variable.sort)
  wholes = known.filter(whole => whole is :list(_) | :pair(_, _))
  whole = wholes[@rng.below(wholes.size)]
  (first_sort, second_sort) = parts_of(whole)
  first = @variable(first_sort, [])
  second = @variable(second_sort, [first])
  names = Names { first: first.name, second: second.name }
  subject = @expr(whole, depth)
  body = @arm([first, second], sort, depth)
  if whole is :pair(_, _) { return :split_pair(subject, names, body) }
  :split_list(subject, @expr(sort, depth), names, body)
}

// Each marked name in a pattern is bound again, as the parser does it.
fn Maker.arm(edit self, parts: [Variable], sort: Sort, depth: Int) -> Expr {
  marked = [0, 1].filter(index => @binder(parts[index]).is_marked)
  var body = @expr_with(parts + marked.map(index => parts[index]), sort, depth)
  for index in reverse marked {
    body = :bind(
      Binder { name: parts[index].name, is_marked: true },
      :variable(@scope.size + index),
      body,
    )
  }

  body
}

fn parts_of(whole: Sort) -> (Sort, Sort) {
  match whole {
    :list(item) => (item, whole)
    :pair(first, second) => (first, second)
    :number | :truth => panic("only a pair or a list has parts")
  }
}

fn Maker.expr_with(edit self, bound: [Variable], sort: Sort, depth: Int) -> Expr {
  @scope.extend(bound)
  expr = @expr(sort, depth)
  @scope.truncate(@scope.size - bound.size)
  expr
}

fn Maker.call(edit self, sort: Sort, depth: Int) -> Expr? {
  var ids = List<Size>()
  for id in @first_callable..@signatures.size {
    if @signatures[id].returns == sort { ids.push(id) }
  }

  id: Size = try @rng.choice(ids)
  step = if @rng.below(30) == 0 { 0 } else { 1 }
  var arguments: List<Expr> = [:operation(:subtract, :variable(0), :constant(:number(step)))]
  for parameter in copy @signatures[id].parameters[1..] {
    arguments.push(@passed(parameter.sort, @rng.below(depth + 1)))
  }

  :call(id, arguments)
}

fn Maker.built(edit self, sort: Sort, depth: Int) -> Expr {
  match sort {
    :number | :truth => {
      operators =
        Operator.all.filter(operator => (operator.level is :comparison) == (sort is :truth))
      :operation(
        operators[@rng.below(operators.size)],
        @expr(:number, depth),
        @expr(:number, depth),
      )
    }
    :list(item) => :join(:cell, @passed(item, depth), @passed(sort, depth))
    :pair(first, second) => :join(:pair, @passed(first, depth), @passed(second, depth))
  }
}

fn Maker.leaf(edit self, sort: Sort) -> Expr {
  visible = @visible()
  fitting = visible.filter(slot => @scope[slot].sort == sort)
  roll = @rng.below(100)
  if roll < 3 { return :error(messages[@rng.below(messages.size)]) }
  if roll < 4 { return :variable(visible[@rng.below(visible.size)]) }
  if roll < 80 and @rng.choice(fitting) is some(slot) { return @use(slot) }
  match sort {
    :number => :constant(:number(@number()))
    :truth => :constant(:truth(@rng.below(2) == 0))
    :list(_) => if @rng.below(3) == 0 { @built(sort, 0) } else { :constant(:empty) }
    :pair(_, _) => @built(sort, 0)
  }
}

fn Maker.number(edit self) -> Int {
  match @rng.below(100) {
    0 => Int.min_value()
    1 => Int.max_value()
    else => @rng.below(12) - 3
  }
}

// Says whether the expression uses a variable that hides another.
fn uses_hiding_name(expr: Expr, scope: [Text]) -> Bool {
  if expr is :variable(slot) { return scope[..slot].has(scope[slot]) }

  bound: List<Text> = match expr {
    :bind(binder, _, _) => [binder.name]
    :split_pair(_, names, _) | :split_list(_, _, names, _) => [names.first, names.second]
    else => []
  }

  var is_found = false
  expr.each_child((child, count) => {
    is_found = is_found or uses_hiding_name(child, scope + bound[..count])
  })

  is_found
}

test "many programs use a name that hides another" {
  programs = List.filled_by(200, seed => program(u64(seed)))
  expect programs.count(sample => {
    sample.functions.any(function => uses_hiding_name(function.body, names_of(function.parameters)))
  }) > 100
}
