// Writes a program as text that the parser reads back as the same tree.
import ./syntax { Binder, Constant, Expr, Function, Level, Names, Program, names_of }

type Printer { program: read Program, scope: List<Text>, out: Text = "" }

pub fn program_text(program: Program) -> Text {
  program.functions.map(function => function_text(program, function)).join("\n")
}

pub fn heading(function: Function) -> Text {
  "{function.name}({function.parameters.map(binder_text).join(", ")})"
}

fn binder_text(binder: Binder) -> Text {
  if binder.is_marked { "!{binder.name}" } else { binder.name }
}

pub fn constant_text(constant: Constant) -> Text {
  match constant {
    :number(number) => "{number}"
    :truth(truth) => "{truth}"
    :empty => "[]"
  }
}

fn function_text(program: Program, function: Function) -> Text {
  var printer = Printer { program, scope: names_of(function.parameters) }
  printer.out.add("fun {heading(function)} =")
  printer.clause(function.body, 0)
  "{printer.out}\n"
}

// How far a statement's lines are indented, or none if it's inside an expression, and so on one
// line.
type Indent = Int?

// The parser turns these three into an `if`, and the printer turns them back.
type Logic = either(read Expr, read Expr) | both(read Expr, read Expr) | negation(read Expr)

fn logic_of(expr: Expr) -> Logic? {
  match expr {
    :branch(test, :constant(:truth(false)), :constant(:truth(true))) => :negation(test)
    :branch(left, :constant(:truth(true)), right) => :either(left, right)
    :branch(left, right, :constant(:truth(false))) => :both(left, right)
    else => none
  }
}

fn is_whole_list(expr: Expr) -> Bool {
  if expr is :join(:cell, _, rest) { is_whole_list(rest) } else { expr is :constant(:empty) }
}

fn level_of(expr: Expr) -> Level {
  match expr {
    :branch(_, _, _) => match logic_of(expr) {
      some(:either(_, _)) => :either
      some(:both(_, _)) => :both
      some(:negation(_)) => :negation
      none => :open
    }
    :bind(_, _, _) | :split_pair(_, _, _) | :split_list(_, _, _, _) => :open
    :operation(operator, _, _) => operator.level
    :join(:cell, _, _) => if is_whole_list(expr) { :atom } else { :cell }
    :join(:pair, _, _) | :constant(_) | :variable(_) | :call(_, _) => :atom
    :error(_) | :delay(_) | :force(_) => :atom
  }
}

// Writes what follows a `=`, `then`, `else` or `->`. A statement gets lines of its own.
fn Printer.clause(edit self, expr: Expr, indent: Indent) {
  inner = if level_of(expr) is :open { indent.map(spaces => spaces + 2) } else { none }
  @separate(inner)
  @write(expr, inner)
}

fn Printer.separate(edit self, indent: Indent) {
  @out.add(if indent is some(spaces) { "\n" + " ".repeat(spaces) } else { " " })
}

// Writes an expression on one line, in parentheses if it's looser than `loosest`.
fn Printer.operand(edit self, expr: Expr, loosest: Level) {
  needs_parentheses = level_of(expr).is_looser_than(loosest)
  if needs_parentheses { @out.add("(") }
  @write(expr, none)
  if needs_parentheses { @out.add(")") }
}

fn Printer.write(edit self, expr: Expr, indent: Indent) {
  if logic_of(expr) is some(logic) { return @logic(logic) }
  match expr {
    :constant(constant) => @out.add(constant_text(constant))
    :variable(slot) => @out.add(@scope[slot])
    :operation(operator, left, right) => {
      @operand(left, if operator.level is :comparison { :cell } else { operator.level })
      @out.add(" {operator.symbol} ")
      @operand(right, operator.level.tighter())
    }
    :branch(condition, if_true, if_false) => @branch(condition, if_true, if_false, indent)
    :bind(binder, value, body) => {
      @enclosed("let {binder_text(binder)} = ", value, " in")
      @separate(indent)
      @scope.push(binder.name)
      @write(body, indent)
      _ = @scope.pop()
    }
    :join(:pair, first, second) => {
      @enclosed("(", first, ", ")
      @enclosed("", second, ")")
    }
    :join(:cell, item, rest) if is_whole_list(rest) => {
      @enclosed("[", item, "")
      @rest_of_list(rest)
    }
    :join(:cell, item, rest) => @infix(item, "::", rest, :cell)
    :split_pair(pair, names, body) => {
      @enclosed("case ", pair, " of ({names.first}, {names.second}) ->")
      @arm(names, body, indent)
    }
    :split_list(list, if_empty, names, if_cell) => {
      @enclosed("case ", list, " of")
      @separate(indent)
      @out.add("| [] ->")
      @clause(if_empty, indent)
      @separate(indent)
      @out.add("| {names.first} :: {names.second} ->")
      @arm(names, if_cell, indent)
    }
    :call(function, arguments) => {
      @out.add("{@program.functions[function].name}(")
      for index, argument in arguments {
        @enclosed(if index > 0 { ", " } else { "" }, argument, "")
      }

      @out.add(")")
    }
    :error(message) => @out.add("error(\"{message}\")")
    :delay(inner) => @enclosed("delay(", inner, ")")
    :force(inner) => @enclosed("force(", inner, ")")
  }
}

fn Printer.logic(edit self, logic: Logic) {
  match logic {
    :either(left, right) => @infix(left, "or", right, :either)
    :both(left, right) => @infix(left, "and", right, :both)
    :negation(test) => {
      @out.add("not ")
      @operand(test, :negation)
    }
  }
}

// Writes an operator that groups to the right.
fn Printer.infix(edit self, left: Expr, symbol: Str, right: Expr, level: Level) {
  @operand(left, level.tighter())
  @out.add(" {symbol} ")
  @operand(right, level)
}

fn Printer.branch(edit self, condition: Expr, if_true: Expr, if_false: Expr, indent: Indent) {
  @enclosed("if ", condition, " then")
  @clause(if_true, indent)
  @separate(indent)
  @out.add("else")
  if if_false is not :branch(_, _, _) { return @clause(if_false, indent) }

  // A chain of `else if` stays at one indent.
  @out.add(" ")
  @write(if_false, indent)
}

fn Printer.arm(edit self, names: Names, body: Expr, indent: Indent) {
  @scope.extend([names.first, names.second])
  @clause(body, indent)
  @scope.truncate(@scope.size - 2)
}

fn Printer.rest_of_list(edit self, rest: Expr) {
  :join(:cell, item, others) = rest else return @out.add("]")
  @enclosed(", ", item, "")
  @rest_of_list(others)
}

fn Printer.enclosed(edit self, before: Str, expr: Expr, after: Str) {
  @out.add(before)
  @write(expr, none)
  @out.add(after)
}
