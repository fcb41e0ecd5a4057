// Reads a lazy or an eager program, and resolves its names.
import ./places { Places }
import ./source { Source }
import ./syntax {
  Binder, Dialect, Expr, Function, FunctionId, Level, Names, Operator, Program, Shape, names_of,
}
import ./tokens { SyntaxError, Token }

// Every pass recurses over the tree, so its depth has to be limited for the stack's sake.
const max_lazy_depth = 2_000

// The translation may put a `delay` or a `force` around each level.
table max_tree_depth(dialect: Dialect) -> Int {
  :lazy  => max_lazy_depth
  :eager => 2 * max_lazy_depth
}

data Signature { id: FunctionId, parameter_count: Size }

data Pattern { first: Binder, second: Binder }

type Parser {
  dialect: Dialect,
  tokens: List<Token>,
  at: Size = 0,
  signatures: Map<Text, Signature> = Map(),
  scope: List<Text> = [],
  nesting: Size = 0,
  places: Places = Places(),
}

pub data Parsed { program: Program, places: Places }

pub fn parse(text: Str, dialect: Dialect) -> Program {
  parse_with_places(Source(text), dialect).program
}

pub fn parse_with_places(source: Source, dialect: Dialect) -> Parsed {
  var parser = Parser { dialect, tokens: tokens.split(source) }
  parser.declare_functions()

  var functions = List<Function>()
  while parser.next().kind is not :end { functions.push(parser.function()) }
  Parsed { program: Program { functions }, places: parser.places }
}

// Reads every heading first, so that a function can call one that comes after it.
fn Parser.declare_functions(edit self) {
  for start in 0..@tokens.size {
    if @tokens[start].text != "fun" { continue }
    @at = start
    (name, parameters) = @heading()
    if @signatures.has(name) { fail @error_at(start + 1, "`{name}` is already defined") }
    @signatures[name] = Signature { id: @signatures.size, parameter_count: parameters.size }
  }

  @at = 0
}

fn Parser.heading(edit self) -> (Text, List<Binder>) {
  @skip("fun")
  name = @name()
  @skip("(")
  var parameters = List<Binder>()
  while @has_item(parameters.size, ")") { parameters.push(@binder(parameters)) }
  @skip("=")
  (name, parameters)
}

fn Parser.function(edit self) -> Function {
  start = @at
  (name, parameters) = @heading()
  @scope = names_of(parameters)
  limit = max_tree_depth(@dialect)
  too_deep = @error_at(start + 1, "`{name}` is nested more than {limit.with_commas()} levels deep")
  body = @expression(:open) catch TooDeep {} { fail too_deep }
  if is_deeper_than(body, limit) { fail too_deep }
  Function { name, parameters, body }
}

// A chain such as `a + b + c`, or a list in brackets, is deeper than the calls that parsed it.
fn is_deeper_than(expr: Expr, limit: Int) -> Bool {
  var is_deeper = limit == 0
  expr.each_child((child, _) => is_deeper = is_deeper or is_deeper_than(child, limit - 1))
  is_deeper
}

// Reads an expression, and stops at any operator that's looser than `loosest`.
fn Parser.expression(edit self, loosest: Level) -> Expr {
  // Parentheses nest these calls but not the tree, so there's room for two pairs at each level.
  if @nesting == 3 * max_tree_depth(@dialect) { fail TooDeep {} }
  @nesting += 1
  expr = @operators(loosest)
  @nesting -= 1
  expr
}

// Reads an expression that a translation might delay.
fn Parser.place(edit self, loosest: Level) -> Expr {
  start = @next().offset
  expr = @expression(loosest)
  @places.note(expr, start)
  expr
}

// Reads the second part of a pair or a list cell, given the first and the offset where it began.
fn Parser.join(edit self, shape: Shape, start: Size, take first: Expr, loosest: Level) -> Expr {
  @places.note(first, start)
  :join(shape, first, @place(loosest))
}

fn Parser.operators(edit self, loosest: Level) -> Expr {
  start = @next().offset
  var left = @operand()
  loop {
    if @eat_at("or", :either, loosest) {
      left = :branch(left, :constant(:truth(true)), @expression(:either))
    } else if @eat_at("and", :both, loosest) {
      left = :branch(left, @expression(:both), :constant(:truth(false)))
    } else if @eat_at("::", :cell, loosest) {
      left = @join(:cell, start, left, :cell)
    } else if @next_operator() is some(operator)
        and @eat_at(operator.symbol, operator.level, loosest) {
      left = :operation(operator, left, @expression(operator.level.tighter()))
      if operator.level is :comparison and @next_operator() is not none {
        fail @error_at(@at, "comparisons don't chain, so join them with `and`")
      }
    } else {
      return left
    }
  }
}

fn Parser.operand(edit self) -> Expr {
  match @next().kind {
    :number => @number("")
    :name => @variable_or_call()
    :symbol | :keyword => @compound()
    :message | :end => fail @unexpected("an expression")
  }
}

fn Parser.compound(edit self) -> Expr {
  if @eat("true") { return :constant(:truth(true)) }
  if @eat("false") { return :constant(:truth(false)) }
  if @eat("(") { return @group_or_pair() }
  if @eat("[") { return @list() }
  if @eat("if") { return @branch() }
  if @eat("let") { return @bind() }
  if @eat("case") { return @case_arms() }
  if @eat("error") { return @error_call() }
  if @eat("delay") { return :delay(@eager_operand()) }
  if @eat("force") { return :force(@eager_operand()) }
  if @eat("not") {
    return :branch(@expression(:negation), :constant(:truth(false)), :constant(:truth(true)))
  }

  if not @eat("-") { fail @unexpected("an expression") }
  if @next().kind is :number { return @number("-") }
  :operation(:subtract, :constant(:number(0)), @expression(:atom))
}

fn Parser.number(edit self, sign: Str) -> Expr {
  number =
    "{sign}{@next().text}".to_int() else fail @error_at(@at, "this number doesn't fit in 64 bits")
  @at += 1
  :constant(:number(number))
}

fn Parser.variable_or_call(edit self) -> Expr {
  start = @at
  name = @name()
  if not @eat("(") {
    if name != "_" and @scope.find_last_where(other => other == name) is some(slot) {
      return :variable(slot)
    }

    hint = if @signatures.has(name) { ", and a function can only be called" } else { "" }
    fail @error_at(start, "there's no variable `{name}`{hint}")
  }

  signature = @signatures.get(name) else fail @error_at(start, "there's no function `{name}`")
  var arguments = List<Expr>()
  while @has_item(arguments.size, ")") { arguments.push(@place(:open)) }
  if arguments.size != signature.parameter_count {
    expected = signature.parameter_count.with_noun("argument", "arguments")
    fail @error_at(start, "`{name}` takes {expected}, but is given {arguments.size}")
  }

  :call(signature.id, arguments)
}

fn Parser.group_or_pair(edit self) -> Expr {
  start = @next().offset
  var expr = @expression(:open)
  if @eat(",") { expr = @join(:pair, start, expr, :open) }
  @skip(")")
  expr
}

fn Parser.list(edit self) -> Expr {
  var items = List<Expr>(), list = Expr.constant(:empty)
  while @has_item(items.size, "]") { items.push(@place(:open)) }
  while items.pop() is some(item) { list = :join(:cell, item, list) }
  list
}

fn Parser.branch(edit self) -> Expr {
  condition = @expression(:open)
  @skip("then")
  if_true = @expression(:open)
  @skip("else")
  :branch(condition, if_true, @expression(:open))
}

fn Parser.bind(edit self) -> Expr {
  binder = @binder([])
  @skip("=")
  value = @place(:open)
  @skip("in")
  :bind(binder, value, @expression_with([binder.name]))
}

fn Parser.case_arms(edit self) -> Expr {
  subject = @expression(:open)
  @skip("of")
  _ = @eat("|")
  if @eat("(") {
    pattern = @pattern(",")
    @skip(")")
    return :split_pair(subject, pattern.names(), @arm(pattern))
  }

  if @next().text == "[" {
    if_empty = @empty_arm()
    @skip("|")
    pattern = @pattern("::")
    return :split_list(subject, if_empty, pattern.names(), @arm(pattern))
  }

  cell_start = @places.offsets.size
  pattern = @pattern("::")
  if_cell = @arm(pattern)
  empty_start = @places.offsets.size
  @skip("|")
  if_empty = @empty_arm()
  @places.swap(cell_start, empty_start)
  :split_list(subject, if_empty, pattern.names(), if_cell)
}

fn Parser.empty_arm(edit self) -> Expr {
  for symbol in ["[", "]", "->"] { @skip(symbol) }
  @expression(:open)
}

// A mark in a pattern is short for a marked `let` that hides the name, so `(!a, b) -> e` is read as
// `(a, b) -> let !a = a in e`.
fn Parser.arm(edit self, pattern: Pattern) -> Expr {
  @skip("->")
  parts = [pattern.first, pattern.second]
  marked = parts.filter(part => part.is_marked)
  var body = @expression_with(names_of(parts) + names_of(marked))
  for index, part in reverse parts {
    if part.is_marked { body = :bind(part, :variable(@scope.size + index), body) }
  }

  body
}

fn Parser.pattern(edit self, separator: Str) -> Pattern {
  first = @binder([])
  @skip(separator)
  Pattern { first, second: @binder([first]) }
}

fn Pattern.names(self) -> Names { Names { first: @first.name, second: @second.name } }

fn Parser.expression_with(edit self, names: [Text]) -> Expr {
  outer_size = @scope.size
  @scope.extend(names)
  expr = @expression(:open)
  @scope.truncate(outer_size)
  expr
}

fn Parser.error_call(edit self) -> Expr {
  @skip("(")
  if @next().kind is not :message { fail @unexpected("a message in quotes") }
  message: Text = @next().text.trim_chars("\"")
  @at += 1
  @skip(")")
  :error(message)
}

// Reads what follows a `delay` or a `force`.
fn Parser.eager_operand(edit self) -> Expr {
  if @dialect is :lazy {
    fail @error_at(@at - 1, "`delay` and `force` belong in an eager program, and not in a lazy one")
  }

  @skip("(")
  expr = @expression(:open)
  @skip(")")
  expr
}

// Reads the comma before a list's next item, or else the list's closing bracket.
fn Parser.has_item(edit self, items_so_far: Size, closer: Str) -> Bool {
  if @eat(closer) { return false }
  if items_so_far > 0 and not @eat(",") { fail @unexpected("`,` or `{closer}`") }
  true
}

fn Parser.name(edit self) -> Text {
  if @next().kind is not :name { fail @unexpected("a name") }
  @at += 1
  @tokens[@at - 1].text
}

fn Parser.binder(edit self, taken: [Binder]) -> Binder {
  is_marked = @next().text == "!"
  if is_marked {
    marked = @tokens[@at + 1]
    if @dialect is :eager or marked.kind is not :name { fail @misplaced_mark() }
    if marked.text == "_" { fail @error_at(@at, "`_` can't be marked") }
    @at += 1
  }

  name = @name()
  if name != "_" and taken.any(other => other.name == name) {
    fail @error_at(@at - 1, "`{name}` is used twice")
  }

  Binder { name, is_marked }
}

fn Parser.next(self) -> read Token { @tokens[@at] }

fn Parser.next_operator(self) -> Operator? {
  Operator.all.first_where(operator => operator.symbol == @next().text)
}

fn Parser.eat(edit self, text: Str) -> Bool {
  if @next().text != text { return false }
  @at += 1
  true
}

fn Parser.eat_at(edit self, text: Str, level: Level, loosest: Level) -> Bool {
  not level.is_looser_than(loosest) and @eat(text)
}

fn Parser.skip(edit self, text: Str) {
  if not @eat(text) { fail @unexpected("`{text}`") }
}

fn Parser.unexpected(self, expected: Str) -> SyntaxError {
  if @next().text == "!" { return @misplaced_mark() }
  @error_at(@at, "expected {expected}, but found {@next().description()}")
}

fn Parser.misplaced_mark(self) -> SyntaxError {
  @error_at(@at, match @dialect {
    :lazy => "`!` can only mark a variable's name where it's bound"
    :eager => "`!` belongs in a lazy program, and not in an eager one"
  })
}

fn Parser.error_at(self, at: Size, take message: Text) -> SyntaxError {
  SyntaxError { offset: @tokens[at].offset, message }
}
