// Makes random lazy programs. Most are well typed and count down as they recurse, so that they
// return a value. Errors, wrong types and endless calls are scattered through them, so that
// evaluating anything too early shows.
import random
import ./syntax { Expr, Function, Names, Operator, Program }

// A list holds numbers, and a pair holds a number and a list.
type Sort = number | truth | list | pair

// The first parameter is the countdown.
data Signature { parameters: List<Sort>, returns: Sort }

type Maker {
  rng: random.Rng,
  signatures: List<Signature> = [],
  scope: List<Sort> = [],
  first_callable: Size = 0,
}

// The program's first function takes one number.
pub fn program(seed: u64) -> Program {
  var maker = Maker { rng: random.new(seed) }
  for id in 0..2 + maker.rng.below(4) {
    var parameters: List<Sort> = [:number]
    for _ in 0..if id == 0 { 0 } else { maker.rng.below(4) } { parameters.push(maker.sort()) }
    maker.signatures.push(Signature { parameters, returns: maker.sort() })
  }

  Program { functions: List.filled_by(maker.signatures.size, id => maker.function(id)) }
}

fn Maker.sort(edit self) -> Sort {
  if @rng.below(2) == 0 { :number } else { Sort.all[@rng.below(4)] }
}

fn Maker.function(edit self, id: Size) -> Function {
  signature = @signatures[id]
  @scope = signature.parameters
  @first_callable = id + 1
  var body = @expr(signature.returns, 3)
  if @rng.below(3) > 0 {
    @first_callable = 0
    is_over = Expr.operation(:at_most, :variable(0), :constant(:number(0)))
    body = :branch(is_over, body, @expr(signature.returns, 4))
  }

  Function { name: "f{id}", parameters: List.filled_by(@scope.size, slot => "v{slot}"), body }
}

fn Maker.expr(edit self, sort: Sort, depth: Int) -> Expr {
  if depth == 0 { return @leaf(sort) }
  slot = @scope.size
  names = Names { first: "v{slot}", second: "v{slot + 1}" }
  match @rng.below(12) {
    0 => @leaf(sort)
    1 | 2 => :branch(@expr(:truth, depth - 1), @expr(sort, depth - 1), @expr(sort, depth - 1))
    3 | 4 => {
      bound = @sort()
      :bind(names.first, @expr(bound, depth - 1), @expr_with([bound], sort, depth - 1))
    }
    5 => :split_pair(@expr(:pair, depth - 1), names, @expr_with([:number, :list], sort, depth - 1))
    6 => :split_list(
      @expr(:list, depth - 1),
      @expr(sort, depth - 1),
      names,
      @expr_with([:number, :list], sort, depth - 1),
    )
    7..=9 => @call(sort, depth - 1) else @built(sort, depth - 1)
    else => @built(sort, depth - 1)
  }
}

fn Maker.expr_with(edit self, bound: [Sort], sort: Sort, depth: Int) -> Expr {
  @scope.extend(bound)
  expr = @expr(sort, depth)
  @scope.truncate(@scope.size - bound.size)
  expr
}

fn Maker.call(edit self, sort: Sort, depth: Int) -> Expr? {
  var ids = List<Size>()
  for id in @first_callable..@signatures.size {
    if @signatures[id].returns == sort { ids.push(id) }
  }

  id: Size = try @rng.choice(ids)
  step = if @rng.below(30) == 0 { 0 } else { 1 }
  var arguments: List<Expr> = [:operation(:subtract, :variable(0), :constant(:number(step)))]
  for parameter in copy @signatures[id].parameters[1..] {
    arguments.push(@expr(parameter, @rng.below(depth + 1)))
  }

  :call(id, arguments)
}

fn Maker.built(edit self, sort: Sort, depth: Int) -> Expr {
  first = @expr(:number, depth)
  match sort {
    :number | :truth => {
      operators =
        Operator.all.filter(operator => (operator.level is :comparison) == (sort is :truth))
      :operation(operators[@rng.below(operators.size)], first, @expr(:number, depth))
    }
    :list => :join(:cell, first, @expr(:list, depth))
    :pair => :join(:pair, first, @expr(:list, depth))
  }
}

fn Maker.leaf(edit self, sort: Sort) -> Expr {
  var slots = List<Size>()
  for slot, other in @scope {
    if other == sort { slots.push(slot) }
  }

  roll = @rng.below(100)
  if roll < 3 { return :error("planted") }
  if roll < 4 { return :variable(@rng.below(@scope.size)) }
  if roll < 80 and @rng.choice(slots) is some(slot) { return :variable(slot) }
  match sort {
    :number => :constant(:number(@rng.below(12) - 3))
    :truth => :constant(:truth(@rng.below(2) == 0))
    :list => :constant(:empty)
    :pair => @built(:pair, 0)
  }
}
