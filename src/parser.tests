fn body_of(text: Str) -> Expr { parse("fun f(a, b, c) = {text}", :lazy).functions[0].body }

// Returns the message for a program's mistake, after the text where it points.
fn mistake(source: Str, dialect: Dialect = :lazy) -> Text {
  _ = parse(source, dialect) catch e { return "{source[e.offset..].first_bytes(4)}: {e.message}" }
  "none"
}

expect body_of("a + b * c") == :operation(:add, :variable(0), body_of("b * c"))
expect body_of("a - b - c") == body_of("(a - b) - c")
expect body_of("a + 1 :: b :: c") == body_of("(a + 1) :: (b :: c)")
expect body_of("[a, b]") == body_of("a :: b :: []")
expect body_of("-a * b") == body_of("(0 - a) * b")
expect body_of("-9223372036854775808") == :constant(:number(Int.min_value()))

expect body_of("a or not b < 1 and c")
  == body_of("if a then true else if (if b < 1 then false else true) then c else false")

expect body_of("case a of x :: y -> y | [] -> b") == body_of("case a of | [] -> b | x :: y -> y")

test "a name means its nearest binding, and a `let` doesn't see itself" {
  expect body_of("let a = a in a") == :bind(Binder { name: "a" }, :variable(0), :variable(3))
  expect body_of("case a of (_, b) -> b")
    == :split_pair(:variable(0), Names { first: "_", second: "b" }, :variable(4))
}

expect body_of("a # one\r+ b # two\r\n+ c") == body_of("a + b + c")

test "a function can call a later one" {
  expect parse("fun f() = g(1) fun g(x) = x", :lazy).functions[0].body
    == :call(1, [:constant(:number(1))])
}

test "only an eager program has delay and force" {
  source = "fun f(x) = force(delay(x))"
  expect parse(source, :eager).functions[0].body == :force(:delay(:variable(0)))
  expect mistake(source).starts_with("forc: `delay` and `force` belong in an eager program")
}

test "each mistake is named where it is" {
  expect mistake("fun f() = 1 fun f() = 2") == "f() : `f` is already defined"
  expect mistake("fun f(x, x) = 1") == "x) =: `x` is used twice"
  expect mistake("fun f(_, _) = _") == "_: there's no variable `_`"
  expect mistake("fun f() = (let x = 1 in x) + x") == "x: there's no variable `x`"
  expect mistake("fun f(x) = f(f)")
    == "f): there's no variable `f`, and a function can only be called"
  expect mistake("fun f(g) = g(1)") == "g(1): there's no function `g`"
  expect mistake("fun f(x) = f(1, 2)") == "f(1,: `f` takes 1 argument, but is given 2"
  expect mistake("fun f() = 1 < 2 < 3") == "< 3: comparisons don't chain, so join them with `and`"
  expect mistake("fun f() = 9223372036854775808") == "9223: this number doesn't fit in 64 bits"
  expect mistake("fun f() = error(1)") == "1): expected a message in quotes, but found `1`"
  expect mistake("fun f() = [1 2]") == "2]: expected `,` or `]`, but found `2`"
  expect mistake("fun f() = 1 +") == ": expected an expression, but found the end of the file"
  expect mistake("fun f(x) = case x of [] -> 1") == ": expected `|`, but found the end of the file"
}

test "a name may be marked where it's bound" {
  expect body_of("let !t = a in t")
    == :bind(Binder { name: "t", is_marked: true }, :variable(0), :variable(3))
  expect body_of("let!t=a in t!=b") == body_of("let ! t = a in t != b")
  expect parse("fun f(a, !b) = b", :lazy).functions[0].parameters
    == [Binder { name: "a" }, Binder { name: "b", is_marked: true }]
  expect mistake("fun f(!a, !a) = 1") == "a) =: `a` is used twice"
}

test "a marked name in a pattern is bound again by a marked `let`" {
  (marked, lets) = each(
    ("!x, y", "let !x = x in"),
    ("x, !y", "let !y = y in"),
    ("!x, !y", "let !x = x in let !y = y in"),
  )
  cell = marked.replace(",", " ::")
  body = "let z = x in [a, x, y, z]"
  expect body_of("case a of ({marked}) -> {body}") == body_of("case a of (x, y) -> {lets} {body}")

  expected = body_of("case a of [] -> b | x :: y -> {lets} {body}")
  expect body_of("case a of [] -> b | {cell} -> {body}") == expected
  expect body_of("case a of {cell} -> {body} | [] -> b") == expected
}

const misplaced = "`!` can only mark a variable's name where it's bound"

test "any other mark is a mistake, which points at the mark" {
  expect mistake("fun f() = let !_ = 1 in 2") == "!_ =: `_` can't be marked"
  expect mistake("fun f(!_) = 1") == "!_) : `_` can't be marked"
  expect mistake("fun f(a) = case a of (b, !_) -> b") == "!_) : `_` can't be marked"
  expect mistake("fun f(a) = case a of !(b, c) -> b") == "!(b,: {misplaced}"
  expect mistake("fun f(a) = case a of b :: c -> b | ![] -> 0") == "![] : {misplaced}"
  expect mistake("fun f() = let !!a = 1 in 2") == "!!a : {misplaced}"
  expect mistake("fun f() = let a! = 1 in 2") == "! = : {misplaced}"
  expect mistake("fun f() = let !") == "!: {misplaced}"
  expect mistake("fun !f() = 1") == "!f(): {misplaced}"
  expect mistake("fun f(a) = f(!a)") == "!a): {misplaced}"
  expect mistake("fun f(a) = a!") == "!: {misplaced}"
}

test "an eager program has no marks" {
  source = each(
    "fun f() = let !a = 1 in a",
    "fun f(!a) = 1",
    "fun f(b) = case b of (!a, _) -> a",
    "fun f(a) = !a",
  )
  expect mistake(source, :eager).starts_with("!a")
  expect mistake(source, :eager)
    .ends_with(": `!` belongs in a lazy program, and not in an eager one")
}

test "a tree that's too deep is refused, however it's written" {
  refusal = "f() : `f` is nested more than 2,000 levels deep"
  expect mistake("fun f() = 1{" + 1".repeat(1_999)}") == "none"
  expect mistake("fun f() = 1{" + 1".repeat(2_000)}") == refusal
  expect mistake("fun f() = [1{", 1".repeat(100_000)}]") == refusal
  expect mistake("fun f() = {"(".repeat(100_000)}") == refusal
}

test "each mark in a pattern is a level of nesting" {
  arms = "case a of (!b, !c) -> ".repeat(666)
  expect mistake("fun f(a) = {arms}case a of (b, c) -> b") == "none"
  expect mistake("fun f(a) = {arms}case a of (!b, c) -> b")
    == "f(a): `f` is nested more than 2,000 levels deep"
}

test "an eager program may be twice as deep, with parentheses at every level" {
  source = "fun f() = {"1 + (".repeat(3_999)}1{")".repeat(3_999)}"
  expect parse(source, :eager).functions.size == 1
}

// Each hole where one expression can be inside another, marked by `@`.
const holes: List<Text> = [
  "@ + a",
  "a + @",
  "a < @",
  "-@",
  "@ or a",
  "a or @",
  "@ and a",
  "a and @",
  "not @",
  "@ :: a",
  "a :: @",
  "[@]",
  "(@, a)",
  "(a, @)",
  "f(@)",
  "if @ then a else a",
  "if a then @ else a",
  "if a then a else @",
  "let b = @ in a",
  "let b = a in @",
  "case @ of (b, c) -> a",
  "case a of (b, c) -> @",
  "case @ of [] -> a | b :: c -> a",
  "case a of [] -> @ | b :: c -> a",
  "case a of [] -> a | b :: c -> @",
]

fn nested(hole: Str, depth: Int) -> Text {
  (before, after) = hole.cut('@')
  opening = "{before}(".repeat(depth - 1)
  closing = "){after else panic("a hole is marked")}".repeat(depth - 1)
  "fun f(a) = {opening}a{closing}"
}

test "every kind of expression may nest as deeply as its language allows, and no deeper" {
  (dialect, limit) = each((Dialect.lazy, 2_000), (Dialect.eager, 4_000))
  eager_holes: List<Text> = if dialect is :eager { ["delay(@)", "force(@)"] } else { [] }
  for hole in holes + eager_holes {
    expect parse(nested(hole, limit), dialect).functions.size == 1
    expect parse(nested(hole, limit + 1), dialect) fails SyntaxError { offset: 4, .. }
  }
}
