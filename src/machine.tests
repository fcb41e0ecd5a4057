import random
import ./eager_model
import ./parser
import ./samples
import ./trail { Line }

// What a test sees of a run that has a value. `cells_kept` is empty unless it was audited.
pub data Returned { value: Text, counts: Counts, cells_kept: List<Int> }

// Runs the program's first function.
pub fn returned(
  program: Program,
  inputs: [Int],
  max_calls: Int? = none,
  is_audited: Bool = false,
) -> Returned {
  var machine = Machine(program, 0, inputs, max_calls), value = ""
  if is_audited { machine.audit = [] }
  ended = machine.finish(program, text => value.add(text))
  if ended.error is some(error) { fail error }
  Returned { value, counts: ended.counts, cells_kept: machine.audit else [] }
}

fn ran(source: Str) -> Returned { returned(parser.parse(source, :eager), []) }

// Returns the value of an eager expression, or its error.
fn outcome(body: Str) -> Text {
  ran("fun f() = {body}").value catch RunError(e) { e.message }
}

expect outcome("(1 + 2 * 3, [1 < 2, 2 <= 1, 2 > 2, 2 >= 2, 1 == 1, 1 != 1])")
  == "(7, [true, false, false, true, true, false])"

expect outcome("1 + (case [2, 3] of [] -> 0 | x :: _ -> let y = x in y * y) + 10") == "15"
expect outcome("1 + (case (2, 3) of (a, b) -> if a > b then a else b)") == "4"
expect outcome("[delay((1, delay([]))), delay(2) :: delay([3])]") == "[(1, []), [2, 3]]"
expect outcome("delay(1 + 2)") == "3"
expect outcome("force(1) + force(delay(2))") == "3"

test "an eager program postpones only what it delays" {
  expect outcome("let x = error(\"no\") in 1") == "in `f`: no"
  expect outcome("let x = delay(error(\"no\")) in 1") == "1"
  expect outcome("delay(1) + 1")
    == "in `f`: expected a number for `+`, but found a delay that wasn't forced"
}

test "a wrong value is an error" {
  expect outcome("if 1 then 2 else 3") == "in `f`: expected true or false, but found 1"
  expect outcome("1 + true") == "in `f`: expected a number for `+`, but found true"
  expect outcome("case [1] of (a, b) -> a") == "in `f`: expected a pair, but found a list"
  expect outcome("case (1, 2) of [] -> 0 | a :: b -> a")
    == "in `f`: expected a list, but found a pair"
  expect outcome("1 :: 2") == "expected a list after `::` in the result, but found 2"
  expect outcome("delay(delay(1))") == "a delay in the result holds another delay"
  expect outcome("g() + 1 fun g() = 1 / 0") == "in `g`: division by zero"
}

test "a delay is computed once, however often it's forced" {
  result = ran("fun f() = let x = delay(g()) in (force(x) + force(x), x) fun g() = 21")
  expect result.value == "(42, 21)"
  expect result.counts == Counts {
    calls: 1,
    steps: 1,
    delays_created: 1,
    delays_computed: 1,
    most_unforced: 1,
    tallies: [Tally { created: 1, computed: 1, most_unforced: 1 }],
  }
}

test "each delay that's written has its own counts, in the order that they're written" {
  result = ran("""
    fun f() = g([1, 2, 3], delay(0))
    fun g(xs, t) = case xs of
      | [] -> force(delay(let _ = delay(1) in force(t)))
      | x :: r -> let d = delay(x) in if force(d) > 9 then delay(2) else g(r, delay(force(t) + x))
    """)
  expect result.counts.tallies.map(tally => (tally.created, tally.computed, tally.most_unforced))
    == [(1, 1, 1), (1, 1, 1), (1, 0, 1), (3, 3, 1), (0, 0, 0), (3, 3, 3)]
}

test "work with no call in it isn't done twice either" {
  // Each delay uses the one before it twice, so without sharing there would be 2^20 additions.
  doublings = "let x = delay(force(x) + force(x)) in ".repeat(20)
  result = ran("fun f() = let x = 1 in {doublings}[x, x]")
  expect result.value == "[1048576, 1048576]" and result.counts.steps == 20
}

test "a long chain of delays can be forced" {
  result = ran("""
    fun f() = count(100000, 0)
    fun count(n, total) = if n == 0 then force(total) else count(n - 1, delay(force(total) + 1))
    """)
  expect result.value == "100000" and result.counts.most_unforced == 100_000
}

test "a long loop uses the same cells again" {
  source = "fun f(n) = let pair = (n, delay(n)) in if n == 0 then pair else f(n - 1)"
  var machine = Machine(parser.parse(source, :eager), 0, [100_000])
  expect machine.execute() is :joined(:pair, address) and address < 20_000
}

test "a long list that has a name is collected as it's walked" {
  source = """
    fun f() = let xs = upto(1, 100000) in last(xs, 0) + 1
    fun upto(a, b) = if a > b then [] else a :: delay(upto(a + 1, b))
    fun last(xs, seen) = case xs of [] -> seen | x :: rest -> last(force(rest), x)
    """
  var machine = Machine(parser.parse(source, :eager), 0, [])
  expect machine.execute() == :constant(:number(100_001)) and machine.heap.in_use() < 20_000
}

// Makes 100,000 pairs that nothing keeps, and returns how many collections that took.
fn collections_for_garbage(take machine: Machine) -> Int {
  var count = 0
  for _ in 0..100_000 {
    if machine.heap.is_collection_due() { count += 1 }
    machine.stack.extend([:constant(:empty), :constant(:empty)])
    machine.join(:pair)
    _ = machine.pop()
  }

  count
}

test "collections are rare while each has a long way to search for its roots" {
  started = Machine(parser.parse("fun f() = f() + 1", :eager), 0, [])
  printing = Machine { ..started, callers: [], unprinted: List.filled(100_000, :text(")")) }
  expect collections_for_garbage(printing) == 1

  callers = List.filled(100_000, Caller { position: 1, base: 0, delay: none })
  expect collections_for_garbage(Machine { ..started, position: 1, callers }) == 1
}

test "a run stops at its limit on calls" {
  program = parser.parse("fun f(n) = if n == 0 then 0 else f(n - 1)", :eager)
  expect returned(program, [3], max_calls: 3).value == "0"
  expect returned(program, [4], max_calls: 3) fails RunError {
    message: "in `f`: stopped after 3 calls",
    trail: Trail { lines: [Line { activity: :call(0), count: 3 }], more: 0 },
  }
}

test "eager programs end as they do in a plain interpreter" (seed: u64, input: u8) {
  _ = eager_model.checked_ending(samples.program(seed, :eager), input % 6)
}

test "many of the random eager programs return a value, and leave a delay unforced" {
  endings =
    List.filled_by(2_000, seed => eager_model.checked_ending(samples.program(u64(seed), :eager), 3))
  expect endings.count(ending => ending is :returned(_)) > 1_000
  expect endings.count(ending => {
    ending is :returned(run) and 0 < run.counts.delays_computed < run.counts.delays_created
  }) > 300
}

// Each function may call any other, in tail position or not, at once or in a delay. Some of the
// calls return, and the rest go on to a failure far from `f0`.
fn chain_program(seed: u64) -> Program {
  var rng = random.new(seed), source = "fun f0(n) = f1(n)"
  count = 1 + rng.below(4)
  for id in 1..=count {
    var arms = List<Text>()
    for _ in 0..3 {
      call = "f{1 + rng.below(count)}(n - 1)"
      arms.push(match rng.below(12) {
        0 => "1 + {call}"
        1 => "force(delay({call}))"
        2 => "force(delay(force(delay({call} + 1))))"
        3 => "let _ = f{1 + rng.below(count)}(n % 3 - 100) in {call}"
        else => call
      })
    }

    source.add("""
       fun f{id}(n) = if n == 0 then error("end") else if n < -110 then 0
        else if n % 3 == 0 then {arms[0]} else if n % 3 == 1 then {arms[1]} else {arms[2]}
      """)
  }

  parser.parse(source, :eager)
}

test "a long way to a failure has the trail that a plain interpreter gives" (seed: u64, input: u8) {
  expect eager_model.checked_ending(chain_program(seed), input % 100) is :failed(_, _)
}

test "many of those trails are cut short, have a delay, or have a line that's repeated" {
  trails = List.filled_by(300, seed => {
    :failed(_, found) =
      eager_model.checked_ending(chain_program(u64(seed)), 60) else panic("it fails")
    found
  })

  expect trails.count(found => found.more > 20) > 100
  expect trails.count(found => found.lines.any(line => line.activity is :delay_in(_))) > 100
  expect trails.count(found => found.lines.any(line => line.count > 1)) > 100
}

// Ways to get the value of `$` that leave nothing else to do.
const links: List<Text> = [
  "force(delay($))",
  "pass(delay($))",
  "let d = delay($) in let _ = [d] in force(d)",
  "case (n, delay($)) of (_, d) -> force(d)",
  "case [delay($)] of [] -> 0 | d :: _ -> pass(d)",
  "if n < 0 then 0 else $",
  "n > 0 and ($)",
  "let value = $ in value",
]

fn linked(edit rng: random.Rng, take inner: Text) -> Text {
  for _ in 0..rng.below(4) { inner = links[rng.below(links.size)].replace("$", inner) }
  inner
}

// Goes round up to three functions, by way of those links, until its count is down to 0.
fn linked_loop(seed: u64, last: Str) -> Program {
  var rng = random.new(seed), source = ""
  count = 1 + rng.below(3)
  for id in 0..count {
    next = linked(edit rng, "f{(id + 1) % count}(n - 1)")
    source.add("fun f{id}(n) = if n == 0 then {last} else {next}\n")
  }

  parser.parse("{source} fun pass(d) = force(d)", :eager)
}

// The most cells, values on the stack and frames that a run holds at once.
fn most_held(program: Program, input: Int) -> (Int, Int, Int) {
  var machine = Machine(program, 0, [input]), values = 0, frames = 0
  machine.audit = []
  while not machine.callers.is_empty() {
    values = max(values, machine.stack.size)
    frames = max(frames, machine.callers.size)
    machine.step()
  }

  cells_kept = machine.audit else panic("it was set")
  (cells_kept.max() else 0, values, frames)
}

test "a loop that never has anything left to do holds no more when it's long" (seed: u64) {
  program = linked_loop(seed, "[n]")
  expect most_held(program, 36) == most_held(program, 12)
}

test "such a loop ends as it does in a plain interpreter" (seed: u64, input: u8) {
  last = each("[n]", "delay(n)", "1 / n")
  _ = eager_model.checked_ending(linked_loop(seed, last), input % 20)
}

test "the delays of a chain can be used in any order, and each is computed once" (seed: u64) {
  var rng = random.new(seed), source = "fun f(n) = let d0 = delay([n * n]) in"
  for id in 1..6 {
    next = linked(edit rng, "force(d{rng.below(id)})")
    source.add(" let d{id} = delay({next}) in")
  }

  uses = List.filled_by(5, _ => "force(d{rng.below(6)})").join(", ")
  program = parser.parse("{source} [{uses}] fun pass(d) = force(d)", :eager)
  expect eager_model.checked_ending(program, 3) is :returned(run)
    and run.value == "[[9], [9], [9], [9], [9]]"
}

// Ways to make an argument from `$` that don't look at it.
const carriers: List<Text> = [
  "(n, $)",
  "[$, id(n + 1)]",
  "delay(last($, 0))",
  "if n < 0 then 0 else $",
  "case (n, n) of (a, b) -> (a, $)",
  "case [n] of [] -> 0 | a :: b -> $",
  "let y = $ in (y, y)",
  "second($, n)",
]

// Ways to walk `xs` while `$` is an argument for a parameter that's never used.
const walks: List<Text> = [
  "second($, last(xs, 0))",
  "first(last(xs, 0), $)",
  "last(xs, 0) + first(1, $)",
  "let d = delay(first(1, $)) in last(xs, 0) + force(d)",
  "second(id(xs), second($, last(xs, 0)))",
]

test "an argument that's never used keeps no list, whatever its form or its place" (seed: u64) {
  var rng = random.new(seed), argument = "xs"
  for _ in 0..rng.below(4) {
    argument = carriers[rng.below(carriers.size)].replace("$", argument)
  }

  source = """
    fun f(n) = let xs = upto(1, n) in {walks[rng.below(walks.size)].replace("$", argument)}
    fun first(t, _) = t
    fun second(xs, t) = let xs = t in xs
    fun id(x) = x
    fun upto(a, b) = if a > b then [] else a :: delay(upto(a + 1, b))
    fun last(xs, seen) = case xs of [] -> seen | x :: rest -> last(force(rest), x)
    """
  program = parser.parse(source, :eager)
  expect most_held(program, 30) == most_held(program, 5)
  _ = eager_model.checked_ending(program, 5)
}
