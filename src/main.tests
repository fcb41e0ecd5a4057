// These tests run the real main on a simulated machine.
import random
import server/scenarios { CommandResult, run_command, start_command, write_file }
import ./samples

fn with_tool(scene: fn()) { scenarios.run(main, autostart: false, scene) }

// `trail` is the lines that follow the error, without their indent.
fn failure(exit_code: u8, message: Str, trail: [Str] = [], stdout: Str = "") -> CommandResult {
  lines = trail.map(line => "  {line}\n").join("")
  CommandResult { exit_code, stdout, stderr: "needful: {message}\n{lines}" }
}

const sum: Str = embed "../examples/sum.lazy"
const mean: Str = embed "../examples/mean.lazy"
const seconds: Str = embed "../examples/seconds.lazy"

test "report prints the needs, the translation, the value and the delays" with scenarios {
  expected = """
    Needs
      main(n)          needs n
      upto(low, high)  needs low, high
      sum(xs, total)   needs xs, total

    Eager program
      fun main(n) = sum(upto(1, n), 0)

      fun upto(low, high) =
        if low > high then []
        else low :: delay(upto(low + 1, high))

      fun sum(xs, total) =
        case xs of
        | [] -> total
        | x :: rest -> sum(force(rest), total + force(x))

    Value
      500500

    Delays                    without analysis  with analysis
      written in the program                 4              1
      created                            3,001          1,000
      computed                           3,001          1,000
      most unforced at once              1,001              1

    """
  with_tool(() => {
    expect run_command("report - 1000", input: sum) == CommandResult { stdout: expected }
  })
}

// No two numbers in a row or a column are the same, so each has to be in its place.
test "report tells the delays that were computed from those that weren't" with scenarios {
  source = """
    fun main(n) = first((count(n, 0), n / 0))
    fun count(n, total) = if n == 0 then total else count(n - 1, total + first((n * 2, 0)))
    fun first(pair) = case pair of (a, _) -> a
    """
  expected = """
    Value
      110

    Delays                    without analysis  with analysis
      written in the program                 5              3
      created                               32             12
      computed                              31             11
      most unforced at once                 12              2

    """
  with_tool(() => {
    expect run_command("report - 10", input: source).stdout.ends_with(expected)
  })
}

test "a program with no main is reported without a run" with scenarios {
  source = "fun pick(a, _) = a  fun wrap(a) = [a + 1]  fun spin(a) = spin(a + 1)"
  with_tool(() => {
    result = run_command("report -", input: source)
    expect result.exit_code == 0
    expect result.stdout.lines()[1..4] == [
      "  pick(a, _)  needs a",
      "  wrap(a)     needs nothing",
      "  spin(a)     needs a (it never returns)",
    ]
    expect result.stdout.ends_with("written in the program                 2              1\n")
    expect run_command("report - 1", input: source) == failure(1, "there's no function `main`")
  })
}

test "report gives the error that the lazy program has" with scenarios {
  source = "fun main() = f(spin())  fun f(x) = error(\"first\") + x  fun spin() = spin()"
  with_tool(() => {
    result = run_command("report -", input: source)
    expect result == failure(1, "in `f`: first", ["from `main`"], result.stdout)
    expect result.stdout.contains("fun main() = f(spin())")
  })
}

test "report runs `main` wherever it stands, and stops at its limit on calls" with scenarios {
  source = "fun count(n) = if n == 0 then 7 else count(n - 1)  fun main(n) = count(n) + 1"
  with_tool(() => {
    expect run_command("report - 2 --max-calls 3", input: source).stdout.contains("Value\n  8\n")

    stopped = run_command("report - 3 --max-calls 3", input: source)
    trail = ["from `count` (2 times)", "from `main`"]
    expect stopped == failure(1, "in `count`: stopped after 3 calls", trail, stopped.stdout)
    expect stopped.stdout.ends_with("written in the program                 1              0\n")
  })
}

test "a marked parameter is needed, and its argument isn't delayed" with scenarios {
  source = """
    fun main(n) = nth(n, from(n - n + 1))
    fun from(start) = fibs(0, start)
    fun fibs(a, !b) = a :: fibs(b, (a + b) % 1000007)
    fun nth(n, xs) = case xs of [] -> error("short") | x :: r -> if n == 0 then x else nth(n - 1, r)
    """
  expected = """
    Needs
      main(n)      needs n
      from(start)  needs start
      fibs(a, !b)  needs b
      nth(n, xs)   needs n, xs

    Eager program
      fun main(n) = nth(n, from(n - n + 1))

      fun from(start) = fibs(0, start)

      fun fibs(a, b) = a :: delay(fibs(b, (force(a) + b) % 1000007))

      fun nth(n, xs) =
        case xs of
        | [] -> error("short")
        | x :: r ->
          if n == 0 then force(x)
          else nth(n - 1, force(r))

    Value
      498402

    Delays                    without analysis  with analysis
      written in the program                 4              1
      created                            2,003          1,001
      computed                           2,002          1,000
      most unforced at once                  2              1

    """
  with_tool(() => {
    expect run_command("report - 1000", input: source) == CommandResult { stdout: expected }
  })
}

test "marked arguments are computed from left to right, before the body" with scenarios {
  source = """
    fun main(n) = f(error("first"), 1 / n, error("third"))
    fun f(a, !b, !c) = a
    """
  expected = """
    Needs
      main(n)       needs n (it never returns)
      f(a, !b, !c)  needs a, b, c

    Eager program
      fun main(n) = f(error("first"), 1 / n, error("third"))

      fun f(a, b, c) = a

    Delays                    without analysis  with analysis
      written in the program                 1              0

    """
  with_tool(() => {
    expect run_command("report - 0", input: source)
      == failure(1, "in `main`: division by zero", stdout: expected)
  })
}

test "an arm begins by forcing its marked names" with scenarios {
  source = mean.replace("case acc of (s, c)", "case acc of (!s, !c)")
  expected = """
    Needs
      main(n)      needs n
      upto(a, b)   needs a, b
      mean(xs)     needs xs
      go(xs, acc)  needs xs, acc

    Eager program
      fun main(n) = mean(upto(1, n))

      fun upto(a, b) =
        if a > b then []
        else a :: delay(upto(a + 1, b))

      fun mean(xs) =
        case go(xs, (0, 0)) of (s, c) -> force(s) / force(c)

      fun go(xs, acc) =
        case xs of
        | [] -> acc
        | x :: r ->
          case acc of (s, c) ->
            let s = force(s) in
            let c = force(c) in
            go(force(r), (delay(s + force(x)), delay(c + 1)))

    Value
      500

    Delays                    without analysis  with analysis
      written in the program                 5              3
      created                            4,001          3,000
      computed                           4,001          3,000
      most unforced at once                  3              3

    """
  with_tool(() => {
    expect run_command("report - 1000", input: source) == CommandResult { stdout: expected }
  })
}

test "the translation without the analysis obeys marks too" with scenarios {
  source = """
    fun f(!a, b) = let !t = a * b in let u = t + 1 in let !v = b in g(u - 1, t - 1, [u + v])
    fun g(p, !q, xs) = case xs of [] -> p + q | !x :: !r -> f(x + q, g(x, p, r))
    """
  expected = """
    fun f(a, b) =
      let t = a * force(b) in
      let u = delay(t + 1) in
      let v = force(b) in
      g(delay(force(u) - 1), t - 1, [delay(force(u) + v)])

    fun g(p, q, xs) =
      case force(xs) of
      | [] -> force(p) + q
      | x :: r ->
        let x = force(x) in
        let r = force(r) in
        f(x + q, delay(g(x, force(p), r)))

    """
  with_tool(() => {
    expect run_command("compile - --no-analysis", input: source)
      == CommandResult { stdout: expected }
  })
}

test "delays puts the ones that pile up first" with scenarios {
  expected = """
    at    in    for               created  computed  most unforced
    7:44  go    first of a pair     1,000     1,000          1,000
    7:51  go    second of a pair    1,000     1,000          1,000
    3:45  upto  rest of a list      1,000     1,000              1

    """
  with_tool(() => {
    expect run_command("delays - 1000", input: mean) == CommandResult { stdout: expected }
  })
}

test "delays has a row for one that's never created, and breaks ties by position" with scenarios {
  source = """
    # A mark computes only the outermost shape.
    fun main(n) =
      let !p = (1 / n, n + 2) in
      let t = (n + 3) in
      case p of (_, !b) -> if b > 5 then pick(n * 7, b) else pick((n + 1) * 2, [t * t, t + b])
    fun pick(_, ys) = ys
    """
  expected = """
    at    in    for                 created  computed  most unforced
    3:13  main  first of a pair           1         0              1
    3:20  main  second of a pair          1         1              1
    4:11  main  let t                     1         1              1
    5:63  main  argument _ of pick        1         0              1
    5:77  main  item of a list            1         1              1
    5:84  main  item of a list            1         1              1
    5:43  main  argument _ of pick        0         0              0

    """
  with_tool(() => {
    expect run_command("delays - 0 --no-analysis", input: source)
      == CommandResult { stdout: expected }
  })
}

test "delays gives the counts so far when the run is stopped" with scenarios {
  source = """
    fun main() = loop(0, 1)
    fun loop(a, !i) = if i < 0 then 0 else if i == 0 then a else loop(a + i, i + 1)
    """
  expected = """
    at    in    for                 created  computed  most unforced
    2:67  loop  argument a of loop    2,000         0          2,000

    """
  with_tool(() => {
    expect run_command("delays - --max-calls 2000", input: source) == failure(
      1,
      "in `loop`: stopped after 2,000 calls",
      ["from `loop` (1,999 times)", "from `main`"],
      expected,
    )
  })
}

test "of two delays that begin together, the outer comes first" with scenarios {
  source = "\u{feff}fun main() = 0 # é\r\nfun f() =\t(error(\"é\") == 1, 1 + 1 :: [] or 2)"
  with_tool(() => {
    result = run_command("delays -", input: source)
    expect result.stdout.lines()[1..] == [
      "2:12  f   first of a pair         0         0              0",
      "2:29  f   second of a pair        0         0              0",
      "2:29  f   item of a list          0         0              0",
    ]
  })
}

test "delays computes all of the value, and counts a delay that fails as computed" with scenarios {
  expected = """
    at    in    for             created  computed  most unforced
    1:16  main  item of a list        1         1              1
    1:23  main  item of a list        1         1              1
    1:30  main  item of a list        1         0              1

    """
  with_tool(() => {
    expect run_command("delays - 0", input: "fun main(n) = [n + 1, 1 / n, n + 2]")
      == failure(1, "in `main`: division by zero", stdout: expected)

    header = "at  in  for  created  computed  most unforced\n"
    expect run_command("delays - -1", input: "fun main(n) = [n]")
      == CommandResult { stdout: header }
    expect run_command("delays -", input: "fun main() = 1 :: 2")
      == failure(1, "expected a list after `::` in the result, but found 2", stdout: header)
  })
}

test "an argument that's marked is computed, though its parameter is never used" with scenarios {
  source = "fun main(n) = g(1 / n, 5)\nfun g(!unused, t) = t\n"
  with_tool(() => {
    expect run_command("delays - 0", input: source) == failure(
      1,
      "in `main`: division by zero",
      stdout: "at  in  for  created  computed  most unforced\n",
    )
  })
}

test "delays has no table if there's nothing to run" with scenarios {
  with_tool(() => {
    for source in ["fun f() = [1 + 1]", "fun main(n) = [n + 1]", "fun main() = [x]"] {
      result = run_command("delays -", input: source)
      expect result == run_command("run -", input: source) and result.exit_code > 0
      expect result.stdout.is_empty()
    }
  })
}

// Reads the number in a table's row that's this many cells from its end.
fn number_in(row: Str, from_end: Int) -> Int {
  cells = row.words().list()
  cells[cells.size - from_end].replace(",", "").to_int() else panic("it's a number")
}

test "delays has a row for each delay that compile writes, and they add up to report's" (
  seed: u64,
  has_marks: Bool,
) with scenarios {
  source = printer.program_text(samples.program(seed, :lazy, has_marks))
  with_tool(() => {
    reported = run_command("report - 3 --max-calls 500", input: source)
    for (option, from_end) in [(" --no-analysis", 2), ("", 1)] {
      result = run_command("delays - 3 --max-calls 500{option}", input: source)
      rows = result.stdout.lines()[1..]
      expect rows.size == run_command("compile -{option}", input: source).stdout.count("delay(")
      expect rows.map(row => -number_in(row, 1)).is_sorted()
      expect result.exit_code == reported.exit_code
      if reported.exit_code != 0 { continue }

      totals = reported.stdout.lines().last_items(3).map(row => number_in(row, from_end))
      expect rows.sum(row => number_in(row, 3)) == totals[0]
      expect rows.sum(row => number_in(row, 2)) == totals[1]
    }
  })
}

test "report and delays say just what `run` says of the translation that failed" (
  seed: u64,
  has_marks: Bool,
) with scenarios {
  source = printer.program_text(samples.program(seed, :lazy, has_marks))
  with_tool(() => {
    for option in [" --no-analysis", ""] {
      eager = run_command("compile -{option}", input: source).stdout
      stderr = run_command("run - 3 --max-calls 500", input: eager).stderr
      expect run_command("delays - 3 --max-calls 500{option}", input: source).stderr == stderr
      if option.is_empty() { continue }
      expect run_command("report - 3 --max-calls 500", input: source).stderr == stderr
    }
  })
}

test "what compile prints can be run" with scenarios {
  with_tool(() => {
    analyzed = run_command("compile -", input: sum).stdout
    plain = run_command("compile --no-analysis -", input: sum).stdout
    expect analyzed.count("delay(") == 1 and plain.count("delay(") == 4
    for eager in [analyzed, plain] {
      expect run_command("run - 100", input: eager) == CommandResult { stdout: "5050\n" }
    }
  })
}

// The error's position is looked up in the text, so this goes through the whole command.
test "a damaged program is translated or refused" (position: u16, new_byte: u8?) with scenarios {
  var source = copy sum.bytes
  index = Int(position) % source.size
  if new_byte is some(byte) { source[index] = byte } else { source.truncate(index) }
  with_tool(() => {
    result = run_command("compile -", input: source)
    expect result.exit_code == if result.stderr.is_empty() { 0 } else { 1 }
  })
}

test "a line can end at a carriage return, with a line feed or without" with scenarios {
  source = "# counts up\rfun main(n) = upto(1, n) # to n\r\r\n"
    + "fun upto(a, b) = if a > b then [] else a :: upto(a + 1, b)\r"
  stdout = """
    at    in    for             created  computed  most unforced
    4:45  upto  rest of a list        3         3              1

    """
  with_tool(() => {
    expect run_command("delays - 3", input: source) == CommandResult { stdout }
    expect run_command("compile -", input: "# one\rfun main() =\r\n  1 + # three\n\r  @\r")
      == failure(1, "-:5:3: this character isn't part of the language")
  })
}

// Ends each line in any of the three ways, but never so that two ends would read as one.
fn with_any_line_ends(lines: [Text], edit rng: random.Rng) -> Text {
  var text = ""
  for line in lines {
    text.add(line)
    text.add(["\r", "\r\n", "\n"][rng.below(if text.ends_with("\r") { 2 } else { 3 })])
  }

  text
}

test "no command can tell how a program's lines end" (seed: u64, dialect: Dialect) with scenarios {
  var rng = random.new(seed), lines = List<Text>()
  for line in printer.program_text(samples.program(seed, dialect)).lines() {
    lines.push(match rng.below(60) {
      0 => "{line} @"
      1 => "{line} error(\"left open"
      2..=20 => "{line} # fun é"
      else => line
    })
  }

  if rng.below(5) == 0 { lines.truncate(rng.below(lines.size)) }
  plain = lines.map(line => "{line}\n").join("")
  mixed = with_any_line_ends(lines, edit rng)
  with_tool(() => {
    for command in ["compile -", "run - 3 --max-calls 500", "delays - 3 --max-calls 500"] {
      expect run_command(command, input: mixed) == run_command(command, input: plain)
    }
  })
}

test "run prints the value of an eager program" with scenarios {
  with_tool(() => {
    write_file("a.eager", "\u{feff}fun main(a, b) =\r\n  [a, delay(a - b)]\r\n")
    expect run_command("run a.eager 5 -2") == CommandResult { stdout: "[5, 7]\n" }
    expect run_command("run -", input: "fun main() = true") == CommandResult { stdout: "true\n" }
  })
}

test "`and` and `or` give their right side as it is, but `1 :: 2` isn't printed" with scenarios {
  with_tool(() => {
    expect run_command("run -", input: "fun main() = (true and 5, false or [1])")
      == CommandResult { stdout: "(5, [1])\n" }
    expect run_command("run -", input: "fun main() = 1 :: 2")
      == failure(1, "expected a list after `::` in the result, but found 2")
  })
}

test "a mistake in a program exits with 1" with scenarios {
  with_tool(() => {
    write_file("a.eager", "fun main() =\n  1 + x")
    expect run_command("run a.eager") == failure(1, "a.eager:2:7: there's no variable `x`")
    write_file("p.lazy", "fun main(n) = case (n, 1) of (!_, b) -> b\n")
    expect run_command("compile p.lazy") == failure(1, "p.lazy:1:31: `_` can't be marked")
    expect run_command("run -", input: [255]) == failure(1, "- isn't UTF-8")
    expect run_command("run -") == failure(1, "there's no function `main`")
    expect run_command("run -", input: "fun main() = error(\"oh no\")")
      == failure(1, "in `main`: oh no")
    expect run_command("run - --max-calls 9", input: "fun main() = main()")
      == failure(1, "in `main`: stopped after 9 calls", ["from `main` (9 times)"])
  })
}

test "an error is followed by the calls and delays that led to it" with scenarios {
  trail = ["from `second`", "from a delay in `seconds`", "from `total` (3 times)", "from `main`"]
  with_tool(() => {
    eager = run_command("compile -", input: seconds).stdout
    expect run_command("run -", input: eager) == failure(1, "in `head`: empty list", trail)
  })
}

test "report says what led to the error in the translation without the analysis" with scenarios {
  stdout = """
    Needs
      main()          needs nothing
      head(xs)        needs xs
      tail(xs)        needs xs
      second(xs)      needs xs
      seconds(rows)   needs rows
      total(xs, sum)  needs xs, sum

    Eager program
      fun main() = total(seconds([[1, 2], [3, 4], [5]]), 0)

      fun head(xs) =
        case xs of
        | [] -> error("empty list")
        | x :: _ -> force(x)

      fun tail(xs) =
        case xs of
        | [] -> error("empty list")
        | _ :: r -> force(r)

      fun second(xs) = head(tail(xs))

      fun seconds(rows) =
        case rows of
        | [] -> []
        | row :: rest -> delay(second(force(row))) :: delay(seconds(force(rest)))

      fun total(xs, sum) =
        case xs of
        | [] -> sum
        | x :: r -> total(force(r), sum + force(x))

    Delays                    without analysis  with analysis
      written in the program                 5              2

    """
  trail = [
    "from `second`",
    "from a delay in `seconds`",
    "from a delay in `total`",
    "from `total` (4 times)",
    "from `main`",
  ]
  with_tool(() => {
    expect run_command("report -", input: seconds)
      == failure(1, "in `head`: empty list", trail, stdout)
  })
}

test "lines in a row become one, and calls that have finished have none" with scenarios {
  source = """
    fun main(n) = outer(twice(0), down(twice(n) / 2))
    fun twice(n) = n + n
    fun outer(a, b) = a + b
    fun down(n) = if n == 0 then 1 / n else if n % 3 == 0 then 1 + down(n - 1) else down(n - 1)
    """
  trail = ["from `down` (1,500 times)", "from `main`"]
  with_tool(() => {
    expect run_command("run - 1500", input: source)
      == failure(1, "in `down`: division by zero", trail)
  })
}

test "ten lines leave nothing out" with scenarios {
  source = """
    fun main(n) = even(n)
    fun even(n) = if n == 0 then error("ran out") else odd(n - 1)
    fun odd(n) = if n == 0 then error("ran out") else even(n - 1)
    """
  trail = [
    "from `even`",
    "from `odd`",
    "from `even`",
    "from `odd`",
    "from `even`",
    "from `odd`",
    "from `even`",
    "from `odd`",
    "from `even`",
    "from `main`",
  ]
  with_tool(() => {
    expect run_command("run - 9", input: source) == failure(1, "in `odd`: ran out", trail)
  })
}

test "what comes after ten lines is counted in calls" with scenarios {
  source = """
    fun main(n) = wait(5, n)
    fun wait(k, n) = if k == 0 then ping(2, n) else wait(k - 1, n)
    fun ping(k, n) = if k > 0 then ping(k - 1, n) else pong(n)
    fun pong(n) = if n == 0 then error("ran out") else ping(2, n - 1)
    """
  trail = [
    "from `ping` (3 times)",
    "from `pong`",
    "from `ping` (3 times)",
    "from `pong`",
    "from `ping` (3 times)",
    "from `pong`",
    "from `ping` (3 times)",
    "from `pong`",
    "from `ping` (3 times)",
    "from `pong`",
    "and 70 more",
  ]
  with_tool(() => {
    expect run_command("run - 20", input: source) == failure(1, "in `pong`: ran out", trail)
  })
}

test "delays says what led to the error, after its table" with scenarios {
  source = """
    fun main(n) = case go(n, (1 / 0, 0)) of (s, c) -> s / c
    fun go(n, acc) = if n == 0 then acc else case acc of (s, c) -> go(n - 1, (s + n, c + 1))
    """
  stdout = """
    at    in    for               created  computed  most unforced
    2:75  go    first of a pair     1,000     1,000          1,000
    2:82  go    second of a pair    1,000         0          1,000
    1:27  main  first of a pair         1         1              1

    """
  trail = ["from a delay in `go` (1,000 times)", "from `main`"]
  with_tool(() => {
    expect run_command("delays - 1000", input: source)
      == failure(1, "in `main`: division by zero", trail, stdout)
  })
}

test "a delay that has ended by forcing the next is still under way" with scenarios {
  source = """
    fun main(n) = choose(n == 0, 1 / n, main(n - 1))
    fun choose(c, a, b) = if c then a else b
    """
  stdout = """
    at    in    for                   created  computed  most unforced
    1:30  main  argument a of choose    1,001         1          1,001
    1:37  main  argument b of choose    1,001     1,000              1

    """
  trail = [
    "from `choose`",
    "from `main`",
    "from a delay in `main`",
    "from `choose`",
    "from `main`",
    "from a delay in `main`",
    "from `choose`",
    "from `main`",
    "from a delay in `main`",
    "from `choose`",
    "and 2,992 more",
  ]
  with_tool(() => {
    expect run_command("delays - 1000", input: source)
      == failure(1, "in `main`: division by zero", trail, stdout)
  })
}

test "each delay of a chain gives its value later, without running again" with scenarios {
  lazy = """
    fun main(n) =
      let a = n * n in
      let b = choose(n < 0, 0, a) in
      let c = choose(n < 0, 0, b) in
      let d = choose(n < 0, 0, c) in
      [d, b, a, c, d]
    fun choose(c, a, b) = if c then a else b
    """
  stdout = """
    at    in    for    created  computed  most unforced
    2:11  main  let a        1         1              1
    3:11  main  let b        1         1              1
    4:11  main  let c        1         1              1
    5:11  main  let d        1         1              1

    """
  eager = """
    fun main(n) =
      let a = delay(square(n)) in
      let b = delay(force(a)) in
      let c = delay(pass(b)) in
      [force(c), force(a) + 1, force(b) + 2, force(c) + 3]
    fun pass(d) = force(d)
    fun square(n) = n * n
    """
  with_tool(() => {
    expect run_command("delays - 7", input: lazy) == CommandResult { stdout }
    expect run_command("run - 7 --max-calls 2", input: eager)
      == CommandResult { stdout: "[49, 50, 51, 52]\n" }
  })
}

test "a refused call isn't under way, and nor is `main` while its value is finished"
    with scenarios {
  source = """
    fun main() = [1, delay(start(0))]
    fun start(n) = spin(n)
    fun spin(n) = spin(n + 1)
    """
  trail = ["from `spin` (4 times)", "from `start`", "from a delay in `main`"]
  with_tool(() => {
    expect run_command("run - --max-calls 6", input: source)
      == failure(1, "in `spin`: stopped after 6 calls", trail)
  })
}

test "a failure with nothing else under way has no more lines" with scenarios {
  source = """
    fun main() = make(check(0))
    fun check(n) = n
    fun make(n) = (1, delay(10 / n))
    """
  with_tool(() => {
    expect run_command("run -", input: source) == failure(1, "in `make`: division by zero")
  })
}

test "two delays in one function share a line, and a call of it has its own" with scenarios {
  source = """
    fun main() = f(1) + 1
    fun f(n) = if n == 0 then force(delay(force(delay(1 + force(delay(1 / n)))))) else f(n - 1)
    """
  with_tool(() => {
    expect run_command("run -", input: source) == failure(1, "in `f`: division by zero", [
      "from a delay in `f` (2 times)",
      "from `f` (2 times)",
      "from `main`",
    ])
  })
}

test "the last line counts one call, or thousands" with scenarios {
  source = "fun main(n) = 1 / n + other(n - 1)  fun other(n) = 1 / n + main(n - 1)"
  with_tool(() => {
    for (n, last) in [(10, "  from `main`"), (11, "  and 1 more"), (1_244, "  and 1,234 more")] {
      expect run_command("run - {n}", input: source).stderr.lines().last() == last
    }
  })
}

test "a mistake on the command line exits with 2" with scenarios {
  with_tool(() => {
    expect run_command("run x") == failure(2, "\"x\": no such file or folder")
    expect run_command("run -", input: "fun main(n) = n")
      == failure(2, "`main` takes 1 number, but is given 0")
    expect run_command("run - one", input: "fun main(n) = n").exit_code == 2
    expect run_command("--help").stdout.contains("usage")
  })
}

test "a reader that goes away ends the tool quietly" with scenarios {
  with_tool(() => {
    write_file("sum.lazy", sum)
    process = start_command("report sum.lazy 3")
    process.close_output()
    expect process.wait_for_exit(1m) == 141
  })
}
