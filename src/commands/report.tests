// What `report` prints.
import server/scenarios { CommandResult, run_command }
import ../main { failure, sum, with_tool }

test "report prints the needs, the translation, the value and the delays" with scenarios {
  expected = """
    Needs
      main(n)          needs n
      upto(low, high)  needs low, high
      sum(xs, total)   needs xs, total

    Eager program
      fun main(n) = sum(upto(1, n), 0)

      fun upto(low, high) =
        if low > high then []
        else low :: delay(upto(low + 1, high))

      fun sum(xs, total) =
        case xs of
        | [] -> total
        | x :: rest -> sum(force(rest), total + force(x))

    Value
      500500

    Delays                    without analysis  with analysis
      written in the program                 4              1
      created                            3,001          1,000
      computed                           3,001          1,000
      most unforced at once              1,001              1

    """
  with_tool(() => {
    expect run_command("report - 1000", input: sum) == CommandResult { stdout: expected }
  })
}

// No two numbers in a row or a column are the same, so each has to be in its place.
test "report tells the delays that were computed from those that weren't" with scenarios {
  source = """
    fun main(n) = first((count(n, 0), n / 0))
    fun count(n, total) = if n == 0 then total else count(n - 1, total + first((n * 2, 0)))
    fun first(pair) = case pair of (a, _) -> a
    """
  expected = """
    Value
      110

    Delays                    without analysis  with analysis
      written in the program                 5              3
      created                               32             12
      computed                              31             11
      most unforced at once                 12              2

    """
  with_tool(() => {
    expect run_command("report - 10", input: source).stdout.ends_with(expected)
  })
}

test "a program with no main is reported without a run" with scenarios {
  source = "fun pick(a, _) = a  fun wrap(a) = [a + 1]  fun spin(a) = spin(a + 1)"
  with_tool(() => {
    result = run_command("report -", input: source)
    expect result.exit_code == 0
    expect result.stdout.lines()[1..4] == [
      "  pick(a, _)  needs a",
      "  wrap(a)     needs nothing",
      "  spin(a)     needs a (it never returns)",
    ]
    expect result.stdout.ends_with("written in the program                 2              1\n")
    expect run_command("report - 1", input: source) == failure(1, "there's no function `main`")
  })
}

test "report gives the error that the lazy program has" with scenarios {
  source = "fun main() = f(spin())  fun f(x) = error(\"first\") + x  fun spin() = spin()"
  with_tool(() => {
    result = run_command("report -", input: source)
    expect result == failure(1, "in `f`: first", ["from `main`"], result.stdout)
    expect result.stdout.contains("fun main() = f(spin())")
  })
}

test "report runs `main` wherever it stands, and stops at its limit on calls" with scenarios {
  source = "fun count(n) = if n == 0 then 7 else count(n - 1)  fun main(n) = count(n) + 1"
  with_tool(() => {
    expect run_command("report - 2 --max-calls 3", input: source).stdout.contains("Value\n  8\n")

    stopped = run_command("report - 3 --max-calls 3", input: source)
    trail = ["from `count` (2 times)", "from `main`"]
    expect stopped == failure(1, "in `count`: stopped after 3 calls", trail, stopped.stdout)
    expect stopped.stdout.ends_with("written in the program                 1              0\n")
  })
}

test "needs are found through a choice, a swap and a call that never returns" with scenarios {
  source = """
    fun pick(c, a, b) = if c then a else b
    fun both(c, x, y) = let t = x * 2 in pick(c, t, t + y)
    fun swap(n, a, b) = if n == 0 then a else swap(n - 1, b, a + 1)
    fun start(n, k) = swap(n, k, k + 1)
    fun spin(a, _) = spin(a + 1, 0)
    """
  stdout = """
    Needs
      pick(c, a, b)  needs c
      both(c, x, y)  needs c, x
      swap(n, a, b)  needs n
      start(n, k)    needs n, k
      spin(a, _)     needs a, _ (it never returns)

    Eager program
      fun pick(c, a, b) =
        if c then force(a)
        else force(b)

      fun both(c, x, y) =
        let t = x * 2 in
        pick(c, t, delay(t + force(y)))

      fun swap(n, a, b) =
        if n == 0 then force(a)
        else swap(n - 1, b, delay(force(a) + 1))

      fun start(n, k) = swap(n, k, delay(k + 1))

      fun spin(a, _) = spin(a + 1, 0)

    Delays                    without analysis  with analysis
      written in the program                 6              3

    """
  with_tool(() => {
    expect run_command("report -", input: source) == CommandResult { stdout }
  })
}

test "the Needs table says that the limit was reached, where that has cost a need" with scenarios {
  xs = List.filled_by(14, index => "x{index}")
  heading = "f(n, {xs.join(", ")})"
  rotated = "f(n, {xs[1..].join(", ")}, x0)"
  swapped = "f(n, x1, x0, {xs[2..].join(", ")})"
  start = "fun start(n, a) = f(n{", a".repeat(7)}{", 1".repeat(7)})"
  source = """
    {start}
    fun {heading} = if n then {all_but_one(xs)} else if n then {rotated} else {swapped}
    """
  stdout = """
    Needs
      {"start(n, a)".pad_end(heading.size)}  needs n
      {heading}  needs n
      (the analysis reached its limit, so some needs may be missing)

    Eager program
      {start}

      fun {heading} =
        if n then {all_but_one(xs.map(x => "force({x})"))}
        else if n then {rotated}
        else {swapped}

    Delays                    without analysis  with analysis
      written in the program                 0              0

    """
  with_tool(() => {
    expect run_command("report -", input: source) == CommandResult { stdout }
  })
}

// A sum that can do without any one of the terms, but not without two.
fn all_but_one(terms: [Text]) -> Text {
  var text = "0"
  for at in 1..terms.size {
    text.add(" + (if n then {terms[at]} else {terms[..at].join(" + ")})")
  }

  text
}
