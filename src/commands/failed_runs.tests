// The lines that follow a run's error.
import server/scenarios { run_command }
import ../main { failure, seconds, with_tool }
import ../printer
import ../samples

test "an error is followed by the calls and delays that led to it" with scenarios {
  trail = ["from `second`", "from a delay in `seconds`", "from `total` (3 times)", "from `main`"]
  with_tool(() => {
    eager = run_command("compile -", input: seconds).stdout
    expect run_command("run -", input: eager) == failure(1, "in `head`: empty list", trail)
  })
}

test "report says what led to the error in the translation without the analysis" with scenarios {
  stdout = """
    Needs
      main()          needs nothing
      head(xs)        needs xs
      tail(xs)        needs xs
      second(xs)      needs xs
      seconds(rows)   needs rows
      total(xs, sum)  needs xs, sum

    Eager program
      fun main() = total(seconds([[1, 2], [3, 4], [5]]), 0)

      fun head(xs) =
        case xs of
        | [] -> error("empty list")
        | x :: _ -> force(x)

      fun tail(xs) =
        case xs of
        | [] -> error("empty list")
        | _ :: r -> force(r)

      fun second(xs) = head(tail(xs))

      fun seconds(rows) =
        case rows of
        | [] -> []
        | row :: rest -> delay(second(force(row))) :: delay(seconds(force(rest)))

      fun total(xs, sum) =
        case xs of
        | [] -> sum
        | x :: r -> total(force(r), sum + force(x))

    Delays                    without analysis  with analysis
      written in the program                 5              2

    """
  trail = [
    "from `second`",
    "from a delay in `seconds`",
    "from a delay in `total`",
    "from `total` (4 times)",
    "from `main`",
  ]
  with_tool(() => {
    expect run_command("report -", input: seconds)
      == failure(1, "in `head`: empty list", trail, stdout)
  })
}

test "lines in a row become one, and calls that have finished have none" with scenarios {
  source = """
    fun main(n) = outer(twice(0), down(twice(n) / 2))
    fun twice(n) = n + n
    fun outer(a, b) = a + b
    fun down(n) = if n == 0 then 1 / n else if n % 3 == 0 then 1 + down(n - 1) else down(n - 1)
    """
  trail = ["from `down` (1,500 times)", "from `main`"]
  with_tool(() => {
    expect run_command("run - 1500", input: source)
      == failure(1, "in `down`: division by zero", trail)
  })
}

test "ten lines leave nothing out" with scenarios {
  source = """
    fun main(n) = even(n)
    fun even(n) = if n == 0 then error("ran out") else odd(n - 1)
    fun odd(n) = if n == 0 then error("ran out") else even(n - 1)
    """
  trail = [
    "from `even`",
    "from `odd`",
    "from `even`",
    "from `odd`",
    "from `even`",
    "from `odd`",
    "from `even`",
    "from `odd`",
    "from `even`",
    "from `main`",
  ]
  with_tool(() => {
    expect run_command("run - 9", input: source) == failure(1, "in `odd`: ran out", trail)
  })
}

test "what comes after ten lines is counted in calls" with scenarios {
  source = """
    fun main(n) = wait(5, n)
    fun wait(k, n) = if k == 0 then ping(2, n) else wait(k - 1, n)
    fun ping(k, n) = if k > 0 then ping(k - 1, n) else pong(n)
    fun pong(n) = if n == 0 then error("ran out") else ping(2, n - 1)
    """
  trail = [
    "from `ping` (3 times)",
    "from `pong`",
    "from `ping` (3 times)",
    "from `pong`",
    "from `ping` (3 times)",
    "from `pong`",
    "from `ping` (3 times)",
    "from `pong`",
    "from `ping` (3 times)",
    "from `pong`",
    "and 70 more",
  ]
  with_tool(() => {
    expect run_command("run - 20", input: source) == failure(1, "in `pong`: ran out", trail)
  })
}

test "delays says what led to the error, after its table" with scenarios {
  source = """
    fun main(n) = case go(n, (1 / 0, 0)) of (s, c) -> s / c
    fun go(n, acc) = if n == 0 then acc else case acc of (s, c) -> go(n - 1, (s + n, c + 1))
    """
  stdout = """
    at    in    for               created  computed  most unforced
    2:75  go    first of a pair     1,000     1,000          1,000
    2:82  go    second of a pair    1,000         0          1,000
    1:27  main  first of a pair         1         1              1

    """
  trail = ["from a delay in `go` (1,000 times)", "from `main`"]
  with_tool(() => {
    expect run_command("delays - 1000", input: source)
      == failure(1, "in `main`: division by zero", trail, stdout)
  })
}

test "a refused call isn't under way, and nor is `main` while its value is finished"
    with scenarios {
  source = """
    fun main() = [1, delay(start(0))]
    fun start(n) = spin(n)
    fun spin(n) = spin(n + 1)
    """
  trail = ["from `spin` (4 times)", "from `start`", "from a delay in `main`"]
  with_tool(() => {
    expect run_command("run - --max-calls 6", input: source)
      == failure(1, "in `spin`: stopped after 6 calls", trail)
  })
}

test "a failure with nothing else under way has no more lines" with scenarios {
  source = """
    fun main() = make(check(0))
    fun check(n) = n
    fun make(n) = (1, delay(10 / n))
    """
  with_tool(() => {
    expect run_command("run -", input: source) == failure(1, "in `make`: division by zero")
  })
}

test "two delays in one function share a line, and a call of it has its own" with scenarios {
  source = """
    fun main() = f(1) + 1
    fun f(n) = if n == 0 then force(delay(force(delay(1 + force(delay(1 / n)))))) else f(n - 1)
    """
  with_tool(() => {
    expect run_command("run -", input: source) == failure(1, "in `f`: division by zero", [
      "from a delay in `f` (2 times)",
      "from `f` (2 times)",
      "from `main`",
    ])
  })
}

test "the last line counts one call, or thousands" with scenarios {
  source = "fun main(n) = 1 / n + other(n - 1)  fun other(n) = 1 / n + main(n - 1)"
  with_tool(() => {
    for (n, last) in [(10, "  from `main`"), (11, "  and 1 more"), (1_244, "  and 1,234 more")] {
      expect run_command("run - {n}", input: source).stderr.lines().last() == last
    }
  })
}

test "report and delays say just what `run` says of the translation that failed" (
  seed: u64,
  has_marks: Bool,
) with scenarios {
  source = printer.program_text(samples.program(seed, :lazy, has_marks))
  with_tool(() => {
    for option in [" --no-analysis", ""] {
      eager = run_command("compile -{option}", input: source).stdout
      stderr = run_command("run - 3 --max-calls 500", input: eager).stderr
      expect run_command("delays - 3 --max-calls 500{option}", input: source).stderr == stderr
      if option.is_empty() { continue }
      expect run_command("report - 3 --max-calls 500", input: source).stderr == stderr
    }
  })
}
