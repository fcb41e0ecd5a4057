// What `delays` prints.
import server/scenarios { CommandResult, run_command }
import ../main { failure, mean, with_tool }
import ../printer
import ../samples

test "delays puts the ones that pile up first" with scenarios {
  expected = """
    at    in    for               created  computed  most unforced
    7:44  go    first of a pair     1,000     1,000          1,000
    7:51  go    second of a pair    1,000     1,000          1,000
    3:45  upto  rest of a list      1,000     1,000              1

    """
  with_tool(() => {
    expect run_command("delays - 1000", input: mean) == CommandResult { stdout: expected }
  })
}

test "delays has a row for one that's never created, and breaks ties by position" with scenarios {
  source = """
    # A mark computes only the outermost shape.
    fun main(n) =
      let !p = (1 / n, n + 2) in
      let t = (n + 3) in
      case p of (_, !b) -> if b > 5 then pick(n * 7, b) else pick((n + 1) * 2, [t * t, t + b])
    fun pick(_, ys) = ys
    """
  expected = """
    at    in    for                 created  computed  most unforced
    3:13  main  first of a pair           1         0              1
    3:20  main  second of a pair          1         1              1
    4:11  main  let t                     1         1              1
    5:63  main  argument _ of pick        1         0              1
    5:77  main  item of a list            1         1              1
    5:84  main  item of a list            1         1              1
    5:43  main  argument _ of pick        0         0              0

    """
  with_tool(() => {
    expect run_command("delays - 0 --no-analysis", input: source)
      == CommandResult { stdout: expected }
  })
}

test "delays gives the counts so far when the run is stopped" with scenarios {
  source = """
    fun main() = loop(0, 1)
    fun loop(a, !i) = if i < 0 then 0 else if i == 0 then a else loop(a + i, i + 1)
    """
  expected = """
    at    in    for                 created  computed  most unforced
    2:67  loop  argument a of loop    2,000         0          2,000

    """
  with_tool(() => {
    expect run_command("delays - --max-calls 2000", input: source) == failure(
      1,
      "in `loop`: stopped after 2,000 calls",
      ["from `loop` (1,999 times)", "from `main`"],
      expected,
    )
  })
}

test "of two delays that begin together, the outer comes first" with scenarios {
  source = "\u{feff}fun main() = 0 # é\r\nfun f() =\t(error(\"é\") == 1, 1 + 1 :: [] or 2)"
  with_tool(() => {
    result = run_command("delays -", input: source)
    expect result.stdout.lines()[1..] == [
      "2:12  f   first of a pair         0         0              0",
      "2:29  f   second of a pair        0         0              0",
      "2:29  f   item of a list          0         0              0",
    ]
  })
}

test "delays computes all of the value, and counts a delay that fails as computed" with scenarios {
  expected = """
    at    in    for             created  computed  most unforced
    1:16  main  item of a list        1         1              1
    1:23  main  item of a list        1         1              1
    1:30  main  item of a list        1         0              1

    """
  with_tool(() => {
    expect run_command("delays - 0", input: "fun main(n) = [n + 1, 1 / n, n + 2]")
      == failure(1, "in `main`: division by zero", stdout: expected)

    header = "at  in  for  created  computed  most unforced\n"
    expect run_command("delays - -1", input: "fun main(n) = [n]")
      == CommandResult { stdout: header }
    expect run_command("delays -", input: "fun main() = 1 :: 2")
      == failure(1, "expected a list after `::` in the result, but found 2", stdout: header)
  })
}

test "delays has no table if there's nothing to run" with scenarios {
  with_tool(() => {
    for source in ["fun f() = [1 + 1]", "fun main(n) = [n + 1]", "fun main() = [x]"] {
      result = run_command("delays -", input: source)
      expect result == run_command("run -", input: source) and result.exit_code > 0
      expect result.stdout.is_empty()
    }
  })
}

// Reads the number in a table's row that's this many cells from its end.
fn number_in(row: Str, from_end: Int) -> Int {
  cells = row.words().list()
  cells[cells.size - from_end].replace(",", "").to_int() else panic("it's a number")
}

test "delays has a row for each delay that compile writes, and they add up to report's" (
  seed: u64,
  has_marks: Bool,
) with scenarios {
  source = printer.program_text(samples.program(seed, :lazy, has_marks))
  with_tool(() => {
    reported = run_command("report - 3 --max-calls 500", input: source)
    for (option, from_end) in [(" --no-analysis", 2), ("", 1)] {
      result = run_command("delays - 3 --max-calls 500{option}", input: source)
      rows = result.stdout.lines()[1..]
      expect rows.size == run_command("compile -{option}", input: source).stdout.count("delay(")
      expect rows.map(row => -number_in(row, 1)).is_sorted()
      expect result.exit_code == reported.exit_code
      if reported.exit_code != 0 { continue }

      totals = reported.stdout.lines().last_items(3).map(row => number_in(row, from_end))
      expect rows.sum(row => number_in(row, 3)) == totals[0]
      expect rows.sum(row => number_in(row, 2)) == totals[1]
    }
  })
}

test "an argument that's never used still creates its delays" with scenarios {
  source = """
    fun main(n) = keep(let a = n + 1 in if a > 0 then (a * 2, [n / 0]) else (0, []), drop(n * n, n - 1))
    fun keep(!unused, t) = t
    fun drop(_, t) = t
    """
  stdout = """
    at    in    for                 created  computed  most unforced
    1:52  main  first of a pair           1         0              1
    1:60  main  item of a list            1         0              1
    1:87  main  argument _ of drop        1         0              1

    """
  with_tool(() => {
    expect run_command("delays - 3", input: source) == CommandResult { stdout }
  })
}
