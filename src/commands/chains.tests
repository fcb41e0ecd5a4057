// Chains of delays that each end by forcing the next.
import server/scenarios { CommandResult, run_command }
import ../main { failure, with_tool }

test "a delay that has ended by forcing the next is still under way" with scenarios {
  source = """
    fun main(n) = choose(n == 0, 1 / n, main(n - 1))
    fun choose(c, a, b) = if c then a else b
    """
  stdout = """
    at    in    for                   created  computed  most unforced
    1:30  main  argument a of choose    1,001         1          1,001
    1:37  main  argument b of choose    1,001     1,000              1

    """
  trail = [
    "from `choose`",
    "from `main`",
    "from a delay in `main`",
    "from `choose`",
    "from `main`",
    "from a delay in `main`",
    "from `choose`",
    "from `main`",
    "from a delay in `main`",
    "from `choose`",
    "and 2,992 more",
  ]
  with_tool(() => {
    expect run_command("delays - 1000", input: source)
      == failure(1, "in `main`: division by zero", trail, stdout)
  })
}

test "each delay of a chain gives its value later, without running again" with scenarios {
  lazy = """
    fun main(n) =
      let a = n * n in
      let b = choose(n < 0, 0, a) in
      let c = choose(n < 0, 0, b) in
      let d = choose(n < 0, 0, c) in
      [d, b, a, c, d]
    fun choose(c, a, b) = if c then a else b
    """
  stdout = """
    at    in    for    created  computed  most unforced
    2:11  main  let a        1         1              1
    3:11  main  let b        1         1              1
    4:11  main  let c        1         1              1
    5:11  main  let d        1         1              1

    """
  eager = """
    fun main(n) =
      let a = delay(square(n)) in
      let b = delay(force(a)) in
      let c = delay(pass(b)) in
      [force(c), force(a) + 1, force(b) + 2, force(c) + 3]
    fun pass(d) = force(d)
    fun square(n) = n * n
    """
  with_tool(() => {
    expect run_command("delays - 7", input: lazy) == CommandResult { stdout }
    expect run_command("run - 7 --max-calls 2", input: eager)
      == CommandResult { stdout: "[49, 50, 51, 52]\n" }
  })
}

test "a failure at the end of a chain names every link" with scenarios {
  source = """
    fun main(n) = let d = delay(pass(delay(last(n)))) in force(d) + 1
    fun pass(d) = let v = force(d) in v
    fun last(n) = drop([n, square(n)], 7)
    fun square(n) = n * n
    fun drop(_, t) = t
    """
  with_tool(() => {
    expect run_command("run - 3037000500", input: source)
      == failure(1, "in `square`: a number doesn't fit in 64 bits", [
        "from `last`",
        "from a delay in `main`",
        "from `pass`",
        "from a delay in `main`",
        "from `main`",
      ])
  })
}
