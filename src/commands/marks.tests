// What the commands make of the mark `!`.
import server/scenarios { CommandResult, run_command }
import ../main { failure, mean, with_tool }

test "a marked parameter is needed, and its argument isn't delayed" with scenarios {
  source = """
    fun main(n) = nth(n, from(n - n + 1))
    fun from(start) = fibs(0, start)
    fun fibs(a, !b) = a :: fibs(b, (a + b) % 1000007)
    fun nth(n, xs) = case xs of [] -> error("short") | x :: r -> if n == 0 then x else nth(n - 1, r)
    """
  expected = """
    Needs
      main(n)      needs n
      from(start)  needs start
      fibs(a, !b)  needs b
      nth(n, xs)   needs n, xs

    Eager program
      fun main(n) = nth(n, from(n - n + 1))

      fun from(start) = fibs(0, start)

      fun fibs(a, b) = a :: delay(fibs(b, (force(a) + b) % 1000007))

      fun nth(n, xs) =
        case xs of
        | [] -> error("short")
        | x :: r ->
          if n == 0 then force(x)
          else nth(n - 1, force(r))

    Value
      498402

    Delays                    without analysis  with analysis
      written in the program                 4              1
      created                            2,003          1,001
      computed                           2,002          1,000
      most unforced at once                  2              1

    """
  with_tool(() => {
    expect run_command("report - 1000", input: source) == CommandResult { stdout: expected }
  })
}

test "marked arguments are computed from left to right, before the body" with scenarios {
  source = """
    fun main(n) = f(error("first"), 1 / n, error("third"))
    fun f(a, !b, !c) = a
    """
  expected = """
    Needs
      main(n)       needs n (it never returns)
      f(a, !b, !c)  needs a, b, c

    Eager program
      fun main(n) = f(error("first"), 1 / n, error("third"))

      fun f(a, b, c) = a

    Delays                    without analysis  with analysis
      written in the program                 1              0

    """
  with_tool(() => {
    expect run_command("report - 0", input: source)
      == failure(1, "in `main`: division by zero", stdout: expected)
  })
}

test "an arm begins by forcing its marked names" with scenarios {
  source = mean.replace("case acc of (s, c)", "case acc of (!s, !c)")
  expected = """
    Needs
      main(n)      needs n
      upto(a, b)   needs a, b
      mean(xs)     needs xs
      go(xs, acc)  needs xs, acc

    Eager program
      fun main(n) = mean(upto(1, n))

      fun upto(a, b) =
        if a > b then []
        else a :: delay(upto(a + 1, b))

      fun mean(xs) =
        case go(xs, (0, 0)) of (s, c) -> force(s) / force(c)

      fun go(xs, acc) =
        case xs of
        | [] -> acc
        | x :: r ->
          case acc of (s, c) ->
            let s = force(s) in
            let c = force(c) in
            go(force(r), (delay(s + force(x)), delay(c + 1)))

    Value
      500

    Delays                    without analysis  with analysis
      written in the program                 5              3
      created                            4,001          3,000
      computed                           4,001          3,000
      most unforced at once                  3              3

    """
  with_tool(() => {
    expect run_command("report - 1000", input: source) == CommandResult { stdout: expected }
  })
}

test "the translation without the analysis obeys marks too" with scenarios {
  source = """
    fun f(!a, b) = let !t = a * b in let u = t + 1 in let !v = b in g(u - 1, t - 1, [u + v])
    fun g(p, !q, xs) = case xs of [] -> p + q | !x :: !r -> f(x + q, g(x, p, r))
    """
  expected = """
    fun f(a, b) =
      let t = a * force(b) in
      let u = delay(t + 1) in
      let v = force(b) in
      g(delay(force(u) - 1), t - 1, [delay(force(u) + v)])

    fun g(p, q, xs) =
      case force(xs) of
      | [] -> force(p) + q
      | x :: r ->
        let x = force(x) in
        let r = force(r) in
        f(x + q, delay(g(x, force(p), r)))

    """
  with_tool(() => {
    expect run_command("compile - --no-analysis", input: source)
      == CommandResult { stdout: expected }
  })
}

test "an argument that's marked is computed, though its parameter is never used" with scenarios {
  source = "fun main(n) = g(1 / n, 5)\nfun g(!unused, t) = t\n"
  with_tool(() => {
    expect run_command("delays - 0", input: source) == failure(
      1,
      "in `main`: division by zero",
      stdout: "at  in  for  created  computed  most unforced\n",
    )
  })
}
