import ./parser
import ./samples
import ./syntax { Dialect }

fn reprinted(source: Str) -> Text { program_text(parser.parse(source, :eager)) }

test "statements get their own lines" {
  text = """
    fun f(xs, p) =
      let n = if p then 1 else 2 in
      case force(xs) of
      | [] -> error("empty")
      | x :: xs ->
        if x < n then xs
        else if x > n then [x, n]
        else
          case p of (x, _) -> x :: delay(f(xs, (1, g())))

    fun g() = 1

    """
  expect reprinted(text.words().list().join(" ")) == text
}

test "only the parentheses that matter are kept" {
  for body in [
    "a - (a - 1) - -2 * (a + 1)",
    "(a :: a) :: a :: a",
    "(a < 1) == (a < 2)",
    "(a or a) and not a < 1 or not (a and a)",
    "(let b = a in b) + (if a then 1 else 2)",
  ] {
    expect reprinted("fun f(a) = ({body})") == "fun f(a) = {body}\n"
  }
}

test "a printed program reads back unchanged" {
  (dialect, has_marks) = each((Dialect.lazy, false), (Dialect.lazy, true), (Dialect.eager, false))
  for seed in 0..500 {
    program = samples.program(u64(seed), dialect, has_marks)
    expect parser.parse(program_text(program), dialect) == program
  }
}
