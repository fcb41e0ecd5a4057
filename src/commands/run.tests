// The values that `run` prints, of eager programs and of what `compile` gives.
import server/scenarios { CommandResult, run_command, write_file }
import ../main { failure, sum, with_tool }

test "run prints the value of an eager program" with scenarios {
  with_tool(() => {
    write_file("a.eager", "\u{feff}fun main(a, b) =\r\n  [a, delay(a - b)]\r\n")
    expect run_command("run a.eager 5 -2") == CommandResult { stdout: "[5, 7]\n" }
    expect run_command("run -", input: "fun main() = true") == CommandResult { stdout: "true\n" }
  })
}

test "`and` and `or` give their right side as it is, but `1 :: 2` isn't printed" with scenarios {
  with_tool(() => {
    expect run_command("run -", input: "fun main() = (true and 5, false or [1])")
      == CommandResult { stdout: "(5, [1])\n" }
    expect run_command("run -", input: "fun main() = 1 :: 2")
      == failure(1, "expected a list after `::` in the result, but found 2")
  })
}

test "what compile prints can be run" with scenarios {
  with_tool(() => {
    analyzed = run_command("compile -", input: sum).stdout
    plain = run_command("compile --no-analysis -", input: sum).stdout
    expect analyzed.count("delay(") == 1 and plain.count("delay(") == 4
    for eager in [analyzed, plain] {
      expect run_command("run - 100", input: eager) == CommandResult { stdout: "5050\n" }
    }
  })
}

test "every delay in the value is forced, and division rounds down" with scenarios {
  source = """
    fun main(a, b) =
      let d = delay(a / b) in
      let e = delay(force(d)) in
      ([e, d, delay(a % b), -a / -b, -9223372036854775808 % -1], delay((e, 1 :: delay([a < b]))))
    """
  with_tool(() => {
    expect run_command("run - -7 2", input: source)
      == CommandResult { stdout: "([-4, -4, 1, -4, 0], (-4, [1, true]))\n" }
  })
}
