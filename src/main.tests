// These tests run the real main on a simulated machine.
import server/scenarios { CommandResult, run_command, write_file }

fn with_tool(scene: fn()) { scenarios.run(main, autostart: false, scene) }

fn failure(exit_code: u8, message: Str) -> CommandResult {
  CommandResult { exit_code, stderr: "needful: {message}\n" }
}

test "run prints the value of an eager program" with scenarios {
  with_tool(() => {
    write_file("a.eager", "\u{feff}fun main(a, b) =\r\n  [a, delay(a - b)]\r\n")
    expect run_command("run a.eager 5 -2") == CommandResult { stdout: "[5, 7]\n" }
    expect run_command("run -", input: "fun main() = true") == CommandResult { stdout: "true\n" }
  })
}

test "a mistake in a program exits with 1" with scenarios {
  with_tool(() => {
    write_file("a.eager", "fun main() =\n  1 + x")
    expect run_command("run a.eager") == failure(1, "a.eager:2:7: there's no variable `x`")
    expect run_command("run -", input: [255]) == failure(1, "- isn't UTF-8")
    expect run_command("run -") == failure(1, "there's no function `main` to run")
    expect run_command("run -", input: "fun main() = error(\"oh no\")")
      == failure(1, "in `main`: oh no")
    expect run_command("run - --max-calls 9", input: "fun main() = main()")
      == failure(1, "in `main`: stopped after 9 calls")
  })
}

test "a mistake on the command line exits with 2" with scenarios {
  with_tool(() => {
    expect run_command("run x") == failure(2, "\"x\": no such file or folder")
    expect run_command("run -", input: "fun main(n) = n")
      == failure(2, "`main` takes 1 number, but is given 0")
    expect run_command("run - one", input: "fun main(n) = n").exit_code == 2
    expect run_command("--help").stdout.contains("usage")
  })
}
