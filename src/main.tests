// These tests run the real main on a simulated machine. This file has those of the exit codes, and
// the helpers for those in commands/, which has a file for each command or feature.
import server/scenarios { CommandResult, run_command, start_command, write_file }

pub fn with_tool(scene: fn()) { scenarios.run(main, autostart: false, scene) }

// `trail` is the lines that follow the error, without their indent.
pub fn failure(exit_code: u8, message: Str, trail: [Str] = [], stdout: Str = "") -> CommandResult {
  lines = trail.map(line => "  {line}\n").join("")
  CommandResult { exit_code, stdout, stderr: "needful: {message}\n{lines}" }
}

pub const sum: Str = embed "../examples/sum.lazy"
pub const mean: Str = embed "../examples/mean.lazy"
pub const seconds: Str = embed "../examples/seconds.lazy"

test "a mistake in a program exits with 1" with scenarios {
  with_tool(() => {
    write_file("a.eager", "fun main() =\n  1 + x")
    expect run_command("run a.eager") == failure(1, "a.eager:2:7: there's no variable `x`")
    write_file("p.lazy", "fun main(n) = case (n, 1) of (!_, b) -> b\n")
    expect run_command("compile p.lazy") == failure(1, "p.lazy:1:31: `_` can't be marked")
    expect run_command("compile -", input: "fun main(n) =\n  [n, delay(n + 1)]\n")
      == failure(1, "-:2:7: `delay` and `force` belong in an eager program, and not in a lazy one")
    expect run_command("run -", input: [255]) == failure(1, "- isn't UTF-8")
    expect run_command("run -") == failure(1, "there's no function `main`")
    expect run_command("run -", input: "fun main() = error(\"oh no\")")
      == failure(1, "in `main`: oh no")
    expect run_command("run - --max-calls 9", input: "fun main() = main()")
      == failure(1, "in `main`: stopped after 9 calls", ["from `main` (9 times)"])
  })
}

test "a mistake on the command line exits with 2" with scenarios {
  with_tool(() => {
    expect run_command("run x") == failure(2, "\"x\": no such file or folder")
    expect run_command("run -", input: "fun main(n) = n")
      == failure(2, "`main` takes 1 number, but is given 0")
    expect run_command("delays - 1", input: "fun main(a, b) = [a + b]\n")
      == failure(2, "`main` takes 2 numbers, but is given 1")
    expect run_command("run - one", input: "fun main(n) = n").exit_code == 2
    expect run_command("--help").stdout.contains("usage")
  })
}

test "a reader that goes away ends the tool quietly" with scenarios {
  with_tool(() => {
    write_file("sum.lazy", sum)
    process = start_command("report sum.lazy 3")
    process.close_output()
    expect process.wait_for_exit(1m) == 141
  })
}
