// How the commands read a program's text.
import random
import server/scenarios { CommandResult, run_command }
import ../main { failure, sum, with_tool }
import ../printer
import ../samples
import ../syntax { Dialect }

// The error's position is looked up in the text, so this goes through the whole command.
test "a damaged program is translated or refused" (position: u16, new_byte: u8?) with scenarios {
  var source = copy sum.bytes
  index = Int(position) % source.size
  if new_byte is some(byte) { source[index] = byte } else { source.truncate(index) }
  with_tool(() => {
    result = run_command("compile -", input: source)
    expect result.exit_code == if result.stderr.is_empty() { 0 } else { 1 }
  })
}

test "a line can end at a carriage return, with a line feed or without" with scenarios {
  source = "# counts up\rfun main(n) = upto(1, n) # to n\r\r\n"
    + "fun upto(a, b) = if a > b then [] else a :: upto(a + 1, b)\r"
  stdout = """
    at    in    for             created  computed  most unforced
    4:45  upto  rest of a list        3         3              1

    """
  with_tool(() => {
    expect run_command("delays - 3", input: source) == CommandResult { stdout }
    expect run_command("compile -", input: "# one\rfun main() =\r\n  1 + # three\n\r  @\r")
      == failure(1, "-:5:3: this character isn't part of the language")
  })
}

// Ends each line in any of the three ways, but never so that two ends would read as one.
fn with_any_line_ends(lines: [Text], edit rng: random.Rng) -> Text {
  var text = ""
  for line in lines {
    text.add(line)
    text.add(["\r", "\r\n", "\n"][rng.below(if text.ends_with("\r") { 2 } else { 3 })])
  }

  text
}

test "no command can tell how a program's lines end" (seed: u64, dialect: Dialect) with scenarios {
  var rng = random.new(seed), lines = List<Text>()
  for line in printer.program_text(samples.program(seed, dialect)).lines() {
    lines.push(match rng.below(60) {
      0 => "{line} @"
      1 => "{line} error(\"left open"
      2..=20 => "{line} # fun é"
      else => line
    })
  }

  if rng.below(5) == 0 { lines.truncate(rng.below(lines.size)) }
  plain = lines.map(line => "{line}\n").join("")
  mixed = with_any_line_ends(lines, edit rng)
  with_tool(() => {
    for command in ["compile -", "run - 3 --max-calls 500", "delays - 3 --max-calls 500"] {
      expect run_command(command, input: mixed) == run_command(command, input: plain)
    }
  })
}

test "positions are right among mixed line ends, marks and swapped arms" with scenarios {
  source = "\u{feff}fun main(n) = split([n + 1, n * 2, error(\"é\"), n - 1], 2) # two\r"
    + "fun split(xs, k) = case xs of\r\n"
    + "  | !x :: r -> if k == 1 then (x + k, [x * k]) else split(r, k - 1)\r"
    + "  | [] -> (k + 1, k - 1 :: [])\n"
  stdout = """
    at    in     for                  created  computed  most unforced
    1:22  main   item of a list             1         1              1
    1:29  main   item of a list             1         1              1
    1:36  main   item of a list             1         0              1
    1:48  main   item of a list             1         0              1
    3:32  split  first of a pair            1         1              1
    3:40  split  item of a list             1         1              1
    3:62  split  argument k of split        1         1              1
    4:12  split  first of a pair            0         0              0
    4:19  split  item of a list             0         0              0

    """
  with_tool(() => {
    expect run_command("delays - 5", input: source) == CommandResult { stdout }
  })
}
