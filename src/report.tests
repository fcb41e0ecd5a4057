import ./parser
import ./samples
import ./solver

test "the delays that are counted as written are those in the printed program" (seed: u64) {
  program = samples.program(seed, :eager)
  expect delays_written(program) == printer.program_text(program).count("delay(")
}

test "each needed parameter is named, wherever it stands" {
  program = parser.parse("fun f(a, b, c, d) = b + d  fun g() = error(\"no\")", :lazy)
  expect needs_table(solver.analyze(program)).lines()
    == ["f(a, b, c, d)  needs b, d", "g()            needs nothing (it never returns)"]
}

test "positions are counted as they are for a mistake" (pieces: List<Text>) {
  source = pieces.join("\r\n\té") + pieces.join("")
  var offsets = List<Size>()
  for offset, byte in source.bytes {
    if byte < 128 and offset % 3 == 0 { offsets.extend([offset, offset]) }
  }

  expect positions(source, offsets.reversed())
    == Map.of(offsets, offset => (offset, scan.position(source, offset)))
}
