import ./needs { Analysis }
import ./parser
import ./printer
import ./samples
import ./solver
import ./source { Source }
import ./tokens
import ./translation { translate }

// Each delay without the analysis, as its purpose and the text that it starts with.
fn sites_in(body: Str) -> List<Text> {
  source = "fun f(a, _) = {body}"
  parsed = parser.parse_with_places(Source(source), :lazy)
  find(translate(Analysis.skipped(parsed.program)), parsed.places)
    .map(site => "{site.purpose}: {source[site.offset..].first_bytes(4)}")
}

test "a delay is named for its place, and begins with any parentheses around it" {
  expect sites_in("let t = ((a+1)) in f(-a, not t)")
    == ["let t: ((a+", "argument a of f: -a, ", "argument _ of f: not "]
  expect sites_in("((a+1), (a)*2)") == ["first of a pair: (a+1", "second of a pair: (a)*"]
  expect sites_in("[a+1, a, a+3]") == ["item of a list: a+1,", "item of a list: a+3]"]
  expect sites_in("a+1 :: (a+2) :: (a+3)")
    == ["item of a list: a+1 ", "item of a list: (a+2", "rest of a list: (a+3"]
}

test "a delay comes before those that are inside it" {
  expect sites_in("[f(a+1, a) :: a or a]")
    == ["item of a list: f(a+", "item of a list: f(a+", "argument a of f: a+1,"]
}

test "the arms of a `case` may come in either order, and have marks" {
  (empty, cell) = ("[] -> [a+1]", "!x :: !r -> let !y = x*2 in (y+2, r)")
  arms = each("{empty} | {cell}", "{cell} | {empty}")
  expect sites_in("case [a+0] of {arms}")
    == ["item of a list: a+0]", "item of a list: a+1]", "first of a pair: y+2,"]
}

test "arms that are swapped may be inside others that are" {
  inner = "case [a+3] of x :: r -> [a+5] | [] -> [a+4]"
  expect sites_in("[case [a+0] of x :: r -> f(a+2, {inner}) | [] -> [a+1], a+6]")
      .map(site => site.last_bytes(4))
    == ["case", "a+0]", "a+1]", "a+2,", "case", "a+3]", "a+4]", "a+5]", "a+6]"]
}

// The words of the expression that starts the text, and ends with a bracket that it didn't open.
// It leaves out those that a translation adds or removes.
fn words_until_closed(text: Str) -> List<Text> {
  var words = List<Text>(), depth = 0
  for token in tokens.split(Source(text)) {
    if token.text == "(" { depth += 1 }
    if token.text == ")" { depth -= 1 }
    if depth < 0 { break }
    if not ["(", ")", "!", "delay", "force"].has(token.text) { words.push(token.text) }
  }

  words
}

test "each delay that's printed has a site, where the lazy program says the same" (
  seed: u64,
  has_marks: Bool,
  is_analyzed: Bool,
) {
  source = printer.program_text(samples.program(seed, :lazy, has_marks))
  parsed = parser.parse_with_places(Source(source), :lazy)
  analysis = if is_analyzed {
    solver.analyze(parsed.program)
  } else {
    Analysis.skipped(parsed.program)
  }

  eager = translate(analysis)
  text = printer.program_text(eager)
  delays = tokens.split(Source(text)).filter(token => token.text == "delay")
  sites = find(eager, parsed.places)
  expect sites.size == delays.size
  for id, site in sites {
    delayed = words_until_closed(text[delays[id].offset + "delay(".size..])
    expect words_until_closed(source[site.offset..]).first_items(delayed.size) == delayed
    expect site.function == text[..delays[id].offset].count("\nfun ")
  }
}
