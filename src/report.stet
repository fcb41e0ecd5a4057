// The text that tells a person what the analysis found, and what it saved.
import unicode
import ./machine { Counts }
import ./needs { Analysis }
import ./printer
import ./syntax { Expr, FunctionId, Program }

// The same thing for each of the two translations.
pub data Both<T> { plain: T, analyzed: T }

pub fn section(title: Str, text: Str) -> Text {
  lines = text.lines().map(line => if line.is_empty() { "\n" } else { "  {line}\n" })
  "{title}\n{lines.join("")}\n"
}

pub fn needs_table(analysis: Analysis) -> Text {
  var rows = List<List<Text>>()
  for id, function in analysis.program.functions {
    rows.push([printer.heading(function), needs_of(analysis, id)])
  }

  unicode.format_table(rows, [])
}

fn needs_of(analysis: Analysis, id: FunctionId) -> Text {
  var names = List<Text>()
  for position, parameter in analysis.program.functions[id].parameters {
    if analysis.needs_argument(id, position) { names.push(parameter.name) }
  }

  needed = if names.is_empty() { "nothing" } else { names.join(", ") }
  if analysis.never_returns(id) { "needs {needed} (it never returns)" } else { "needs {needed}" }
}

// `runs` is none if the translations weren't run to the end.
pub fn delays_table(programs: Both<Program>, runs: Both<Counts>?) -> Text {
  var rows: List<List<Text>> = [
    ["Delays", "without analysis", "with analysis"],
    row("written in the program", programs, delays_written),
  ]

  if runs is some(counts) {
    rows.push(row("created", counts, count => count.delays_created))
    rows.push(row("computed", counts, count => count.delays_computed))
    rows.push(row("most unforced at once", counts, count => count.most_unforced))
  }

  unicode.format_table(rows, [:left, :right, :right])
}

fn row<T>(label: Str, both: Both<T>, count: fn(T) -> Int) -> List<Text> {
  ["  {label}", count(both.plain).with_commas(), count(both.analyzed).with_commas()]
}

fn delays_written(program: Program) -> Int {
  program.functions.sum(function => delays_in(function.body))
}

fn delays_in(expr: Expr) -> Int {
  var count = if expr is :delay(_) { 1 } else { 0 }
  expr.each_child((child, _) => count += delays_in(child))
  count
}
