// The text that tells a person what the analysis found, what it saved, which delays pile up, and
// how a failing run got there.
import scan
import unicode
import ./heap { Tally }
import ./machine { Counts }
import ./needs { Analysis }
import ./printer
import ./sites { Site }
import ./source { Source }
import ./syntax { Expr, FunctionId, Program }
import ./trail { Trail }

// The same thing for each of the two translations.
pub data Both<T> { plain: T, analyzed: T }

pub fn section(title: Str, text: Str) -> Text {
  lines = text.lines().map(line => if line.is_empty() { "\n" } else { "  {line}\n" })
  "{title}\n{lines.join("")}\n"
}

pub fn needs_table(analysis: Analysis) -> Text {
  var rows = List<List<Text>>()
  for id, function in analysis.program.functions {
    rows.push([printer.heading(function), needs_of(analysis, id)])
  }

  text = unicode.format_table(rows, [])
  if not analysis.has_reached_limit { return text }
  "{text}(the analysis reached its limit, so some needs may be missing)\n"
}

fn needs_of(analysis: Analysis, id: FunctionId) -> Text {
  var names = List<Text>()
  for position, parameter in analysis.program.functions[id].parameters {
    if analysis.needs_argument(id, position) { names.push(parameter.name) }
  }

  needed = if names.is_empty() { "nothing" } else { names.join(", ") }
  if analysis.never_returns(id) { "needs {needed} (it never returns)" } else { "needs {needed}" }
}

// The table that ends a report. `runs` is none if the translations weren't run to the end.
pub fn totals_table(programs: Both<Program>, runs: Both<Counts>?) -> Text {
  var rows: List<List<Text>> = [
    ["Delays", "without analysis", "with analysis"],
    row("written in the program", programs, delays_written),
  ]

  if runs is some(counts) {
    rows.push(row("created", counts, count => count.delays_created))
    rows.push(row("computed", counts, count => count.delays_computed))
    rows.push(row("most unforced at once", counts, count => count.most_unforced))
  }

  unicode.format_table(rows, [:left, :right, :right])
}

fn row<T>(label: Str, both: Both<T>, count: fn(T) -> Int) -> List<Text> {
  ["  {label}", count(both.plain).with_commas(), count(both.analyzed).with_commas()]
}

fn delays_written(program: Program) -> Int {
  program.functions.sum(function => delays_in(function.body))
}

fn delays_in(expr: Expr) -> Int {
  var count = if expr is :delay(_) { 1 } else { 0 }
  expr.each_child((child, _) => count += delays_in(child))
  count
}

// The table that the command `delays` prints, with a row for each delay of the translation.
// `sites` and `tallies` are both in order of DelayId.
pub fn delays_table(source: Source, translation: Program, sites: [Site], tallies: [Tally]) -> Text {
  require sites.size == tallies.size

  // Sorting is stable, and a delay's id is lower than the ids of those inside it.
  var ids = List.filled_by(sites.size, id => id)
  ids.sort_by(id => (-tallies[id].most_unforced, sites[id].offset))

  at = positions(source.text, sites.map(site => site.offset))
  var rows: List<List<Text>> = [["at", "in", "for", "created", "computed", "most unforced"]]
  for id in ids {
    (site, tally) = (sites[id], tallies[id])
    rows.push([
      "{at[site.offset].line}:{at[site.offset].column}",
      translation.functions[site.function].name,
      site.purpose,
      tally.created.with_commas(),
      tally.computed.with_commas(),
      tally.most_unforced.with_commas(),
    ])
  }

  unicode.format_table(rows, [:left, :left, :left, :right, :right, :right])
}

// Counts each position from the one before, since one long line may have any number of delays.
fn positions(source: Str, offsets: [Size]) -> Map<Size, scan.Position> {
  var found = Map<Size, scan.Position>(), at = scan.Position { line: 1, column: 1 }, from = 0
  for offset in offsets.sorted() {
    step = scan.position(source[from..], offset - from)
    column = if step.line == 1 { at.column + step.column - 1 } else { step.column }
    at = scan.Position { line: at.line + step.line - 1, column }
    found[offset] = at
    from = offset
  }

  found
}

// The lines that follow a run's error.
pub fn trail_lines(program: Program, trail: Trail) -> List<Text> {
  var lines = trail.lines.map(line => {
    name = program.functions[line.activity.function()].name
    kind = if line.activity is :delay_in(_) { "a delay in " } else { "" }
    times = if line.count > 1 { " ({line.count.with_commas()} times)" } else { "" }
    "  from {kind}`{name}`{times}"
  })

  if trail.more > 0 { lines.push("  and {trail.more.with_commas()} more") }
  lines
}
