// A plain way to make a trail, from a list of all that's under way.
import ./trail { Activity, Line, Trail }

// The innermost comes last in the list.
pub fn of(under_way: [Activity]) -> Trail {
  if under_way.is_empty() { return Trail {} }
  others = under_way[..under_way.size - 1].reversed()
  rows = others.chunks_by(activity => activity)
  lines = rows.map(row => Line { activity: row[0], count: row.size })
  Trail { lines: lines.first_items(10), more: lines[min(10, lines.size)..].sum(line => line.count) }
}
