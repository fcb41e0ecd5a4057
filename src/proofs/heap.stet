// Why the collector's search finds exactly the cells that the roots lead to.
part of heap

spec fn is_reachable(cells: [Cell], roots: [Value], address: Int) -> Bool {
  any root in roots { leads_to(cells, root, address) }
}

// The search has reached the address, or will.
spec fn is_covered(is_reached: [Bool], pending: [Value], address: Int) -> Bool {
  (0 <= address < is_reached.size and is_reached[address])
    or any value in pending { points_at(value, address) }
}

spec fn is_all_covered(is_reached: [Bool], pending: [Value], values: [Value]) -> Bool {
  every value in values {
    if value is :joined(_, address) | :delay(address) { is_covered(is_reached, pending, address) }
  }
}

// The search has overlooked neither a root nor anything that's in a cell that it reached.
spec fn is_closed(cells: [Cell], roots: [Value], is_reached: [Bool], pending: [Value]) -> Bool {
  is_reached.size == cells.size
    and is_all_covered(is_reached, pending, roots)
    and every address in 0..cells.size {
      if is_reached[address] {
        is_all_covered(is_reached, pending, contents(cells[address]))
      }
    }
}

proof fn closed_has_path(
  cells: [Cell],
  roots: [Value],
  is_reached: [Bool],
  root: Value,
  address: Int,
  steps: Int,
) {
  require is_closed(cells, roots, is_reached, []), roots.has(root), 0 <= address < cells.size
  decreases max(steps, 0)
  claim if leads_within(cells, root, address, steps) { is_reached[address] }

  if steps > 0 {
    prove every holder in 0..cells.size {
      if leads_within(cells, root, holder, steps - 1) { is_reached[holder] }
    } by {
      closed_has_path(cells, roots, is_reached, root, holder, steps - 1)
    }
  }
}

proof fn closed_has_reachable(cells: [Cell], roots: [Value], is_reached: [Bool], address: Int) {
  require is_closed(cells, roots, is_reached, []), 0 <= address < cells.size
  claim if is_reachable(cells, roots, address) { is_reached[address] }

  if roots.first_where(root => leads_to(cells, root, address)) is some(root) {
    prove every steps: Steps {
      if leads_within(cells, root, address, steps.count) { is_reached[address] }
    } by {
      closed_has_path(cells, roots, is_reached, root, address, steps.count)
    }
  }
}

proof fn leads_in(cells: [Cell], root: Value, address: Int, steps: Steps) {
  claim if leads_within(cells, root, address, steps.count) { leads_to(cells, root, address) }
}

proof fn contents_are_reachable(cells: [Cell], roots: [Value], holder: Int) {
  require 0 <= holder < cells.size, is_reachable(cells, roots, holder)
  claim every at in 0..cells.size {
    if any value in contents(cells[holder]) { points_at(value, at) } {
      is_reachable(cells, roots, at)
    }
  } by {
    if roots.first_where(root => leads_to(cells, root, holder)) is some(root) {
      prove every steps: Steps {
        if leads_within(cells, root, holder, steps.count) { leads_to(cells, root, at) }
      } by {
        more = max(steps.count, 0) + 1
        leads_in(cells, root, at, Steps { count: more })
      }
    }
  }
}
