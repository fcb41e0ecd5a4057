// Says which of a frame's variables the rest of its code still uses.
//
// Code only jumps forward, so an instruction leads to all the later ones in its function or delay,
// except that the first arm of an `if` or a `case` never leads to the second. So picture the code
// mirrored, with every two arms swapped: one instruction leads to another just if it comes before
// it both ways. Listing the live variables at each call would take the program's width times its
// length, where this takes a number for each instruction.

pub type VariableId = Size

// A parameter, a `let`, a name in a pattern, or a delay's own copy of one of those.
type Variable {
  offset: Size,        // where it is in its frame
  outer: VariableId?,  // the variable that's next below it there
  uses: List<Size> = [],
}

// The compiler fills this in as it adds instructions, and then calls `finish`.
pub type Liveness {
  pub innermost: VariableId? = none,  // the top variable in the frame that's being compiled
  variables: List<Variable> = [],
  scopes: List<VariableId?> = [],  // the innermost variable at each instruction
  arms: List<Arms> = [],
  mirrored: List<Int> = [],  // each instruction's position in the mirrored code
}

// Where the two arms of an `if` or a `case` start, and where the second ends.
pub data Arms { first: Size, second: Size, end: Size }

pub fn Liveness.new() -> Liveness { Liveness {} }

pub fn Liveness.declare(edit self, offset: Size) -> VariableId {
  id = @variables.size
  @variables.push(Variable { offset, outer: @innermost })
  @innermost = id
  id
}

pub fn Liveness.note_instruction(edit self) { @scopes.push(@innermost) }

// Notes that the next instruction uses the variable, and returns its offset.
pub fn Liveness.note_use(edit self, id: VariableId) -> Size {
  @variables[id].uses.push(@scopes.size)
  @variables[id].offset
}

pub fn Liveness.note_arms(edit self, arms: Arms) { @arms.push(arms) }

pub fn Liveness.finish(edit self) {
  @mirrored = mirrored_positions(@scopes.size, @arms)
  for edit variable in @variables { variable.uses = last_uses(variable.uses, @mirrored) }
}

// Visits the offset of each variable that's in the frame while this instruction is under way, and
// that nothing after it can use.
pub fn Liveness.each_dead<E>(self, position: Size, visit: fn(Size) fails E) {
  var next = @scopes[position]
  while next is some(id) {
    variable = @variables[id]
    if not is_used_after(position, variable.uses, @mirrored) { visit(variable.offset) }
    next = variable.outer
  }
}

// Each arm moves by the other's size, and takes the arms that are inside it along.
fn mirrored_positions(count: Size, all_arms: [Arms]) -> List<Int> {
  var changes = List.filled(count + 1, 0)  // how much further each moves than the one before it
  for arms in all_arms {
    changes[arms.first] += arms.end - arms.second
    changes[arms.second] -= arms.end - arms.first
    changes[arms.end] += arms.second - arms.first
  }

  var shift = 0
  List.filled_by(count, position => {
    shift += changes[position]
    position + shift
  })
}

spec fn leads_to_any(position: Int, uses: [Size], mirrored: [Int]) -> Bool {
  any use in uses {
    position < use < mirrored.size and 0 <= position and mirrored[position] < mirrored[use]
  }
}

// Says that the uses are in order, and in reverse order when they're mirrored.
spec fn are_last(uses: [Size], mirrored: [Int]) -> Bool {
  (every use in uses { use < mirrored.size }) and every i in 0..uses.size {
    every j in 0..i { uses[j] <= uses[i] and mirrored[uses[j]] > mirrored[uses[i]] }
  }
}

// Leaves out each use that leads to another.
fn last_uses(uses: [Size], mirrored: [Int]) -> List<Size> {
  require uses.is_sorted(), uses.all(use => use < mirrored.size)
  claim are_last(result, mirrored)
  claim every position in 0..mirrored.size {
    leads_to_any(position, result, mirrored) == leads_to_any(position, uses, mirrored)
  }

  var last = List<Size>()
  for at, use in uses {
    invariant every done in uses[..at] {
      any kept in last { done <= kept and mirrored[done] <= mirrored[kept] }
    }

    while last.last() is some(earlier) and mirrored[earlier] <= mirrored[use] {
      invariant are_last(last, mirrored)
      invariant every kept in last { uses[..at].has(kept) }
      invariant every done in uses[..at] {
        mirrored[done] <= mirrored[use]
          or any kept in last { done <= kept and mirrored[done] <= mirrored[kept] }
      }

      _ = last.pop()
    }

    last.push(use)
  }

  last
}

// Of the last uses that come later, the first is also the latest in the mirrored code.
fn is_used_after(position: Size, last: [Size], mirrored: [Int]) -> Bool {
  claim if are_last(last, mirrored) { result == leads_to_any(position, last, mirrored) }

  next = last.partition_point(use => use <= position)
  next < last.size and mirrored[position] < mirrored[last[next]]
}
