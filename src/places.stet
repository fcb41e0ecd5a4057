// Where the expressions that a translation might delay begin in a program's text. They're kept
// beside the tree, which is the same however its text is laid out.
//
// A place is an argument, the value of a `let`, or a part of a pair or a list cell, if it has
// something to compute. A translation has the same places as its lazy program, and only writes a
// delay at a place. So `sites.find` can match them by their order: each comes after those that are
// inside it, and the children of an expression go as `Expr.each_child` visits them. That's the
// order in which the parser finishes reading them, except where it calls `swap`.
import ./syntax { Expr }

pub type Places { pub readonly offsets: List<Size> = [] }

pub fn Places.new() -> Places { Places {} }

// Gives the same answer for an expression and its translation, which only forces variables.
pub fn has_work(expr: Expr) -> Bool {
  expr is not :constant(_) | :variable(_) | :force(_) | :join(_, _, _)
}

// Notes an argument, a `let`'s value or a part that has just been read, if that's a place.
pub fn Places.note(edit self, expr: Expr, offset: Size) {
  if has_work(expr) { @offsets.push(offset) }
}

// For two children that are written in the other order than the tree has them. The places of the
// one that was read first start at `first`, and those of the other run from `second` to the end.
pub fn Places.swap(edit self, first: Size, second: Size) {
  moved = @offsets.split_off(second)
  @offsets.replace_range(first, first, moved)
}
