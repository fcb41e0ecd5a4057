// Turns an eager program into instructions for the machine. They work on a stack of values, where
// each running function or delay has a frame that starts with its arguments or captured variables.
import ./liveness { Arms, Liveness, VariableId }
import ./syntax { Constant, DelayId, Expr, FunctionId, Operator, Program, Shape, Slot }
import ./trail { Activity }
import ./unused

pub type Instruction =
  | push(Constant)
  | load(offset: Size)  // pushes a copy of a value in the frame
  | operate(Operator)
  | jump(to: Size)
  | jump_unless(to: Size)
  | join(Shape)
  | split_pair
  | split_list(if_cell: Size)
  | unbind(count: Size)  // removes the values that are under the top one
  | call(FunctionId, arguments: Size)
  | tail_call(FunctionId, arguments: Size)
  | leave
  | delay(DelayId)
  | force
  | tail_force  // comes just before `leave`
  | error(message: Size)
  | reserved  // holds the place of a jump until its target is known, so it's never run

// A delay's own code follows the instruction that makes it, from `entry` as far as `end`.
pub data Delay { captured: Size, entry: Size, end: Size }

pub data Code {
  instructions: List<Instruction> = [],
  activities: List<Activity> = [],  // what each instruction is part of
  entries: List<Size> = [],         // where each function starts
  delays: List<Delay> = [],
  messages: List<Text> = [],
  liveness: Liveness = Liveness(),
}

// The frame that's being compiled.
type Frame {
  activity: Activity,
  variables: List<VariableId?>,  // for each slot, or none if a delay didn't capture it
  height: Size,
}

// In tail position the code leaves the frame, so a loop that's written as recursion uses no stack,
// and nor does a chain of delays that each end by forcing the next.
pub type Position = tail | inner

pub fn compile(program: Program) -> Code {
  var code = Code {}
  uses = unused.Uses(program)
  for id, function in program.functions {
    code.entries.push(code.instructions.size)
    var frame = Frame { activity: :call(id), variables: [], height: 0 }
    rewritten = uses.drop_arguments(function)
    body: read Expr = rewritten else function.body
    code.add_with(function.parameters.size, body, edit frame, :tail)
  }

  code.liveness.finish()
  code
}

// Adds code that pushes the expression's value, and in tail position leaves with it. Its parts are
// added in the order that they're written, which gives each delay its id.
fn Code.add(edit self, expr: Expr, edit frame: Frame, position: Position) {
  height = frame.height
  match expr {
    :constant(constant) => @emit_last(:push(constant), frame, position)
    :variable(slot) => {
      @add_load(slot, frame)
      @leave_if_tail(frame, position)
    }
    :operation(operator, left, right) => {
      @add(left, edit frame, :inner)
      @add(right, edit frame, :inner)
      @emit_last(:operate(operator), frame, position)
    }
    :branch(condition, if_true, if_false) => {
      @add_subject(condition, edit frame)
      test = @reserve(frame)
      @add(if_true, edit frame, position)
      frame.height = height
      @instructions[test] = :jump_unless(@add_alternative(test, 0, if_false, edit frame, position))
    }
    :bind(_, value, body) => @add_let(value, body, edit frame, position)
    :join(shape, first, second) => {
      @add(first, edit frame, :inner)
      @add(second, edit frame, :inner)
      @emit_last(:join(shape), frame, position)
    }
    :split_pair(pair, _, body) => {
      @add_subject(pair, edit frame)
      @emit(:split_pair, frame)
      @add_with(2, body, edit frame, position)
    }
    :split_list(list, if_empty, _, if_cell) => {
      @add_subject(list, edit frame)
      test = @reserve(frame)
      @add(if_empty, edit frame, position)
      frame.height = height
      @instructions[test] = :split_list(@add_alternative(test, 2, if_cell, edit frame, position))
    }
    :call(function, arguments) => {
      for argument in arguments { @add(argument, edit frame, :inner) }
      count = arguments.size
      @emit(
        if position is :tail { :tail_call(function, count) } else { :call(function, count) },
        frame,
      )
    }
    :error(message) => {
      @emit_last(:error(@messages.size), frame, position)
      @messages.push(message)
    }
    :delay(body) => {
      @add_delay(body, frame)
      @leave_if_tail(frame, position)
    }
    :force(inner) => {
      @add(inner, edit frame, :inner)
      @emit_last(if position is :tail { :tail_force } else { :force }, frame, position)
    }
  }

  frame.height = height + 1
}

// `let x = e in x` is just `e`, so a call or a `force` there can be in tail position. That's what
// the arm `(_, !b) -> b` becomes, and a loop through one mustn't keep its frames.
fn Code.add_let(edit self, value: Expr, body: Expr, edit frame: Frame, position: Position) {
  if body is :variable(slot) and slot == frame.variables.size {
    return @add(value, edit frame, position)
  }

  @add(value, edit frame, :inner)
  frame.height -= 1
  @add_with(1, body, edit frame, position)
}

// Adds an expression whose value the next instruction will pop and inspect.
fn Code.add_subject(edit self, subject: Expr, edit frame: Frame) {
  @add(subject, edit frame, :inner)
  frame.height -= 1
}

// Adds the second of two paths from a test, and returns where it starts. The first jumps over it.
fn Code.add_alternative(
  edit self,
  test: Size,
  new_variables: Size,
  expr: Expr,
  edit frame: Frame,
  position: Position,
) -> Size {
  jump = @reserve(frame)
  @add_with(new_variables, expr, edit frame, position)
  @instructions[jump] = :jump(@instructions.size)
  @liveness.note_arms(Arms { first: test + 1, second: jump + 1, end: @instructions.size })
  jump + 1
}

// Adds an expression in whose scope the last `count` values that were pushed are new variables.
fn Code.add_with(edit self, count: Size, body: Expr, edit frame: Frame, position: Position) {
  outer = @liveness.innermost
  for index in 0..count {
    frame.variables.push(@liveness.declare(frame.height + index))
  }

  frame.height += count
  @add(body, edit frame, position)
  if position is :inner and count > 0 { @emit(:unbind(count), frame) }
  frame.variables.truncate(frame.variables.size - count)
  @liveness.innermost = outer
}

// A delay captures only the variables that it uses, so that it keeps nothing else alive.
fn Code.add_delay(edit self, body: Expr, outer: Frame) {
  used = body.variables(outer.variables.size)
  for slot in used { @add_load(slot, outer) }
  id = @delays.size
  @emit(:delay(id), outer)
  @delays.push(Delay { captured: used.size, entry: @instructions.size, end: 0 })

  innermost = replace(edit @liveness.innermost, none)
  var frame = Frame {
    activity: :delay_in(outer.activity.function()),
    variables: List.filled(outer.variables.size, none),
    height: 0,
  }

  for slot in used {
    frame.variables[slot] = @liveness.declare(frame.height)
    frame.height += 1
  }

  @add(body, edit frame, :tail)
  @liveness.innermost = innermost
  @delays[id].end = @instructions.size
}

fn Code.add_load(edit self, slot: Slot, frame: Frame) {
  variable = frame.variables[slot] else panic("a delay captures each variable that it uses")
  @emit(:load(@liveness.note_use(variable)), frame)
}

fn Code.emit(edit self, instruction: Instruction, frame: Frame) {
  @instructions.push(instruction)
  @activities.push(frame.activity)
  @liveness.note_instruction()
}

// Emits the instruction that gives an expression its value.
fn Code.emit_last(edit self, instruction: Instruction, frame: Frame, position: Position) {
  @emit(instruction, frame)
  @leave_if_tail(frame, position)
}

fn Code.leave_if_tail(edit self, frame: Frame, position: Position) {
  if position is :tail { @emit(:leave, frame) }
}

// Returns the position of a new instruction, for the caller to fill in.
fn Code.reserve(edit self, frame: Frame) -> Size {
  @emit(:reserved, frame)
  @instructions.size - 1
}
