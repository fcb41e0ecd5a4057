// Runs an eager program. Its stack is a list, so a chain of a million delays can be forced.
import ./arithmetic
import ./code { Code, Position }
import ./faults { Fault }
import ./heap { Address, Heap, Tally, Value, Work }
import ./printer
import ./syntax { DelayId, FunctionId, Operator, Program, Shape }
import ./trail { TailCalls, Trail }

part machine_result

// A run has its counts even if it failed.
pub data Run { error: RunError?, counts: Counts }

pub data Counts {
  calls: Size,
  steps: Size,  // operators, `if`s and `case`s. Tests use this to see work being done twice.
  delays_created: Size,
  delays_computed: Size,
  most_unforced: Int,    // the most delays, at one time, that had been created and not yet forced
  tallies: List<Tally>,  // the last three for each DelayId
}

pub data RunError { message: Text, trail: Trail = Trail {} }

// What to go back to when the running function or delay leaves.
data Caller {
  position: Size,
  base: Size,
  delay: Address?,  // the delay that has to remember the value
}

type Machine {
  code: Code,
  max_calls: Int?,
  heap: Heap,
  stack: List<Value> = [],
  callers: List<Caller> = [],
  tail_calls: TailCalls = TailCalls(),
  position: Size = 0,  // the next instruction
  base: Size = 0,      // where the running frame starts in the stack
  calls: Size = 0,
  steps: Size = 0,
  unprinted: List<Piece> = [],

  // Only tests set this. Garbage is then collected before every allocation, and this lists how many
  // cells were left in use each time.
  audit: List<Int>? = none,
}
  // Nothing that the machine may go on to use has been freed.
  claim every value in @stack { @heap.holds(value) }
  claim every piece in @unprinted {
    if piece is :value(value) | :rest_of_list(value) { @heap.holds(value) }
  }

  // A delay's frame is only there while the heap has it running, and no delay has two.
  claim every caller in @callers {
    if caller.delay is some(address) { @heap.is_running(address) }
  }
  claim every i in 0..@callers.size {
    every j in 0..i {
      @callers[i].delay is none or @callers[i].delay != @callers[j].delay
    }
  }

  // No call or delay is waiting on a frame that has left.
  claim @tail_calls.is_within(@callers.size)

// Calls a function, and forces every part of its value to print it. The text is written in pieces.
pub fn run(
  program: Program,
  function: FunctionId,
  inputs: [Int],
  max_calls: Int?,
  write: fn(Str),
) -> Run {
  require inputs.size == program.functions[function].parameters.size

  // The tallies add up to the counts.
  claim result.counts.tallies.sum(tally => tally.created) == result.counts.delays_created
  claim result.counts.tallies.sum(tally => tally.computed) == result.counts.delays_computed

  // A run has one heap, and only starts a delay's frame when that has just handed out its work.
  claim Heap.new.calls.size <= 1
  claim before Machine.push_frame(_, _, delay) {
    if delay is some(address) {
      last Heap.force(_, forced, _) returned :postponed(_) and forced == address
    }
  }

  var machine = Machine(program, function, inputs, max_calls)
  machine.finish(program, write)
}

// Returns a machine that's about to run the function's first instruction.
fn Machine.new(
  program: Program,
  function: FunctionId,
  inputs: [Int],
  max_calls: Int? = none,
) -> Machine {
  compiled = code.compile(program)
  heap = Heap(compiled.delays.size)
  var machine = Machine { code: compiled, max_calls, heap }
  for input in inputs { machine.stack.push(:constant(:number(input))) }
  machine.push_frame(inputs.size, none)
  machine.position = machine.code.entries[function]
  machine
}

fn Machine.finish(edit self, program: Program, write: fn(Str)) -> Run {
  error: RunError? = {
    result = @execute()
    @print(result, write)
    none
  } catch fault {
    @located(fault, program)
  }

  Run { error, counts: @counts() }
}

// Names the function whose code failed and what led there, unless it was printing that failed.
fn Machine.located(self, fault: Fault, program: Program) -> RunError {
  if @callers.is_empty() { return RunError { message: fault.message() } }
  name = program.functions[@code.activities[@position - 1].function()].name
  outer = @callers[1..].map(caller => @code.activities[caller.position - 1])
  RunError { message: fault.message_in(name), trail: @tail_calls.trail(outer) }
}

fn Machine.counts(self) -> Counts {
  Counts {
    calls: @calls,
    steps: @steps,
    delays_created: @heap.delays_created,
    delays_computed: @heap.delays_started,
    most_unforced: @heap.most_unforced,
    tallies: @heap.tallies,
  }
}

// Runs until the outermost frame leaves, and returns its value.
fn Machine.execute(edit self) -> Value {
  claim if succeeds { @heap.holds(result) }

  while not @callers.is_empty() { @step() }
  @pop()
}

inline fn Machine.step(edit self) {
  // A delay's frame stays until the delay has remembered the value that its code ended with.
  claim every at, caller in old @callers {
    if caller.delay is some(address) {
      (at < @callers.size and @callers[at] == caller)
        or (@heap.remembered(address) is some(value) and (old @stack).last() == value)
    }
  }

  @position += 1
  match @code.instructions[@position - 1] {
    :push(constant) => @stack.push(:constant(constant))
    :load(offset) => @load(offset)
    :operate(operator) => @operate(operator)
    :jump(to) => @position = to
    :jump_unless(to) => match @inspect() {
      :constant(:truth(truth)) => if not truth { @position = to }
      other => fail Fault.mismatch(:truth, other)
    }
    :join(shape) => @join(shape)
    :split_pair => match @inspect() {
      :joined(:pair, address) => @push_parts(address)
      other => fail Fault.mismatch(:pair, other)
    }
    :split_list(if_cell) => match @inspect() {
      :constant(:empty) => {}
      :joined(:cell, address) => {
        @push_parts(address)
        @position = if_cell
      }
      other => fail Fault.mismatch(:list, other)
    }
    :unbind(count) => @stack.remove_range(@stack.size - 1 - count, @stack.size - 1)
    :call(function, arguments) => {
      @count_call()
      @push_frame(arguments, none)
      @position = @code.entries[function]
    }
    :tail_call(function, arguments) => {
      @count_call()
      @reuse_frame(arguments)
      @position = @code.entries[function]
    }
    :leave => @leave()
    :delay(id) => @delay(id)
    :force => @force(@pop(), :inner)
    :tail_force => @force(@pop(), :tail)
    :error(message) => fail Fault.error(@code.messages[message])
    :reserved => panic("each jump is filled in before its code is run")
  }
}

fn Machine.pop(edit self) -> Value { @stack.pop() else panic("an instruction has its operands") }

inline fn Machine.load(edit self, offset: Size) {
  // A run can't go on with a value that was forgotten too soon.
  claim @stack.last() is some(loaded) and loaded is not :forgotten

  value = @stack[@base + offset]
  if value is :forgotten { panic("a variable is only forgotten after its last use") }
  @stack.push(value)
}

// Pops the value that an operator, an `if` or a `case` looks at, and counts that step.
fn Machine.inspect(edit self) -> Value {
  @steps += 1
  @pop()
}

fn Machine.operate(edit self, operator: Operator) {
  right = @inspect()
  left = @pop()
  :constant(:number(a)) = left else fail Fault.mismatch(:number(operator), left)
  :constant(:number(b)) = right else fail Fault.mismatch(:number(operator), right)
  answer = arithmetic.apply(operator, a, b) catch e { fail Fault.arithmetic(e) }
  @stack.push(:constant(answer))
}

fn Machine.join(edit self, shape: Shape) {
  @make_room()
  second = @pop()
  first = @pop()
  @stack.push(@heap.join(shape, first, second))
}

spec fn Machine.size(self) -> Int { @stack.size + @callers.size + @unprinted.size }

// This has to come before an instruction pops its operands, or they would be collected.
fn Machine.make_room(edit self) {
  // A value that isn't forgotten stays in its place, and so does all that it leads to.
  claim @stack.size == (old @stack).size
  claim every at, value in @stack { value == (old @stack)[at] or value is :forgotten }
  claim every value in @stack { @heap.keeps(old @heap, value) }
  claim every piece in @unprinted {
    if piece is :value(value) | :rest_of_list(value) { @heap.keeps(old @heap, value) }
  }

  // However much the machine holds, collecting takes a fixed share of the time and of the memory.
  claim if (old @heap).is_collection_due() {
    @heap.waits_in_proportion(@size()) and @heap.grows_in_proportion(old @heap, @size())
  }

  if not @heap.is_collection_due() and @audit is none { return }

  @forget_dead_variables()
  var roots = copy @stack
  for at, caller in @callers {
    invariant every done in @callers[..at] {
      if done.delay is some(address) { roots.has(:delay(address)) }
    }

    if caller.delay is some(address) { roots.push(:delay(address)) }
  }

  for at, piece in @unprinted {
    invariant every done in @unprinted[..at] {
      if done is :value(value) | :rest_of_list(value) { roots.has(value) }
    }

    if piece is :value(value) | :rest_of_list(value) { roots.push(value) }
  }

  @heap.collect(roots, @stack.size + @callers.size + @unprinted.size)
  if edit @audit is some(cells_kept) { cells_kept.push(@heap.in_use()) }
}

// Only a collection can tell that a variable was forgotten, so it's put off until there is one.
fn Machine.forget_dead_variables(edit self) {
  var position = @position, base = @base
  for caller in reverse @callers {
    @code.liveness.each_dead(position - 1, offset => @stack[base + offset] = :forgotten)
    position = caller.position
    base = caller.base
  }
}

fn Machine.push_parts(edit self, address: Address) {
  proved require @heap.holds(:joined(:pair, address))

  (first, second) = @heap.parts(address)
  @stack.push(first)
  @stack.push(second)
}

fn Machine.count_call(edit self) {
  if @max_calls is some(limit) and @calls >= limit { fail Fault.too_many_calls(limit) }
  @calls += 1
}

// Starts a frame with the top `size` values.
fn Machine.push_frame(edit self, size: Size, delay: Address?) {
  proved require if delay is some(address) {
    @heap.is_running(address) and every caller in @callers { caller.delay != delay }
  }

  @callers.push(Caller { position: @position, base: @base, delay })
  @base = @stack.size - size
}

// Hands the running frame over to a tail call or the next delay of a chain, with only the top
// `size` values in it.
inline fn Machine.reuse_frame(edit self, size: Size) {
  @tail_calls.note(@callers.size - 1, @code.activities[@position - 1])
  @stack.remove_range(@base, @stack.size - size)
}

inline fn Machine.leave(edit self) {
  // When a delay's code ends, the delay remembers the value that its forcer gets.
  claim if (old @callers).last() is some(caller) and caller.delay is some(address) {
    @heap.remembered(address) == (old @stack).last() and @stack.last() == (old @stack).last()
  }

  value = @pop()
  caller = @callers.pop() else panic("code only runs in a frame")
  @tail_calls.finish(@callers.size)
  if caller.delay is some(address) { @heap.finish(address, value) }
  @stack.truncate(@base)
  @stack.push(value)
  @position = caller.position
  @base = caller.base
}

fn Machine.delay(edit self, id: DelayId) {
  @make_room()
  code.Delay { captured, end, .. } = @code.delays[id]
  work = Work { id, captured: @stack.split_off(@stack.size - captured) }
  @stack.push(@heap.delay(work))
  @position = end
}

// Pushes what a delay holds, or else starts the frame that will. Any other value is its own result,
// which is why a constant can be passed where a delay might be.
//
// In tail position the frame will leave with this value. So if that's a delay's frame, the next
// delay of the chain takes it over, as a tail call does.
inline fn Machine.force(edit self, value: Value, position: Position) {
  proved require @heap.holds(value)
  spec is_chained =
    position is :tail and (old @callers).last() is some(top) and top.delay is not none

  // A delay that has been computed gives its value, and nothing is run.
  claim if value is :delay(address) and (old @heap).remembered(address) is some(computed) {
    @stack == old @stack + [computed] and @position == old @position and @callers == old @callers
  }

  // One that's waiting starts its own code and variables, and will have the value that the
  // innermost frame's delay remembers. Outside a chain, that's a new frame of its own.
  claim if value is :delay(address) and (old @heap).waiting_work(address) is some(work) {
    @callers.last() is some(caller)
      and caller.delay == @heap.holder(address)
      and @stack[@base..] == work.captured
      and @position == @code.delays[work.id].entry
      and if not is_chained {
        @callers
            == old @callers + [Caller { position: old @position, base: old @base, delay: address }]
          and @stack == old @stack + work.captured
          and @base == (old @stack).size
      }
  }

  // A chain adds no frame, and keeps nothing of the one that it takes over.
  claim if is_chained { @callers == old @callers and @base == old @base }

  :delay(address) = value else return @stack.push(value)
  chain = if position is :tail { @callers[@callers.size - 1].delay } else { none }
  match @heap.force(address, chain) {
    :computed(computed) => @stack.push(computed)
    :postponed(work) => {
      if chain is none { @push_frame(0, address) } else { @reuse_frame(0) }
      @stack.extend(work.captured)
      @position = @code.delays[work.id].entry
    }
  }
}
