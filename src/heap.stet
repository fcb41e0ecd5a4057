// Where a running program keeps its pairs, list cells and delays. This is the only module that can
// hand out a delay's work, and it hands it out once.
import ./syntax { Constant, DelayId, Shape }

part proofs/heap

pub type Address = Size

// `forgotten` takes the place of a variable's value once nothing will use it.
pub type Value = constant(Constant) | joined(Shape, Address) | delay(Address) | forgotten

// What a delay has postponed: which of the program's delays it is, and the variables that it uses.
pub data Work { id: DelayId, captured: List<Value> }

// What forcing a delay finds.
pub type Forced = computed(Value) | postponed(Work)

// A delay goes from waiting to running to done, and never back. Its serial number tells it from
// every other delay of the run.
//
// In a chain of delays that each end by forcing the next, all get the same value. So only the first
// is running, and each of the others goes from waiting to linked. The first doesn't point at those,
// so they're collected as the chain goes on, unless something else can use them.
type Cell =
  | free
  | parts(Value, Value)
  | waiting(serial: Size, Work)
  | running
  | done(Value)
  | linked(first: Address)

// The counts for all the delays that were made from one that's written in the program.
pub data Tally { created: Size = 0, computed: Size = 0, most_unforced: Int = 0 }

// The fewest allocations between two collections.
const min_allowance = 10_000

pub type Heap {
  cells: List<Cell> = [],
  free: List<Address> = [],
  allowance: Int = min_allowance,  // allocations left until a collection is due
  pub readonly delays_created: Size = 0,
  pub readonly delays_started: Size = 0,
  pub readonly most_unforced: Int = 0,
  pub readonly tallies: List<Tally>,  // for each DelayId
  started: ProofOnly<List<Size>> = proof_only([]),
}
  // No delay is started twice.
  claim every serial in @started { @started.count(other => other == serial) == 1 }
  claim every serial in @started { serial < @delays_created }
  claim every cell in @cells {
    if cell is :waiting(serial, _) { serial < @delays_created and not @started.has(serial) }
  }
  claim every i in 0..@cells.size {
    every j in 0..i {
      if @cells[i] is :waiting(a, _) and @cells[j] is :waiting(b, _) { a != b }
    }
  }
  claim @delays_started == @started.size

  // The tallies add up to the run's counts.
  claim @tallies.sum(tally => tally.created) == @delays_created
  claim @tallies.sum(tally => tally.computed) == @delays_started

  // A link is never more than one step from the value.
  claim every cell in @cells {
    if cell is :linked(first) { first < @cells.size and @cells[first] is :running | :done(_) }
  }

  // A computed delay keeps its value until it's collected, and a linked one keeps its link.
  claim every method {
    every address, cell in old @cells {
      if cell is :done(_) | :linked(_) {
        address < @cells.size and (@cells[address] == cell or @cells[address] is :free)
      }
    }
  }

  // Only a free cell is handed out, and only once.
  claim every address in @free { address < @cells.size and @cells[address] is :free }
  claim every i in 0..@free.size {
    every j in 0..i { @free[i] != @free[j] }
  }

  // No cell points at one that has been freed.
  claim every cell in @cells {
    every value in contents(cell) { is_in(@cells, value) }
  }

// Says that if the value points at a cell, that's one of its own kind.
pub spec fn Heap.holds(self, value: Value) -> Bool { is_in(@cells, value) }

spec fn is_in(cells: [Cell], value: Value) -> Bool {
  match value {
    :constant(_) | :forgotten => true
    :joined(_, address) => address < cells.size and cells[address] is :parts(_, _)
    :delay(address) =>
      address < cells.size and cells[address] is :waiting(_, _) | :running | :done(_) | :linked(_)
  }
}

pub spec fn Heap.is_running(self, address: Address) -> Bool {
  address < @cells.size and @cells[address] is :running
}

pub spec fn Heap.waiting_work(self, address: Address) -> Work? {
  if address < @cells.size and @cells[address] is :waiting(_, work) { work } else { none }
}

// The delay that holds this one's value, or will.
pub spec fn Heap.holder(self, address: Address) -> Address {
  if address < @cells.size and @cells[address] is :linked(first) { first } else { address }
}

pub spec fn Heap.remembered(self, address: Address) -> Value? {
  holder = @holder(address)
  if holder < @cells.size and @cells[holder] is :done(value) { value } else { none }
}

// The values that a cell keeps alive.
spec fn contents(cell: Cell) -> [Value] {
  match cell {
    :parts(first, second) => [first, second]
    :waiting(_, work) => work.captured
    :done(value) => [value]
    :linked(first) => [:delay(first)]
    :free | :running => []
  }
}

spec fn points_at(value: Value, address: Int) -> Bool {
  value is :joined(_, target) | :delay(target) and target == address
}

spec data Steps { count: Int }

spec fn leads_to(cells: [Cell], root: Value, address: Int) -> Bool {
  any steps: Steps { leads_within(cells, root, address, steps.count) }
}

spec fn leads_within(cells: [Cell], root: Value, address: Int, steps: Int) -> Bool {
  points_at(root, address)
    or (steps > 0 and any holder in 0..cells.size {
      leads_within(cells, root, holder, steps - 1)
        and any value in contents(cells[holder]) { points_at(value, address) }
    })
}

// Says that all that the value led to in the earlier heap is still as it was.
pub spec fn Heap.keeps(self, earlier: Heap, root: Value) -> Bool {
  every address in 0..earlier.cells.size {
    if leads_to(earlier.cells, root, address) {
      address < @cells.size and @cells[address] == earlier.cells[address]
    }
  }
}

// Says that every cell that was in use in the earlier heap is still as it was.
spec fn Heap.adds_to(self, earlier: Heap) -> Bool {
  earlier.cells.size <= @cells.size
    and every address, cell in earlier.cells { cell is :free or @cells[address] == cell }
}

pub fn Heap.in_use(self) -> Int { @cells.size - @free.size }

// How many cells there will be when the next collection is due.
spec fn Heap.size_when_due(self) -> Int { max(@cells.size, @in_use() + @allowance) }

spec fn Heap.is_one_allocation_after(self, earlier: Heap) -> Bool {
  @allowance == earlier.allowance - 1
    and if earlier.allowance > 0 { @size_when_due() == earlier.size_when_due() }
}

// Says that the next collection is at least one allocation away for each cell in use, for each that
// was freed, and for each place that was searched for roots.
pub spec fn Heap.waits_in_proportion(self, searched: Int) -> Bool {
  @allowance >= @in_use() + searched and @allowance >= @free.size
}

// Says that until then, the heap can only grow to twice what's in use, with a cell for each of
// those places and a few to spare.
pub spec fn Heap.grows_in_proportion(self, earlier: Heap, searched: Int) -> Bool {
  @size_when_due() <= max(earlier.cells.size, 2 * @in_use() + searched + min_allowance)
}

pub fn Heap.new(delays_written: Size) -> Heap {
  Heap { tallies: List.filled(delays_written, Tally {}) }
}

// Returns the address of a free cell, for the caller to fill.
fn Heap.allocate(edit self) -> Address {
  @allowance -= 1
  if @free.pop() is some(address) { return address }
  @cells.push(:free)
  @cells.size - 1
}

pub fn Heap.join(edit self, shape: Shape, first: Value, second: Value) -> Value {
  proved require @holds(first), @holds(second)
  claim @adds_to(old self) and @is_one_allocation_after(old self)
  claim result is :joined(same, at) and same == shape and @cells[at] == :parts(first, second)

  address = @allocate()
  @cells[address] = :parts(first, second)
  :joined(shape, address)
}

pub fn Heap.parts(self, address: Address) -> (Value, Value) {
  proved require address < @cells.size and @cells[address] is :parts(_, _)
  claim @holds(result.0) and @holds(result.1)

  :parts(first, second) = @cells[address] else panic("a joined value points at its parts")
  (first, second)
}

pub fn Heap.delay(edit self, take work: Work) -> Value {
  proved require every value in work.captured { @holds(value) }
  claim @adds_to(old self) and @is_one_allocation_after(old self)
  claim result is :delay(at) and @cells[at] == :waiting(old @delays_created, old work)

  address = @allocate()
  edit tally = @tallies[work.id]
  tally.created += 1
  tally.most_unforced = max(tally.most_unforced, tally.created - tally.computed)
  @cells[address] = :waiting(@delays_created, work)
  @delays_created += 1
  @most_unforced = max(@most_unforced, @delays_created - @delays_started)
  :delay(address)
}

// Whoever is given the work has to run it, and pass its value to `finish`. If this is the next
// delay of a chain, it's the chain's first that has to be finished.
pub fn Heap.force(edit self, address: Address, chain: Address? = none) -> Forced {
  proved require @holds(:delay(address))
  proved require if chain is some(first) { @is_running(first) }

  // Work is only handed out by starting a delay, and a finished delay gives its value.
  claim match (old @cells)[address] {
    :waiting(serial, work) => result == :postponed(work) and @started == old @started + [serial]
    :done(_) | :linked(_) => (old self).remembered(address) is some(value)
      and result == :computed(value)
      and @started == old @started
    :free | :parts(_, _) | :running => false
  }

  if @cells[address] is :done(value) { return :computed(value) }
  if @cells[address] is :linked(first) and @cells[first] is :done(value) { return :computed(value) }

  // A `let` can't refer to itself, so no delay can be forced while it's under way.
  started: Cell = if chain is some(first) { :linked(first) } else { :running }
  :waiting(serial, work) = replace(edit @cells[address], started) else panic("it isn't waiting")
  @started = proof_only(@started + [serial])
  @delays_started += 1
  @tallies[work.id].computed += 1
  :postponed(work)
}

pub fn Heap.finish(edit self, address: Address, value: Value) {
  require @cells[address] is :running
  proved require @is_running(address), @holds(value)
  claim @cells == (old @cells).with_item_at(address, :done(value))

  // All of its chain has the value too.
  claim every other: Address {
    if (old self).holder(other) == address { @remembered(other) == value }
  }

  @cells[address] = :done(value)
}

pub fn Heap.is_collection_due(self) -> Bool { @allowance <= 0 }

// Frees every cell that the roots don't lead to. The wait for the next collection grows with the
// work that this one took, which includes the places that the caller searched for those roots.
pub fn Heap.collect(edit self, take roots: List<Value>, searched: Size) {
  claim every root in old roots { @keeps(old self, root) }
  claim every root in old roots {
    if (old self).holds(root) { @holds(root) }
  }

  claim every root in old roots {
    if root is :delay(address) and (old self).is_running(address) { @is_running(address) }
  }

  // Whatever else there was can be used again, so garbage doesn't pile up.
  claim every address in 0..@cells.size {
    @free.has(address) or any root in old roots { leads_to(old @cells, root, address) }
  }

  claim @waits_in_proportion(searched) and @grows_in_proportion(old self, searched)

  is_reached = reached(@cells, roots)
  @free.clear()
  for address in 0..@cells.size {
    invariant every at in @free { at < address and not is_reached[at] }

    if is_reached[address] { continue }
    @cells[address] = :free
    @free.push(address)
  }

  @allowance = max(min_allowance, max(@free.size, searched + @cells.size - @free.size))
}

fn reached(cells: [Cell], take pending: List<Value>) -> List<Bool> {
  spec roots = old pending
  claim is_closed(cells, roots, result, [])
  claim every address in 0..cells.size {
    result[address] == is_reachable(cells, roots, address)
  } by {
    closed_has_reachable(cells, roots, result, address)
  }

  var is_reached = List.filled(cells.size, false)
  while pending.pop() is some(value) {
    invariant is_closed(cells, roots, is_reached, pending)
    invariant every at in 0..cells.size {
      if is_covered(is_reached, pending, at) { is_reachable(cells, roots, at) }
    }

    address = match value {
      :constant(_) | :forgotten => continue
      :joined(_, address) | :delay(address) => address
    }

    if is_reached[address] { continue }
    is_reached[address] = true
    proof contents_are_reachable(cells, roots, address)
    match cells[address] {
      :parts(first, second) => pending.extend([first, second])
      :waiting(_, work) => pending.extend(work.captured)
      :done(computed) => pending.push(computed)
      :linked(first) => pending.push(:delay(first))
      :running => {}
      :free => panic("a value points at a cell that was freed")
    }
  }

  is_reached
}

test "a collection keeps what the roots lead to, and the rest is used again" {
  var heap = Heap(1)
  nothing = Value.constant(:empty)
  _ = heap.join(:pair, nothing, nothing)
  kept = heap.join(:cell, :constant(:number(1)), nothing)
  root = heap.delay(Work { id: 0, captured: [kept] })
  heap.collect([root], 1)
  expect heap.parts(1) == (:constant(:number(1)), nothing)
  expect heap.join(:pair, root, root) == :joined(:pair, 0)
}

test "a delay gives its work once, and then its value" {
  var heap = Heap(2)
  work = Work { id: 1, captured: [:constant(:empty)] }
  :delay(address) = heap.delay(work) else panic("it's a delay")
  _ = heap.delay(work)
  expect heap.force(address) == :postponed(work)
  heap.finish(address, :constant(:number(5)))
  expect heap.force(address) == :computed(:constant(:number(5)))

  _ = heap.delay(work)
  expect (heap.delays_created, heap.delays_started, heap.most_unforced) == (3, 1, 2)
  expect heap.tallies == [Tally {}, Tally { created: 3, computed: 1, most_unforced: 2 }]
}

test "the next delay of a chain gets the first one's value, and the first doesn't keep it" {
  var heap = Heap(1)
  work = Work { id: 0, captured: [] }
  for _ in 0..3 { _ = heap.delay(work) }
  expect heap.force(0) == :postponed(work)
  expect heap.force(1, chain: 0) == :postponed(work) and heap.force(2, chain: 0) == :postponed(work)
  heap.finish(0, :constant(:number(5)))
  heap.collect([:delay(2)], 1)
  expect heap.free == [1] and heap.force(2) == :computed(:constant(:number(5)))
}

test "the heap stops growing when only garbage is made, though there are roots" {
  var heap = Heap(0), sizes = List<Size>()
  nothing = Value.constant(:empty)
  for _ in 0..10 {
    while not heap.is_collection_due() { _ = heap.join(:pair, nothing, nothing) }
    heap.collect(List.filled(1_000, nothing), 1_000)
    sizes.push(heap.cells.size)
  }

  expect sizes[9] == sizes[1]
}
