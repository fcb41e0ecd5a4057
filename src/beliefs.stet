// What the solver believes of one function: the groups that are assumed to be facts about it, and
// the ways that it's been found to return.
import bitset { BitSet }
import ./needs { Group }
import ./syntax { FunctionId, Slot }

// A group's position among all those that have been assumed of its function.
pub type AssumptionId = Size

pub data Assumption { function: FunctionId, id: AssumptionId }

data Assumed {
  group: Group,
  is_dropped: Bool = false,
  rests_on: List<Assumption>? = none,  // none unless the function's body has borne it out
}

// The parameters that a function uses on one path to a value. It isn't stuck if only others are.
pub type Way = BitSet

// Most of the solver's time can go into searching these, so each has its `first_bits` beside it.
// That's enough to pass over most.
data IndexEntry { first_bits: u64, id: AssumptionId }
data KnownWay { first_bits: u64, slots: Way }

// No assumption that stands is ruled out by a way.
pub type Beliefs {
  parameters: Size,
  room: Size,  // how many more groups of two or more may be assumed
  assumed: List<Assumed> = [],
  index: List<IndexEntry> = [],  // only for searches, which needn't step over what was dropped
  ways: List<KnownWay> = [],
}

// Starts with the best that could be true: that the function never returns, and that it needs each
// parameter. So any group that's assumed later has two or more, and counts toward the limit.
pub fn Beliefs.new(parameters: Size, max_larger_groups: Size) -> Beliefs {
  var beliefs = Beliefs { parameters, room: max_larger_groups }
  beliefs.add([])
  for slot in 0..parameters { beliefs.add([slot]) }
  beliefs
}

pub fn Beliefs.is_full(self) -> Bool { @room == 0 }

pub fn Beliefs.group(self, id: AssumptionId) -> read Group { @assumed[id].group }

pub fn Beliefs.standing_ids(self) -> List<AssumptionId> { @index.map(entry => entry.id) }

// Says whether an assumption stands, but was never borne out or rests on one that's been dropped.
pub fn is_in_doubt(all_beliefs: [Beliefs], assumption: Assumption) -> Bool {
  assumed = all_beliefs[assumption.function].assumed[assumption.id]
  rests_on = assumed.rests_on else return not assumed.is_dropped
  rests_on.any(other => all_beliefs[other.function].assumed[other.id].is_dropped)
}

// Returns an assumption that says that a call is stuck, given which of its arguments are.
pub fn Beliefs.covering(self, is_stuck: fn(Slot) -> Bool) -> AssumptionId? {
  others = ~@first_bits(is_stuck)
  found = @index.first_where(entry => {
    (entry.first_bits & others) == 0 and @group(entry.id).all(slot => is_stuck(slot))
  })

  found?.id
}

// Returns a way for a call to return, though these arguments are stuck. A later way rules out
// something that the earlier ones don't, so it's likelier to be short.
pub fn Beliefs.way_around(self, stuck: BitSet) -> read Way? {
  bits = @first_bits(slot => stuck.has(slot))
  last = stuck.last() else -1  // In a wide function, testing one slot first saves reading them all.
  at = try @ways.find_last_where(way => {
    (way.first_bits & bits) == 0 and not way.slots.has(last) and not way.slots.has_any(stuck)
  })

  @ways[at].slots
}

// A group that has been dropped is ruled out for good, and never comes back. So the iteration ends.
pub fn Beliefs.assume(edit self, take group: Group) {
  require not @is_full()

  @room -= 1
  @add(group)
}

fn Beliefs.add(edit self, take group: Group) {
  first_bits = @first_bits(slot => group.has(slot))
  @index.push(IndexEntry { first_bits, id: @assumed.size })
  @assumed.push(Assumed { group })
}

// Notes that the function's body bears the assumption out, as long as those others stand.
pub fn Beliefs.confirm(edit self, id: AssumptionId, take rests_on: List<Assumption>) {
  @assumed[id].rests_on = rests_on
}

// Drops each assumption that the way rules out. Nothing else drops one, or takes it out of the
// index.
pub fn Beliefs.learn(edit self, take slots: Way) {
  way = KnownWay { first_bits: @first_bits(slot => slots.has(slot)), slots }
  @index.retain(entry => {
    if (entry.first_bits & way.first_bits) != 0 { return true }
    edit assumed = @assumed[entry.id]
    if assumed.group.any(slot => way.slots.has(slot)) { return true }
    assumed.is_dropped = true
    assumed.rests_on = none
    false
  })

  @ways.push(way)
}

// Has a bit for each of the first 64 parameters.
fn Beliefs.first_bits(self, is_member: fn(Slot) -> Bool) -> u64 {
  word_where(0, @parameters, is_member)
}

pub fn slots_where(count: Size, is_member: fn(Slot) -> Bool) -> BitSet {
  BitSet.of_words(List.filled_by(count.ceil_div(64), at => word_where(64 * at, count, is_member)))
}

// Has a bit for each of up to 64 slots.
fn word_where(from: Slot, count: Size, is_member: fn(Slot) -> Bool) -> u64 {
  var word = u64(0)
  for bit in 0..min(64, count - from) {
    if is_member(from + bit) { word |= u64(1) << bit }
  }

  word
}
