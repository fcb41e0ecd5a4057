import random

test "only the groups of two or more count toward the limit" {
  var beliefs = Beliefs(3, 1)
  expect beliefs.standing_ids().map(id => copy beliefs.group(id)) == [[], [0], [1], [2]]
  expect not beliefs.is_full()
  beliefs.assume([1, 2])
  expect beliefs.is_full()
}

test "a way drops the groups that it doesn't use, and puts what rested on them in doubt" {
  var all_beliefs: List<Beliefs> = [Beliefs(0, 0), Beliefs(70, 0)]
  caller = Assumption { function: 0, id: 0 }
  never_returns = Assumption { function: 1, id: 0 }
  expect is_in_doubt(all_beliefs, caller)
  all_beliefs[0].confirm(caller.id, [never_returns])
  expect not is_in_doubt(all_beliefs, caller)

  all_beliefs[1].learn(BitSet.of([2, 66]))
  expect all_beliefs[1].standing_ids().map(id => copy all_beliefs[1].group(id)) == [[2], [66]]
  expect is_in_doubt(all_beliefs, caller)
}

test "just the groups that every way uses still stand, and the index has just those" (seed: u64) {
  parameters = each(6, 70)
  var rng = random.new(seed), beliefs = Beliefs(parameters, 20), ways = List<Way>()
  for _ in 0..20 {
    beliefs.assume([rng.below(3), 3 + rng.below(parameters - 3)])
  }

  for _ in 0..4 {
    way = slots_where(parameters, _ => rng.below(4) > 0)
    ways.push(way)
    beliefs.learn(way)
    for id, assumed in beliefs.assumed {
      stands = ways.all(known => assumed.group.any(slot => known.has(slot)))
      expect assumed.is_dropped != stands and beliefs.standing_ids().has(id) == stands
    }
  }
}
