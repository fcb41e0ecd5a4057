test "only the reasons that a walk ends up with are gathered" {
  var reasons = Reasons()
  kept = reasons.assumption(Assumption { function: 1, id: 0 })
  _ = reasons.both(reasons.assumption(Assumption { function: 2, id: 0 }), :parameter(0))
  _ = reasons.limit()
  arguments = reasons.of_slots(BitSet.of([1, 2]), 3, slot => if slot == 1 { kept } else { :plain })
  last = reasons.both(arguments, reasons.both(kept, :parameter(1)))

  grounds = reasons.gather(last, 2)
  expect grounds.rests_on == [Assumption { function: 1, id: 0 }]
  expect grounds.is_used == [false, true] and not grounds.has_reached_limit
}
