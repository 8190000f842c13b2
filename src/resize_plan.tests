// Ten groups and five slots. A round is 64 uses.
const roomy = Layout { pages: 20, fast_limit: 10, group_pages: 2 }

fn with_slots(occupants: [Int?]) -> Homes {
  var homes = Homes(roomy)
  for slot, occupant in occupants {
    if occupant is some(group) { homes.apply(Move { group, slot, to: :fast }) }
  }

  homes
}

fn ResizePlan.slots(self) -> List<Int?> {
  var occupants = List<Int?>.filled(@homes.layout.slots(), none)
  for group, slot in @homes.slot_of { occupants[slot] = group }
  occupants
}

test "a group keeps its slot, or takes the lowest free one in the order of the old slots" {
  before = with_slots([none, 4, none, 9, 2])
  plan = ResizePlan(Demand(roomy), before, Layout { ..roomy, fast_limit: 7 })
  expect plan.slots() == [9, 4, 2] and plan.evictions.is_empty()
  expect plan.shifts == [Shift { from_slot: 3, to_slot: 0 }, Shift { from_slot: 4, to_slot: 2 }]
}

test "a larger fast file gains only free slots" {
  plan = ResizePlan(Demand(roomy), with_slots([none, 4]), Layout { ..roomy, fast_limit: 12 })
  expect plan.slots() == [none, 4, none, none, none, none] and plan.shifts.is_empty()
}

test "a group that's wholly dropped makes room, and one that's partly dropped stays" {
  plan = ResizePlan(Demand(roomy), with_slots([3, 0, 8, 9, 2]), Layout { ..roomy, pages: 5 })
  expect plan.slots() == [2, 0, none] and plan.evictions.is_empty()
}

test "groups go back by their lasting counts, then their counts, then their pages" {
  // Group 0 is steady, group 1 has had a burst, group 2 one use, and groups 3 and 4 none.
  var demand = Demand(roomy)
  _ = demand.record(0, :fast)
  for _ in 0..63 { _ = demand.record(2, :fast) }
  for page in [4, 0] { _ = demand.record(page, :fast) }
  expect demand.count(1) > demand.count(0)

  plan = ResizePlan(demand, with_slots([1, 4, 2, 0, 3]), Layout { ..roomy, fast_limit: 2 })
  expect plan.evictions.map(move => move.group) == [3, 4, 2, 1] and plan.slots() == [0]
}
