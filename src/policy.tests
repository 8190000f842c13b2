const two_slots = Layout { pages: 40, fast_limit: 4, group_pages: 2 }

// A use saves 20, and a move costs 2 * (10 + 30) + 30 = 110.
const prices = Costs { fast: 10, slow: 30 }

// The groups have this many counted uses each, from group 0 on.
fn demand_of(uses: [Int], tier: homes.Tier = :fast) -> Demand {
  uncounted = if tier is :slow { 64 } else { 0 }
  var counted = Demand(two_slots)
  for group, times in uses {
    for _ in 0..uncounted + times { _ = counted.record(2 * group, tier) }
  }

  counted
}

fn homes_with(fast_groups: [Int]) -> Homes {
  var map = Homes(two_slots)
  for slot, group in fast_groups { map.apply(Move { group, slot, to: :fast }) }
  map
}

// The group that each paying move brings in, and the one that it evicts.
fn paying(uses: [Int], fast_groups: [Int]) -> List<(Int, Int?)> {
  paying_moves(demand_of(uses), homes_with(fast_groups), prices)
    .map(move => (move.group, move.evicts))
}

test paying {
  [], []                 => []
  [7], []                => []  // It would save (7 - 2) * 20 = 100.
  [8], []                => [(0, none)]
  [9, 8, 10], []         => [(2, none), (0, none)]
  [8, 8, 8], []          => [(0, none), (1, none)]
  [20, 20, 20], [0, 1]   => []
  [9, 4, 18], [0, 1]     => []  // It would save (18 - 2 - 5) * 20 = 220, which is just the cost.
  [9, 4, 19], [0, 1]     => [(2, some(1))]
  [0, 20, 15], [0]       => [(1, none), (2, some(0))]
  [1, 0, 20, 25], [0, 1] => [(3, some(1)), (2, some(0))]
}

test "a proposal gives its figures, and a swap demotes before it promotes" {
  swap = paying_moves(demand_of([9, 4, 19]), homes_with([0, 1]), prices)[0]
  expect (swap.count, swap.evicted_count, swap.savings, swap.cost) == (1900, 400, 240, 220)
  expect swap.moves()
    == [Move { group: 1, slot: 1, to: :slow }, Move { group: 2, slot: 1, to: :fast }]
}

test "nothing moves if the files cost the same, even if that's nothing" {
  price = each(0, 30)
  expect paying_moves(demand_of([60]), homes_with([]), Costs { fast: price, slow: price })
    .is_empty()
}

type Uses = Int where 0 <= it <= 200
type FiveGroups = [Uses; 5]

test "the paying moves can be made, and leave nothing more that's worth doing" (uses: FiveGroups) {
  tier = each(homes.Tier.all)
  counted = demand_of(uses.map(times => times), tier)
  var map = homes_with([3, 1][..each(0..=2)])
  for proposal in paying_moves(counted, map, prices) {
    for move in proposal.moves() {
      expect map.allows(move)
      map.apply(move)
    }
  }

  // A fast page's first visit may still make a swap look worthwhile, but only enough for a trial.
  expect confirmed_moves(counted, map, prices).is_empty()
  if [0, 1, 2, 3, 4].all(group => counted.lasting_count(group) == counted.count(group))
      or tier is :slow {
    expect paying_moves(counted, map, prices).is_empty()
  }
}

test "a group that had one burst is evicted before one in lasting use, and doesn't come back" {
  counted = demand_of([0, 65, 166, 64, 0])
  expect paying_moves(counted, homes_with([3, 1]), prices).map(move => move.evicts) == [some(3)]
  expect paying_moves(counted, homes_with([2, 1]), prices).map(move => move.group) == [3]
  expect confirmed_moves(counted, homes_with([2, 1]), prices).is_empty()
}

// The group that each of a fill's moves brings in, and its slot.
fn filled(uses: [Int], fast_groups: [Int]) -> List<(Int, Int)> {
  fills(demand_of(uses), homes_with(fast_groups), prices).map(move => (move.group, move.slot))
}

test filled {
  [], []               => []
  [9, 8, 10], []       => [(2, 0), (0, 1)]
  [8, 8, 8], []        => [(0, 0), (1, 1)]
  [7, 8], []           => [(1, 0)]  // Group 0 would save 100, and its move costs 110.
  [16, 17, 0, 31], [3] => [(1, 1)]  // The round has ended, so their counts are 14 and 14.87.
  [0, 20, 15], [0]     => [(1, 1)]  // A review would also put group 2 on trial for a swap.
  [0, 0, 60], [0, 1]   => []
}

test "a fill agrees with picking the busiest slow group for each free slot" (
  uses: FiveGroups,
  occupants: [Bool; 4],
) {
  counted = demand_of(uses.map(times => times), each(homes.Tier.all))
  var map = Homes(Layout { ..two_slots, fast_limit: 8 })
  for slot, is_taken in occupants {
    if is_taken { map.apply(Move { group: 4 - slot, slot, to: :fast }) }
  }

  // A move is repaid by 5.55 uses, once one use of each page is left out.
  var waiting = [0, 1, 2, 3, 4].filter(group => not map.slot_of.has(group))
  var expected = List<Move>()
  for slot, is_taken in occupants {
    if is_taken { continue }
    most = waiting.map(group => counted.count(group)).max() else 0
    if most < 755 { break }
    at = waiting.find_where(group => counted.count(group) == most) else panic("one has the most")
    expected.push(Move { group: waiting.remove(at), slot, to: :fast })
  }

  // If it's stopped after any move, the next fill makes the rest.
  for done, move in expected {
    expect fills(counted, map, prices).flat_map(proposal => proposal.moves()) == expected[done..]
    map.apply(move)
  }

  expect fills(counted, map, prices).is_empty()
}
