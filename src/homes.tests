// Three groups, the last of them short, and two slots.
const small = Layout { pages: 10, fast_limit: 9, group_pages: 4 }

test "a group's pages follow it to the fast file and back" {
  var homes = Homes(small)
  expect homes.home_of(9) == Place { tier: :slow, index: 9 }

  homes.apply(Move { group: 2, slot: 1, to: :fast })
  expect homes.home_of(9) == Place { tier: :fast, index: 5 }
  expect homes.home_of(7) == Place { tier: :slow, index: 7 }
  expect homes.free_slots() == [0]

  homes.apply(Move { group: 2, slot: 1, to: :slow })
  expect homes.home_of(9) == Place { tier: :slow, index: 9 }
  expect homes.free_slots() == [0, 1]
}

test "a promotion needs a slow group and a free slot, and a demotion the group's own slot" {
  var homes = Homes(small)
  homes.apply(Move { group: 0, slot: 0, to: :fast })

  move = Move { group: each(-1..=3), slot: each(-1..=2), to: each(Tier.all) }
  is_possible = (move.group, move.slot, move.to) is (1 | 2, 1, :fast) | (0, 0, :slow)
  expect homes.allows(move) == is_possible
}

test "the fast file is made of whole slots, and has no more than there are groups" {
  expect small.fast_size() == 8 and small.slow_size() == 12
  expect Layout { ..small, fast_limit: 1000 }.fast_size() == 12
}
