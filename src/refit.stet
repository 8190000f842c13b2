// Decides where the fast groups go when a store is given other sizes.
import ./demand { Demand }
import ./homes { Homes, Move, Shift }
import ./layout { Layout }
import ./policy

pub data Refit {
  homes: Homes,           // the new map
  evictions: List<Move>,  // from the old map, idlest first
  shifts: List<Shift>,
}

pub fn plan(demand: Demand, before: Homes, layout: Layout) -> Refit {
  kept = policy.idlest_first(demand, before).filter(group => group < layout.groups())
  excess = max(kept.size - layout.slots(), 0)
  evictions = kept[..excess].map(group => Move { group, slot: before.slot_of[group], to: :slow })

  // In this order, every group that keeps its slot has it before any other looks for a free one.
  var homes = Homes(layout), shifts = List<Shift>(), free_slot = 0
  for group in kept[excess..].sorted_by(group => before.slot_of[group]) {
    var slot = before.slot_of[group]
    if slot >= layout.slots() {
      while homes.is_occupied(free_slot) { free_slot += 1 }
      shifts.push(Shift { from_slot: slot, to_slot: free_slot })
      slot = free_slot
    }

    homes.apply(Move { group, slot, to: :fast })
  }

  Refit { homes, evictions, shifts }
}
