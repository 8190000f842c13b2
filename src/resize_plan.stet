// Decides where the fast groups go when a store is given other sizes.
import ./demand { Demand }
import ./homes { Homes, Move, Shift }
import ./layout { Layout }
import ./policy

pub data ResizePlan {
  homes: Homes,           // the new map
  evictions: List<Move>,  // from the old map, idlest first
  shifts: List<Shift>,
}

// The slot whose pages these shifts leave in this one.
pub spec fn source_slot(shifts: [Shift], slot: Int) -> Int {
  last = shifts.last() else return slot
  if last.to_slot == slot { last.from_slot } else { source_slot(shifts[..shifts.size - 1], slot) }
}

// No shift overwrites what another has to copy.
pub spec fn all_shift_inward(shifts: [Shift], layout: Layout) -> Bool {
  every shift in shifts { 0 <= shift.to_slot < layout.slots() <= shift.from_slot }
}

spec fn is_shifted(before: Homes, shifts: [Shift], after: Homes) -> Bool {
  every group, slot in after.slot_of {
    before.slot_of.get(group) is some(source) and source == source_slot(shifts, slot)
  }
}

// A group that stays fast keeps its slot, if that still exists.
spec fn keeps_slots(before: Homes, after: Homes) -> Bool {
  every group, slot in after.slot_of {
    before.slot_of.get(group) is some(had) and (slot == had or had >= after.layout.slots())
  }
}

// The evictions and the shifts take every group that's kept from its old home to its new one. So
// no group is brought in.
pub spec fn ResizePlan.leads_from(self, before: Homes) -> Bool {
  @homes.layout.group_pages == before.layout.group_pages
    and all_shift_inward(@shifts, @homes.layout)
    and (every move in @evictions { move.to is :slow and before.allows(move) })
    and is_shifted(before, @shifts, @homes)
    and every group, slot in before.slot_of {
      group >= @homes.layout.groups()
        or @homes.slot_of.has(group)
        or @evictions.has(Move { group, slot, to: :slow })
    }
}

spec fn leaves_first(demand: Demand, group: Int, other: Int) -> Bool {
  (demand.lasting_count(group), demand.count(group), group)
    <= (demand.lasting_count(other), demand.count(other), other)
}

pub fn ResizePlan.new(demand: Demand, before: Homes, layout: Layout) -> ResizePlan {
  require layout.group_pages == before.layout.group_pages
  claim result.homes.layout == layout and result.leads_from(before)
  claim keeps_slots(before, result.homes)

  // A group is sent back only if every slot is taken, and by a group that's ahead of it.
  claim result.evictions.is_empty() or result.homes.slot_of.size == layout.slots()
  claim every move in result.evictions {
    every group, _ in result.homes.slot_of { leaves_first(demand, move.group, group) }
  }

  kept = policy.idlest_first(demand, before).filter(group => group < layout.groups())
  prove every later, group in kept {
    every earlier in 0..later { leaves_first(demand, kept[earlier], group) }
  }

  excess = max(kept.size - layout.slots(), 0)
  evictions = kept[..excess].map(group => Move { group, slot: before.slot_of[group], to: :slow })
  (homes, shifts) = assign_slots(before, layout, kept[excess..])
  ResizePlan { homes, evictions, shifts }
}

fn assign_slots(before: Homes, layout: Layout, staying: [Int]) -> (Homes, List<Shift>) {
  claim result.0.layout == layout and all_shift_inward(result.1, layout)
  claim result.0.slot_of.size == staying.size
  claim every group: Int { result.0.slot_of.has(group) == staying.has(group) }
  claim is_shifted(before, result.1, result.0) and keeps_slots(before, result.0)

  // In this order, every group that keeps its slot has it before any other looks for a free one.
  var homes = Homes(layout), shifts = List<Shift>(), free_slot = 0
  in_order = staying.sorted_by(group => before.slot_of[group])
  for at, group in in_order {
    invariant homes.layout == layout and all_shift_inward(shifts, layout)
    invariant homes.slot_of.size == at
    invariant every other: Int { homes.slot_of.has(other) == in_order[..at].has(other) }
    invariant is_shifted(before, shifts, homes) and keeps_slots(before, homes)
    invariant every other: Int {
      homes.is_occupied(other) or source_slot(shifts, other) == other
    }

    var slot = before.slot_of[group]
    if slot >= layout.slots() {
      while homes.is_occupied(free_slot) { free_slot += 1 }
      shifts.push(Shift { from_slot: slot, to_slot: free_slot })
      slot = free_slot
    }

    homes.apply(Move { group, slot, to: :fast })
  }

  (homes, shifts)
}
