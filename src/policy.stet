// Decides which groups are worth moving. A group is expected to be used as much again as its count
// says that it has been lately.
import ./costs { Costs }
import ./demand { Demand, one_use }
import ./homes { Homes, Move }

// Bringing a group into a slot of the fast file, with the figures for and against.
pub data Proposal {
  group: Int,
  slot: Int,
  evicts: Int?,  // the group that's in the slot, if any
  count: Size,
  evicted_count: Size,
  savings: Int,  // in microseconds, as is the cost
  cost: Int,
}

pub fn Proposal.pays(self) -> Bool { @savings > @cost }

// The slot is emptied before it's filled, so a swap needs no extra space.
pub fn Proposal.moves(self) -> List<Move> {
  promotion = Move { group: @group, slot: @slot, to: :fast }
  evicted = @evicts else return [promotion]
  [Move { group: evicted, slot: @slot, to: :slow }, promotion]
}

// The moves to make, in order.
pub fn plan(demand: Demand, homes: Homes, costs: Costs) -> List<Proposal> {
  proposals(demand, homes, costs).filter(proposal => proposal.pays())
}

// Pairs the busiest slow groups with the free slots, and then with the idlest fast groups.
pub fn proposals(demand: Demand, homes: Homes, costs: Costs) -> List<Proposal> {
  candidates = demand.counts.keys()
    .filter(group => not homes.slot_of.has(group))
    .sorted_by(group => (-demand.count(group), group))
  residents = homes.slot_of.keys().sorted_by(group => (demand.count(group), group))
  var slots: List<(Int, Int?)> = homes.free_slots().map(slot => (slot, none))
  for group in residents { slots.push((homes.slot_of[group], group)) }

  var paired = List<Proposal>()
  for rank, (slot, evicts) in slots {
    group = candidates.get(rank) else break
    paired.push(weigh(demand, costs, group, slot, evicts))
  }

  paired
}

fn weigh(demand: Demand, costs: Costs, group: Int, slot: Int, evicts: Int?) -> Proposal {
  count = demand.count(group)
  evicted_count = if evicts is some(evicted) { demand.count(evicted) } else { 0 }

  // A scan does add to the counts of pages that were in use anyway. So that it can't tip the
  // balance, the newcomer gets no credit for one use of each of its pages.
  one_pass = demand.layout.group_pages * one_use
  credit = max(count - one_pass, 0)

  // Counts wobble by chance, and the idlest fast group is likely to be at a low point. Without the
  // extra quarter, groups that are equally busy would keep trading places.
  gain = credit - (evicted_count + evicted_count / 4)
  savings = gain * (costs.slow - costs.fast) / one_use
  cost = costs.of_move(demand.layout) * if evicts is none { 1 } else { 2 }
  Proposal { group, slot, evicts, count, evicted_count, savings, cost }
}
