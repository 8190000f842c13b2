// Decides which groups are worth moving. A group is expected to be used as much again as its count
// says that it has been lately.
import ./costs { Costs }
import ./demand { Demand, one_use }
import ./homes { Homes, Move }

// Bringing a group into a slot of the fast file, with the figures for and against.
pub data Proposal {
  group: Int,
  slot: Int,
  evicts: Int?,  // the group that's in the slot, if any
  count: Size,
  evicted_count: Size,
  savings: Int,  // in microseconds, as is the cost
  cost: Int,
}

pub fn Proposal.pays(self) -> Bool { @savings > @cost }

// The slot is emptied before it's filled, so a swap needs no extra space.
pub fn Proposal.moves(self) -> List<Move> {
  promotion = Move { group: @group, slot: @slot, to: :fast }
  evicted = @evicts else return [promotion]
  [Move { group: evicted, slot: @slot, to: :slow }, promotion]
}

// How much more the group has been used than the one that it would evict.
pub spec fn lead(demand: Demand, group: Int, evicts: Int?) -> Int {
  demand.count(group) - if evicts is some(evicted) { demand.count(evicted) } else { 0 }
}

// Whether this many more uses in the fast file, in hundredths, save more than the moves cost.
pub spec fn repays(uses: Int, group_pages: Int, costs: Costs, evicts: Int?) -> Bool {
  one_way = group_pages * costs.slow + group_pages * costs.fast + costs.slow
  uses * (costs.slow - costs.fast) > 100 * if evicts is none { one_way } else { 2 * one_way }
}

// The move repays its cost, even without one use of each of the newcomer's pages.
pub spec fn is_justified(demand: Demand, costs: Costs, group: Int, evicts: Int?) -> Bool {
  pages = demand.layout.group_pages
  repays(lead(demand, group, evicts) - 100 * pages, pages, costs, evicts)
}

// The moves to make, in order.
pub fn plan(demand: Demand, homes: Homes, costs: Costs) -> List<Proposal> {
  claim every move in result { is_justified(demand, costs, move.group, move.evicts) }

  proposals(demand, homes, costs).filter(proposal => proposal.pays())
}

// Pairs the busiest slow groups with the free slots, and then with the idlest fast groups.
pub fn proposals(demand: Demand, homes: Homes, costs: Costs) -> List<Proposal> {
  claim every move in result {
    if move.pays() { is_justified(demand, costs, move.group, move.evicts) }
  }

  candidates = demand.counts.keys()
    .filter(group => not homes.slot_of.has(group))
    .sorted_by(group => (-demand.count(group), group))
  residents = homes.slot_of.keys().sorted_by(group => (demand.count(group), group))
  var slots: List<(Int, Int?)> = homes.free_slots().map(slot => (slot, none))
  for group in residents { slots.push((homes.slot_of[group], group)) }

  var paired = List<Proposal>()
  for rank, (slot, evicts) in slots {
    group = candidates.get(rank) else break
    paired.push(weigh(demand, costs, group, slot, evicts))
  }

  paired
}

fn weigh(demand: Demand, costs: Costs, group: Int, slot: Int, evicts: Int?) -> Proposal {
  claim result.group == group and result.evicts == evicts
  claim if result.pays() { is_justified(demand, costs, group, evicts) }

  count = demand.count(group)
  evicted_count = if evicts is some(evicted) { demand.count(evicted) } else { 0 }

  // A scan does add to the counts of pages that were in use anyway. So that it can't tip the
  // balance, the newcomer gets no credit for one use of each of its pages.
  one_pass = demand.layout.group_pages * one_use
  credit = max(count - one_pass, 0)

  // Counts wobble by chance, and the idlest fast group is likely to be at a low point. Without the
  // extra quarter, groups that are equally busy would keep trading places.
  gain = credit - (evicted_count + evicted_count / 4)
  savings = gain * (costs.slow - costs.fast) / one_use
  cost = costs.of_move(demand.layout) * if evicts is none { 1 } else { 2 }
  Proposal { group, slot, evicts, count, evicted_count, savings, cost }
}
