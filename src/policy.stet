// Decides which groups are worth moving. A group is expected to be used as much again as its count
// says that it has been lately.
import ./costs { Costs }
import ./demand { Demand }
import ./fading { one_use }
import ./homes { Homes, Move }
import ./layout { Layout }

// Bringing a group into a slot of the fast file, with the figures for and against.
pub data Proposal {
  group: Int,
  slot: Int,
  evicts: Int?,  // the group that's in the slot, if any
  count: Size,
  evicted_count: Size,
  savings: Int,  // in microseconds, as is the cost
  cost: Int,
}

// A slot, and the group that's in it, if any.
data Opening { slot: Int, evicts: Int? }

pub fn Proposal.pays(self) -> Bool { @savings > @cost }

// The slot is emptied before it's filled, so a swap needs no extra space.
pub fn Proposal.moves(self) -> List<Move> {
  promotion = Move { group: @group, slot: @slot, to: :fast }
  evicted = @evicts else return [promotion]
  [Move { group: evicted, slot: @slot, to: :slow }, promotion]
}

// How much more the group has been used than the one that it would evict.
pub spec fn lead(demand: Demand, group: Int, evicts: Int?) -> Int {
  demand.count(group) - if evicts is some(evicted) { demand.count(evicted) } else { 0 }
}

spec fn cost_of_moves(group_pages: Int, costs: Costs, evicts: Int?) -> Int {
  one_way = group_pages * costs.slow + group_pages * costs.fast + costs.slow
  if evicts is none { one_way } else { 2 * one_way }
}

// Whether this many more uses in the fast file, in hundredths, save more than the moves cost.
pub spec fn repays(uses: Int, group_pages: Int, costs: Costs, evicts: Int?) -> Bool {
  uses * (costs.slow - costs.fast) > 100 * cost_of_moves(group_pages, costs, evicts)
}

pub proof fn a_greater_lead_repays(uses: Int, more: Int, pages: Size, costs: Costs, evicts: Int?) {
  claim if repays(uses, pages, costs, evicts) {
    uses > 0 and (more < uses or repays(more, pages, costs, evicts))
  }
}

// The move repays its cost, even without one use of each of the newcomer's pages.
pub spec fn is_justified(demand: Demand, costs: Costs, group: Int, evicts: Int?) -> Bool {
  pages = demand.layout.group_pages
  repays(lead(demand, group, evicts) - 100 * pages, pages, costs, evicts)
}

// The whole rule. A newcomer with this count, less one use of each page, leads the other group's
// count and a quarter by enough to save a microsecond more than the moves cost.
pub spec fn is_worthwhile(demand: Demand, costs: Costs, count: Int, evicts: Int?) -> Bool {
  pages = demand.layout.group_pages
  rival = if evicts is some(evicted) { demand.count(evicted) * 5 / 4 } else { 0 }
  (count - 100 * pages - rival) * (costs.slow - costs.fast)
    >= 100 * (cost_of_moves(pages, costs, evicts) + 1)
}

// The slot holds the group that would be evicted, or is free if there's none.
pub spec fn is_opening(homes: Homes, slot: Int, evicts: Int?) -> Bool {
  if evicts is some(evicted) { homes.slot_of.get(evicted) == slot } else { homes.is_free(slot) }
}

// These moves evict no group while they leave a slot free, or an idler group in the fast file.
pub spec fn takes_the_idlest(demand: Demand, homes: Homes, moves: [Proposal]) -> Bool {
  every move in moves {
    every opening: Opening {
      if is_opening(homes, opening.slot, opening.evicts) {
        is_as_idle(demand, move.evicts, opening.evicts)
          or any other in moves { other.slot == opening.slot }
      }
    }
  }
}

// The moves that are worth making if their demand lasts, in order.
pub fn paying_moves(demand: Demand, homes: Homes, costs: Costs) -> List<Proposal> {
  claim every move in result { is_justified(demand, costs, move.group, move.evicts) }
  claim every move in result {
    is_worthwhile(demand, costs, demand.count(move.group), move.evicts)
      and not homes.slot_of.has(move.group)
      and is_opening(homes, move.slot, move.evicts)
  }

  // There are none only if no slow group is worth a free slot, or the idlest group's.
  claim every group: Int {
    every opening: Opening {
      if not homes.slot_of.has(group)
          and is_idlest(demand, homes, opening)
          and is_worthwhile(demand, costs, demand.count(group), opening.evicts) {
        not result.is_empty()
      }
    }
  }

  proposals(demand, homes, costs).filter(proposal => proposal.pays())
}

// The moves that fill the free slots, in order. As in a review, each has to pay.
pub fn fills(demand: Demand, homes: Homes, costs: Costs) -> List<Proposal> {
  claim every move in result {
    move.evicts is none
      and homes.is_free(move.slot)
      and not homes.slot_of.has(move.group)
      and is_justified(demand, costs, move.group, none)
  }

  // There's a move to make if any slow group is worth a free slot.
  spec is_wanted = any group: Int {
    not homes.slot_of.has(group) and is_worthwhile(demand, costs, demand.count(group), none)
  }

  claim if is_wanted and (any slot: Int { homes.is_free(slot) }) { not result.is_empty() } by {
    prove openings(demand, homes)[0].evicts is none
    prove proposals(demand, homes, costs)[0].evicts is none
    prove paying_moves(demand, homes, costs).has(proposals(demand, homes, costs)[0])
  }

  paying_moves(demand, homes, costs).filter(move => move.evicts is none)
}

// Pairs the busiest slow groups with the free slots, and then with the idlest fast groups.
pub fn proposals(demand: Demand, homes: Homes, costs: Costs) -> List<Proposal> {
  claim every move in result {
    if move.pays() { is_justified(demand, costs, move.group, move.evicts) }
  }

  claim every move in result {
    move.pays() == is_worthwhile(demand, costs, demand.count(move.group), move.evicts)
      and not homes.slot_of.has(move.group)
      and is_opening(homes, move.slot, move.evicts)
  }

  // If any move into a free slot or the idlest group's would pay, the first of these does.
  claim every group: Int {
    every opening: Opening {
      if not homes.slot_of.has(group)
          and is_idlest(demand, homes, opening)
          and is_worthwhile(demand, costs, demand.count(group), opening.evicts) {
        result.size > 0 and result[0].pays()
      }
    }
  } by {
    a_better_pair_pays(demand, costs, group, opening.evicts, result[0].group, result[0].evicts)
  }

  groups = candidates(demand, homes)
  slots = openings(demand, homes)
  List.filled_by(
    min(groups.size, slots.size),
    rank => weigh(demand, costs, groups[rank], demand.count(groups[rank]), slots[rank]),
  )
}

// The slow groups that have a count, busiest first.
fn candidates(demand: Demand, homes: Homes) -> List<Int> {
  claim every group in result { not homes.slot_of.has(group) }
  claim every group, count in demand.counts {
    homes.slot_of.has(group) or (result.size > 0 and demand.count(result[0]) >= count)
  }

  demand.counts.keys()
    .filter(group => not homes.slot_of.has(group))
    .sorted_by(group => (-demand.count(group), group))
}

// The free slots, and then the others, idlest first.
fn openings(demand: Demand, homes: Homes) -> List<Opening> {
  claim every opening in result { is_opening(homes, opening.slot, opening.evicts) }
  claim every opening: Opening {
    if is_opening(homes, opening.slot, opening.evicts) { result.has(opening) }
  }

  claim every later, opening in result {
    every earlier in 0..=later { is_as_idle(demand, result[earlier].evicts, opening.evicts) }
  }

  residents = idlest_first(demand, homes)
  homes.free_slots().map(slot => Opening { slot, evicts: none })
    + residents.map(group => Opening { slot: homes.slot_of[group], evicts: group })
}

// The fast groups, in the order that they give up their slots.
pub fn idlest_first(demand: Demand, homes: Homes) -> List<Int> {
  homes.slot_of.keys().sorted_by(group => (demand.lasting_count(group), demand.count(group), group))
}

// A free slot comes first. The others go by their groups' lasting counts, and then by their counts.
spec fn is_as_idle(demand: Demand, evicts: Int?, other: Int?) -> Bool {
  evicted = evicts else return true
  rival = other else return false
  (demand.lasting_count(evicted), demand.count(evicted))
    <= (demand.lasting_count(rival), demand.count(rival))
}

// The slot is free, or no fast group has a lower lasting count than its own.
spec fn is_idlest(demand: Demand, homes: Homes, opening: Opening) -> Bool {
  evicted = opening.evicts else return homes.is_free(opening.slot)
  is_opening(homes, opening.slot, evicted) and every group, _ in homes.slot_of {
    demand.lasting_count(evicted) <= demand.lasting_count(group)
  }
}

// The first slot is free, or its group's count is no higher than that of the other slot's.
spec fn is_as_easy(demand: Demand, evicts: Int?, other: Int?) -> Bool {
  evicted = evicts else return true
  other is some(rival) and demand.count(evicted) <= demand.count(rival)
}

proof fn a_better_pair_pays(
  demand: Demand,
  costs: Costs,
  group: Int,
  evicts: Int?,
  busier: Int,
  easier: Int?,
) {
  require is_worthwhile(demand, costs, demand.count(group), evicts)
  require demand.count(busier) >= demand.count(group), is_as_easy(demand, easier, evicts)

  claim is_worthwhile(demand, costs, demand.count(busier), easier)
}

fn weigh(demand: Demand, costs: Costs, group: Int, count: Size, opening: Opening) -> Proposal {
  claim result.group == group and result.slot == opening.slot and result.evicts == opening.evicts
  claim result.pays() == is_worthwhile(demand, costs, count, opening.evicts)
  claim if result.pays() and count == demand.count(group) {
    is_justified(demand, costs, group, opening.evicts)
  }

  Opening { slot, evicts } = opening
  evicted_count = if evicts is some(evicted) { demand.count(evicted) } else { 0 }
  savings = expected_savings(demand.layout, costs, count, evicted_count)
  cost = costs.of_move(demand.layout) * if evicts is none { 1 } else { 2 }
  Proposal { group, slot, evicts, count, evicted_count, savings, cost }
}

fn expected_savings(layout: Layout, costs: Costs, count: Size, evicted_count: Size) -> Int {
  // A pass adds to the counts of pages that were in use anyway. So that its uses never pay for a
  // move, the newcomer gets no credit for one use of each of its pages. A pass can still tip a move
  // that was close, which is why a swap also needs a trial.
  one_pass = layout.group_pages * one_use
  credit = max(count - one_pass, 0)

  // Counts wobble by chance, and the idlest fast group is likely to be at a low point. Without the
  // extra quarter, groups that are equally busy would keep trading places.
  gain = credit - (evicted_count + evicted_count / 4)
  gain * (costs.slow - costs.fast) / one_use
}

// Taking a free slot harms nobody, but a swap has to pay on the newcomer's trial count too.
spec fn has_passed(demand: Demand, costs: Costs, group: Int, evicts: Int?) -> Bool {
  evicts is none or is_worthwhile(demand, costs, demand.trial_count(group), evicts)
}

pub fn Proposal.is_confirmed(self, demand: Demand, costs: Costs) -> Bool {
  claim result == has_passed(demand, costs, @group, @evicts)

  opening = Opening { slot: @slot, evicts: @evicts }
  @evicts is none or weigh(demand, costs, @group, demand.trial_count(@group), opening).pays()
}

spec fn has_earned(demand: Demand, costs: Costs, group: Int, evicts: Int?) -> Bool {
  is_worthwhile(demand, costs, demand.count(group), evicts)
    and has_passed(demand, costs, group, evicts)
}

// The moves to make now, which become the planner's plan. A group that hasn't passed its trial
// holds no place in the line, or it would push the next newcomer onto a busier group.
pub fn confirmed_moves(demand: Demand, homes: Homes, costs: Costs) -> List<Proposal> {
  claim takes_the_idlest(demand, homes, result)
  claim every move in result { is_justified(demand, costs, move.group, move.evicts) }
  claim every move in result {
    has_earned(demand, costs, move.group, move.evicts)
      and not homes.slot_of.has(move.group)
      and is_opening(homes, move.slot, move.evicts)
  }

  // A group is left out only if the slots ran out, or it hadn't earned one that was next in line.
  spec line = openings(demand, homes)
  claim every group in candidates(demand, homes) {
    result.size == line.size
      or (any move in result { move.group == group })
      or any rank in 0..=result.size { not has_earned(demand, costs, group, line[rank].evicts) }
  }

  slots = openings(demand, homes)
  var moves = List<Proposal>()
  for group in candidates(demand, homes) {
    invariant moves.size <= slots.size and every rank, move in moves {
      move.slot == slots[rank].slot and move.evicts == slots[rank].evicts
    }

    opening = slots.get(moves.size) else break
    move = weigh(demand, costs, group, demand.count(group), opening)
    if move.pays() and move.is_confirmed(demand, costs) { moves.push(move) }
  }

  moves
}
