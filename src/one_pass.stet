// The proof that a single pass through the archive displaces nothing. The program doesn't run this.
import ./costs { Costs }
import ./demand { Demand }
import ./homes { Homes, Tier }
import ./policy { Proposal, lead, repays }

pub data Use { page: Int, tier: Tier }

// Returns the plan of a review that comes after these uses. They stand for any part of a pass, in
// any order, and mixed with any traffic to groups other than the newcomer.
pub fn plan_during_pass(
  before: Demand,
  uses: [Use],
  homes: Homes,
  costs: Costs,
  newcomer: Int,
  evicts: Int?,
) -> List<Proposal> {
  // A pass uses each page once.
  proved require uses.count(use => before.layout.group_of(use.page) == newcomer)
    <= before.layout.group_pages

  // A group is only moved in if that was already worth its cost before the pass began. So it never
  // displaces a group that was used as much, and the pass alone never earns it even a free slot.
  claim if result.any(move => move.group == newcomer and move.evicts == evicts) {
    lead(before, newcomer, evicts) > 0
      and repays(lead(before, newcomer, evicts), before.layout.group_pages, costs, evicts)
  }

  var counted = copy before
  for at, use in uses {
    invariant lead(counted, newcomer, evicts)
      <= max(lead(before, newcomer, evicts), 0)
        + 100 * uses[..at].count(use => before.layout.group_of(use.page) == newcomer)

    _ = counted.record(use.page, use.tier)
  }

  spec pages = before.layout.group_pages
  spec credit = lead(counted, newcomer, evicts) - 100 * pages
  proof policy.a_greater_lead_repays(credit, lead(before, newcomer, evicts), pages, costs, evicts)
  policy.plan(counted, homes, costs)
}
