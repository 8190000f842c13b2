// The counts of use, and the moves that have been decided from them and are still to be made.
import ./costs { Costs }
import ./demand { Demand }
import ./homes { Homes, Tier }
import ./one_pass { can_become, other_uses, uses_of }
import ./policy { Proposal, is_justified, is_worthwhile, lead, repays }

pub type Planner {
  pub readonly demand: Demand,
  pub readonly costs: Costs,
  pub readonly is_review_due: Bool = false,
  pub readonly plan: Deque<Proposal> = Deque(),  // The first is the one that's being carried out.
  // For each use so far, its page and the counts just before it.
  pages: ProofOnly<List<Int>> = proof_only([]),
  counts_before: ProofOnly<List<Demand>> = proof_only([]),
}
  claim @pages.size == @counts_before.size
  claim every start, before in @counts_before { can_become(before, @pages[start..], @demand) }
  // Only a review or a fill adds to the plan, and only a review puts a group on trial.
  claim every method except [review, plan_fill] {
    every move in @plan { (old @plan).items().has(move) }
  }
  claim every method except [review] {
    every group: Int {
      @demand.is_on_trial(group) == (old @demand).is_on_trial(group)
    }
  }

pub fn Planner.new(take demand: Demand, costs: Costs) -> Planner { Planner { demand, costs } }

pub fn Planner.note_use(edit self, page: Int, tier: Tier) {
  claim Demand.record.calls.size == 1 and Demand.record(_, page, tier) returned _
  claim @is_review_due == (old @is_review_due or Demand.record returned true)
  claim @pages == old @pages + [page]
  claim identical(@counts_before, old @counts_before + [old @demand])

  spec last = @demand
  spec pages = @pages
  ends_round = @demand.record(page, tier)
  if ends_round { @is_review_due = true }

  @pages = proof_only(pages + [page])
  @counts_before = proof_only(@counts_before + [last])
  prove every start, before in @counts_before { can_become(before, @pages[start..], @demand) } by {
    one_pass.at_first(last)  // A pass may begin with this very use.
    one_pass.after_a_use(
      before,
      pages[start..],
      last,
      page,
      @demand,
      last.would_count(page, tier),
      ends_round,
    )
  }
}

// A review follows each round, but waits until the last plan has been carried out.
pub fn Planner.can_review(self) -> Bool { @is_review_due and @plan.is_empty() }

// Plans the moves that are worthwhile and confirmed. A group stays on trial for as long as each
// review finds it worth a swap.
pub fn Planner.review(edit self, homes: Homes) {
  require @can_review()
  claim every move in @plan { is_justified(@demand, @costs, move.group, move.evicts) }
  claim policy.takes_the_idlest(old @demand, homes, @plan.items())

  // A pass may begin at any use. Unless a group was on trial before it, the group's other use since
  // then has to be enough for its swap. If it has had none, no swap is worthwhile.
  claim every start, before in @counts_before {
    every move in @plan {
      every visits: List<Int> {
        spec others = other_uses(@demand.layout, @pages[start..], move.group, visits)
        if move.evicts is not none and not before.is_on_trial(move.group) {
          is_worthwhile(@demand, @costs, 100 * others, move.evicts)
        }
      }
    }
  } by {
    one_pass.other_use_pays(
      before,
      @pages[start..],
      old @demand,
      @costs,
      move.group,
      move.evicts,
      visits,
    )
  }

  // If the pass used each page once, the group is only moved in if that was already worth its cost.
  // So it never displaces a group that was used as much, and never earns even a free slot.
  claim every start, before in @counts_before {
    every move in @plan {
      spec size = @demand.layout.group_pages
      spec earned = lead(before, move.group, move.evicts)
      if uses_of(@demand.layout, @pages[start..], move.group) <= size {
        earned > 0 and repays(earned, size, @costs, move.evicts)
      }
    }
  } by {
    one_pass.a_pass_pays_for_nothing(
      before,
      @pages[start..],
      old @demand,
      @costs,
      move.group,
      move.evicts,
    )
  }

  // The plan has just the confirmed moves, and the groups on trial are just those worth a swap.
  spec last = old @demand
  spec paying = policy.paying_moves(last, homes, old @costs)
  claim @plan.items() == policy.confirmed_moves(last, homes, old @costs)
  claim every group: Int {
    @demand.is_on_trial(group)
      == paying.any(move => move.group == group and move.evicts is not none)
  }

  claim @demand.only_begins_or_ends_trials(last)

  for move in policy.confirmed_moves(@demand, homes, @costs) { @plan.push_back(move) }

  swaps = policy.paying_moves(@demand, homes, @costs).filter(move => move.evicts is not none)
  @demand.set_on_trial(Set.of(swaps.map(swap => swap.group)))
  @is_review_due = false

  prove every start, before in @counts_before { can_become(before, @pages[start..], @demand) } by {
    // A review changes no count, and the trials that it begins are empty.
    one_pass.after_a_review(before, @pages[start..], last, @demand)
  }
}

pub fn Planner.plan_fill(edit self, homes: Homes) {
  require @plan.is_empty()
  claim @plan.items() == policy.fills(old @demand, homes, old @costs)
  claim identical(self, Planner { ..old self, plan: @plan })

  for move in policy.fills(@demand, homes, @costs) { @plan.push_back(move) }
}

pub fn Planner.finish_first(edit self) {
  require not @plan.is_empty()
  claim @plan.items() == (old @plan).items()[1..]

  _ = @plan.pop_front()
}

pub fn Planner.has_work(self) -> Bool { @is_review_due or not @plan.is_empty() }
