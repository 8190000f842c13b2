// The counts of use, and the moves that have been decided from them and are still to be made.
import ./costs { Costs }
import ./demand { Demand }
import ./homes { Homes, Tier }
import ./policy { Proposal }

pub type Planner {
  pub readonly demand: Demand,
  pub readonly costs: Costs,
  pub readonly is_review_due: Bool = false,
  pub readonly plan: Deque<Proposal> = Deque(),  // The first is the one that's being carried out.
}

pub fn Planner.new(take demand: Demand, costs: Costs) -> Planner { Planner { demand, costs } }

pub fn Planner.note_use(edit self, page: Int, tier: Tier) {
  if @demand.record(page, tier) { @is_review_due = true }
}

// A review follows each round, but waits until the last plan has been carried out.
pub fn Planner.can_review(self) -> Bool { @is_review_due and @plan.is_empty() }

// Plans the moves that are worthwhile and confirmed. A group stays on trial for as long as each
// review finds it worth a swap.
pub fn Planner.review(edit self, homes: Homes) {
  require @can_review()

  worthwhile = policy.plan(@demand, homes, @costs)
  swaps = worthwhile.filter(move => move.evicts is not none)
  @plan = Deque.of(worthwhile.filter(move => move.is_confirmed(@demand, @costs)))
  @demand.set_on_trial(Set.of(swaps.map(swap => swap.group)))
  @is_review_due = false
}

pub fn Planner.finish_first(edit self) { _ = @plan.pop_front() }

pub fn Planner.has_work(self) -> Bool { @is_review_due or not @plan.is_empty() }
