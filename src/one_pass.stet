// What a pass can do to the counts. The planner keeps `can_become` true from each use to the
// present, and its review's claims about a pass follow from that.
import ./costs { Costs }
import ./demand { Demand, pages_of, round_length }
import ./layout { Layout }
import ./policy { is_justified, is_worthwhile, lead, repays }

// In all of these, `pages` has the page of each use, in order.
pub spec fn uses_of(layout: Layout, pages: [Int], group: Int) -> Int {
  pages.count(page => layout.group_of(page) == group)
}

// The page's uses, apart from those of a visit that begins at this index and lasts for a round.
spec fn uses_outside(layout: Layout, pages: [Int], page: Int, visit: Int) -> Int {
  claim result >= 0

  latest = pages.last() else return 0
  at = pages.size - 1
  is_outside = latest == page and not (visit <= at < visit + round_length(layout))
  uses_outside(layout, pages[..at], page, visit) + if is_outside { 1 } else { 0 }
}

// The group's uses, apart from those of a pass. `visits` says where its visit to each page begins.
pub spec fn other_uses(layout: Layout, pages: [Int], group: Int, visits: [Int]) -> Int {
  pages_of(layout, group).sum(page => uses_outside(layout, pages, page, visits.get(page) else 0))
}

// No group's lead has grown by more than its own uses.
spec fn leads_are_earned(before: Demand, pages: [Int], after: Demand) -> Bool {
  every group: Int {
    every evicts: Int? {
      lead(after, group, evicts)
        <= max(lead(before, group, evicts), 0) + 100 * uses_of(before.layout, pages, group)
    }
  }
}

// A trial that began meanwhile has counted no more than each page's uses outside any one visit.
spec fn trials_are_earned(before: Demand, pages: [Int], after: Demand) -> Bool {
  every group: Int {
    every page: Int {
      every visit: Int {
        before.is_on_trial(group) or is_earned(before, pages, after, group, page, visit)
      }
    }
  }
}

spec fn is_earned(
  before: Demand,
  pages: [Int],
  after: Demand,
  group: Int,
  page: Int,
  visit: Int,
) -> Bool {
  others = uses_outside(before.layout, pages, page, visit)
  share = after.page_trial(group, page)
  share.is_earned(others, before.now + 1 + visit, after.now, round_length(before.layout))
}

pub spec fn can_become(before: Demand, pages: [Int], after: Demand) -> Bool {
  opaque
  after.layout == before.layout
    and after.now == before.now + pages.size
    and leads_are_earned(before, pages, after)
    and trials_are_earned(before, pages, after)
}

pub proof fn at_first(before: Demand) { claim can_become(before, [], before) }

pub proof fn after_a_use(
  before: Demand,
  pages: [Int],
  last: Demand,
  page: Int,
  next: Demand,
  is_counted: Bool,
  ends_round: Bool,
) {
  require can_become(before, pages, last), next.follows(last, page, is_counted, ends_round)

  claim can_become(before, pages + [page], next)

  prove leads_are_earned(before, pages + [page], next)
  prove every group: Int {
    every used: Int {
      every visit: Int {
        if not before.is_on_trial(group) {
          is_earned(before, pages + [page], next, group, used, visit)
        }
      }
    }
  } by {
    prove is_earned(before, pages, last, group, used, visit)
    next.page_trial(group, used).stays_earned(
      last.page_trial(group, used),
      uses_outside(before.layout, pages, used, visit),
      uses_outside(before.layout, pages + [page], used, visit),
      before.now + 1 + visit,
      next.now,
      round_length(before.layout),
      is_counted
        and used == page
        and group == next.layout.group_of(page)
        and last.is_on_trial(group),
      ends_round,
    )
  }

  prove trials_are_earned(before, pages + [page], next)
}

pub proof fn after_a_review(before: Demand, pages: [Int], last: Demand, next: Demand) {
  require can_become(before, pages, last), next.only_begins_or_ends_trials(last)

  claim can_become(before, pages, next)

  prove every group: Int {
    every page: Int {
      every visit: Int {
        before.is_on_trial(group) or is_earned(before, pages, next, group, page, visit)
      }
    }
  } by {
    next.page_trial(group, page).starts_earned(
      uses_outside(before.layout, pages, page, visit),
      before.now + 1 + visit,
      next.now,
      round_length(before.layout),
    )
  }
}

proof fn only_other_use_counts(
  before: Demand,
  pages: [Int],
  after: Demand,
  group: Int,
  page: Int,
  visit: Int,
) {
  require can_become(before, pages, after), not before.is_on_trial(group)

  spec others = uses_outside(after.layout, pages, page, visit)
  claim after.page_trial(group, page).count <= 100 * others

  prove is_earned(before, pages, after, group, page, visit)
  after.page_trial(group, page)
    .counts_only_others(others, before.now + 1 + visit, after.now, round_length(after.layout))
}

pub proof fn other_use_pays(
  before: Demand,
  pages: [Int],
  after: Demand,
  costs: Costs,
  group: Int,
  evicts: Int?,
  visits: [Int],
) {
  require can_become(before, pages, after)

  spec others = other_uses(after.layout, pages, group, visits)
  claim if not before.is_on_trial(group)
      and is_worthwhile(after, costs, after.trial_count(group), evicts) {
    is_worthwhile(after, costs, 100 * others, evicts)
  }

  if not before.is_on_trial(group) {
    prove every page in pages_of(after.layout, group) {
      after.page_trial(group, page).count
        <= 100 * uses_outside(after.layout, pages, page, visits.get(page) else 0)
    } by {
      only_other_use_counts(before, pages, after, group, page, visits.get(page) else 0)
    }
  }
}

pub proof fn a_pass_pays_for_nothing(
  before: Demand,
  pages: [Int],
  after: Demand,
  costs: Costs,
  group: Int,
  evicts: Int?,
) {
  require can_become(before, pages, after), is_justified(after, costs, group, evicts)

  spec size = after.layout.group_pages
  spec earned = lead(before, group, evicts)
  claim if uses_of(after.layout, pages, group) <= size {
    earned > 0 and repays(earned, size, costs, evicts)
  }

  // The policy gives no credit for one use of each page, and the pass has added no more than that.
  policy.a_greater_lead_repays(lead(after, group, evicts) - 100 * size, earned, size, costs, evicts)
}
