// What a pass can do to the counts. The planner keeps `can_become` true from each use to the
// present, and its review's claims about a pass follow from that.
import ./costs { Costs }
import ./demand { Demand, round_length }
import ./layout { Layout }
import ./policy { is_justified, lead, repays }

// In all of these, `pages` has the page of each use, in order.
pub spec fn uses_of(layout: Layout, pages: [Int], group: Int) -> Int {
  pages.count(page => layout.group_of(page) == group)
}

// No page of the group is used twice a round or more apart. Its uses may come in any order, and
// among any traffic to other groups.
pub spec fn only_passes_over(layout: Layout, pages: [Int], group: Int) -> Bool {
  every later, page in pages {
    every earlier in 0..later {
      if pages[earlier] == page and layout.group_of(page) == group {
        later - earlier < round_length(layout)
      }
    }
  }
}

// The page's uses, apart from those of a visit that begins at this index and lasts for a round.
spec fn uses_outside(layout: Layout, pages: [Int], page: Int, visit: Int) -> Int {
  claim result >= 0

  latest = pages.last() else return 0
  at = pages.size - 1
  is_outside = latest == page and not (visit <= at < visit + round_length(layout))
  uses_outside(layout, pages[..at], page, visit) + if is_outside { 1 } else { 0 }
}

// The group's uses, apart from those of a pass. `visits` says where its visit to each page begins.
pub spec fn other_uses(layout: Layout, pages: [Int], group: Int, visits: [Int]) -> Int {
  range_list(group * layout.group_pages, (group + 1) * layout.group_pages)
    .sum(page => uses_outside(layout, pages, page, visits.get(page) else 0))
}

// No group's lead has grown by more than its own uses.
spec fn leads_are_earned(before: Demand, pages: [Int], after: Demand) -> Bool {
  every group: Int {
    every evicts: Int? {
      lead(after, group, evicts)
        <= max(lead(before, group, evicts), 0) + 100 * uses_of(before.layout, pages, group)
    }
  }
}

// A trial that began meanwhile knows only of these uses, and has counted none of a pass's.
spec fn trials_are_earned(before: Demand, pages: [Int], after: Demand) -> Bool {
  every group: Int {
    if not before.is_on_trial(group) and only_passes_over(before.layout, pages, group) {
      after.trial_count(group) == 0 and every page: Int {
        if after.first_trial_use(group, page) is some(time) {
          pages.get(time - before.now - 1) == page
        }
      }
    }
  }
}

pub spec fn can_become(before: Demand, pages: [Int], after: Demand) -> Bool {
  opaque
  after.layout == before.layout
    and after.now == before.now + pages.size
    and leads_are_earned(before, pages, after)
    and trials_are_earned(before, pages, after)
}

pub proof fn at_first(before: Demand) { claim can_become(before, [], before) }

pub proof fn after_a_use(
  before: Demand,
  pages: [Int],
  last: Demand,
  page: Int,
  next: Demand,
  is_counted: Bool,
  ends_round: Bool,
) {
  require can_become(before, pages, last), next.follows(last, page, is_counted, ends_round)

  claim can_become(before, pages + [page], next)

  prove leads_are_earned(before, pages + [page], next)
  prove every group: Int {
    if only_passes_over(before.layout, pages + [page], group) {
      only_passes_over(before.layout, pages, group)
    }
  }

  prove trials_are_earned(before, pages + [page], next)
}

pub proof fn after_a_review(before: Demand, pages: [Int], last: Demand, next: Demand) {
  require can_become(before, pages, last), next.only_begins_or_ends_trials(last)

  claim can_become(before, pages, next)
}

pub proof fn a_pass_confirms_nothing(before: Demand, pages: [Int], after: Demand, group: Int) {
  require can_become(before, pages, after)

  claim if only_passes_over(after.layout, pages, group) and after.trial_count(group) > 0 {
    before.is_on_trial(group)
  }
}

pub proof fn a_pass_pays_for_nothing(
  before: Demand,
  pages: [Int],
  after: Demand,
  costs: Costs,
  group: Int,
  evicts: Int?,
) {
  require can_become(before, pages, after), is_justified(after, costs, group, evicts)

  spec size = after.layout.group_pages
  spec earned = lead(before, group, evicts)
  claim if uses_of(after.layout, pages, group) <= size {
    earned > 0 and repays(earned, size, costs, evicts)
  }

  // The policy gives no credit for one use of each page, and the pass has added no more than that.
  policy.a_greater_lead_repays(lead(after, group, evicts) - 100 * size, earned, size, costs, evicts)
}
