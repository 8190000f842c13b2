// Fading counts of how much each group is used. They leave out scans and short bursts of slow pages
// that weren't in use, but not of fast pages, or of slow ones that were in use anyway.
//
// Time is counted in uses, and not in seconds, so an idle store forgets nothing. A use that isn't
// counted doesn't make the counts fade either, however many such uses there are.
import bytes { Bytes }
import ./fading { fade, next_count, one_use }
import ./homes { Tier }
import ./layout { Layout }
import ./trial { PageTrial, Trial, fade_trials, share_in }

// A page that goes unused for this many rounds' worth of uses is new again.
const rounds_remembered = 4

// A page's current stretch of use, by the values that `now` had.
data Stretch { first: Size, last: Size }

// Where a use comes in its page's stretch.
type Stage = first_use | first_round | lasting

// The counts again, but without a page's first visit until the page is used once more. A pass adds
// to the count of a fast group that nobody uses, and this shows that the group is still the idlest.
data Lasting {
  counts: Map<Int, Size> = Map(),        // by group
  first_visits: Map<Int, Size> = Map(),  // by page, the counted uses in its stretch's first round
}

pub type Demand {
  pub readonly layout: Layout,
  pub readonly counts: Map<Int, Size>,  // by group, leaving out those that have faded to nothing
  stretches: Map<Int, Stretch>,         // by page
  pub readonly now: Size = 0,           // the number of uses so far, counted or not
  counted_this_round: Size = 0,
  trials: Map<Int, Trial> = Map(),  // by group
  lasting: Lasting = Lasting {},
  pub readonly next_layout: Layout? = none,  // what a resize was about to give the store
}

pub Demand is Bytes { is_saved = true }

pub fn Demand.new(layout: Layout) -> Demand { Demand { layout, counts: Map(), stretches: Map() } }

pub fn Demand.before_resize(self, layout: Layout) -> Demand {
  Demand { ..self, next_layout: layout }
}

// Trials end, and dropped groups and pages are forgotten. All else carries over.
pub fn Demand.resized(take self, layout: Layout) -> Demand {
  claim result.layout == layout
  claim every group: Int {
    spec is_kept = group < layout.groups()
    result.count(group) == (if is_kept { (old self).count(group) } else { 0 })
      and result.lasting_count(group) == (if is_kept { (old self).lasting_count(group) } else { 0 })
      and not result.is_on_trial(group)
  }

  @counts.retain((group, _) => group < layout.groups())
  @lasting.counts.retain((group, _) => group < layout.groups())
  @lasting.first_visits.retain((page, _) => page < layout.pages)
  @stretches.retain((page, _) => page < layout.pages)
  Demand { ..self, layout, trials: Map(), next_layout: none }
}

// A round is long enough for a working set that fills the fast file to be used twice over.
pub fn round_length(layout: Layout) -> Int {
  claim result >= 64 and 2 * layout.fast_size() <= result <= max(2 * layout.fast_limit, 64)

  max(2 * layout.fast_size(), 64)
}

pub fn Demand.count(self, group: Int) -> Size { @counts.get(group) else 0 }

pub fn Demand.lasting_count(self, group: Int) -> Size { @lasting.count(group) }

pub fn Demand.is_on_trial(self, group: Int) -> Bool { @trials.has(group) }

pub fn Demand.trial_count(self, group: Int) -> Size {
  claim result == pages_of(@layout, group).sum(page => @page_trial(group, page).count)

  running = @trials.get(group) else return 0
  var count: Size = 0
  for page in @layout.first_page(group)..@layout.first_page(group + 1) {
    count += running.pages.get(page)?.count else 0
  }

  count
}

pub spec fn pages_of(layout: Layout, group: Int) -> List<Int> {
  range_list(group * layout.group_pages, (group + 1) * layout.group_pages)
}

pub spec fn Demand.page_trial(self, group: Int, page: Int) -> PageTrial {
  share_in(@trials, group, page)
}

// The counts are as they were, and so is each trial that goes on. A new trial is empty.
pub spec fn Demand.only_begins_or_ends_trials(self, last: Demand) -> Bool {
  identical(self, Demand { ..last, trials: @trials }) and every group, trial in @trials {
    if last.trials.get(group) is some(running) {
      identical(trial, running)
    } else {
      trial.pages.is_empty()
    }
  }
}

// Begins or continues a trial for each of these groups, and ends all others.
pub fn Demand.set_on_trial(edit self, groups: Set<Int>) {
  claim @only_begins_or_ends_trials(old self)
  claim every group: Int { @is_on_trial(group) == groups.has(group) }

  @trials.retain((group, _) => groups.has(group))
  for group in groups {
    if not @trials.has(group) { @trials[group] = Trial {} }
  }
}

// When the page's stretch began, if a use of it now would continue one.
spec fn Demand.in_use_since(self, page: Int) -> Size? {
  stretch = try @stretches.get(page)
  if @now + 1 - stretch.last <= 4 * round_length(@layout) { stretch.first } else { none }
}

// By its next use, the page will have been in use for a round, with no gap of over four.
spec fn Demand.has_lasted(self, page: Int) -> Bool {
  @in_use_since(page) is some(first) and @now + 1 - first >= round_length(@layout)
}

pub spec fn Demand.would_count(self, page: Int, tier: Tier) -> Bool {
  tier is :fast or @has_lasted(page)
}

// These are the counts that one more use makes of the last ones. A use that's counted adds one to
// its own group, and is recorded in its trial. All counts fade together when a round ends.
pub spec fn Demand.follows(
  self,
  last: Demand,
  page: Int,
  is_counted: Bool,
  ends_round: Bool,
) -> Bool {
  own = @layout.group_of(page)
  @layout == last.layout and @now == last.now + 1 and every group: Int {
    gains = is_counted and group == own
    is_tried = gains and last.is_on_trial(group)
    @count(group) == next_count(last.count(group), gains, ends_round)
      and @is_on_trial(group) == last.is_on_trial(group)
      and every used: Int {
        is_used = is_tried and used == page
        @page_trial(group, used)
          .follows(last.page_trial(group, used), @now, round_length(@layout), is_used, ends_round)
      }
  }
}

// Notes a use of a page whose home is in this tier. Returns true if that ended a round.
pub fn Demand.record(edit self, page: Int, tier: Tier) -> Bool {
  spec is_counted = (old self).would_count(page, tier)
  claim @follows(old self, page, is_counted, result)

  // A round ends when it has had its number of counted uses, and no sooner.
  spec counted = old @counted_this_round + if is_counted { 1 } else { 0 }
  claim result == (is_counted and counted >= round_length(@layout))
  claim @counted_this_round == if result { 0 } else { counted }

  // The page's stretch goes on or begins, and no other page is forgotten early.
  claim @stretches.get(page)
    == Stretch { first: (old self).in_use_since(page) else @now, last: @now }
  claim every other: Int {
    spec stretch = (old @stretches).get(other)
    other == page
      or @stretches.get(other) == stretch
      or (not @stretches.has(other) and (old self).in_use_since(other) is none)
  }

  // The lasting counts are told of each counted use, and fade with the others.
  claim Lasting.record.calls.size == if is_counted { 1 } else { 0 }
  claim Lasting.end_round.calls.size == if result { 1 } else { 0 }
  claim before Lasting.record(_, group, used, stage) {
    used == page
      and group == (old @layout).group_of(page)
      and (stage is :first_use) == ((old self).in_use_since(page) is none)
      and (stage is :lasting) == (old self).has_lasted(page)
  }

  stage = @extend_stretch(page)

  // A fast page's use always counts. Heavy scanning spaces out the uses of a steady page, and could
  // otherwise make each look like the first.
  if tier is :slow and stage is not :lasting { return false }

  group = @layout.group_of(page)
  @counts[group] = @count(group) + one_use
  @lasting.record(group, page, stage)
  if edit @trials.get(group) is some(running) { running.record(page, @now, round_length(@layout)) }

  @counted_this_round += 1
  if @counted_this_round < round_length(@layout) { return false }

  @counted_this_round = 0
  fade(edit @counts)
  @lasting.end_round()
  spec unfaded = self
  fade_trials(edit @trials)
  prove every tried: Int {
    every used: Int {
      spec is_used = tried == group and used == page and @is_on_trial(group)
      @page_trial(tried, used)
        .follows((old self).page_trial(tried, used), @now, round_length(@layout), is_used, true)
    }
  } by {
    @page_trial(tried, used).fades_after_use(
      unfaded.page_trial(tried, used),
      (old self).page_trial(tried, used),
      @now,
      round_length(@layout),
      tried == group and used == page and @is_on_trial(group),
    )
  }

  true
}

fn Lasting.count(self, group: Int) -> Size { @counts.get(group) else 0 }

spec fn Lasting.first_visit(self, page: Int) -> Int { @first_visits.get(page) else 0 }

// A first visit is held back until its page has lasted, or has begun a new stretch.
fn Lasting.record(edit self, group: Int, page: Int, stage: Stage) {
  spec released = if stage is not :first_round { (old self).first_visit(page) } else { 0 }
  spec gain = released + if stage is :lasting { 100 } else { 0 }
  claim every other: Int {
    @count(other) == (old self).count(other) + if other == group { gain } else { 0 }
  }

  claim every other: Int {
    @first_visit(other)
      == (old self).first_visit(other) + if other == page { 100 - gain } else { 0 }
  }

  if stage is not :first_round and @first_visits.swap_remove(page) is some(visit) {
    @counts.get_or_insert(group, 0) += visit
  }

  if stage is :lasting {
    @counts.get_or_insert(group, 0) += one_use
  } else {
    @first_visits.get_or_insert(page, 0) += one_use
  }
}

fn Lasting.end_round(edit self) {
  claim every group: Int { @count(group) == (old self).count(group) * 7 / 8 }
  claim every page: Int { @first_visit(page) == (old self).first_visit(page) * 7 / 8 }

  fade(edit @counts)
  fade(edit @first_visits)
}

fn Demand.extend_stretch(edit self, page: Int) -> Stage {
  round = round_length(@layout)
  memory = rounds_remembered * round
  @now += 1
  now = @now
  if now % memory == 0 {
    @stretches.retain((_, stretch) => now - stretch.last <= memory)
  }

  if edit @stretches.get(page) is some(stretch) and now - stretch.last <= memory {
    stretch.last = now
    return if now - stretch.first >= round { :lasting } else { :first_round }
  }

  @stretches[page] = Stretch { first: now, last: now }
  :first_use
}
