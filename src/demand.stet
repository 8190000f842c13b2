// Fading counts of how much each group is used, which leave out scans and short bursts.
//
// Time is counted in uses, and not in seconds, so an idle store forgets nothing. A use that isn't
// counted doesn't make the counts fade either, so even a very long scan can't wear them down.
import bytes { Bytes }
import ./homes { Tier }
import ./layout { Layout }

// Counts are kept in hundredths of a use, so that small ones fade smoothly.
pub const one_use = 100

// A page that goes unused for this many rounds' worth of uses is new again.
const rounds_remembered = 4

// A page's current stretch of use, by the values that `now` had.
data Stretch { first: Size, last: Size }

pub type Demand {
  pub readonly layout: Layout,
  pub readonly counts: Map<Int, Size>,  // by group, leaving out those that have faded to nothing
  stretches: Map<Int, Stretch>,         // by page
  pub readonly now: Size = 0,           // the number of uses so far, counted or not
  counted_this_round: Size = 0,
}

pub Demand is Bytes { is_saved = true }

pub fn Demand.new(layout: Layout) -> Demand { Demand { layout, counts: Map(), stretches: Map() } }

// A round is long enough for a working set that fills the fast file to be used twice over.
pub fn round_length(layout: Layout) -> Int {
  claim result >= 64 and result >= 2 * layout.fast_size()

  max(2 * layout.fast_size(), 64)
}

// Losing an eighth each round makes a steady count equal to the uses of the last seven rounds.
fn faded(count: Size) -> Size { count * 7 / 8 }

pub fn Demand.count(self, group: Int) -> Size { @counts.get(group) else 0 }

// When the page's stretch began, if a use of it now would continue one.
spec fn Demand.in_use_since(self, page: Int) -> Size? {
  stretch = try @stretches.get(page)
  if @now + 1 - stretch.last <= 4 * round_length(@layout) { stretch.first } else { none }
}

// A use counts if its page is fast, or has been in use for a round with no gap of over four.
pub spec fn Demand.would_count(self, page: Int, tier: Tier) -> Bool {
  tier is :fast
    or (@in_use_since(page) is some(first) and @now + 1 - first >= round_length(@layout))
}

// What a use makes of a count.
pub spec fn next_count(count: Int, gains_a_use: Bool, ends_round: Bool) -> Int {
  raised = if gains_a_use { count + 100 } else { count }
  if ends_round { raised * 7 / 8 } else { raised }
}

// Notes a use of a page whose home is in this tier. Returns true if that ended a round.
pub fn Demand.record(edit self, page: Int, tier: Tier) -> Bool {
  spec is_counted = (old self).would_count(page, tier)
  claim @layout == old @layout and @now == old @now + 1

  // A use that counts adds one to its own group, and all groups fade together when a round ends.
  claim every group: Int {
    spec gains = is_counted and group == @layout.group_of(page)
    @count(group) == next_count((old self).count(group), gains, result)
  }

  // A round ends when it has had its number of counted uses, and no sooner.
  spec counted = old @counted_this_round + if is_counted { 1 } else { 0 }
  claim result == (is_counted and counted >= round_length(@layout))
  claim @counted_this_round == if result { 0 } else { counted }

  // The page's stretch goes on or begins, and no other page is forgotten early.
  claim @stretches.get(page)
    == Stretch { first: (old self).in_use_since(page) else @now, last: @now }
  claim every other: Int {
    spec stretch = (old @stretches).get(other)
    other == page
      or @stretches.get(other) == stretch
      or (not @stretches.has(other) and (old self).in_use_since(other) is none)
  }

  is_lasting = @extend_stretch(page)

  // A fast page's use always counts. Heavy scanning spaces out the uses of a steady page, and could
  // otherwise make each look like the first.
  if tier is :slow and not is_lasting { return false }

  group = @layout.group_of(page)
  @counts[group] = @count(group) + one_use
  @counted_this_round += 1
  if @counted_this_round < round_length(@layout) { return false }

  @counted_this_round = 0
  fade(edit @counts)
  true
}

// Returns whether the page has now been in use for at least a round's worth of uses.
fn Demand.extend_stretch(edit self, page: Int) -> Bool {
  round = round_length(@layout)
  memory = rounds_remembered * round
  @now += 1
  now = @now
  if now % memory == 0 {
    @stretches.retain((_, stretch) => now - stretch.last <= memory)
  }

  edit stretch = @stretches.get_or_insert(page, Stretch { first: now, last: now })
  if now - stretch.last > memory { stretch.first = now }
  stretch.last = now
  now - stretch.first >= round
}

fn fade(edit counts: Map<Int, Size>) {
  claim every group: Int {
    (counts.get(group) else 0) == faded((old counts).get(group) else 0)
  }

  for _, edit count in counts { count = faded(count) }
  counts.retain((_, count) => count > 0)
}
