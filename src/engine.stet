// A store that moves its own pages. It counts each use, reviews the counts after each round, and
// carries out the moves that pay, a page at a time.
import bytes
import io
import ./blocks { Reserved }
import ./demand { Demand }
import ./homes { Tier }
import ./layout { Layout, PageCount }
import ./planner { Planner }
import ./policy { Proposal }
import ./resize_plan { ResizePlan }
import ./store { Refusal, Store, counts_name }
import ./turn { Turn }

// What has been done since the engine was opened. The costs are simulated microseconds.
pub data Tally {
  uses: Int = 0,
  fast_uses: Int = 0,
  promotions: Int = 0,
  use_cost: Int = 0,
  move_cost: Int = 0,
}

pub fn Tally.since(self, earlier: Tally) -> Tally {
  Tally {
    uses: @uses - earlier.uses,
    fast_uses: @fast_uses - earlier.fast_uses,
    promotions: @promotions - earlier.promotions,
    use_cost: @use_cost - earlier.use_cost,
    move_cost: @move_cost - earlier.move_cost,
  }
}

// A proposal that has been carried out. The writes are those to a group while it was moving.
pub data Outcome { proposal: Proposal, writes_meanwhile: Int }

pub unique type Engine {
  pub readonly store: Store,
  pub readonly planner: Planner,
  pub readonly tally: Tally = Tally {},
  writes_meanwhile: Int = 0,
}
  // Only a write changes a page.
  claim every method except [write] {
    @layout() == (old self).layout()
      and every page in 0..@layout().pages { @store.held(page) == (old @store).held(page) }
  }

pub fn open(folder: Path) -> Engine { Engine(store.open(folder)) }

pub fn Engine.new(take opened: Store) -> Engine {
  planner = Planner(load_counts(opened), opened.costs)
  Engine { store: opened, planner }
}

pub fn Engine.layout(self) -> Layout { @store.homes.layout }

// The counts are only advice, so losing them doesn't keep anyone from their pages.
fn load_counts(opened: Store) -> Demand {
  layout = opened.homes.layout
  sealed = opened.turn.read(counts_name) catch io.Error { reason: :missing, .. } {
    return Demand(layout)
  }

  if blocks.unseal(Reserved.counts.label, sealed) is some(payload)
      and bytes.try_decode<Demand>(payload) is some(saved) {
    if saved.layout == layout { return saved }
    if saved.next_layout == layout { return saved.resized(layout) }
  }

  Log.line("tiers: the counts of page use are damaged, so they start again from zero")
  Demand(layout)
}

fn Engine.save_counts(self, counts: Demand) {
  @store.turn.save(counts_name, blocks.seal(Reserved.counts.label, bytes.encode(counts)))
}

// The planner has been told of one use, which was of this page in this file.
spec fn is_noted_once(page: Int, tier: Tier) -> Bool {
  Planner.note_use.calls.size == 1 and Planner.note_use(_, page, tier) returned _
}

pub fn Engine.read(edit self, page: Int) -> List<u8> {
  claim if succeeds { Store.read(_, page) returned result }
  claim if succeeds { is_noted_once(page, @store.homes.home_of(page).tier) }
  claim if fails { Planner.note_use never called }

  contents = @store.read(page)
  @note_use(page)
  contents
}

// The write is durable once this returns.
pub fn Engine.write(edit self, page: Int, contents: [u8]) {
  claim if succeeds { Store.write(_, page, contents) returned _ }
  claim if succeeds { is_noted_once(page, @store.homes.home_of(page).tier) }
  claim if fails { Planner.note_use never called }

  @store.write(page, contents)
  @note_use(page)
  if @store.unofficial_copy_of(page) is some(place) {
    @tally.move_cost += @store.costs.of(place.tier)
  }

  if @store.transfer?.move.group == @layout().group_of(page) { @writes_meanwhile += 1 }
}

fn Engine.note_use(edit self, page: Int) {
  tier = @store.homes.tier_of(page)
  @tally.uses += 1
  if tier is :fast { @tally.fast_uses += 1 }
  @tally.use_cost += @store.costs.of(tier)
  @planner.note_use(page, tier)
}

// Does one step of moving, if there's any to do. Call it between reads and writes.
pub fn Engine.work(edit self) -> Outcome? {
  claim Planner.note_use never called
  claim before Planner.review(_, homes) { identical(homes, old @store.homes) }
  claim if succeeds and (old @planner).can_review() { Planner.review returned _ }

  if @planner.can_review() { @review() }
  @follow_plan()
}

fn Engine.follow_plan(edit self) -> Outcome? {
  // A move is begun only for the plan's first proposal: its newcomer in, or the slot's group out.
  claim before Store.begin_move(_, move) {
    (old @planner.plan).first() is some(next)
      and move.slot == next.slot
      and if move.to is :fast { move.group == next.group } else { next.evicts == move.group }
  }

  // The proposal is worked on, and stays in the plan, until its newcomer is in the fast file.
  claim if succeeds and (old @planner.plan).first() is some(next) {
    spec done = if @store.homes.slot_of.has(next.group) { 1 } else { 0 }
    Store.continue_move returned _ and @planner.plan.items() == (old @planner.plan).items()[done..]
  }

  // Filling a free slot disturbs no other.
  claim if (old @planner.plan).first()?.evicts is none and not (old @store).is_demoting() {
    @store.homes.only_adds_to(old @store.homes) and not @store.is_demoting()
  }

  proposal = try @planner.plan.first()
  if @store.transfer is none {
    move = proposal.moves().first_where(move => @store.homes.allows(move))
      else panic("only the plan changes the map, so its next move is still possible")
    @store.begin_move(move)
  }

  @store.continue_move()
  is_committed = @store.transfer is none
  prices = @store.costs
  @tally.move_cost += if is_committed { prices.slow } else { prices.fast + prices.slow }
  if not @store.homes.slot_of.has(proposal.group) { return none }

  @planner.finish_first()
  @tally.promotions += 1
  Outcome { proposal, writes_meanwhile: replace(edit @writes_meanwhile, 0) }
}

fn Engine.review(edit self) {
  @planner.review(@store.homes)

  // With counts that were older than the map, the first review after a kill would undo these moves.
  if not @planner.plan.is_empty() { @save_counts(@planner.demand) }
}

// Finishes the moves that are due, and saves the counts. The engine may still be used afterward.
pub fn Engine.settle(edit self) -> List<Outcome> {
  claim Planner.note_use never called
  claim if succeeds { not @planner.has_work() }

  var outcomes = List<Outcome>()
  while @planner.has_work() {
    if @work() is some(outcome) { outcomes.push(outcome) }
  }

  @store.checkpoint()
  if @tally.uses > 0 { @save_counts(@planner.demand) }
  outcomes
}

// Brings the busiest slow groups into the free slots, and explains each move once it's durable.
pub fn Engine.fill<E>(edit self, explain: fn(Outcome) fails E) {
  require not @planner.has_work(), @store.transfer is none

  // Even if it fails partway, each group that was fast is still in its slot.
  claim @store.homes.only_adds_to(old @store.homes)
  claim before Store.begin_move(_, move) {
    move.to is :fast
      and policy.is_justified(old @planner.demand, old @planner.costs, move.group, none)
  }

  spec planned = policy.fills(old @planner.demand, old @store.homes, old @planner.costs)
  claim if succeeds {
    every move in planned { @store.homes.slot_of.has(move.group) }
  }

  // It's neither a use nor a review.
  claim identical(@planner.demand, old @planner.demand) and Engine.save_counts never called

  @planner.plan_fill(@store.homes)
  while not @planner.plan.is_empty() {
    invariant @store.homes.only_adds_to(old @store.homes) and not @store.is_demoting()
    invariant every move in @planner.plan { move.evicts is none }
    invariant every move in planned {
      @store.homes.slot_of.has(move.group) or @planner.plan.items().has(move)
    }

    if @follow_plan() is some(outcome) { explain(outcome) }
  }

  @store.checkpoint()
}

pub data SentBack { group: Int, count: Size }

pub data ResizeSummary { before: Layout, after: Layout, sent_back: List<SentBack> = [] }

// A size that's none stays as it is. The resize is durable once this returns.
pub fn resize(take opened: Engine, pages: PageCount?, fast_limit: PageCount?) -> ResizeSummary {
  // Nothing is changed until the pages that would be dropped are found to be empty.
  claim before Turn.save_with { Store.check_dropped_pages returned _ }
  claim before store.resize(_, plan) { Store.check_dropped_pages(_, plan.homes.layout) returned _ }

  before = opened.layout()
  if fast_limit is some(limit) and limit < before.group_pages {
    fail Refusal.below_one_group(before.group_pages)
  }

  after = Layout {
    ..before,
    pages: pages else before.pages,
    fast_limit: fast_limit else before.fast_limit,
  }

  if after == before { return ResizeSummary { before, after } }

  opened.store.check_dropped_pages(after)
  counts = opened.planner.demand
  plan = ResizePlan(counts, opened.store.homes, after)
  sent_back =
    plan.evictions.map(move => SentBack { group: move.group, count: counts.count(move.group) })

  // These counts load under either layout, so they follow the journal whichever way a crash goes.
  opened.save_counts(counts.before_resize(after))
  store.resize(take opened.store, plan)
  ResizeSummary { before, after, sent_back }
}
