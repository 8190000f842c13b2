import random
import ./layout { Layout }

// A planner whose moves are made at once, on a map with no files.
type Archive { planner: Planner, homes: Homes, evictions: Int = 0 }

fn Archive.new(layout: Layout) -> Archive {
  Archive { planner: Planner(Demand(layout), Costs {}), homes: Homes(layout) }
}

fn Archive.read(edit self, pages: [Int], times: Int = 1) {
  for _ in 0..times {
    for page in pages {
      @planner.note_use(page, @homes.tier_of(page))
      if @planner.can_review() { @planner.review(@homes) }
      while @planner.plan.first() is some(proposal) {
        for move in proposal.moves() {
          // Recovery relies on this, to tell what a power cut may have garbled.
          expect @homes.lowest_free_slot() == if move.to is :fast { some(move.slot) } else { none }
          @homes.apply(move)
        }

        if proposal.evicts is not none { @evictions += 1 }
        @planner.finish_first()
      }
    }
  }
}

// The pages in order, each of them this many times in a row.
fn in_order(from: Int, to: Int, times: Int = 1) -> List<Int> {
  List.filled_by((to - from) * times, at => from + at / times)
}

fn round_first_group(reads: Int) -> List<Int> { List.filled_by(reads, at => at % 8) }

const default_sizes = Layout { pages: 4096, fast_limit: 256, group_pages: 8 }

test "a pass doesn't tip a swap that steady use nearly makes" {
  var archive = Archive(default_sizes)
  fast = in_order(3840, 4096)
  cycle = fast + fast + round_first_group(22)
  archive.read(fast, times: 40)
  cycles = each(42, 60)
  archive.read(cycle, times: cycles)

  // Whether the pass makes the swap look worthwhile depends on where in it the round ends.
  archive.read(in_order(0, 4096))
  expect archive.planner.demand.is_on_trial(0) == (cycles == 60)

  archive.read(cycle, times: 30)
  expect archive.evictions == 0 and not archive.planner.demand.is_on_trial(0)
}

test "a pass that reads each page eight times doesn't swap groups that are equally busy" {
  var archive = Archive(default_sizes)
  archive.read(in_order(256, 512), times: 40)
  archive.read(in_order(0, 512), times: 40)

  archive.read(in_order(0, 4096, times: 8))
  archive.read(in_order(0, 512), times: 30)
  expect archive.homes.slot_of.keys().sorted() == in_order(32, 64) and archive.evictions == 0
}

// A round is 64 uses.
const four_slots = Layout { pages: 128, fast_limit: 32, group_pages: 8 }

// Each fast group gets 16 of these reads, and the slow group 0 gets the rest.
fn steady_cycle(slow_reads: Int) -> List<Int> {
  in_order(96, 128) + in_order(96, 128) + round_first_group(slow_reads)
}

fn full_archive() -> Archive {
  var archive = Archive(four_slots)
  archive.read(in_order(96, 128), times: 40)
  archive
}

// From 23 reads, some reviews find the swap worthwhile. From 26 it pays on average, and from 28 at
// enough reviews in a row to finish a trial.
test "steady use makes one swap if the slow group is busy enough, and otherwise none" {
  var archive = full_archive()
  slow_reads = each(16..=32)
  archive.read(steady_cycle(slow_reads), times: 100)
  expect archive.evictions == if slow_reads >= 28 { 1 } else { 0 }
}

// With 27 reads, trials come so close to finishing that a pass can finish one. See README.md.
test "no pass brings in a group that's nearly busy enough, then or later" (seed: u16) {
  var archive = full_archive(), rng = random.new(seed)
  cycle = steady_cycle(rng.between(21, 26))
  archive.read(cycle, times: 20)

  var pass = in_order(0, 128), steady_reads = 0
  if rng.below(2) == 0 { rng.shuffle(edit pass) }
  reads_of_each = [1, 2, 8][rng.below(3)]
  steady_between = [0, 1, 5][rng.below(3)]

  archive.go_on(cycle, edit steady_reads, rng.below(500))
  archive.pass_beside(pass, reads_of_each, cycle, edit steady_reads, steady_between)
  archive.go_on(cycle, edit steady_reads, 2000)
  expect archive.evictions == 0
}

test "no pass brings in a group whose other use doesn't pay, however long its visits" (seed: u16) {
  var archive = full_archive(), rng = random.new(seed), done = 0
  pages_in_use = rng.between(1, 8)
  cycle = steady_cycle(0) + List.filled_by(rng.between(1, 18), at => at % pages_in_use)
  archive.go_on(cycle, edit done, rng.between(1000, 1500))

  var pass = in_order(0, 128)
  if rng.below(2) == 0 { rng.shuffle(edit pass) }
  fewest_reads = rng.between(1, 64)
  most_between = rng.below(3 * cycle.size)
  for page in pass {
    archive.read([page], times: rng.between(fewest_reads, 64))
    archive.go_on(cycle, edit done, rng.between(most_between / 2, most_between))
  }

  archive.go_on(cycle, edit done, 2000)
  expect archive.evictions == 0
}

test "lasting demand wins its swap on any number of pages, even if it comes in bursts" {
  var archive = full_archive()
  (pages_in_use, cycles_apart) = (each(1..=8), each(1, 2))
  burst = in_order(0, pages_in_use, times: 48 * cycles_apart / pages_in_use)
  archive.read(steady_cycle(0).repeat(cycles_apart) + burst, times: 18 / cycles_apart)
  expect archive.evictions == 1
}

// Makes more of a cycle's reads, from where they left off.
fn Archive.go_on(edit self, cycle: [Int], edit done: Int, more: Int) {
  @read(List.filled_by(more, at => cycle[(done + at) % cycle.size]))
  done += more
}

// Reads each page of the pass some times in a row, and after each goes on with the cycle.
fn Archive.pass_beside(
  edit self,
  pass: [Int],
  times: Int,
  cycle: [Int],
  edit done: Int,
  between: Int,
) {
  for page in pass {
    @read([page], times)
    @go_on(cycle, edit done, between)
  }
}

fn pages_of(group: Int) -> List<Int> { in_order(8 * group, 8 * group + 8) }

const busy = in_order(800, 1040)
const light_group = 400
const newcomer = 300

// This is about a round at the default sizes.
const usual = busy + busy + [8 * light_group]

// The fast file is full, of 30 busy groups, one in light but steady use and one that's not used.
fn archive_with_idle(idle_group: Int) -> Archive {
  var archive = Archive(default_sizes)
  archive.read(busy + pages_of(light_group) + pages_of(idle_group), times: 40)
  archive.read(usual, times: 60)
  archive
}

test "a group that a pass put on trial doesn't keep the idlest slot from a real newcomer" {
  var archive = archive_with_idle(500), done = 0
  archive.read(usual + usual + usual + pages_of(0), times: 20)

  round = usual + pages_of(newcomer) + pages_of(newcomer)[..4]
  cycle = round + round + round + pages_of(0)
  archive.go_on(cycle, edit done, 4900)
  archive.pass_beside(in_order(0, 4096), 8, cycle, edit done, 8)
  expect archive.homes.slot_of.has(newcomer) and archive.homes.slot_of.has(light_group)
}

test "a pass over an idle fast group doesn't get a steadily used one evicted in its place" {
  var archive = archive_with_idle(0), done = 0
  cycle = usual + pages_of(newcomer) + pages_of(newcomer)
  archive.go_on(cycle, edit done, 3600)
  archive.pass_beside(in_order(0, 4096), 2, cycle, edit done, 8)
  expect archive.homes.slot_of.has(newcomer) and archive.homes.slot_of.has(light_group)
}

test "whatever pass goes on, a newcomer gets the slot of the group that nobody uses" (seed: u16) {
  var rng = random.new(seed), done = 0
  idle_group = rng.below(100)
  var archive = archive_with_idle(idle_group)

  // The light group has one read a round, of one page or of several in turn.
  light_pages = pages_of(light_group)[..rng.between(1, 8)].map(page => page)
  archive.read(light_pages.flat_map(page => busy + busy + [page]), times: 5)
  cycle =
    light_pages.flat_map(page => busy + busy + [page] + pages_of(newcomer) + pages_of(newcomer))

  var pass = in_order(0, 4096)
  if rng.below(2) == 0 { rng.shuffle(edit pass) }
  reads_of_each = [1, 2, 8, 32][rng.below(4)]
  steady_between = [0, 1, 8][rng.below(3)]

  archive.go_on(cycle, edit done, rng.below(5000))
  archive.pass_beside(pass, reads_of_each, cycle, edit done, steady_between)
  archive.go_on(cycle, edit done, 20_000)
  expect archive.evictions == 1 and not archive.homes.slot_of.has(idle_group)
}
