import random
import system { FakeDisk, FakeLog }
import ./costs { Costs }
import ./faults { Fault, interrupt }
import ./layout { Layout }

with Fs, Disk, FileInfo, FileControl = FakeDisk.new()

// There are two slots, and a round is 64 uses. A move costs 4 * (1 + 10) + 10 = 54.
const small = Layout { pages: 400, fast_limit: 8, group_pages: 4 }

fn new_engine() -> Engine {
  Engine(store.create("store", small, Costs { fast: 1, slow: 10 }))
}

fn Engine.visit(edit self, page: Int) {
  _ = @read(page)
  _ = @work()
}

// Goes round the pages of these groups, until it has made this many uses.
fn Engine.use_steadily(edit self, groups: [Int], uses: Int) {
  for use in 0..uses { @visit(groups[use / 4 % groups.size] * 4 + use % 4) }
}

fn Engine.fast_groups(self) -> List<Int> { @store.homes.slot_of.keys().sorted() }

test "steady groups move to the fast file, and give way when demand shifts" {
  var engine = new_engine()
  engine.use_steadily([3, 50], 600)
  expect engine.fast_groups() == [3, 50] and engine.tally.move_cost == 2 * 54

  engine.use_steadily([50, 70], 1000)
  expect engine.fast_groups() == [50, 70] and engine.tally.move_cost == 4 * 54
}

test "a pass in any order moves nothing, alone or beside the steady uses" (seed: u8) {
  var engine = new_engine()
  engine.use_steadily([3, 50], 600)

  var pages = List.filled_by(400, page => page), rng = random.new(seed)
  rng.shuffle(edit pages)
  steady_use_every = each(1, 40, 1000)
  for at, page in pages {
    engine.visit(page)
    if at % steady_use_every == 0 { engine.visit(12 + at % 4) }
  }

  _ = engine.settle()
  expect engine.fast_groups() == [3, 50] and engine.tally.move_cost == 2 * 54
}

test "writes during a move are kept and counted, and the copied ones are charged twice" {
  var engine = new_engine()
  for _ in 0..128 { _ = engine.read(0) }
  expect engine.work() is none  // This copies page 0.

  engine.write(0, "copied already")
  engine.write(1, "not copied yet")
  engine.write(4, "another group")
  expect engine.settle().map(outcome => outcome.writes_meanwhile) == [2]
  expect engine.read(0) == "copied already".bytes and engine.read(1) == "not copied yet".bytes
  expect engine.tally
    == Tally { uses: 133, fast_uses: 2, promotions: 1, use_cost: 1312, move_cost: 54 + 1 }
}

test "counts add up across runs" {
  _ = new_engine()
  for _ in 0..16 {
    var engine = open("store")
    engine.use_steadily([7], 8)
    _ = engine.settle()
  }

  expect open("store").fast_groups() == [7]
}

test "after a kill, older counts don't undo a swap" {
  var engine = new_engine()
  engine.use_steadily([3, 50], 600)
  _ = engine.settle()
  engine.use_steadily([50, 70], 1000)
  _ = take engine

  var reopened = open("store")
  reopened.use_steadily([50], 1000)  // This is long enough for a trial.
  expect reopened.fast_groups() == [50, 70] and reopened.tally.move_cost == 0
}

test "the counts are saved before a move begins" {
  var engine = new_engine()
  for _ in 0..128 { _ = engine.read(0) }
  _ = engine.work()
  _ = take engine
  expect open("store").planner.demand.count(0) == 5600
}

test "counts from a store of another shape aren't used" with Log = FakeLog {} {
  var engine = new_engine()
  engine.visit(0)
  _ = engine.settle()
  _ = store.create("other", Layout { ..small, pages: 8 })
  io.copy_file("store/counts", "other/counts")
  expect open("other").planner.demand.now == 0 and Log.lines.size == 1
}

test "damaged counts start again, with a warning" with Log = FakeLog {} {
  _ = new_engine()
  io.save("store/counts", "junk")
  expect open("store").planner.demand.now == 0
  expect Log.lines.size == 1
}

fn create_and_use(folder: Path) {
  var engine = Engine(store.create(folder, Layout { ..small, pages: 8 }))
  engine.write(0, "page")
  _ = engine.settle()
}

const max_changes = 60

// The names come from a store that's stopped at each point, so a new kind of file is covered too.
test "no file that a store makes replaces one that was there" {
  io.make_folders("sample")
  interrupt(Fault { changes: each(0..=max_changes) }, max_changes, () => create_and_use("sample"))

  for name in io.list_names("sample") {
    folder: Path = "has-{name}"
    io.make_folders(folder)
    io.save("{folder}/{name}", "mine")
    create_and_use(folder) catch store.Refusal(_) {}
    expect io.read("{folder}/{name}") == "mine".bytes
  }
}

test "later reviews fill the slots that a resize adds" {
  var engine = new_engine()
  engine.use_steadily([3, 50, 70], 900)
  _ = engine.settle()
  fast = engine.fast_groups()
  expect resize(engine, none, 12).sent_back.is_empty()

  var reopened = open("store")
  expect reopened.fast_groups() == fast and fast.size == 2
  reopened.use_steadily([3, 50, 70], 70)
  expect reopened.fast_groups() == [3, 50, 70]
}

test "a fill takes the slot that an interrupted swap left empty, and its trial goes on" {
  var engine = new_engine()
  engine.use_steadily([3, 50], 600)
  for use in 0..1000 {
    engine.visit([50, 70][use / 4 % 2] * 4 + use % 4)
    if engine.fast_groups() == [50] { break }
  }

  _ = take engine

  var reopened = open("store"), moved = List<Int>()
  counted = copy reopened.planner.demand
  reopened.fill(outcome => moved.push(outcome.proposal.group))
  expect moved == [70] and reopened.fast_groups() == [50, 70]
  _ = take reopened
  expect counted.is_on_trial(70)
  expect bytes.encode(open("store").planner.demand) == bytes.encode(counted)
}

test "wherever the power fails in a resize, the counts go with the sizes" with Log = FakeLog {} {
  var engine = Engine(store.create("store", Layout { ..small, pages: 12 }))
  engine.use_steadily([0, 2], 200)
  _ = engine.settle()
  counted = copy engine.planner.demand

  changes = each(0..=100)
  Disk.power_loss_after = changes
  _ = resize(engine, 8, 4) catch io.Error { .. } { expect changes < 100 }
  Disk.restart(changes)

  // If the last group was dropped, adding it again doesn't bring its count back.
  was_dropped = resize(open("store"), 12, 8).before.pages == 8
  reopened = open("store")
  found = reopened.planner.demand
  expect found.count(0) == counted.count(0) and found.lasting_count(0) == counted.lasting_count(0)
  expect found.count(2) == if was_dropped { 0 } else { counted.count(2) }
  expect counted.count(2) > 0 and Log.lines.is_empty()
}
