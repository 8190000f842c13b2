import system { FakeDisk }
import ./faults { Fault, damage_block, interrupt }
import ./helpers { finish_move, make_move }
import ./old_store

with Fs, Disk, FileInfo, FileControl = FakeDisk.new()

// Three groups, the last of them short, and two slots.
const small = Layout { pages: 5, fast_limit: 5, group_pages: 2 }

fn new_store() -> Store { create("store", small) }

test "a write survives a power cut, with or without a checkpoint" {
  var store = new_store()
  store.write(4, "first")
  store.write(4, "second")
  expect store.read(4) == "second".bytes
  if each(true, false) { store.checkpoint() }

  _ = take store
  Disk.restart(each(0..6))
  reopened = open("store")
  expect reopened.read(4) == "second".bytes and reopened.read(3).is_empty()
}

test "a page that doesn't exist and contents that don't fit are refused" {
  var store = new_store()
  page = each(-1, 5)
  expect store.read(page) fails Refusal.no_such_page(page)
  expect store.write(page, "x") fails Refusal.no_such_page(page)
  expect store.write(0, List.filled(4001, u8(1))) fails Refusal.too_long
  expect store.write(0, List.filled(4000, u8(1))) succeeds
}

test "a store is never created over another, even one that has lost its journal" {
  expect open("store") fails Refusal.no_store
  _ = create("store", small)
  if each(true, false) { io.remove("store/journal") }
  expect create("store", small) fails Refusal.already_exists
}

test "after the disk fails, the store refuses all work until it's reopened" {
  var store = new_store()
  store.write(0, "kept")
  Disk.failing_syncs = 1
  expect store.write(1, "in doubt") fails io.Error { .. }
  expect store.write(2, "refused") fails Refusal.needs_reopening
  expect store.read(0) fails Refusal.needs_reopening

  _ = take store
  expect open("store").read(0) == "kept".bytes
}

test "an entry whose sync failed is durable before the next open changes a page by it" {
  var store = new_store()
  store.write(3, "old")
  in_doubt = "new".repeat(1300)
  Disk.failing_syncs = 1
  expect store.write(3, in_doubt) fails io.Error { .. }
  _ = take store

  changes = each(0..=30)
  Disk.power_loss_after = changes
  _ = open("store") catch io.Error { .. } { expect changes < 30 }
  was_redone = Fs.files["store/slow.pages"].contains(in_doubt)
  Disk.restart(each(0..4))
  found = open("store").read(3)
  expect found == in_doubt.bytes or (found == "old".bytes and not was_redone)
}

test "a journal that asks for the impossible is damaged" {
  _ = create("store", small)
  turn = Turn.wait_for("store")
  var opened = journal.start(turn, journal_name, journal.read(turn, journal_name).snapshot)
  _ = take turn
  opened.append(each(Entry.wrote(5, []), Entry.moved(Move { group: 0, slot: 2, to: :fast })))
  expect open("store") fails Damaged { .. }
}

test "a write at any point of a move, in either direction, arrives with its group" {
  var store = new_store()
  to = each(Tier.all)
  if to is :slow { make_move(edit store, Move { group: 1, slot: 1, to: :fast }) }

  store.begin_move(Move { group: 1, slot: 1, to })
  for _ in 0..each(0..=2) { store.continue_move() }
  page = each(2, 3)
  store.write(page, "during")
  expect store.homes.tier_of(page) != to and store.read(page) == "during".bytes

  finish_move(edit store)
  expect store.homes.tier_of(page) == to and store.read(page) == "during".bytes
}

test "a damaged page is still reported after a move, and a write mends it" {
  _ = create("store", small)
  damage_block("store/slow.pages", 0, :checksum)
  var store = open("store")
  make_move(edit store, Move { group: 0, slot: 0, to: :fast })
  expect store.read(0) fails Damaged { what: "page 0 in the fast file fails its checksum" }

  store.write(0, "new")
  expect store.read(0) == "new".bytes
}

type SmallPage = Int where 0 <= it < 5
type Step = write(SmallPage) | move(group_of: SmallPage) | copy_or_commit | checkpoint

// What each page may hold: its last confirmed write, or else a later one that failed.
type Model { versions: List<List<List<u8>>> = List.filled(5, [[]]), writes: Int = 0 }

// Takes the step in both the store and the model.
fn Model.step(edit self, edit store: Store, step: Step) {
  match step {
    :write(page) => {
      @writes += 1
      contents = "write {@writes};".repeat(300).into_bytes()  // This spans several sectors.
      @versions[page].push(contents)
      store.write(page, contents)
      @versions[page] = [contents]
    }
    :move(page) => {
      finish_move(edit store)
      group = page / 2
      if store.homes.slot_of.get(group) is some(slot) {
        store.begin_move(Move { group, slot, to: :slow })
      } else if store.homes.free_slots().first() is some(slot) {
        store.begin_move(Move { group, slot, to: :fast })
      }
    }
    :copy_or_commit => store.continue_move()
    :checkpoint => store.checkpoint()
  }
}

// Opens the store, takes the steps, and drops it without a checkpoint, as a kill would.
fn Model.run(edit self, steps: [Step]) {
  var store = open("store")
  @check(store)
  for step in steps {
    @step(edit store, step)
    @check(store)
  }
}

// A version that has been read once has to stay.
fn Model.check(edit self, store: Store) {
  for page in 0..5 {
    contents = store.read(page)
    expect @versions[page].has(contents)
    @versions[page] = [contents]
  }

  expect Fs.files["store/fast.pages"].size <= small.fast_limit * 4096
}

type Run { steps: List<Step>, ends_in_power_cut: u8? }

test "the store agrees with a plain list of pages, across kills and power cuts" (runs: List<Run>) {
  _ = create("store", small)
  var model = Model {}
  for run in runs {
    model.run(run.steps)
    if run.ends_in_power_cut is some(seed) { Disk.restart(seed) }
  }

  model.run([])
}

test "a journal that's cut anywhere is refused, or loses no more than its last entry" (
  steps: List<Step>,
) {
  _ = create("store", small)
  var model = Model {}
  model.run(steps + [:write(4)])
  whole = io.read("store/journal")
  for block in 0..whole.size / 4096 - 1 {
    for more in [0, 1, 4095] {
      io.save("store/journal", whole[..block * 4096 + more])
      before = copy Fs.files
      expect open("store") fails Damaged { .. }
      expect Fs.files == before
    }
  }

  io.save("store/journal", whole[..whole.size - 1 - Random.below(4096)])
  reopened = open("store")
  for page in 0..4 { expect model.versions[page] == [reopened.read(page)] }
}

// A promotion, and then a swap that reuses its slot, with writes on both sides of each copy.
const swap_with_writes: List<Step> = [
  :write(0),
  :write(3),
  :checkpoint,
  :move(0),
  :write(1),
  :copy_or_commit,
  :write(0),
  :copy_or_commit,
  :copy_or_commit,
  :write(1),
  :move(0),
  :copy_or_commit,
  :checkpoint,
  :write(0),
  :copy_or_commit,
  :copy_or_commit,
  :move(2),
  :copy_or_commit,
  :write(2),
  :copy_or_commit,
  :copy_or_commit,
  :write(2),
]

const max_changes = 125

test "no write is lost if the power fails at any point of a swap, and again in the recovery" {
  _ = create("store", small)
  var model = Model {}
  changes = each(0..=max_changes)
  fault = Fault { changes, power_cut: each(0..4) }
  interrupt(fault, max_changes, () => model.run(swap_with_writes))

  Disk.power_loss_after = each(2, 6, 9, 18, -1)
  model.run([]) catch io.Error { .. } {}
  Disk.restart(changes)
  model.run([])
}

test "no write is lost if the disk fails at any point of a swap, and the power after that" {
  _ = create("store", small)
  var model = Model {}
  fault = Fault { changes: each(0..=max_changes) }
  interrupt(fault, max_changes, () => model.run(swap_with_writes))

  model.run(swap_with_writes[..each(0, 10)])
  Disk.restart(each(0..3))
  model.run([])
}

test "a long journal is emptied, even in the middle of a move" {
  var store = new_store()
  store.begin_move(Move { group: 0, slot: 0, to: :fast })
  store.continue_move()
  for version in 1..=1030 { store.write(0, "{version}") }
  expect io.read("store/journal").size == 9 * 4096

  finish_move(edit store)
  expect store.read(0) == "1030".bytes
}

test "a journal that's long with moves alone is emptied too" {
  var store = new_store()
  for turn in 0..1030 {
    make_move(edit store, Move { group: 0, slot: 0, to: Tier.all[turn % 2] })
  }

  expect io.read("store/journal").size == 9 * 4096
}

test "a store from an older build opens with all its pages, and keeps them when it's written to" {
  was_killed = each(false, true)
  old_store.save("store", was_killed)
  expected = ["page 0", "page 1", "page 2", if was_killed { "late" } else { "page 3" }, "page 4"]
  for _ in 0..2 {
    var store = open("store")
    for page, text in expected { expect store.read(page) == text.bytes }
    store.write(4, "page 4")
    store.checkpoint()
  }
}
