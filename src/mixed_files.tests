// Tests that a store takes its own files, and no others.
import io
import sim
import system { FakeDisk }
import ./damage { Damaged }
import ./faults { Damage, Fault, cut_power_at_worst, damage_block, interrupt }
import ./helpers { expect_refusal, is_one_torn_block, make_move, matched_names }
import ./homes { Move, Tier }
import ./layout { Layout }
import ./old_store
import ./page_files
import ./stamps
import ./store { Store }

with Fs, Disk, FileInfo, FileControl = FakeDisk.new()

// The files have one block each, two each, or several. The last is the old store's shape.
const shapes: List<Layout> = [
  Layout { pages: 1, fast_limit: 1, group_pages: 1 },
  Layout { pages: 2, fast_limit: 2, group_pages: 1 },
  Layout { pages: 5, fast_limit: 5, group_pages: 2 },
]

type History = unused | closed | killed

fn move_group_0(edit opened: Store, to: Tier) {
  make_move(edit opened, Move { group: 0, slot: opened.homes.layout.slots() - 1, to })
}

// Unless it's unused, page N holds "page N", and the first group is fast.
fn make(folder: Path, shape: Layout, history: History) {
  var made = store.create(folder, shape)
  if history is :unused { return }

  for page in 0..shape.pages { made.write(page, "page {page}") }
  move_group_0(edit made, :fast)
  if history is :closed { made.checkpoint() }
}

test "any file of another store is refused, whatever either store has been through" {
  shape = each(shapes)
  make("a", shape, each(History.all))
  make("b", shape, each(History.all))
  name = each(matched_names)
  expect_refusal(name, io.read("b/{name}"))
}

test "stores of an older build and of this one refuse each other's files" {
  (older, newer) = each(("a", "b"), ("b", "a"))
  old_store.save("./{older}", was_killed: each(false, true))
  make("./{newer}", shapes[2], each(History.all))
  name = each(matched_names)
  expect_refusal(name, io.read("b/{name}"))
}

test "a fast file that an older build never used is refused" {
  shape = each(shapes[1..])
  make("a", shape, each(History.all))
  expect_refusal("fast.pages", List.filled(shape.fast_size() * 4096, u8(0)))
}

test "a file of another size is named too" {
  make("a", shapes[1], :killed)
  make("b", shapes[2], :closed)
  name = each(matched_names[..2])
  expect_refusal(name, io.read("b/{name}"))
}

test "another store's file is refused even if one of its blocks is damaged" {
  shape = each(shapes[1..])
  make("a", shape, each(History.closed, History.killed))
  make("b", shape, :closed)
  name = each(matched_names[..2])
  damage_block("b/{name}", each(0..io.read("b/{name}").size / 4096), each(Damage.all))
  expect_refusal(name, io.read("b/{name}"))
}

test "damage to any one block costs at most its page, until that's written again" {
  shape = each(shapes)
  make("a", shape, each(History.closed, History.killed))
  tier = each(Tier.all)
  path: Path = "a/{page_files.file_name(tier)}"
  index = each(0..io.read(path).size / 4096)
  damage_block(path, index, each(Damage.all))

  var opened = store.open("a")
  for page in 0..shape.pages {
    home = opened.homes.home_of(page)
    if home.tier == tier and home.index == index { opened.write(page, "page {page}") }
    expect opened.read(page) == "page {page}".bytes
  }
}

test "one block of another store is never handed out, and costs only its page" {
  shape = each(shapes[1..])
  make("a", shape, :closed)
  make("b", shape, :closed)
  stray = each(0..shape.pages)
  home = store.open("a").homes.home_of(stray)
  block = copy io.read("b/{page_files.file_name(home.tier)}")[home.index * 4096..][..4096]
  io.open_to_write("a/{page_files.file_name(home.tier)}").write_at(home.index * 4096, block)

  opened = store.open("a")
  expect opened.read(stray) fails Damaged { .. }
  for page in 0..shape.pages {
    if page != stray { expect opened.read(page) == "page {page}".bytes }
  }
}

type Change = write_first | write_last | move

fn change(folder: Path, what: Change, is_killed: Bool) {
  var opened = store.open(folder)
  match what {
    :write_first => opened.write(0, "changed")
    :write_last => opened.write(opened.homes.layout.pages - 1, "changed")
    :move => move_group_0(edit opened, if opened.homes.tier_of(0) is :fast { :slow } else { :fast })
  }

  if not is_killed { opened.checkpoint() }
}

fn copy_store(from: Path, to: Path) {
  io.make_folders(to)
  for name in matched_names { io.copy_file("{from}/{name}", "{to}/{name}") }
}

data Command { change: Change, is_killed: Bool }
type Commands = List<Command> where it.size <= 3

test "after any history, a file from before a finished command is refused, but not a whole backup" (
  before: Commands,
  finished: Change,
  after: Commands,
) {
  make("a", sim.one_of(shapes), :unused)
  for command in before { change("a", command.change, command.is_killed) }
  copy_store("a", "backup")
  change("a", finished, is_killed: false)
  for command in after { change("a", command.change, command.is_killed) }

  name = sim.one_of(matched_names)
  expect_refusal(name, io.read("backup/{name}"))
  copy_store("backup", "a")
  expect store.open("a").read(0) succeeds
}

test "a file from before a recovery is refused after it" {
  make("a", each(shapes), :closed)
  change("a", :write_first, is_killed: true)
  Disk.restart(0)
  copy_store("a", "backup")
  _ = store.open("a")
  name = each(matched_names)
  expect_refusal(name, io.read("backup/{name}"))
}

test "a copy of a store is another store from its first change" {
  make("a", each(shapes), each(History.all))
  copy_store("a", "b")
  if each(false, true) { change("a", :write_first, is_killed: each(false, true)) }
  change("b", :write_first, is_killed: each(false, true))
  name = each(matched_names[..2])
  expect_refusal(name, io.read("b/{name}"))
}

test "a file from just before a killed command gets its write, but is refused for its move" {
  make("a", each(shapes), :closed)
  copy_store("a", "backup")
  if each(true, false) {
    change("a", :write_first, is_killed: true)
    io.copy_file("backup/fast.pages", "a/fast.pages")
    expect store.open("a").read(0) == "changed".bytes
  } else {
    change("a", :move, is_killed: true)
    expect_refusal("slow.pages", io.read("backup/slow.pages"))
  }
}

test "a store from an older build is protected from its first write" {
  old_store.save("a")
  old_store.save("b")
  change("a", :write_first, is_killed: each(false, true))
  name = each(matched_names)
  expect_refusal(name, io.read("b/{name}"))
}

const max_changes = 50

test "neither page file is taken for the other, wherever a command stopped" {
  make(
    "a",
    each(shapes[..2] + [Layout { pages: 6, fast_limit: 6, group_pages: 2 }]),
    each(History.all),
  )
  fault = Fault { changes: each(0..=max_changes) }
  interrupt(fault, max_changes, () => change("a", :write_first, is_killed: true))
  (name, other) = each(("fast.pages", "slow.pages"), ("slow.pages", "fast.pages"))
  stray = io.read("a/{other}")

  // A file of one torn block could be either.
  if is_one_torn_block(stray) { return }
  expect_refusal(name, stray)
}

test "files that shared a stamp are told apart from the first write, and so are their older copies" {
  old_store.save_with_shared_stamp("a")
  copy_store("a", "backup")
  change("a", :write_last, is_killed: each(false, true))
  (name, other) = each(("fast.pages", "slow.pages"), ("slow.pages", "fast.pages"))
  expect_refusal(name, io.read("./{each("a", "backup")}/{other}"))
  expect store.open("a").read(0) == "page 0".bytes
}

test "a file that's overwritten while the store is open isn't given its stamp" {
  make("a", shapes[2], :closed)
  older = io.read("a/fast.pages")
  change("a", :write_first, is_killed: false)
  var opened = store.open("a")
  io.open_to_write("a/fast.pages").write_at(0, older)
  expect opened.write(4, "refused") fails Damaged { what: "fast.pages doesn't match the journal" }
  expect io.read("a/fast.pages") == older
}

fn each_fault_after(changes: Size) -> Fault {
  Fault { changes, power_cut: each(some(Random.below(1000)), none) }
}

test "whatever stops a new stamp, and then its recovery, a store keeps its files and pages" {
  Disk.garbles_torn_writes = true
  if shapes.get(each(0..=3)) is some(shape) {
    make("a", shape, :closed)
  } else if each(false, true) {
    old_store.save_with_shared_stamp("a")
  } else {
    old_store.save("a")
  }

  first = each_fault_after(each(0..=max_changes))
  interrupt(first, max_changes, () => change("a", :write_last, is_killed: false))
  interrupt(each_fault_after(each(3, 8, 11, 14)), max_changes, () => { _ = store.open("a") })

  opened = store.open("a")
  last = opened.homes.layout.pages - 1
  for page in 0..last { expect opened.read(page) == "page {page}".bytes }
  expect opened.read(last) == "page {last}".bytes or opened.read(last) == "changed".bytes
}

test "no page is lost if a power cut tears every stamped block" {
  shape = each(shapes)
  make("a", shape, :closed)

  // A move's first step renews the stamps, and leaves no entry to show that they were synced.
  var killed = store.open("a")
  killed.begin_move(Move { group: 0, slot: shape.slots() - 1, to: :slow })
  killed.continue_move()
  _ = take killed
  for name in matched_names[..2] {
    for index in stamps.stamped_indexes(io.read("a/{name}").size / 4096) {
      damage_block("a/{name}", index, :junk)
    }
  }

  opened = store.open("a")
  for page in 0..shape.pages { expect opened.read(page) == "page {page}".bytes }
}

// One move can't touch more than half of either file.
const roomy = Layout { pages: 12, fast_limit: 8, group_pages: 4 }

type RoomyPage = Int where 0 <= it < 12
type Step = write(RoomyPage) | bring_in(RoomyPage) | checkpoint

// As in a review, the group takes the lowest free slot, or else another group's.
fn bring_in(edit opened: Store, group: Int) {
  if opened.homes.slot_of.has(group) { return }
  if opened.homes.free_slots().is_empty() {
    evicted = opened.homes.slot_of.entry_list()[0]
    make_move(edit opened, Move { group: evicted.key, slot: evicted.value, to: :slow })
  }

  make_move(edit opened, Move { group, slot: opened.homes.free_slots()[0], to: :fast })
}

// Page N begins with "page N;" throughout.
fn make_roomy() {
  _ = store.create("a", roomy)
  run_until_killed(List.filled_by(12, page => Step.write(page)) + [:checkpoint])
}

fn run_until_killed(steps: [Step]) {
  var opened = store.open("a")
  for step in steps {
    match step {
      :write(page) => opened.write(page, "page {page};{Random.below(1000)}")
      :bring_in(page) => bring_in(edit opened, page / 4)
      :checkpoint => opened.checkpoint()
    }
  }
}

fn expect_roomy_pages() {
  opened = store.open("a")
  for page in 0..12 { expect opened.read(page).starts_with("page {page};") }
}

// After three writes, a power cut and one damaged block could leave the whole fast file garbled.
type FewSteps = List<Step> where it.size <= 2

test "wherever a command stops, random bytes are refused for either page file" (
  earlier: List<Step>,
  steps: FewSteps,
) {
  make_roomy()
  run_until_killed(earlier + [:checkpoint])
  Disk.failing_changes = [Sim.below(60)]
  run_until_killed(steps) catch io.Error { .. } {}
  Disk.failing_changes = []

  name = sim.one_of(matched_names[..2])
  expect_refusal(name, Random.bytes(io.read("a/{name}").size))
  expect_roomy_pages()
}

test "a file is refused if it lacks stamps that no power cut could have torn" {
  make_roomy()
  run_until_killed([:write(5)])
  io.copy_file("a/slow.pages", "unstamped")
  for index in [0, 1, 11] { damage_block("unstamped", index, :junk) }
  expect_refusal("slow.pages", io.read("unstamped"))
}

test "a store keeps its files and pages, though each power cut garbles all that it can" (
  runs: [List<Step>; 4],
) {
  make_roomy()
  for steps in runs {
    Disk.power_loss_after = Sim.below(50)
    run_until_killed(steps) catch io.Error { .. } {}
    cut_power_at_worst()
  }

  expect_roomy_pages()
}

test "a damaged block costs only its page, even beside the worst power cut" {
  make_roomy()
  damaged = each(0..12)
  damage_block("a/slow.pages", damaged, :junk)
  Disk.power_loss_after = each(0..=max_changes)
  run_until_killed([:write(0), :write(1), :write(11), :bring_in(4)]) catch io.Error { .. } {}
  cut_power_at_worst()

  opened = store.open("a")
  for page in 0..12 {
    if page != damaged { expect opened.read(page).starts_with("page {page};") }
  }
}
