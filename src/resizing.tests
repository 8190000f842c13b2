// Tests that a resize keeps every page.
import io
import sim
import system { FakeDisk }
import ./damage { Damaged }
import ./demand { Demand }
import ./faults { Fault, cut_power_at_worst, damage_block, interrupt }
import ./helpers {
  Stray, complaint_about, expect_refusal, expect_refusals, is_one_torn_block, make_move,
  matched_names,
}
import ./homes { Homes, Move, Place, Tier }
import ./layout { Layout }
import ./old_store
import ./page_files
import ./resize_plan { ResizePlan }
import ./store { Refusal, Store }

with Fs, Disk, FileInfo, FileControl = FakeDisk.new()

fn shape(pages: Int, fast_limit: Int, group_pages: Int) -> Layout {
  Layout { pages, fast_limit, group_pages }
}

fn toggle(edit opened: Store, group: Int, slot: Int) {
  move = if opened.homes.slot_of.get(group) is some(own) {
    Move { group, slot: own, to: :slow }
  } else {
    Move { group, slot, to: :fast }
  }

  if opened.homes.allows(move) { make_move(edit opened, move) }
}

// With no counts, the groups with the lowest pages are sent back.
fn resize(take opened: Store, layout: Layout) {
  opened.check_dropped_pages(layout)
  plan = ResizePlan(Demand(layout), opened.homes, layout)
  store.resize(opened, plan)
}

// Opens store a, checks its pages and the sizes of its files, and returns its map.
fn expect_pages(expected: fn(Int) -> Text) -> Homes {
  opened = store.open("a")
  layout = opened.homes.layout
  for page in 0..layout.pages { expect opened.read(page) == expected(page).bytes }
  expect Fs.files["a/fast.pages"].size == layout.fast_size() * 4096
  expect Fs.files["a/slow.pages"].size == layout.slow_size() * 4096
  opened.homes
}

type Small = Int where 0 <= it < 12
type GroupPages = Int where 1 <= it <= 3

type Step =
  | write(Small)
  | erase_from(Small)
  | move(group: Small, slot: Small)
  | resize(pages: Small, spare_fast_pages: Small)

test "a store agrees with a plain list of pages, across resizes" (
  group_pages: GroupPages,
  steps: List<Step>,
) {
  _ = store.create("a", shape(12, 12, group_pages))
  var model = List.filled(12, Text())
  for number, step in steps {
    var opened = store.open("a")
    layout = opened.homes.layout
    match step {
      :write(page) => {
        model[page % model.size] = "step {number}"
        opened.write(page % model.size, "step {number}")
      }
      :erase_from(first) => for page in first..model.size {
        model[page] = ""
        opened.write(page, "")
      }
      :move(group, slot) => toggle(edit opened, group % layout.groups(), slot % layout.slots())
      :resize(_, _) => {}
    }

    if step is :resize(last, spare) {
      wanted = shape(last + 1, group_pages + spare, group_pages)
      model.grow_to(max(model.size, wanted.pages), "")
      if model[wanted.pages..].find_where(text => not text.is_empty()) is some(at) {
        expect resize(opened, wanted) fails Refusal.would_drop(wanted.pages + at)
      } else {
        resize(opened, wanted)
        model.truncate(wanted.pages)
      }
    } else {
      _ = take opened
    }

    Disk.restart(number)
    expect expect_pages(page => model[page]).layout.pages == model.size
  }
}

// The fast groups are listed by slot.
data Case { before: Layout, fast: List<Int>, after: Layout }

const cases: List<Case> = [
  // Both files grow, and the padding of a fast group or a slow one becomes pages.
  Case { before: shape(4, 3, 3), fast: [1], after: shape(8, 6, 3) },
  Case { before: shape(5, 4, 2), fast: [0], after: shape(8, 6, 2) },
  // Both shrink. A group is dropped, another is evicted, and two are shifted into their slots.
  Case { before: shape(15, 12, 3), fast: [0, 4, 3, 1], after: shape(11, 7, 3) },
  // One grows as the other shrinks. In the first, the evictions overwrite all three slow stamps.
  Case { before: shape(6, 6, 2), fast: [0, 1, 2], after: shape(9, 2, 2) },
  Case { before: shape(6, 2, 1), fast: [5, 2], after: shape(4, 4, 1) },
  // Each file has one block, before or after.
  Case { before: shape(1, 1, 1), fast: [0], after: shape(4, 3, 1) },
  Case { before: shape(4, 3, 1), fast: [3, 0], after: shape(1, 1, 1) },
  // Neither file changes its size.
  Case { before: shape(3, 2, 2), fast: [0], after: shape(4, 3, 2) },
]

// This spans several sectors. Pages that are dropped or added are empty.
fn Case.contents(self, page: Int) -> Text {
  if page < min(@before.pages, @after.pages) { "page {page};".repeat(400) } else { "" }
}

fn Case.make(self, folder: Path) {
  var made = store.create(folder, @before)
  for slot, group in @fast { toggle(edit made, group, slot) }
  for page in 0..@before.pages { made.write(page, @contents(page)) }
  made.checkpoint()
}

fn Case.run(self) { resize(store.open("a"), @after) }

fn Case.expect_pages(self) -> Homes { expect_pages(page => @contents(page)) }

test "a damaged block costs at most its own page, and stops a resize only if that's dropped" {
  case = each(cases)
  case.make("a")
  tier = each(Tier.all)
  path: Path = "a/{page_files.file_name(tier)}"
  index = each(0..io.read(path).size / 4096)
  damage_block(path, index, :checksum)
  damaged = store.open("a").homes.page_at(Place { tier, index })
  if damaged is some(page) and page >= case.after.pages {
    expect case.run() fails Damaged {
      what: "page {page} in the {tier.name} file fails its checksum",
    }

    return
  }

  case.run()
  if damaged is some(page) {
    var opened = store.open("a")
    expect opened.read(page) fails Damaged { .. }
    opened.write(page, case.contents(page))
  }

  expect case.expect_pages().layout == case.after
}

const max_changes = 100

fn each_power_cut() -> Fault {
  changes = each(0..=max_changes)
  Fault { changes, power_cut: changes }
}

fn Case.expect_all_or_nothing(self, fault: Fault, in_recoveries: [Fault]) {
  @make("a")
  before = @expect_pages()
  after = ResizePlan(Demand(@before), before, @after).homes

  interrupt(fault, max_changes, () => @run())
  for later in in_recoveries {
    interrupt(later, max_changes, () => { _opened = store.open("a") })
  }

  found = @expect_pages()
  expect found == before or found == after
  Disk.restart(0)
  expect @expect_pages() == found

  if found == before { @run() }
  Disk.restart(0)
  expect @expect_pages() == after
}

test "whatever stops a resize, the pages are kept, and the map is the old one or the new one" {
  set_time_limit(120s)
  fault = Fault { changes: each(0..=max_changes), power_cut: each(none, 0, 1, 2) }
  each(cases).expect_all_or_nothing(fault, [])
}

test "that's so whatever stops its recoveries too" (power_cuts: [u8?; 4]) {
  faults = power_cuts.map(power_cut => Fault { changes: Sim.below(70), power_cut })
  sim.one_of(cases).expect_all_or_nothing(faults[0], faults[1..].sorted_by(fault => fault.changes))
}

test "the pages are kept if power cuts garble all that they can, in a resize and its recovery" {
  set_time_limit(120s)
  case = each(cases)
  case.make("a")
  for changes in [each(0..=max_changes), each(12, 16)] {
    Disk.power_loss_after = changes
    case.run() catch io.Error { .. } {}
    cut_power_at_worst()
  }

  _ = case.expect_pages()
}

test "a slot that a power cut garbled isn't held against the file once a lower one is free" {
  case = Case { before: shape(12, 8, 4), fast: [2], after: shape(8, 8, 4) }
  case.make("a")
  io.open_to_write("a/fast.pages").write_at(4 * 4096, Random.bytes(3 * 4096))
  case.run()

  var opened = store.open("a")
  Disk.power_loss_after = each(0..20)
  opened.write(0, case.contents(0)) catch io.Error { .. } {}
  _ = take opened
  cut_power_at_worst()
  _ = case.expect_pages()
}

test "a store from an older build can be resized, even if the power fails at first" {
  old_store.save("a", was_killed: true)
  after = shape(9, 2, 2)
  interrupt(each_power_cut(), max_changes, () => resize(store.open("a"), after))

  pages = ["page 0", "page 1", "page 2", "late", "page 4", "", "", "", ""]
  if expect_pages(page => pages[page]).layout != after { resize(store.open("a"), after) }
  expect expect_pages(page => pages[page]).layout == after
}

test "if the disk fills, the store keeps its sizes and gives the space back at once" {
  case = Case { ..cases[0], after: shape(30, 15, 3) }
  case.make("a")
  free_blocks = each(8..=48)
  Disk.kill_process()  // The fake frees the replaced journals lazily, and this has it catch up.
  Disk.free_bytes = free_blocks * 4096 + 100
  case.run() catch io.Error { reason: :full, .. } {
    Disk.kill_process()
    expect free_blocks < 48 and Disk.free_bytes == free_blocks * 4096 + 100
    expect case.expect_pages().layout == case.before
    return
  }

  expect free_blocks > 36 and case.expect_pages().layout == case.after
}

test "a resize that was stopped as it filled the disk is undone with no room to spare" {
  case = Case { ..cases[0], after: shape(300, 3, 3) }
  case.make("a")
  Disk.failing_changes = [90, 0]  // The second failure stops the resize from undoing itself.
  expect case.run() fails io.Error { .. }
  expect Fs.files["a/slow.pages"].size > 50 * 4096

  Disk.free_bytes = 0
  expect case.expect_pages().layout == case.before
}

// A page file of one torn block passes with any journal that expects one block, so it isn't blamed.
fn stray_journal(layout: Layout, contents: [u8]) -> Stray {
  blamed = if layout.fast_size() == 1 and is_one_torn_block(io.read("a/fast.pages")) {
    "slow.pages"
  } else if layout.slow_size() == 1 and is_one_torn_block(io.read("a/slow.pages")) {
    "fast.pages"
  } else {
    "journal"
  }

  Stray { name: "journal", contents, complaint: complaint_about(blamed) }
}

test "wherever a resize stops, another store's file of either size is refused and untouched" {
  set_time_limit(120s)
  case = each(cases)
  case.make("a")
  interrupt(each_power_cut(), max_changes, () => case.run())

  var strays = List<Stray>()
  for number, layout in [case.before, case.after] {
    _other = store.create("other-{number}", layout)
    for name in matched_names[..2] { strays.push(Stray(name, io.read("other-{number}/{name}"))) }
    strays.push(stray_journal(layout, io.read("other-{number}/journal")))

    // This is a fast file that an older build never used.
    blocks = layout.fast_size()
    if blocks > 1 {
      strays.push(Stray("fast.pages", List.filled(blocks * 4096, u8(0))))
    }
  }

  expect_refusals(strays)
  _ = case.expect_pages()
}

test "a file from before a resize is an older copy, even once the sizes are back" {
  case = each(cases)
  case.make("a")
  name = each(matched_names)
  older = io.read("a/{name}")
  case.run()
  expect_refusal(name, older)

  resize(store.open("a"), case.before)
  expect_refusal(name, older)
}

test "wherever a resize stops, damage to a file's first block costs at most one page" {
  set_time_limit(120s)
  case = each(cases)
  case.make("a")
  Disk.failing_changes = [each(0..=max_changes), 0]
  case.run() catch io.Error { .. } {}
  Disk.failing_changes = []
  damage_block("a/{page_files.file_name(each(Tier.all))}", 0, :checksum)

  opened = store.open("a")
  var lost = 0
  for page in 0..opened.homes.layout.pages {
    contents = opened.read(page) catch Damaged(_) {
      lost += 1
      continue
    }

    expect contents == case.contents(page).bytes
  }

  expect lost <= 1
}

// Otherwise a bad sector would stop every recovery, and so keep the whole store shut.
test "a resize commits only after it has read the blocks that finishing it will need" {
  // Slot 6 is shifted, and the unused block 9 becomes the slow file's last.
  case = Case { before: shape(12, 8, 1), fast: [0, 1, 2, 3, 4, 5, 6, 9], after: shape(10, 4, 1) }
  case.make("a")
  earlier_reads = Disk.read_at.calls.size
  interrupt(each_power_cut(), max_changes, () => case.run())
  blocks_read = Disk.read_at.calls[earlier_reads..].map(call => call.args.at / 4096)
  if case.expect_pages().layout == case.after { expect blocks_read.has(6) and blocks_read.has(9) }
}
