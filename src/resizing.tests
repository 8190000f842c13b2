// Tests that a resize keeps every page.
import io
import system { FakeDisk }
import ./demand { Demand }
import ./homes { Homes, Move, Tier }
import ./layout { Layout }
import ./page_files { Damaged }
import ./refit
import ./store { Refusal, Store }

with Fs, Disk, FileInfo, FileControl = FakeDisk.new()

fn shape(pages: Int, fast_limit: Int, group_pages: Int) -> Layout {
  Layout { pages, fast_limit, group_pages }
}

fn toggle(edit opened: Store, group: Int, slot: Int) {
  move = if opened.homes.slot_of.get(group) is some(own) {
    Move { group, slot: own, to: :slow }
  } else {
    Move { group, slot, to: :fast }
  }

  if opened.homes.allows(move) { opened.begin_move(move) }
  while opened.transfer is not none { opened.continue_move() }
}

// With no counts, the groups with the lowest pages are sent back.
fn resize(take opened: Store, layout: Layout) {
  opened.check_dropped_pages(layout)
  plan = refit.plan(Demand(layout), opened.homes, layout)
  store.apply_refit(opened, plan)
}

// Opens store a, checks its pages and the sizes of its files, and returns its map.
fn expect_pages(expected: fn(Int) -> Text) -> Homes {
  opened = store.open("a")
  layout = opened.homes.layout
  for page in 0..layout.pages { expect opened.read(page) == expected(page).bytes }
  expect Fs.files["a/fast.pages"].size == layout.fast_size() * 4096
  expect Fs.files["a/slow.pages"].size == layout.slow_size() * 4096
  opened.homes
}

type Small = Int where 0 <= it < 12
type GroupPages = Int where 1 <= it <= 3

type Step =
  | write(Small)
  | erase_from(Small)
  | move(group: Small, slot: Small)
  | resize(pages: Small, spare_fast_pages: Small)

test "a store agrees with a plain list of pages, across resizes" (
  group_pages: GroupPages,
  steps: List<Step>,
) {
  _ = store.create("a", shape(12, 12, group_pages))
  var model = List.filled(12, Text())
  for number, step in steps {
    var opened = store.open("a")
    layout = opened.homes.layout
    match step {
      :write(page) => {
        model[page % model.size] = "step {number}"
        opened.write(page % model.size, "step {number}")
      }
      :erase_from(first) => for page in first..model.size {
        model[page] = ""
        opened.write(page, "")
      }
      :move(group, slot) => toggle(edit opened, group % layout.groups(), slot % layout.slots())
      :resize(_, _) => {}
    }

    if step is :resize(last, spare) {
      wanted = shape(last + 1, group_pages + spare, group_pages)
      model.grow_to(max(model.size, wanted.pages), "")
      if model[wanted.pages..].find_where(text => not text.is_empty()) is some(at) {
        expect resize(opened, wanted) fails Refusal.would_drop(wanted.pages + at)
      } else {
        resize(opened, wanted)
        model.truncate(wanted.pages)
      }
    } else {
      _ = take opened
    }

    Disk.restart(number)
    expect expect_pages(page => model[page]).layout.pages == model.size
  }
}

// The fast groups are listed by slot.
data Case { before: Layout, fast: List<Int>, after: Layout }

const cases: List<Case> = [
  // Both files grow, and the padding of a fast group or a slow one becomes pages.
  Case { before: shape(4, 3, 3), fast: [1], after: shape(8, 6, 3) },
  Case { before: shape(5, 4, 2), fast: [0], after: shape(8, 6, 2) },
  // Both shrink. A group is dropped, another is evicted, and two are shifted into their slots.
  Case { before: shape(15, 12, 3), fast: [0, 4, 3, 1], after: shape(11, 7, 3) },
  // One grows as the other shrinks. In the first, the evictions overwrite all three slow stamps.
  Case { before: shape(6, 6, 2), fast: [0, 1, 2], after: shape(9, 2, 2) },
  Case { before: shape(6, 2, 1), fast: [5, 2], after: shape(4, 4, 1) },
  // Each file has one block, before or after.
  Case { before: shape(1, 1, 1), fast: [0], after: shape(4, 3, 1) },
  Case { before: shape(4, 3, 1), fast: [3, 0], after: shape(1, 1, 1) },
  // Neither file changes its size.
  Case { before: shape(3, 2, 2), fast: [0], after: shape(4, 3, 2) },
]

// This spans several sectors. Pages that are dropped or added are empty.
fn Case.contents(self, page: Int) -> Text {
  if page < min(@before.pages, @after.pages) { "page {page};".repeat(400) } else { "" }
}

fn Case.make(self, folder: Path) {
  var made = store.create(folder, @before)
  for slot, group in @fast { toggle(edit made, group, slot) }
  for page in 0..@before.pages { made.write(page, @contents(page)) }
  made.checkpoint()
}

fn Case.run(self) { resize(store.open("a"), @after) }

fn Case.expect_pages(self) -> Homes { expect_pages(page => @contents(page)) }

fn damage(tier: Tier, index: Int) {
  io.open_to_write(page_files.path_of("a", tier)).write_at(index * 4096, "junk")
}

test "a damaged block costs at most its own page, and stops a resize only if that's dropped" {
  case = each(cases)
  case.make("a")
  tier = each(Tier.all)
  index = each(0..io.read(page_files.path_of("a", tier)).size / 4096)
  damage(tier, index)
  damaged = store.open("a").homes.page_at(homes.Place { tier, index })
  if damaged is some(page) and page >= case.after.pages {
    expect case.run() fails Damaged {
      what: "page {page} in the {tier.name} file fails its checksum",
    }

    return
  }

  case.run()
  if damaged is some(page) {
    var opened = store.open("a")
    expect opened.read(page) fails Damaged { .. }
    opened.write(page, case.contents(page))
  }

  expect case.expect_pages().layout == case.after
}
