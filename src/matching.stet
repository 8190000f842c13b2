// Decides whether a page file is the store's own. Its length has to fit the journal's sizes, and
// one of these has to hold:
//
// - At least half of its legible stamps are ones that the journal expects.
// - None is legible, and it has just one block, or the store is from before stamps.
// - None is legible, but the store wasn't closed, and a power cut could have left its own file so.
import io
import ./blocks
import ./damage { Damaged }
import ./homes { Homes, Place, Tier }
import ./journal
import ./older_formats { no_stamp }
import ./page_files { PageFiles }
import ./resize_stage { ResizeStage }
import ./stamps { Stamps }
import ./turn { Turn }

// Opens the page files, if they belong with this journal and its map. Changes neither.
pub fn open_files(turn: Turn, found: journal.Contents, homes: Homes) -> PageFiles {
  expected = expected_stamps(found)
  files = page_files.open(turn, found.snapshot.layout, expected, found.snapshot.resize)
  verify(files, expected, if expected.is_changing { some(Crash(found, homes)) } else { none })
  files
}

// Nothing is appended until the new stamp is durable. So an entry rules out an older build's file,
// which could be the other page file. A move can't be redone, so it rules out every earlier stamp.
pub fn expected_stamps(found: journal.Contents) -> Stamps {
  saved = found.snapshot.stamps
  if found.appended.is_empty() { return saved }

  has_move = found.appended.any(entry => entry is :moved(_))
  earlier = saved.earlier.filter(stamp => not older_formats.is_shared(stamp) and not has_move)
  Stamps { ..saved, earlier }
}

// Fails unless both files belong with a journal that expects these stamps.
pub fn verify(files: PageFiles, expected: Stamps, crash: Crash? = none) {
  claim if succeeds {
    belongs(_, :fast, expected, _) returned true and belongs(_, :slow, expected, _) returned true
  }

  strays = match (belongs(files, :fast, expected, crash), belongs(files, :slow, expected, crash)) {
    (true, true) => return
    (false, true) => "fast.pages doesn't"
    (true, false) => "slow.pages doesn't"
    (false, false) => "fast.pages and slow.pages don't"
  }

  fail Damaged { what: "{strays} match the journal" }
}

fn belongs(files: PageFiles, tier: Tier, expected: Stamps, crash: Crash?) -> Bool {
  // Spare blocks may be half written, so they don't vouch for a file. By the commit, they're whole.
  whole = if files.resize is some(:committed(_, _)) {
    files.capacity(tier)
  } else {
    files.size(tier)
  }

  length = files.length(tier)
  if not (whole * blocks.size <= length <= files.capacity(tier) * blocks.size) { return false }

  // A bad sector doesn't keep the store from opening, if another block has a stamp to go by.
  var stamped = List<List<u8>>(), failure: io.Error? = none
  for place in page_files.stamped_places_in_file(tier, whole, length / blocks.size) {
    stamped.push(files.read_block(place)) catch io.Error(e) { failure = e }
  }

  if failure is some(e) and stamped.all(block => stamps.stamp_in(block) is none) { fail e }
  stamps_match(expected, tier, stamped)
    or (look_torn(expected, stamped)
      and crash is some(cut)
      and could_be_left_by(files, cut, tier, whole))
}

// Judges a file by just its blocks at the stamped indexes.
fn stamps_match(expected: Stamps, tier: Tier, stamped: [List<u8>]) -> Bool {
  legible = stamped.filter_map(block => stamps.stamp_in(block))
  if not legible.is_empty() {
    own = (expected.earlier + [expected.current]).map(stamp => stamps.for_file(stamp, tier))
    return 2 * legible.count(stamp => own.has(stamp)) >= legible.size
  }

  // Damage to a file's only block mustn't cost more than that block.
  expected.current == no_stamp or stamped.size == 1
}

// A power cut can tear them all. But blank ones are those of a fast file from before stamps.
fn look_torn(expected: Stamps, stamped: [List<u8>]) -> Bool {
  stamped.all(
    block => stamps.stamp_in(block) is none
      and (expected.has(no_stamp) or not stamps.is_blank(block))
  )
}

// Whether a file of this many blocks, with no legible stamp, may yet be the store's own. Beyond
// what the crash explains, it may have one damaged block, or as many unstamped ones as intact
// pages.
fn could_be_left_by(files: PageFiles, crash: Crash, tier: Tier, size: Int) -> Bool {
  var damaged = stamps.stamped_indexes(size)
    .count(index => not crash.may_have_garbled(Place { tier, index }, is_stamped: true))
  if damaged > 1 { return false }

  var intact = 0
  for index in 0..size {
    place = Place { tier, index }
    if stamps.is_stamped(index, size) { continue }

    page = crash.homes.page_at(place)
    if is_sound(files, place, page) {
      if page is not none { intact += 1 }
    } else if not crash.may_have_garbled(place, is_stamped: false) {
      damaged += 1
    }
  }

  damaged <= max(intact, 1)
}

// Whether an unstamped block holds this page, or if it's no page's home, isn't garbled.
fn is_sound(files: PageFiles, place: Place, page: Int?) -> Bool {
  block = files.read_block(place) catch io.Error(_) { return false }
  number = page else return not stamps.is_garbled(block)
  blocks.unseal(files.stamps.label_of(number), block) is not none
}

// What a power cut may have garbled, in a store that wasn't closed. A kill leaves the same journal,
// so it has to be taken for one.
pub type Crash {
  homes: Homes,
  resize: ResizeStage?,
  unsynced_pages: Set<Int>,
  are_stamps_unsynced: Bool,
  copied_slots: Set<Int>,  // those that a group may have been on its way to
  may_be_demoting: Bool,
}

fn Crash.new(found: journal.Contents, homes: Homes) -> Crash {
  // A move that's under way isn't in the journal. But a group only ever comes in to the lowest free
  // slot, and only goes out when there's none, to make room for a slow one.
  free_slot = homes.lowest_free_slot()
  may_be_demoting = free_slot is none and homes.slot_of.size < homes.layout.groups()
  var copied_slots = Set<Int>()
  if free_slot is some(slot) { copied_slots.add(slot) }
  if found.snapshot.resize is some(:committed(_, shifts)) {
    copied_slots.extend(shifts.map(shift => shift.to_slot))
  }

  Crash {
    homes,
    resize: found.snapshot.resize,
    unsynced_pages: unsynced_pages(found),
    are_stamps_unsynced: found.appended.is_empty(),
    copied_slots,
    may_be_demoting,
  }
}

// The page files are synced before the first entry is appended, and before each move's.
fn unsynced_pages(found: journal.Contents) -> Set<Int> {
  var pages = Set<Int>()
  for entry in if found.appended.is_empty() { found.carried } else { found.appended } {
    match entry {
      :wrote(page, _) => pages.add(page)
      :moved(_) => pages.clear()
    }
  }

  pages
}

fn Crash.may_have_garbled(self, place: Place, is_stamped: Bool) -> Bool {
  if is_stamped and @are_stamps_unsynced { return true }
  if @homes.page_at(place) is some(page) and @may_have_written(page) { return true }

  slot_or_group = place.index / @homes.layout.group_pages
  if place.tier is :fast { return @copied_slots.has(slot_or_group) }

  // An unused home keeps what earlier power cuts left there, apart from its stamps.
  is_unused = @homes.slot_of.has(slot_or_group) or slot_or_group >= @homes.layout.groups()
  is_unused and (@may_be_demoting or not is_stamped)
}

// A resize also writes the pages that it makes from the old last group's padding.
fn Crash.may_have_written(self, page: Int) -> Bool {
  @unsynced_pages.has(page)
    or (@resize is some(:committed(before, _)) and before.pages <= page < before.slow_size())
}
