// What a power cut may have garbled, in a store that wasn't closed. A kill leaves the same journal,
// so it has to be taken for one.
import ./homes { Homes, Place }
import ./resize_stage { ResizeStage }

// What the journal shows may have been written since the page files were last synced.
pub data Unsynced { pages: Set<Int>, has_stamps: Bool }

pub type Crash {
  pub readonly homes: Homes,
  unsynced: Unsynced,
  resize: ResizeStage?,
  copied_slots: Set<Int>,  // those that a group may have been on its way to
  may_be_demoting: Bool,
}

pub fn Crash.new(homes: Homes, unsynced: Unsynced, resize: ResizeStage?) -> Crash {
  // A move that's under way isn't in the journal. But a group only ever comes in to the lowest free
  // slot, and only goes out when there's none, to make room for a slow one.
  free_slot = homes.lowest_free_slot()
  may_be_demoting = free_slot is none and homes.slot_of.size < homes.layout.groups()
  var copied_slots = Set<Int>()
  if free_slot is some(slot) { copied_slots.add(slot) }
  if resize is some(:committed(_, shifts)) {
    copied_slots.extend(shifts.map(shift => shift.to_slot))
  }

  Crash { homes, unsynced, resize, copied_slots, may_be_demoting }
}

pub fn Crash.may_have_garbled(self, place: Place, is_stamped: Bool) -> Bool {
  if is_stamped and @unsynced.has_stamps { return true }
  if @homes.page_at(place) is some(page) and @may_have_written(page) { return true }

  slot_or_group = place.index / @homes.layout.group_pages
  if place.tier is :fast { return @copied_slots.has(slot_or_group) }

  // An unused home keeps what earlier power cuts left there, apart from its stamps.
  is_unused = @homes.slot_of.has(slot_or_group) or slot_or_group >= @homes.layout.groups()
  is_unused and (@may_be_demoting or not is_stamped)
}

// A resize also writes the pages that it makes from the old last group's padding.
fn Crash.may_have_written(self, page: Int) -> Bool {
  @unsynced.pages.has(page)
    or (@resize is some(:committed(before, _)) and before.pages <= page < before.slow_size())
}
