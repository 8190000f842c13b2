// The copying that a resize does. Unlike a move, it has no writes to allow for.
import ./homes { Homes, Move, Place, Shift }
import ./layout { Layout }
import ./page_files { PageFiles }
import ./resize_plan { all_shift_inward, source_slot }

// Copies each evicted group to the slow file, where it isn't yet at home.
pub fn evict(edit files: PageFiles, homes: Homes, evictions: [Move]) {
  proved require every move in evictions { move.to is :slow and homes.allows(move) }
  claim are_homes_unchanged(files, old files, homes)
  claim if succeeds { are_evicted(files, homes, evictions) }

  layout = homes.layout
  for at, move in evictions {
    invariant are_homes_unchanged(files, old files, homes)
    invariant are_evicted(files, homes, evictions[..at])

    copy_pages(
      edit files,
      move.place(layout, :fast, 0),
      move.place(layout, :slow, 0),
      layout.group_pages,
    )
  }
}

pub spec fn are_homes_unchanged(files: PageFiles, earlier: PageFiles, homes: Homes) -> Bool {
  every page in 0..homes.layout.pages {
    files.held_at(homes.home_of(page)) == earlier.held_at(homes.home_of(page))
  }
}

pub spec fn are_evicted(files: PageFiles, homes: Homes, evictions: [Move]) -> Bool {
  every move in evictions {
    every page in 0..homes.layout.pages {
      if homes.layout.group_of(page) == move.group {
        files.held_at(Place { tier: :slow, index: page }) == files.held_at(homes.home_of(page))
      }
    }
  }
}

// Copies each shifted group to its new slot. The old slots are left alone, so it can be done again.
pub fn shift(edit files: PageFiles, layout: Layout, shifts: [Shift]) {
  claim if succeeds and all_shift_inward(shifts, layout) {
    are_shifted(files, old files, layout, shifts)
  }

  for at, next in shifts {
    invariant if all_shift_inward(shifts, layout) {
      are_shifted(files, old files, layout, shifts[..at]) and every slot: Int {
        slot < layout.slots() or source_slot(shifts[..at], slot) == slot
      }
    }

    copy_pages(edit files, next.from(layout, 0), next.to(layout, 0), layout.group_pages)
  }
}

// These shifts leave the target with what the source had.
pub spec fn feeds(source: Place, target: Place, layout: Layout, shifts: [Shift]) -> Bool {
  if target.tier is :slow { return source == target }

  pages = layout.group_pages
  source.tier is :fast
    and source.index >= 0
    and target.index >= 0
    and source.index / pages == source_slot(shifts, target.index / pages)
    and source.index % pages == target.index % pages
}

pub spec fn are_shifted(
  files: PageFiles,
  earlier: PageFiles,
  layout: Layout,
  shifts: [Shift],
) -> Bool {
  every source: Place {
    every target: Place {
      if feeds(source, target, layout, shifts) { files.held_at(target) == earlier.held_at(source) }
    }
  }
}

fn copy_pages(edit files: PageFiles, from: Place, to: Place, count: Int) {
  require from.tier != to.tier or to.index + count <= from.index
  claim if succeeds { are_copied(files, old files, from, to, count) }
  claim every other: Place {
    is_in(other, to, count) or files.held_at(other) == (old files).held_at(other)
  }

  for offset in 0..count {
    files.copy_page(
      Place { ..from, index: from.index + offset },
      Place { ..to, index: to.index + offset },
    )
  }
}

spec fn is_in(place: Place, first: Place, count: Int) -> Bool {
  place.tier == first.tier and first.index <= place.index < first.index + count
}

spec fn are_copied(
  files: PageFiles,
  earlier: PageFiles,
  from: Place,
  to: Place,
  count: Int,
) -> Bool {
  every source: Place {
    every target: Place {
      if is_in(source, from, count)
          and target.tier == to.tier
          and target.index - to.index == source.index - from.index {
        files.held_at(target) == earlier.held_at(source)
      }
    }
  }
}
