// Gives a store other sizes, in place. Each of the three stages begins with a new journal:
//
// 1. The files grow, and the evicted groups are copied out. No page's home is written to, so
//    recovery undoes this just by trimming the files.
// 2. The new sizes and map are committed. Only then can a shifted group be copied to its new slot,
//    which may have been another's home. Its old slot is still there, so recovery can do it again.
// 3. The files are trimmed.
part of store

// Fails for the lowest page that this layout would drop, and that's damaged or isn't empty.
pub fn Store.check_dropped_pages(self, layout: Layout) {
  claim if succeeds {
    every page in layout.pages..@homes.layout.pages {
      any Store.read(_, checked) returned contents { checked == page and contents.is_empty() }
    }
  }

  for page in layout.pages..@homes.layout.pages {
    if not @read(page).is_empty() { fail Refusal.would_drop(page) }
  }
}

// The resize is durable once this returns, and the store is closed. If it fails, the store has both
// old sizes or both new ones. The caller has to have checked the dropped pages.
pub fn resize(take opened: Store, plan: ResizePlan) {
  proved require plan.leads_from(opened.homes)

  // Files of other lengths will be taken, so first these get a stamp that no others have.
  opened.checkpoint()
  opened.begin_change()

  Store { turn, costs, homes, files: stamped, .. } = take opened
  var files = stamped
  resize_files(turn, homes, costs, edit files, plan) catch e {
    // Recovery gives the space back at once. If it fails too, the next command's will.
    _recovered = open_locked(turn) catch _ { fail e }
    fail e
  }
}

fn resize_files(turn: Turn, homes: Homes, costs: Costs, edit files: PageFiles, plan: ResizePlan) {
  require files.layout == homes.layout
  proved require plan.leads_from(homes)

  // A kept page's new home has the block from its old one, or the contents that were read there.
  claim if succeeds {
    every page in 0..min(homes.layout.pages, plan.homes.layout.pages) {
      spec held = files.held_at(plan.homes.home_of(page))
      held == (old files).held_at(homes.home_of(page))
        or (held is :written(to, contents) and to == page and was_read(homes, page, contents))
    }
  }

  // The journal allows for longer files before they grow, and they're durable before the commit.
  claim before PageFiles.grow(_, layout) {
    any journal.start(_, _, snapshot, _) returned _ {
      snapshot.layout == homes.layout and snapshot.resize == :spare(layout)
    }
  }

  claim before catch_up { are_writes_synced() }

  layout = plan.homes.layout
  carried = pages_near_stamps(homes, files, plan.homes)

  // Only the lowest free slot may hold garbage, and this one may not stay the lowest.
  files.clear_lowest_free_slot(homes)

  files.allow_spare(layout)
  _ = start_journal(turn, homes, costs, files.stamps, [], files.resize)
  files.grow(layout)
  copies.evict(edit files, homes, plan.evictions)
  files.sync(:fast)
  files.sync(:slow)
  check_finishable(files, plan)
  files.adopt(layout, plan.shifts)
  spec prepared = files
  _ = catch_up(turn, plan.homes, costs, edit files, carried)
  prove is_finished(files, prepared, plan.homes, carried, homes.layout, plan.shifts)
  prove every page in 0..min(homes.layout.pages, layout.pages) {
    files.held_at(plan.homes.home_of(page))
      == (last_write(carried, page) else (old files).held_at(homes.home_of(page)))
  } by {
    spec target = plan.homes.home_of(page)
    spec source = if target.tier is :slow { target } else { homes.home_of(page) }
    prove copies.feeds(source, target, layout, plan.shifts)
    prove prepared.held_at(source) == (old files).held_at(homes.home_of(page))
  }

  _ = start_journal(turn, plan.homes, costs, files.stamps.at_rest(), [])
}

spec fn was_read(homes: Homes, page: Int, contents: [u8]) -> Bool {
  any PageFiles.read(_, asked, place) returned found {
    asked == page
      and homes.layout.has_page(asked)
      and place == homes.home_of(asked)
      and found == contents
  }
}

spec fn are_writes_synced() -> Bool {
  after PageFiles.write_block returned _ {
    PageFiles.sync(tier: :fast) returned _ and PageFiles.sync(tier: :slow) returned _
  }
}

// Reads the blocks that are needed after the commit, when a bad sector would keep the store shut.
fn check_finishable(files: PageFiles, plan: ResizePlan) {
  layout = plan.homes.layout
  for place in page_files.stamped_places_at_rest(layout) { files.check_readable(place) }
  for shift in plan.shifts {
    for offset in 0..layout.group_pages { files.check_readable(shift.from(layout, offset)) }
  }
}

// Writes that would restore each page whose old or new home is stamped under either layout, unless
// it's damaged. A block with a stamp has another form, so these pages can't just stay or be copied.
fn pages_near_stamps(before: Homes, files: PageFiles, after: Homes) -> List<Entry> {
  claim if succeeds {
    every entry in result {
      entry is :wrote(page, contents)
        and (not before.layout.has_page(page) or was_read(before, page, contents))
    }
  }

  var pages = Set<Int>()
  for place in page_files.stamped_places_at_rest(before.layout)
      + page_files.stamped_places_at_rest(after.layout) {
    if before.page_at(place) is some(page) and after.layout.has_page(page) { pages.add(page) }
    if after.page_at(place) is some(page) { pages.add(page) }
  }

  var writes = List<Entry>()
  for page in pages {
    var contents = List<u8>()
    if before.layout.has_page(page) {
      contents = files.read(page, before.home_of(page)) catch Damaged(_) { continue }
    }

    writes.push(:wrote(page, contents))
  }

  writes
}

// Does all that's left after the commit, once the files have their new stamp.
fn finish_resize(
  turn: Turn,
  homes: Homes,
  costs: Costs,
  edit files: PageFiles,
  entries: [Entry],
  before: Layout,
  shifts: [Shift],
) -> Journal {
  // The new homes are synced, then the journal gives up the old ones, and then those are cut off.
  claim before journal.start { are_writes_synced() }
  claim before PageFiles.trim {
    any journal.start(_, _, snapshot, _) returned _ { snapshot.resize == :spare(before) }
  }

  claim if succeeds {
    is_finished(files, old files, homes, entries, before, shifts)
  }

  copies.shift(edit files, homes.layout, shifts)
  empty_padding(edit files, homes, before)
  redo_writes(edit files, homes, entries)
  files.sync(:fast)
  files.sync(:slow)

  // A trim that's interrupted may leave zeros in the old slots, so they're given up first.
  spec finished = files
  files.allow_spare(before)
  started = start_journal(turn, homes, costs, files.stamps, [], files.resize)
  files.trim()
  prove every place: Place { files.held_at(place) == finished.held_at(place) }
  started
}

// Each kept page has the journal's last write to it, or else the block that's meant for its home.
spec fn is_finished(
  files: PageFiles,
  earlier: PageFiles,
  homes: Homes,
  entries: [Entry],
  before: Layout,
  shifts: [Shift],
) -> Bool {
  not all_shift_inward(shifts, homes.layout)
    or every page in 0..min(before.pages, homes.layout.pages) {
      every source: Place {
        home = homes.home_of(page)
        if copies.feeds(source, home, homes.layout, shifts) {
          files.held_at(home) == (last_write(entries, page) else earlier.held_at(source))
        }
      }
    }
}

// The old last group's padding becomes pages, and nothing has kept it intact.
fn empty_padding(edit files: PageFiles, homes: Homes, before: Layout) {
  claim every kept in 0..min(before.pages, homes.layout.pages) {
    files.held_at(homes.home_of(kept)) == (old files).held_at(homes.home_of(kept))
  }

  for page in before.pages..min(before.slow_size(), homes.layout.pages) {
    prove every kept in 0..before.pages { homes.home_of(kept) != homes.home_of(page) } by {
      no_two_pages_share_a_home(homes, page, kept)
    }

    files.write(page, homes.home_of(page), [])
  }
}
