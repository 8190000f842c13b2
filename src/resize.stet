// Gives a store other sizes, in place, in three steps:
//
// 1. `prepare_resize` grows the files, and copies the evicted groups out. No page's home is written
//    to, so recovery undoes this just by trimming the files.
// 2. `commit_resize` saves one journal with the new sizes and map, which makes them official.
// 3. `finish_resize` copies each shifted group to its new slot, which may have been another's home,
//    and trims the files. The old slots are there until the trim, so recovery can do it again.
part of store

// Fails for the lowest page that this layout would drop, and that's damaged or isn't empty.
pub fn Store.check_dropped_pages(self, layout: Layout) {
  claim if succeeds {
    every page in layout.pages..@homes.layout.pages {
      any Store.read(_, checked) returned contents { checked == page and contents.is_empty() }
    }
  }

  for page in layout.pages..@homes.layout.pages {
    if not @read(page).is_empty() { fail Refusal.would_drop(page) }
  }
}

// The resize is durable once this returns, and the store is closed. If it fails, the store has both
// old sizes or both new ones. The caller has to have checked the dropped pages.
pub fn resize(take opened: Store, plan: ResizePlan) {
  proved require plan.leads_from(opened.homes)

  // Files of other lengths will be taken, so first these get a stamp that no others have.
  opened.checkpoint()
  opened.begin_change()

  resize_files(edit opened, plan) catch e {
    // Recovery gives the space back at once. If it fails too, the next command's will.
    _recovered = open_locked(opened.abandon()) catch _ { fail e }
    fail e
  }
}

// Closes the store's files as they are, but keeps its turn.
fn Store.abandon(take self) -> Turn { take @turn }

fn resize_files(edit store: Store, plan: ResizePlan) {
  require store.files.layout == store.homes.layout
  proved require store.is_unsettled, plan.leads_from(store.homes)

  // A kept page's new home has the block from its old one, or the contents that were read there.
  spec homes = old store.homes
  claim if succeeds {
    every page in 0..min(homes.layout.pages, plan.homes.layout.pages) {
      spec held = store.files.held_at(plan.homes.home_of(page))
      held == (old store.files).held_at(homes.home_of(page))
        or (held is :written(to, contents) and to == page and was_read(homes, page, contents))
    }
  }

  // The journal allows for longer files before they grow, and they're durable before the commit.
  claim before PageFiles.grow(_, layout) {
    any journal.start(_, _, snapshot, _) returned _ {
      snapshot.layout == homes.layout and snapshot.resize == :spare(layout)
    }
  }

  claim before commit_resize { are_writes_synced() }

  before = store.homes.layout
  carried = store.stamped_pages(plan.homes)
  prepare_resize(edit store, plan)
  commit_resize(edit store, plan, carried)
  spec committed = store.files
  finish_resize(edit store, carried, before, plan.shifts)
  prove is_finished(store.files, committed, plan.homes, carried, before, plan.shifts)
  prove every page in 0..min(before.pages, plan.homes.layout.pages) {
    store.files.held_at(plan.homes.home_of(page))
      == (last_write(carried, page) else (old store.files).held_at(homes.home_of(page)))
  } by {
    spec target = plan.homes.home_of(page)
    spec source = if target.tier is :slow { target } else { homes.home_of(page) }
    prove copies.feeds(source, target, plan.homes.layout, plan.shifts)
    prove committed.held_at(source) == (old store.files).held_at(homes.home_of(page))
  }

  _ = store.start_journal(store.files.stamps.at_rest())
}

fn prepare_resize(edit store: Store, plan: ResizePlan) {
  proved require store.is_unsettled, plan.leads_from(store.homes)

  // Only the lowest free slot may hold garbage, and this one may not stay the lowest.
  store.files.clear_lowest_free_slot(store.homes)

  store.files.allow_spare(plan.homes.layout)
  store.journal = store.start_journal(store.files.stamps)
  store.files.grow(plan.homes.layout)
  copies.evict(edit store.files, store.homes, plan.evictions)
  store.files.sync(:fast)
  store.files.sync(:slow)
  check_finishable(store.files, plan)
}

// The resize takes effect as `renew_stamp` saves its journal. After that, recovery finishes it.
fn commit_resize(edit store: Store, plan: ResizePlan, carried: [Entry]) {
  proved require store.is_unsettled
  claim before renew_stamp(given, _, writes) { given.homes == plan.homes and writes == carried }

  store.transfer = none  // A move that was under way was one of the old map's.
  store.homes = plan.homes
  store.files.adopt(plan.homes.layout, plan.shifts)
  renew_stamp(edit store, store.files.stamps, carried)
}

spec fn are_writes_synced() -> Bool {
  after PageFiles.write_block returned _ {
    PageFiles.sync(tier: :fast) returned _ and PageFiles.sync(tier: :slow) returned _
  }
}

// Reads the blocks that are needed after the commit, when a bad sector would keep the store shut.
fn check_finishable(files: PageFiles, plan: ResizePlan) {
  layout = plan.homes.layout
  for place in page_files.stamped_places_at_rest(layout) { files.check_readable(place) }
  for shift in plan.shifts {
    for offset in 0..layout.group_pages { files.check_readable(shift.from(layout, offset)) }
  }
}

// Does all that's left after the commit, once the files have their new stamp.
fn finish_resize(edit store: Store, entries: [Entry], before: Layout, shifts: [Shift]) {
  proved require store.is_unsettled

  // The new homes are synced, then the journal gives up the old ones, and then those are cut off.
  claim before journal.start { are_writes_synced() }
  claim before PageFiles.trim {
    any journal.start(_, _, snapshot, _) returned _ { snapshot.resize == :spare(before) }
  }

  claim if succeeds {
    is_finished(store.files, old store.files, store.homes, entries, before, shifts)
  }

  copies.shift(edit store.files, store.homes.layout, shifts)
  empty_padding(edit store.files, store.homes, before)
  redo_writes(edit store.files, store.homes, entries)
  store.files.sync(:fast)
  store.files.sync(:slow)

  // A trim that's interrupted may leave zeros in the old slots, so they're given up first.
  spec finished = store.files
  store.files.allow_spare(before)
  store.journal = store.start_journal(store.files.stamps)
  store.files.trim()
  prove every place: Place { store.files.held_at(place) == finished.held_at(place) }
}

// Each kept page has the journal's last write to it, or else the block that's meant for its home.
spec fn is_finished(
  files: PageFiles,
  earlier: PageFiles,
  homes: Homes,
  entries: [Entry],
  before: Layout,
  shifts: [Shift],
) -> Bool {
  not all_shift_inward(shifts, homes.layout)
    or every page in 0..min(before.pages, homes.layout.pages) {
      every source: Place {
        home = homes.home_of(page)
        if copies.feeds(source, home, homes.layout, shifts) {
          files.held_at(home) == (last_write(entries, page) else earlier.held_at(source))
        }
      }
    }
}

// The old last group's padding becomes pages, and nothing has kept it intact.
fn empty_padding(edit files: PageFiles, homes: Homes, before: Layout) {
  claim every kept in 0..min(before.pages, homes.layout.pages) {
    files.held_at(homes.home_of(kept)) == (old files).held_at(homes.home_of(kept))
  }

  for page in before.pages..min(before.slow_size(), homes.layout.pages) {
    prove every kept in 0..before.pages { homes.home_of(kept) != homes.home_of(page) } by {
      no_two_pages_share_a_home(homes, page, kept)
    }

    files.write(page, homes.home_of(page), [])
  }
}
