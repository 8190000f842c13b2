// Gives a store other sizes, in place. Each of the three stages begins with a new journal:
//
// 1. The files grow, and the evicted groups are copied out. No page's home is written to, so
//    recovery undoes this just by trimming the files.
// 2. The new sizes and map are committed. Only then can a shifted group be copied to its new slot,
//    which may have been another's home. Its old slot is still there, so recovery can do it again.
// 3. The files are trimmed.
part of store

// Fails for the lowest page that this layout would drop, and that's damaged or isn't empty.
pub fn Store.check_dropped_pages(self, layout: Layout) {
  claim if succeeds {
    every page in layout.pages..@homes.layout.pages {
      any Store.read(_, checked) returned contents { checked == page and contents.is_empty() }
    }
  }

  for page in layout.pages..@homes.layout.pages {
    if not @read(page).is_empty() { fail Refusal.would_drop(page) }
  }
}

// The resize is durable once this returns, and the store is closed. If it fails, the store has both
// old sizes or both new ones. The caller has to have checked the dropped pages.
pub fn apply_refit(take opened: Store, refit: Refit) {
  proved require refit.leads_from(opened.homes)

  // Files of other lengths will be taken, so first these get a stamp that no others have.
  opened.checkpoint()
  opened.begin_change()

  Store { folder, costs, homes, files, lock, .. } = take opened
  resize_files(folder, homes, costs, files, refit) catch e {
    // Recovery gives the space back at once. If it fails too, the next command's will.
    _recovered = open_locked(folder, lock) catch _ { fail e }
    fail e
  }
}

fn resize_files(folder: Path, homes: Homes, costs: Costs, take files: PageFiles, refit: Refit) {
  proved require refit.leads_from(homes)

  // The journal allows for longer files before they grow, and they're durable before the commit.
  claim before PageFiles.grow(_, layout) {
    any journal.start(_, snapshot, _) returned _ {
      snapshot.layout == homes.layout and snapshot.resize == :spare(layout)
    }
  }

  claim before catch_up { are_writes_synced() }

  layout = refit.homes.layout
  carried = pages_near_stamps(homes, files, refit.homes)

  files.allow_spare(layout)
  _ = start_journal(folder, homes, costs, files.stamps, [], files.resize)
  files.grow(layout)
  copies.evict(edit files, homes, refit.evictions)
  files.sync(:fast)
  files.sync(:slow)
  check_finishable(files, refit)
  files.adopt(layout, refit.shifts)
  _ = catch_up(folder, refit.homes, costs, edit files, carried)
  _ = start_journal(folder, refit.homes, costs, files.stamps.at_rest(), [])
}

spec fn are_writes_synced() -> Bool {
  after PageFiles.write_block returned _ {
    PageFiles.sync(tier: :fast) returned _ and PageFiles.sync(tier: :slow) returned _
  }
}

// Reads the blocks that are needed after the commit, when a bad sector would keep the store shut.
fn check_finishable(files: PageFiles, refit: Refit) {
  layout = refit.homes.layout
  for place in page_files.stamped_places_of(layout) { files.check_readable(place) }
  for shift in refit.shifts {
    for offset in 0..layout.group_pages { files.check_readable(shift.from(layout, offset)) }
  }
}

// Writes that would restore each page whose old or new home is stamped under either layout, unless
// it's damaged. A block with a stamp has another form, so these pages can't just stay or be copied.
fn pages_near_stamps(before: Homes, files: PageFiles, after: Homes) -> List<Entry> {
  var pages = Set<Int>()
  for place in page_files.stamped_places_of(before.layout)
      + page_files.stamped_places_of(after.layout) {
    if before.page_at(place) is some(page) and after.layout.has_page(page) { pages.add(page) }
    if after.page_at(place) is some(page) { pages.add(page) }
  }

  var writes = List<Entry>()
  for page in pages {
    var contents = List<u8>()
    if before.layout.has_page(page) {
      contents = files.read(page, before.home_of(page)) catch Damaged(_) { continue }
    }

    writes.push(:wrote(page, contents))
  }

  writes
}

// Does all that's left after the commit, once the files have their new stamp.
fn finish_resize(
  folder: Path,
  homes: Homes,
  costs: Costs,
  edit files: PageFiles,
  entries: [Entry],
  before: Layout,
  shifts: [Shift],
) -> Journal {
  // The new homes are durable before the journal gives up the old ones, and only then are those
  // cut.
  claim before journal.start { are_writes_synced() }
  claim before PageFiles.trim {
    any journal.start(_, snapshot, _) returned _ { snapshot.resize == :spare(before) }
  }

  layout = homes.layout
  copies.shift(edit files, layout, shifts)

  // The old last group's padding becomes pages, and nothing has kept it intact.
  for page in before.pages..min(before.slow_size(), layout.pages) {
    files.write(page, homes.home_of(page), [])
  }

  redo_writes(edit files, homes, entries)
  files.sync(:fast)
  files.sync(:slow)

  // A trim that's interrupted may leave zeros in the old slots, so they're given up first.
  files.allow_spare(before)
  started = start_journal(folder, homes, costs, files.stamps, [], files.resize)
  files.trim()
  started
}
