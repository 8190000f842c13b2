// Opens a store, and recovers it if the last command didn't close it.
part of store

// Waits until nobody else has the store open, and recovers it if the last run didn't close it.
pub fn open(folder: Path) -> Store {
  // Each page holds the last write to it that the journal has.
  claim if succeeds {
    any journal.read(_, _) returned found { result.has_last_writes(found.entries()) }
  }

  if not io.exists("{folder}/{journal_name}") { fail Refusal.no_store }

  open_locked(Turn.wait_for(folder))
}

fn open_locked(take turn: Turn) -> Store {
  // Nothing is changed, and no store is returned, until the page files are found to be its own.
  claim before Turn.save_with { are_files_verified() }
  claim before io.File.write_at { are_files_verified() }
  claim before io.File.resize { are_files_verified() }
  claim if succeeds { are_files_verified() }

  // The journal that takes the old one's place has all of its writes, and the map that it led to.
  claim before renew_stamp(given, _, carried) {
    any journal.read(_, _) returned found {
      spec writes = found.entries().filter(entry => entry is :wrote(_, _))
      given.costs == found.snapshot.costs
        and rebuild_map(found.snapshot, found.entries()) returned given.homes
        and if given.files.resize is some(:committed(_, _)) {
          carried == writes
        } else {
          any Store.stamped_pages(_, _) returned pages { carried == pages + writes }
        }
    }
  }

  saved = journal.read(turn, journal_name)
  entries = saved.entries()
  homes = rebuild_map(saved.snapshot, entries)
  files = matching.open_files(turn, saved, homes)
  turn.anchor_to(page_files.file_name(:slow))

  was_closed = entries.is_empty() and not files.stamps.is_changing and files.resize is none
  var store = Store { turn, costs: saved.snapshot.costs, homes, files, journal: none }
  if not was_closed { recover(edit store, entries) }
  store
}

spec fn are_files_verified() -> Bool {
  any journal.read(_, _) returned found {
    matching.verify(_, matching.expected_stamps(found), _) returned _
  }
}

// Brings the page files up to date with the map and the old journal's entries. A new journal makes
// the writes durable before any page is changed by them, and its stamp rules out a copy that was
// taken since the crash.
fn recover(edit store: Store, entries: [Entry]) {
  proved require store.transfer is none
  claim if succeeds { store.has_last_writes(entries) }
  claim if succeeds and old store.files.resize is some(:committed(before, shifts)) {
    is_finished(store.files, old store.files, store.homes, entries, before, shifts)
  }

  store.is_unsettled = true
  writes = entries.filter(entry => entry is :wrote(_, _))
  stage = copy store.files.resize
  if stage is some(:committed(before, shifts)) {
    // The commit carried the stamped pages, so they're among the writes already.
    renew_stamp(edit store, store.files.stamps, writes)
    finish_resize(edit store, entries, before, shifts)
  } else {
    // This comes first, since the spare blocks may have left no room for a new journal.
    if stage is some(:spare(_)) { store.files.trim() }

    renew_stamp(edit store, store.files.stamps, store.stamped_pages(store.homes) + writes)
    redo_writes(edit store.files, store.homes, entries)
  }

  store.end_change()
  store.checkpoint()
}

spec fn Store.has_last_writes(self, entries: [Entry]) -> Bool {
  every page in 0..@homes.layout.pages {
    if last_write(entries, page) is some(held) { @held(page) == held }
  }
}

spec fn last_write(entries: [Entry], page: Int) -> Held? {
  claim if result is some(held) {
    held is :written(to, contents) and to == page and entries.has(:wrote(to, contents))
  }

  latest = entries.last() else return none
  if latest is :wrote(to, contents) and to == page { return :written(to, contents) }
  last_write(entries[..entries.size - 1], page)
}

// Each write is redone at the page's final home. An earlier home may hold another page by now.
fn redo_writes(edit files: PageFiles, homes: Homes, entries: [Entry]) {
  claim if succeeds {
    every page in 0..homes.layout.pages {
      spec home = homes.home_of(page)
      files.held_at(home) == (last_write(entries, page) else (old files).held_at(home))
    }
  }

  for entry in entries {
    :wrote(page, contents) = entry else continue
    files.write(page, homes.home_of(page), contents)
    prove every other in 0..homes.layout.pages {
      if other != page { homes.home_of(other) != homes.home_of(page) }
    } by {
      no_two_pages_share_a_home(homes, page, other)
    }
  }
}

fn rebuild_map(snapshot: Snapshot, entries: [Entry]) -> Homes {
  var homes = Homes(snapshot.layout)
  for move in snapshot.promotions { redo_move(edit homes, move) }
  for entry in entries {
    match entry {
      :moved(move) => redo_move(edit homes, move)
      :wrote(page, contents) => if refusal_of_write(snapshot.layout, page, contents) is not none {
        fail Damaged { what: "the journal has an impossible write to page {page}" }
      }
    }
  }

  homes
}

fn redo_move(edit homes: Homes, move: Move) {
  if not homes.allows(move) {
    fail Damaged { what: "the journal has an impossible move of group {move.group}" }
  }

  homes.apply(move)
}
