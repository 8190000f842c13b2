// Opens a store, and recovers it if the last command didn't close it.
part of store

// Waits until nobody else has the store open, and recovers it if the last run didn't close it.
pub fn open(folder: Path) -> Store {
  // Each page holds the last write to it that the journal has.
  claim if succeeds {
    any journal.read(_, _) returned found {
      every page in 0..result.homes.layout.pages {
        if last_write(found.entries(), page) is some(held) { result.held(page) == held }
      }
    }
  }

  if not io.exists("{folder}/{journal_name}") { fail Refusal.no_store }

  open_locked(Turn.wait_for(folder))
}

fn open_locked(take turn: Turn) -> Store {
  // Nothing is changed, and no store is returned, until the page files are found to be its own.
  claim before Turn.save_with { are_files_verified() }
  claim before io.File.write_at { are_files_verified() }
  claim before io.File.resize { are_files_verified() }
  claim if succeeds { are_files_verified() }

  // The journal that takes the old one's place has all of its writes, and the map that it led to.
  claim before renew_stamp(_, new_homes, new_costs, _, _, writes) {
    any journal.read(_, _) returned found {
      writes == found.entries().filter(entry => entry is :wrote(_, _))
        and new_costs == found.snapshot.costs
        and rebuild_map(found.snapshot, found.entries()) returned new_homes
    }
  }

  contents = journal.read(turn, journal_name)
  snapshot = contents.snapshot
  entries = contents.entries()
  costs = snapshot.costs
  homes = rebuild_map(snapshot, entries)
  var files = matching.open_files(turn, contents, homes)
  turn.anchor_to(page_files.file_name(:slow))
  if entries.is_empty() and not snapshot.stamps.is_changing and snapshot.resize is none {
    return Store { turn, costs, homes, files, journal: none }
  }

  // This comes first, since the spare blocks may have left no room for a new journal.
  if snapshot.resize is some(:spare(_)) { files.trim() }

  started = catch_up(turn, homes, costs, edit files, entries)
  var store = Store { turn, costs, homes, files, journal: started }
  store.checkpoint()
  store
}

spec fn are_files_verified() -> Bool {
  any journal.read(_, _) returned found {
    matching.verify(_, matching.expected_stamps(found), _) returned _
  }
}

// Brings the page files up to date with this map and these entries, under a new journal.
fn catch_up(
  turn: Turn,
  homes: Homes,
  costs: Costs,
  edit files: PageFiles,
  entries: [Entry],
) -> Journal {
  claim if succeeds and (old files).resize is some(:committed(before, shifts)) {
    is_finished(files, old files, homes, entries, before, shifts)
  }

  // The new journal makes these writes durable before any page is changed by them, and the new
  // stamp rules out a copy that was taken since the crash.
  started = renew_stamp(
    turn,
    homes,
    costs,
    edit files,
    files.stamps,
    entries.filter(entry => entry is :wrote(_, _)),
  )
  if files.resize is some(:committed(before, shifts)) {
    return finish_resize(turn, homes, costs, edit files, entries, before, shifts)
  }

  redo_writes(edit files, homes, entries)
  started
}

spec fn last_write(entries: [Entry], page: Int) -> Held? {
  claim if result is some(held) {
    held is :written(to, contents) and to == page and entries.has(:wrote(to, contents))
  }

  latest = entries.last() else return none
  if latest is :wrote(to, contents) and to == page { return :written(to, contents) }
  last_write(entries[..entries.size - 1], page)
}

// Each write is redone at the page's final home. An earlier home may hold another page by now.
fn redo_writes(edit files: PageFiles, homes: Homes, entries: [Entry]) {
  claim if succeeds {
    every page in 0..homes.layout.pages {
      spec home = homes.home_of(page)
      files.held_at(home) == (last_write(entries, page) else (old files).held_at(home))
    }
  }

  for entry in entries {
    :wrote(page, contents) = entry else continue
    files.write(page, homes.home_of(page), contents)
    prove every other in 0..homes.layout.pages {
      if other != page { homes.home_of(other) != homes.home_of(page) }
    } by {
      no_two_pages_share_a_home(homes, page, other)
    }
  }
}

fn rebuild_map(snapshot: Snapshot, entries: [Entry]) -> Homes {
  var homes = Homes(snapshot.layout)
  for move in snapshot.promotions { redo_move(edit homes, move) }
  for entry in entries {
    match entry {
      :moved(move) => redo_move(edit homes, move)
      :wrote(page, contents) => if refusal_of_write(snapshot.layout, page, contents) is not none {
        fail Damaged { what: "the journal has an impossible write to page {page}" }
      }
    }
  }

  homes
}

fn redo_move(edit homes: Homes, move: Move) {
  if not homes.allows(move) {
    fail Damaged { what: "the journal has an impossible move of group {move.group}" }
  }

  homes.apply(move)
}
