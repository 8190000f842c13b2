// Gives a store a new journal, and its page files a new stamp.
part of store

fn start_journal(
  turn: Turn,
  homes: Homes,
  costs: Costs,
  expected: Stamps,
  writes: [Entry],
  resize: ResizeStage? = none,
) -> Journal {
  // The new journal begins with the same sizes and costs, and the whole map.
  claim before journal.start(_, _, snapshot, carried) {
    snapshot.layout == homes.layout
      and snapshot.costs == costs
      and snapshot.resize == resize
      and carried == writes
  }

  claim before journal.start(_, _, snapshot, _) {
    every move: Move {
      snapshot.promotions.has(move)
        == (move.to is :fast and homes.slot_of.get(move.group) == move.slot)
    }
  }

  promotions = homes.slot_of.map((group, slot) => Move { group, slot, to: :fast })
  snapshot = Snapshot { layout: homes.layout, costs, promotions, stamps: expected, resize }
  journal.start(turn, journal_name, snapshot, writes)
}

// Starts a journal that carries these writes, and then gives the page files its new stamp.
fn renew_stamp(
  turn: Turn,
  homes: Homes,
  costs: Costs,
  edit files: PageFiles,
  expected: Stamps,
  writes: [Entry],
) -> Journal {
  // The journal has the new stamp before the files do, and still takes those that they may have.
  claim before PageFiles.restamp(_, given) {
    any journal.start(_, _, snapshot, _) returned _ { snapshot.stamps == given }
  }

  claim before journal.start(_, _, snapshot, _) {
    every stamp: Stamp {
      if expected.has(stamp) { snapshot.stamps.has(stamp) }
    }
  }

  claim before start_journal(_, new_homes, new_costs, _, carried) {
    new_homes == homes
      and new_costs == costs
      and any stamped_pages(_, _) returned pages { carried == pages + writes }
  }

  claim if succeeds { PageFiles.restamp returned _ }

  renewed = expected.renewed()
  started =
    start_journal(turn, homes, costs, renewed, stamped_pages(homes, files) + writes, files.resize)
  files.restamp(renewed)
  started
}

// Writes that would restore each page that shares its block with a stamp, unless it's damaged.
fn stamped_pages(homes: Homes, files: PageFiles) -> List<Entry> {
  // A resize carries these pages itself, and their new homes may not hold them yet.
  if files.resize is some(:committed(_, _)) { return [] }

  var writes = List<Entry>()
  for place in files.places_to_restamp() {
    page = homes.page_at(place) else continue
    contents = files.read(page, place) catch Damaged(_) { continue }
    writes.push(:wrote(page, contents))
  }

  writes
}
