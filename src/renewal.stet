// Gives a store a new journal, and its page files a new stamp.
part of store

fn Store.start_journal(self, expected: Stamps, writes: [Entry] = []) -> Journal {
  // The new journal begins with the same sizes and costs, and the whole map.
  claim before journal.start(_, _, snapshot, carried) {
    snapshot.layout == @homes.layout
      and snapshot.costs == @costs
      and snapshot.resize == @files.resize
      and carried == writes
  }

  claim before journal.start(_, _, snapshot, _) {
    every move: Move {
      snapshot.promotions.has(move)
        == (move.to is :fast and @homes.slot_of.get(move.group) == move.slot)
    }
  }

  snapshot = Snapshot {
    layout: @homes.layout,
    costs: @costs,
    promotions: @homes.slot_of.map((group, slot) => Move { group, slot, to: :fast }),
    stamps: expected,
    resize: @files.resize,
  }

  journal.start(@turn, journal_name, snapshot, writes)
}

// Starts a journal that carries these writes, and then gives the page files its new stamp. That can
// tear the stamped blocks, so the writes have to include `stamped_pages`.
fn renew_stamp(edit store: Store, expected: Stamps, writes: [Entry]) {
  proved require store.is_unsettled

  // The journal has the new stamp before the files do, and still takes those that they may have.
  claim before PageFiles.restamp(_, given) {
    any journal.start(_, _, snapshot, _) returned _ { snapshot.stamps == given }
  }

  claim before journal.start(_, _, snapshot, _) {
    every stamp: Stamp {
      if expected.has(stamp) { snapshot.stamps.has(stamp) }
    }
  }

  claim before Store.start_journal(given, _, carried) {
    given.homes == old store.homes and given.costs == old store.costs and carried == writes
  }

  claim if succeeds { PageFiles.restamp returned _ }

  renewed = expected.renewed()
  store.journal = store.start_journal(renewed, writes)
  store.files.restamp(renewed)
}

// Writes that would restore each page that shares its block with a stamp, unless it's damaged.
//
// `after` is the store's own map, or the one that a resize leads to. Then this takes each page
// whose old or new home is stamped under either layout. A block with a stamp has another form, so
// those pages can't just stay or be copied.
fn Store.stamped_pages(self, after: Homes) -> List<Entry> {
  claim if succeeds {
    every entry in result {
      entry is :wrote(page, contents)
        and (not @homes.layout.has_page(page) or was_read(@homes, page, contents))
    }
  }

  var pages = Set<Int>()
  for place in page_files.stamped_places_at_rest(@homes.layout)
      + page_files.stamped_places_at_rest(after.layout) {
    if @homes.page_at(place) is some(page) and after.layout.has_page(page) { pages.add(page) }
    if after.page_at(place) is some(page) { pages.add(page) }
  }

  var writes = List<Entry>()
  for page in pages {
    var contents = List<u8>()
    if @homes.layout.has_page(page) {
      contents = @files.read(page, @homes.home_of(page)) catch Damaged(_) { continue }
    }

    writes.push(:wrote(page, contents))
  }

  writes
}

spec fn was_read(homes: Homes, page: Int, contents: [u8]) -> Bool {
  any PageFiles.read(_, asked, place) returned found {
    asked == page
      and homes.layout.has_page(asked)
      and place == homes.home_of(asked)
      and found == contents
  }
}
