// Durable pages. A change goes to the journal first and to the page files second, so whatever a
// crash interrupts can be done again from the journal.
part resize

import io
import ./copies
import ./costs { Costs }
import ./damage { Damaged }
import ./homes { Homes, Move, Place, Shift, Tier, no_two_pages_share_a_home }
import ./journal { Entry, Journal, Snapshot }
import ./layout { Layout }
import ./matching
import ./page_files { Held, PageFiles }
import ./resize_plan { ResizePlan, all_shift_inward }
import ./resize_stage { ResizeStage }
import ./stamps { Stamp, Stamps }
import ./turn { Turn }

pub type Refusal =
  | no_store
  | already_exists
  | no_such_page(Int)
  | too_long
  | needs_reopening
  | would_drop(page: Int)
  | below_one_group(group_pages: Int)

pub fn Refusal.message(self) -> Text {
  match self {
    :no_store => "there's no store in that folder"
    :already_exists => "that folder already has a store's files"
    :no_such_page(page) => "there's no page {page}"
    :too_long => "a page holds at most {page_files.max_page_bytes} bytes"
    :needs_reopening => "the disk failed earlier, so the store has to be opened again"
    :would_drop(page) => "page {page} isn't empty, so it can't be dropped"
    :below_one_group(pages) => "the fast file needs room for one group of {pages} pages"
  }
}

// A move that's under way. It's only in memory: until the journal records the move, the copy isn't
// official, so a crash just abandons it.
pub data Transfer { move: Move, pages_copied: Int = 0 }

pub unique type Store {
  pub readonly turn: Turn,
  pub readonly costs: Costs,
  pub readonly homes: Homes,
  pub readonly transfer: Transfer? = none,
  files: PageFiles,
  journal: Journal?,  // This is none from a checkpoint until the next change.
  // Set while the files are being changed, so it stays set if that fails. Memory and the disk may
  // then disagree, and only opening the store again can tell which changes were made.
  pub readonly is_unsettled: Bool = false,
}
  claim if @transfer is some(Transfer { move, pages_copied }) {
    @homes.allows(move) and 0 <= pages_copied <= @homes.layout.group_pages
  }
  claim @is_unsettled or @is_copy_current()
  // If the disk fails during a change, no more is written until the store is opened again.
  claim every method except [read, write] {
    if fails { @is_unsettled }
  }
  claim every method except [end_change] {
    if old @is_unsettled {
      @is_unsettled and io.File.write_at never called and journal.start never called
    }
  }
  // A journal's entries are given up only after both page files are synced.
  claim every method {
    if @journal is none and old @journal is not none {
      PageFiles.sync(tier: :fast) returned _ and PageFiles.sync(tier: :slow) returned _
    }
  }
  // Each new journal is given the store's own map and costs.
  claim every method {
    before start_journal(homes: given_homes, costs: given_costs) {
      given_homes == old @homes and given_costs == old @costs
    }
  }
  // The move that's under way is the one that was begun.
  claim every method except [begin_move] {
    @transfer is none or @transfer?.move == (old @transfer)?.move
  }
  // Only a write changes what's at a page's official home. No step of a move does, even the last.
  claim every method except [write] {
    @homes.layout == old @homes.layout
      and every page in 0..@homes.layout.pages { @held(page) == (old self).held(page) }
  }

// Each page that a move has copied is the same in both places, whatever has been written since.
spec fn Store.is_copy_current(self) -> Bool {
  Transfer { move, pages_copied } = @transfer else return true
  every offset in 0..pages_copied {
    @files.held_at(move.place(@homes.layout, :fast, offset))
      == @files.held_at(move.place(@homes.layout, :slow, offset))
  }
}

// What's at the page's official home.
pub spec fn Store.held(self, page: Int) -> Held { @files.held_at(@homes.home_of(page)) }

pub spec fn Store.is_demoting(self) -> Bool { @transfer?.move.to == :slow }

const journal_name: Literal = "journal"
const draft_name: Literal = "journal.draft"

// The engine keeps its counts of use here.
pub const counts_name: Literal = "counts"

// Whether a new store would replace any file but those of a creation that was interrupted.
fn is_taken(turn: Turn) -> Bool {
  if turn.has(journal_name) or turn.has(counts_name) { return true }
  if turn.has(draft_name) { return not journal.is_draft(turn.open(draft_name)) }
  Tier.all.any(tier => turn.has(page_files.file_name(tier)))
}

// Returns the new store, open, before anyone else has had a turn at it.
//
// The journal is written first, under a draft's name, and renamed last. So the files of a creation
// that was interrupted can be told from those of a store that has lost its journal.
pub fn create(folder: Path, layout: Layout, costs: Costs = Costs {}) -> Store {
  io.make_folders(folder)
  turn = Turn.wait_for(folder)
  if is_taken(turn) {
    turn.sync_names()  // An interrupted creation may have finished all but this.
    fail Refusal.already_exists
  }

  first = stamps.of_new_store()
  _ = journal.start(turn, draft_name, Snapshot { layout, costs, promotions: [], stamps: first })
  page_files.create(turn, layout, first)
  turn.rename(draft_name, journal_name)
  open_locked(turn)
}

// Waits until nobody else has the store open, and recovers it if the last run didn't close it.
pub fn open(folder: Path) -> Store {
  // Each page holds the last write to it that the journal has.
  claim if succeeds {
    any journal.read(_, _) returned found {
      every page in 0..result.homes.layout.pages {
        if last_write(found.entries(), page) is some(held) { result.held(page) == held }
      }
    }
  }

  if not io.exists("{folder}/{journal_name}") { fail Refusal.no_store }

  open_locked(Turn.wait_for(folder))
}

fn open_locked(take turn: Turn) -> Store {
  // Nothing is changed, and no store is returned, until the page files are found to be its own.
  claim before Turn.save_with { are_files_verified() }
  claim before io.File.write_at { are_files_verified() }
  claim before io.File.resize { are_files_verified() }
  claim if succeeds { are_files_verified() }

  // The journal that takes the old one's place has all of its writes, and the map that it led to.
  claim before renew_stamp(_, new_homes, new_costs, _, _, writes) {
    any journal.read(_, _) returned found {
      writes == found.entries().filter(entry => entry is :wrote(_, _))
        and new_costs == found.snapshot.costs
        and rebuild_map(found.snapshot, found.entries()) returned new_homes
    }
  }

  contents = journal.read(turn, journal_name)
  snapshot = contents.snapshot
  entries = contents.entries()
  costs = snapshot.costs
  homes = rebuild_map(snapshot, entries)
  var files = matching.open_files(turn, contents, homes)
  turn.anchor_to(page_files.file_name(:slow))
  if entries.is_empty() and not snapshot.stamps.is_changing and snapshot.resize is none {
    return Store { turn, costs, homes, files, journal: none }
  }

  // This comes first, since the spare blocks may have left no room for a new journal.
  if snapshot.resize is some(:spare(_)) { files.trim() }

  started = catch_up(turn, homes, costs, edit files, entries)
  var store = Store { turn, costs, homes, files, journal: started }
  store.checkpoint()
  store
}

// Brings the page files up to date with this map and these entries, under a new journal.
fn catch_up(
  turn: Turn,
  homes: Homes,
  costs: Costs,
  edit files: PageFiles,
  entries: [Entry],
) -> Journal {
  claim if succeeds and (old files).resize is some(:committed(before, shifts)) {
    is_finished(files, old files, homes, entries, before, shifts)
  }

  // The new journal makes these writes durable before any page is changed by them, and the new
  // stamp rules out a copy that was taken since the crash.
  started = renew_stamp(
    turn,
    homes,
    costs,
    edit files,
    files.stamps,
    entries.filter(entry => entry is :wrote(_, _)),
  )
  if files.resize is some(:committed(before, shifts)) {
    return finish_resize(turn, homes, costs, edit files, entries, before, shifts)
  }

  redo_writes(edit files, homes, entries)
  started
}

spec fn are_files_verified() -> Bool {
  any journal.read(_, _) returned found {
    matching.verify(_, matching.expected_stamps(found), _) returned _
  }
}

// Starts a journal that carries these writes, and then gives the page files its new stamp.
fn renew_stamp(
  turn: Turn,
  homes: Homes,
  costs: Costs,
  edit files: PageFiles,
  expected: Stamps,
  writes: [Entry],
) -> Journal {
  // The journal has the new stamp before the files do, and still takes those that they may have.
  claim before PageFiles.restamp(_, given) {
    any journal.start(_, _, snapshot, _) returned _ { snapshot.stamps == given }
  }

  claim before journal.start(_, _, snapshot, _) {
    every stamp: Stamp {
      if expected.has(stamp) { snapshot.stamps.has(stamp) }
    }
  }

  claim before start_journal(_, new_homes, new_costs, _, carried) {
    new_homes == homes
      and new_costs == costs
      and any stamped_pages(_, _) returned pages { carried == pages + writes }
  }

  claim if succeeds { PageFiles.restamp returned _ }

  renewed = expected.renewed()
  started =
    start_journal(turn, homes, costs, renewed, stamped_pages(homes, files) + writes, files.resize)
  files.restamp(renewed)
  started
}

// Writes that would restore each page that shares its block with a stamp, unless it's damaged.
fn stamped_pages(homes: Homes, files: PageFiles) -> List<Entry> {
  // A resize carries these pages itself, and their new homes may not hold them yet.
  if files.resize is some(:committed(_, _)) { return [] }

  var writes = List<Entry>()
  for place in files.places_to_restamp() {
    page = homes.page_at(place) else continue
    contents = files.read(page, place) catch Damaged(_) { continue }
    writes.push(:wrote(page, contents))
  }

  writes
}

fn start_journal(
  turn: Turn,
  homes: Homes,
  costs: Costs,
  expected: Stamps,
  writes: [Entry],
  resize: ResizeStage? = none,
) -> Journal {
  // The new journal begins with the same sizes and costs, and the whole map.
  claim before journal.start(_, _, snapshot, carried) {
    snapshot.layout == homes.layout
      and snapshot.costs == costs
      and snapshot.resize == resize
      and carried == writes
  }

  claim before journal.start(_, _, snapshot, _) {
    every move: Move {
      snapshot.promotions.has(move)
        == (move.to is :fast and homes.slot_of.get(move.group) == move.slot)
    }
  }

  promotions = homes.slot_of.map((group, slot) => Move { group, slot, to: :fast })
  snapshot = Snapshot { layout: homes.layout, costs, promotions, stamps: expected, resize }
  journal.start(turn, journal_name, snapshot, writes)
}

fn append(edit started: Journal?, entry: Entry) {
  edit current = started else panic("a change begins by starting the journal")
  current.append(entry)
}

spec fn last_write(entries: [Entry], page: Int) -> Held? {
  claim if result is some(held) {
    held is :written(to, contents) and to == page and entries.has(:wrote(to, contents))
  }

  latest = entries.last() else return none
  if latest is :wrote(to, contents) and to == page { return :written(to, contents) }
  last_write(entries[..entries.size - 1], page)
}

// Each write is redone at the page's final home. An earlier home may hold another page by now.
fn redo_writes(edit files: PageFiles, homes: Homes, entries: [Entry]) {
  claim if succeeds {
    every page in 0..homes.layout.pages {
      spec home = homes.home_of(page)
      files.held_at(home) == (last_write(entries, page) else (old files).held_at(home))
    }
  }

  for entry in entries {
    :wrote(page, contents) = entry else continue
    files.write(page, homes.home_of(page), contents)
    prove every other in 0..homes.layout.pages {
      if other != page { homes.home_of(other) != homes.home_of(page) }
    } by {
      no_two_pages_share_a_home(homes, page, other)
    }
  }
}

fn rebuild_map(snapshot: Snapshot, entries: [Entry]) -> Homes {
  var homes = Homes(snapshot.layout)
  for move in snapshot.promotions { redo_move(edit homes, move) }
  for entry in entries {
    match entry {
      :moved(move) => redo_move(edit homes, move)
      :wrote(page, contents) => if refusal_of_write(snapshot.layout, page, contents) is not none {
        fail Damaged { what: "the journal has an impossible write to page {page}" }
      }
    }
  }

  homes
}

fn redo_move(edit homes: Homes, move: Move) {
  if not homes.allows(move) {
    fail Damaged { what: "the journal has an impossible move of group {move.group}" }
  }

  homes.apply(move)
}

fn refusal_of_write(layout: Layout, page: Int, contents: [u8]) -> Refusal? {
  if not layout.has_page(page) { return :no_such_page(page) }
  if contents.size > page_files.max_page_bytes { :too_long } else { none }
}

pub fn Store.read(self, page: Int) -> List<u8> {
  claim if succeeds {
    PageFiles.read(_, page, @homes.home_of(page)) returned result
  }

  @check_settled()
  if not @homes.layout.has_page(page) { fail Refusal.no_such_page(page) }

  @files.read(page, @homes.home_of(page))
}

// The write is durable once this returns. If the disk fails, the page has its old contents or its
// new ones when the store is next opened.
pub fn Store.write(edit self, page: Int, contents: [u8]) {
  claim if succeeds { Journal.append returned _ }
  claim before Journal.append(_, entry) {
    entry is :wrote(to, saved) and to == page and saved == contents
  }

  claim before PageFiles.write { Journal.append returned _ }
  claim if fails io.Error { @is_unsettled }

  // The page's home gets these contents, and no other page changes.
  claim if succeeds {
    @held(page) is :written(to, saved) and to == page and saved == contents
  }

  claim every other in 0..@homes.layout.pages {
    other == page or @held(other) == (old self).held(other)
  }

  if refusal_of_write(@homes.layout, page, contents) is some(refusal) { fail refusal }
  if @journal?.is_long() == true { @checkpoint() }

  @begin_change()
  append(edit @journal, :wrote(page, copy contents))
  @files.write(page, @homes.home_of(page), contents)
  if @unofficial_copy_of(page) is some(place) { @files.write(page, place, contents) }

  proof @writes_stay_apart(page)
  @end_change()
}

// A page's home and its copy are no other page's home or copy.
proof fn Store.writes_stay_apart(self, page: Int) {
  require @homes.layout.has_page(page)

  claim every other in 0..@homes.layout.pages {
    other == page or @homes.home_of(other) != @homes.home_of(page)
  } by {
    if other != page { no_two_pages_share_a_home(@homes, page, other) }
  }

  claim every other in 0..@homes.layout.pages { @unofficial_copy_of(page) != @homes.home_of(other) }

  claim if @transfer is some(Transfer { move, pages_copied }) {
    every offset in 0..pages_copied {
      move.place(@homes.layout, move.to, offset) != @homes.home_of(page)
        and (move.place(@homes.layout, move.from(), offset) == @homes.home_of(page))
          == (@unofficial_copy_of(page) == move.place(@homes.layout, move.to, offset))
    }
  }
}

// Where the move that's under way has put this page, if it has copied it yet.
pub fn Store.unofficial_copy_of(self, page: Int) -> Place? {
  Transfer { move, pages_copied } = try @transfer
  offset = page - @homes.layout.first_page(move.group)
  if 0 <= offset < pages_copied { move.place(@homes.layout, move.to, offset) } else { none }
}

pub fn Store.begin_move(edit self, move: Move) {
  require @transfer is none, @homes.allows(move)
  claim @transfer?.move == move

  @transfer = Transfer { move }
}

// Copies one page, or if all have been copied, makes the new home official and ends the transfer.
// Pages may be read and written between any two calls.
pub fn Store.continue_move(edit self) {
  claim (old self).is_demoting() or @homes.only_adds_to(old @homes)

  Transfer { move, pages_copied } = @transfer else return
  layout = @homes.layout
  if @journal?.is_long() == true { @checkpoint() }

  if pages_copied == layout.group_pages { return @commit_move(move) }

  @begin_change()
  @files.copy_page(
    move.place(layout, move.from(), pages_copied),
    move.place(layout, move.to, pages_copied),
  )
  @transfer = Transfer { move, pages_copied: pages_copied + 1 }
  @end_change()
}

fn Store.commit_move(edit self, move: Move) {
  // Every page has been copied.
  proved require @transfer == Transfer { move, pages_copied: @homes.layout.group_pages }
  claim before Journal.append(_, entry) { entry == :moved(move) }

  // The copy is durable before the journal names it, and the old home is kept until that's durable.
  claim before Journal.append { PageFiles.sync(tier: move.to) returned _ }
  claim before Homes.apply { Journal.append returned _ }

  @begin_change()
  @files.sync(move.to)

  // Recovery won't redo a write at the old home, so none is left there for a failed sync to lose.
  @files.sync(move.from())
  append(edit @journal, :moved(move))
  @homes.apply(move)
  @transfer = none
  @end_change()
}

// Makes the page files durable, and then empties the journal. Dropping a store without this loses
// nothing, and only leaves the work to the next `open`.
pub fn Store.checkpoint(edit self) {
  claim before journal.start {
    PageFiles.sync(tier: :fast) returned _ and PageFiles.sync(tier: :slow) returned _
  }

  if @journal is none { return }

  @begin_change()
  @files.sync(:fast)
  @files.sync(:slow)
  _ = start_journal(@turn, @homes, @costs, @files.stamps.at_rest(), [])
  @journal = none
  @end_change()
}

fn Store.check_settled(self) {
  if @is_unsettled { fail Refusal.needs_reopening }
}

fn Store.begin_change(edit self) {
  // The first change after a checkpoint gets a new stamp, and no other replaces the journal.
  claim if succeeds and old @journal is none { renew_stamp returned _ }
  claim before renew_stamp { old @journal is none and matching.verify returned _ }

  @check_settled()
  @is_unsettled = true
  if @journal is not none { return }

  // A file that has been overwritten since it was opened mustn't be given this store's stamp.
  expected = @files.stamps.at_rest()
  matching.verify(@files, expected)
  @journal = renew_stamp(@turn, @homes, @costs, edit @files, expected, [])
}

fn Store.end_change(edit self) {
  proved require @is_copy_current()

  @is_unsettled = false
}
