// Durable pages. A change goes to the journal first and to the page files second, so whatever a
// crash interrupts can be done again from the journal.
part creation, recovery, renewal, resize

import io
import ./copies
import ./costs { Costs }
import ./damage { Damaged }
import ./homes { Homes, Move, Place, Shift, Tier, no_two_pages_share_a_home }
import ./journal { Entry, Journal, Snapshot }
import ./layout { Layout }
import ./matching
import ./page_files { Held, PageFiles }
import ./resize_plan { ResizePlan, all_shift_inward }
import ./stamps { Stamp, Stamps }
import ./turn { Turn }

pub type Refusal =
  | no_store
  | already_exists
  | no_such_page(Int)
  | too_long
  | needs_reopening
  | would_drop(page: Int)
  | below_one_group(group_pages: Int)

pub fn Refusal.message(self) -> Text {
  match self {
    :no_store => "there's no store in that folder"
    :already_exists => "that folder already has a store's files"
    :no_such_page(page) => "there's no page {page}"
    :too_long => "a page holds at most {page_files.max_page_bytes} bytes"
    :needs_reopening => "the disk failed earlier, so the store has to be opened again"
    :would_drop(page) => "page {page} isn't empty, so it can't be dropped"
    :below_one_group(pages) => "the fast file needs room for one group of {pages} pages"
  }
}

// A move that's under way. It's only in memory: until the journal records the move, the copy isn't
// official, so a crash just abandons it.
pub data Transfer { move: Move, pages_copied: Int = 0 }

// The methods that edit a store are its ordinary work, which the claims below are about. The steps
// of a recovery, a resize or a new stamp write while it's unsettled, so they're plain functions.
pub unique type Store {
  pub readonly turn: Turn,
  pub readonly costs: Costs,
  pub readonly homes: Homes,
  pub readonly transfer: Transfer? = none,
  files: PageFiles,
  journal: Journal?,  // This is none from a checkpoint until the next change.
  // Set while the files are being changed, so it stays set if that fails. Memory and the disk may
  // then disagree, and only opening the store again can tell which changes were made.
  pub readonly is_unsettled: Bool = false,
}
  claim if @transfer is some(Transfer { move, pages_copied }) {
    @homes.allows(move) and 0 <= pages_copied <= @homes.layout.group_pages
  }
  claim @is_unsettled or @is_copy_current()
  // If the disk fails during a change, no more is written until the store is opened again.
  claim every method except [read, write] {
    if fails { @is_unsettled }
  }
  claim every method except [end_change] {
    if old @is_unsettled {
      @is_unsettled and io.File.write_at never called and journal.start never called
    }
  }
  // A journal's entries are given up only after both page files are synced.
  claim every method {
    if @journal is none and old @journal is not none {
      PageFiles.sync(tier: :fast) returned _ and PageFiles.sync(tier: :slow) returned _
    }
  }
  // Each new journal is given the store's own map and costs.
  claim every method {
    before Store.start_journal(given, _, _) {
      given.homes == old @homes and given.costs == old @costs
    }
  }
  // The move that's under way is the one that was begun.
  claim every method except [begin_move] {
    @transfer is none or @transfer?.move == (old @transfer)?.move
  }
  // Only a write changes what's at a page's official home. No step of a move does, even the last.
  claim every method except [write] {
    @homes.layout == old @homes.layout
      and every page in 0..@homes.layout.pages { @held(page) == (old self).held(page) }
  }

// Each page that a move has copied is the same in both places, whatever has been written since.
spec fn Store.is_copy_current(self) -> Bool {
  Transfer { move, pages_copied } = @transfer else return true
  every offset in 0..pages_copied {
    @files.held_at(move.place(@homes.layout, :fast, offset))
      == @files.held_at(move.place(@homes.layout, :slow, offset))
  }
}

// What's at the page's official home.
pub spec fn Store.held(self, page: Int) -> Held { @files.held_at(@homes.home_of(page)) }

pub spec fn Store.is_demoting(self) -> Bool { @transfer?.move.to == :slow }

const journal_name: Literal = "journal"
const draft_name: Literal = "journal.draft"

// The engine keeps its counts of use here.
pub const counts_name: Literal = "counts"

fn append(edit started: Journal?, entry: Entry) {
  edit current = started else panic("a change begins by starting the journal")
  current.append(entry)
}

fn refusal_of_write(layout: Layout, page: Int, contents: [u8]) -> Refusal? {
  if not layout.has_page(page) { return :no_such_page(page) }
  if contents.size > page_files.max_page_bytes { :too_long } else { none }
}

pub fn Store.read(self, page: Int) -> List<u8> {
  claim if succeeds {
    PageFiles.read(_, page, @homes.home_of(page)) returned result
  }

  @check_settled()
  if not @homes.layout.has_page(page) { fail Refusal.no_such_page(page) }

  @files.read(page, @homes.home_of(page))
}

// The write is durable once this returns. If the disk fails, the page has its old contents or its
// new ones when the store is next opened.
pub fn Store.write(edit self, page: Int, contents: [u8]) {
  claim if succeeds { Journal.append returned _ }
  claim before Journal.append(_, entry) {
    entry is :wrote(to, saved) and to == page and saved == contents
  }

  claim before PageFiles.write { Journal.append returned _ }
  claim if fails io.Error { @is_unsettled }

  // The page's home gets these contents, and no other page changes.
  claim if succeeds {
    @held(page) is :written(to, saved) and to == page and saved == contents
  }

  claim every other in 0..@homes.layout.pages {
    other == page or @held(other) == (old self).held(other)
  }

  if refusal_of_write(@homes.layout, page, contents) is some(refusal) { fail refusal }
  if @journal?.is_long() == true { @checkpoint() }

  @begin_change()
  append(edit @journal, :wrote(page, copy contents))
  @files.write(page, @homes.home_of(page), contents)
  if @unofficial_copy_of(page) is some(place) { @files.write(page, place, contents) }

  proof @writes_stay_apart(page)
  @end_change()
}

// A page's home and its copy are no other page's home or copy.
proof fn Store.writes_stay_apart(self, page: Int) {
  require @homes.layout.has_page(page)

  claim every other in 0..@homes.layout.pages {
    other == page or @homes.home_of(other) != @homes.home_of(page)
  } by {
    if other != page { no_two_pages_share_a_home(@homes, page, other) }
  }

  claim every other in 0..@homes.layout.pages { @unofficial_copy_of(page) != @homes.home_of(other) }

  claim if @transfer is some(Transfer { move, pages_copied }) {
    every offset in 0..pages_copied {
      move.place(@homes.layout, move.to, offset) != @homes.home_of(page)
        and (move.place(@homes.layout, move.from(), offset) == @homes.home_of(page))
          == (@unofficial_copy_of(page) == move.place(@homes.layout, move.to, offset))
    }
  }
}

// Where the move that's under way has put this page, if it has copied it yet.
pub fn Store.unofficial_copy_of(self, page: Int) -> Place? {
  Transfer { move, pages_copied } = try @transfer
  offset = page - @homes.layout.first_page(move.group)
  if 0 <= offset < pages_copied { move.place(@homes.layout, move.to, offset) } else { none }
}

pub fn Store.begin_move(edit self, move: Move) {
  require @transfer is none, @homes.allows(move)
  claim @transfer?.move == move

  @transfer = Transfer { move }
}

// Copies one page, or if all have been copied, makes the new home official and ends the transfer.
// Pages may be read and written between any two calls.
pub fn Store.continue_move(edit self) {
  claim (old self).is_demoting() or @homes.only_adds_to(old @homes)

  Transfer { move, pages_copied } = @transfer else return
  layout = @homes.layout
  if @journal?.is_long() == true { @checkpoint() }

  if pages_copied == layout.group_pages { return @commit_move(move) }

  @begin_change()
  @files.copy_page(
    move.place(layout, move.from(), pages_copied),
    move.place(layout, move.to, pages_copied),
  )
  @transfer = Transfer { move, pages_copied: pages_copied + 1 }
  @end_change()
}

fn Store.commit_move(edit self, move: Move) {
  // Every page has been copied.
  proved require @transfer == Transfer { move, pages_copied: @homes.layout.group_pages }
  claim before Journal.append(_, entry) { entry == :moved(move) }

  // The copy is durable before the journal names it, and the old home is kept until that's durable.
  claim before Journal.append { PageFiles.sync(tier: move.to) returned _ }
  claim before Homes.apply { Journal.append returned _ }

  @begin_change()
  @files.sync(move.to)

  // Recovery won't redo a write at the old home, so none is left there for a failed sync to lose.
  @files.sync(move.from())
  append(edit @journal, :moved(move))
  @homes.apply(move)
  @transfer = none
  @end_change()
}

// Makes the page files durable, and then empties the journal. Dropping a store without this loses
// nothing, and only leaves the work to the next `open`.
pub fn Store.checkpoint(edit self) {
  claim before journal.start {
    PageFiles.sync(tier: :fast) returned _ and PageFiles.sync(tier: :slow) returned _
  }

  if @journal is none { return }

  @begin_change()
  @files.sync(:fast)
  @files.sync(:slow)
  _ = @start_journal(@files.stamps.at_rest())
  @journal = none
  @end_change()
}

fn Store.check_settled(self) {
  if @is_unsettled { fail Refusal.needs_reopening }
}

fn Store.begin_change(edit self) {
  // The first change after a checkpoint gets a new stamp, and no other replaces the journal.
  claim if succeeds and old @journal is none { renew_stamp returned _ }
  claim before renew_stamp { old @journal is none and matching.verify returned _ }
  claim before renew_stamp(_, _, carried) { Store.stamped_pages returned carried }

  @check_settled()
  @is_unsettled = true
  if @journal is not none { return }

  // A file that has been overwritten since it was opened mustn't be given this store's stamp.
  expected = @files.stamps.at_rest()
  matching.verify(@files, expected)
  renew_stamp(edit self, expected, @stamped_pages(@homes))
}

fn Store.end_change(edit self) {
  proved require @is_copy_current()

  @is_unsettled = false
}
