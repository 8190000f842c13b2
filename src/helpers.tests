// Helpers for the tests that move a store's groups, and look at its files.
import io
import ./damage { Damaged }
import ./homes { Move }
import ./stamps
import ./store { Store }

pub fn finish_move(edit opened: Store) {
  while opened.transfer is not none { opened.continue_move() }
}

pub fn make_move(edit opened: Store, move: Move) {
  opened.begin_move(move)
  finish_move(edit opened)
}

// The files that have to belong together.
pub const matched_names = ["fast.pages", "slow.pages", "journal"]

pub fn files_of(folder: Path) -> List<(Text, List<u8>)> {
  io.list_names(folder).map(name => (name, io.read("{folder}/{name}")))
}

// What a store says if this file isn't its own.
pub fn complaint_about(name: Str) -> Text {
  blamed = if name == "journal" { "fast.pages and slow.pages don't" } else { "{name} doesn't" }
  "{blamed} match the journal"
}

// Nothing shows whose such a page file is.
pub fn is_one_torn_block(file: [u8]) -> Bool { file.size == 4096 and stamps.is_garbled(file) }

// A file that's put in the place of one of store a's own.
pub data Stray { name: Text, contents: List<u8>, complaint: Text }

pub fn Stray.new(name: Str, contents: [u8]) -> Stray {
  Stray { name, contents, complaint: complaint_about(name) }
}

// Store a is refused and left alone with each of these in turn, and opens once its own are back.
// It's opened only at the end, since that may recover it.
pub fn expect_refusals(strays: [Stray]) {
  for stray in strays {
    path: Path = "a/{stray.name}"
    right = io.read(path)
    io.save(path, stray.contents)
    before = files_of("a")
    expect store.open("a") fails Damaged { what: stray.complaint }
    expect files_of("a") == before
    io.save(path, right)
  }

  expect store.open("a") succeeds
}

pub fn expect_refusal(name: Str, contents: [u8]) { expect_refusals([Stray(name, contents)]) }
