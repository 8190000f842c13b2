// Makes a new store.
part of store

// Returns the new store, open, before anyone else has had a turn at it.
//
// The journal is written first, under a draft's name, and renamed last. So the files of a creation
// that was interrupted can be told from those of a store that has lost its journal.
pub fn create(folder: Path, layout: Layout, costs: Costs = Costs {}) -> Store {
  io.make_folders(folder)
  turn = Turn.wait_for(folder)
  if is_taken(turn) {
    turn.sync_names()  // An interrupted creation may have finished all but this.
    fail Refusal.already_exists
  }

  first = stamps.of_new_store()
  _ = journal.start(turn, draft_name, Snapshot { layout, costs, promotions: [], stamps: first })
  page_files.create(turn, layout, first)
  turn.rename(draft_name, journal_name)
  open_locked(turn)
}

// Whether a new store would replace any file but those of a creation that was interrupted.
fn is_taken(turn: Turn) -> Bool {
  if turn.has(journal_name) or turn.has(counts_name) { return true }
  if turn.has(draft_name) { return not journal.is_draft(turn.open(draft_name)) }
  Tier.all.any(tier => turn.has(page_files.file_name(tier)))
}
