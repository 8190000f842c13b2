// The formats that older builds wrote, oldest first. All of them still open, and a store is given
// today's at its first change. old_store.tests and demand.tests keep samples.
//
// 1. No stamps. The journal's `Stamps` read as `no_stamp`, and so does a block that holds a bare
//    page. A fast file that was never used is all zeros. `Stamps.original` stays `no_stamp` for
//    good, so such a store's pages go on being sealed under just their numbers.
// 2. One stamp for both page files, which `is_shared` tells from today's.
// 3. No marks in the journal, which goes with either of those. `Header.has_marks` reads as false.
// 4. Trials that left out each page's first round. `Trial` skips their fields, and starts again.
//
// Each other field that has been added to a saved type has a default, and saved/ lists them.
import ./stamps { Stamp }

pub const no_stamp: Stamp = 0

// Whether both page files have this stamp in the same form. In format 2, every stamp was odd.
pub fn is_shared(stamp: Stamp) -> Bool { stamp % 2 == 1 or stamp == no_stamp }
