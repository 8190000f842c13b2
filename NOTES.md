# Notes

## Open questions
- Is it enough that a trial leaves out each page's busiest round? If a page's other use has had a
  round as busy as a pass's visit, that round is left out in its place, though it has faded more.
  Always leaving out the latest would close the gap, but lasting demand that only just pays would
  then never win its swap.

## Rules that must always hold
1. A write that was confirmed is never lost, even if it was made during a move, and even after a
   kill or a power cut.
2. Every page has exactly one official home, and no two pages share one.
3. The fast file never exceeds its page limit, including the space used for swaps. The journal
   doesn't count toward that limit. During a resize it's the larger of the two limits, and once the
   resize ends, or the store is reopened, it's the one that `status` shows.
4. A single pass through the archive never displaces steadily used pages by itself. It may finish a
   trial that real demand began, and may delay a swap. A trial that begins during the pass has to
   be paid for by the group's other use. README.md says what a pass is, and gives the limits.
5. Pages are moved only when the expected savings exceed the cost of moving them, or when a resize
   takes away their room.
6. Damaged data is reported, and never handed out as a page's contents.
7. A line that was cut short changes no page.
8. A store never serves another store's pages or changes its files, even if that store takes its
   name. It never serves old contents for a confirmed write: it refuses an older copy of a file, one
   page file in the other's place, or a journal that's cut short, and changes none. README.md gives
   the limits.
9. No kill, power cut or failed write makes a store refuse its own files.
10. Damage to any one block of a page file costs at most that block's page.
11. A page holds 4,000 bytes.
12. A resize happens wholly or not at all, and never changes a kept page or drops one that holds
    anything, even after a kill.
13. `fill` never takes a group out of the fast file, or moves one to another slot.
14. `fill` changes no page's contents, even if it's killed. Running it again finishes the job.
15. A page file with no legible stamp is accepted only if a power cut, or damage within README.md's
    limits, could have left the store's own file so.

## Other rules
- A round is twice as many counted uses as the fast file has pages, and at least 64. Time on the
  clock plays no part.
- A slow page that goes unused for four rounds' worth of uses is new again.
- A trial ends at the first review that doesn't find its group worth a swap. `status` calls a swap
  that hasn't passed its trial "worth moving if it lasts".
- A trial that an older build saved goes on, but its count starts again from nothing.
- A group comes in to the lowest free slot, and none goes out while a slot is free. Recovery relies
  on both.
- A group leaves the fast file only to make room for another, or in a resize.
- Like a pass, a burst over an idle fast group can hold up swaps, until what it added has faded.
- A store's group size and costs are fixed when it's created. Both files are written out in full
  then, and so is what a resize adds. The fast file is rounded down to whole groups, and the slow
  file up. The fast file has no more slots than there are groups, so `--pages` alone can resize it.
- `resize` names a group that it sends back by the pages that it has afterwards, as `status` would.
- A group that's partly dropped keeps its whole counts. A page that's dropped and added again is new.
- The round that's under way goes on after a resize. If it's already as long as a new round, the
  next counted use ends it.
- Like any command, `resize` first recovers the store from a crash, even if it then refuses, or has
  nothing to do. So running a resize again may print only the sizes, if the recovery finished it.
- `fill` weighs a move as a review weighs one into a free slot, on the counts that were last saved.
- A group that's on trial stays on trial when `fill` brings it in, until the next review.
- A `fill` that moves nothing changes no file, unless it first has to recover the store from a crash.
- If `fill` is stopped just after a move, that move's line is never printed, even by the next `fill`.
- A store has at most a billion pages, and a page costs at most a second, so that sums fit in 64 bits.
- A move is charged a read and a write for each page, one slow write for its journal entry, and one
  more write for each write that has to be repeated in the copy. The journal's other work is free.
- `create` and `replay` refuse a folder that has a file called `journal`, `journal.draft`, `counts`,
  `fast.pages` or `slow.pages`, unless an interrupted creation left it there.
- A command waits for as long as another has the store open.
- A command finishes the moves that are due before it exits, unless its input, output or disk
  fails. Only `run`, `replay` and `fill` explain them. Such a failure, or a kill, may leave a swap's
  slot empty until the next review or `fill`.
- `read`, `write` and `run` add to the counts, and `status`, `check` and `fill` don't. The counts and
  trials are saved when a command that adds to them ends, and before a review's moves, so a kill or a
  failure of input, output or the disk forgets the uses since then.
- If the counts can't be saved, the command exits with 3, even though its read or write was done.
- Damaged counts start again from zero, with a warning.
- A write that wasn't confirmed is either made whole or not made at all.
- A damaged page can't be read until it's written again, but its neighbors can. A journal that's
  damaged before its last entry stops the store from opening, unless it's just one of its two marks.
- A page file of the wrong size is refused as one that doesn't match the journal. If the journal is
  the odd one out, the message names both page files.
- No command salvages a store whose files don't match. It needs the right file, or a whole backup.
- An older copy of a page file is refused even if the later writes all went to the other file.
- `run` skips blank lines, and stops at the first request that it can't do. It prints control
  characters and invalid UTF-8 as U+FFFD, whereas `read` prints the exact bytes.
- `run` refuses any line of over 8,000 bytes, as too long for a page, whether or not it has a newline.
