# Notes

## Rules that must always hold
README.md explains the terms, and gives the limits of these rules.

1. A write that was confirmed is never lost, even if it was made during a move, and even after a
   kill or a power cut. One that wasn't confirmed is made whole or not at all, and a line that was
   cut short changes no page.
2. Every page has exactly one official home, and no two pages share one.
3. The fast file never exceeds its page limit, including the space used for swaps. During a resize
   that's the larger of the two limits, and once the resize ends, or the store is reopened, it's the
   one that `status` shows.
4. A single pass through the archive never displaces steadily used pages by itself. It may finish a
   trial that real demand began, and may delay a swap. A trial that begins during the pass has to
   be paid for by the group's other use.
5. Pages are moved only when the expected savings exceed the cost of moving them, or when a resize
   takes away their room.
6. Damaged data is reported, and never handed out as a page's contents. Damage to any one block of
   a page file costs at most that block's page, until the page is written again.
7. A store never serves another store's pages or changes its files, even if that store takes its
   name. It never serves old contents for a confirmed write: it refuses an older copy of a file, one
   page file in the other's place, or a journal that's cut short, and changes none. It accepts a
   page file with no legible stamp only if a power cut, or damage within the limits, could have left
   its own file so.
8. No kill, power cut or failed write makes a store refuse its own files.
9. A resize happens wholly or not at all, and never changes a kept page or drops one that holds
   anything, even after a kill.
10. `fill` changes no page's contents, and leaves each fast group in its slot, even if it's killed.
    Running it again finishes the job.

## Other rules

### Counts and moves
- A slow page that goes unused for four rounds' worth of uses is new again.
- A trial that an older build saved goes on, but its count starts again from nothing.
- A group comes in to the lowest free slot. Outside a resize, one goes out only to make room for
  another, and never while a slot is free. Recovery relies on both rules.
- A move is charged a read and a write for each page, one slow write for its journal entry, and one
  more write for each write that has to be repeated in the copy. The journal's other work is free.
- A command finishes the moves that are due before it exits, unless its input, output or disk
  fails. Only `run`, `replay` and `fill` explain them. Such a failure, or a kill, may leave a swap's
  slot empty until the next review or `fill`.
- `read`, `write` and `run` add to the counts, and `status` and `check` don't. The counts and
  trials are saved when a command that adds to them ends, and before a review's moves, so a kill or a
  failure of input, output or the disk forgets the uses since then.
- If the counts can't be saved, the command exits with 3, even though its read or write was done.
- Damaged counts start again from zero, with a warning.

### Sizes
- A store has at most a billion pages, and a page costs at most a second, so that sums fit in 64 bits.
- Both page files are written out in full when a store is created, and so is what a resize adds.
- The fast file is rounded down to whole groups, and the slow file up. The fast file has no more
  slots than there are groups, so `--pages` alone can resize it.
- `resize` names a group that it sends back by the pages that it has afterwards, as `status` would.
- A group that's partly dropped keeps its whole counts. A page that's dropped and added again is new.
- The round that's under way goes on after a resize. If it's already as long as a new round, the
  next counted use ends it.

### Files
- `create` and `replay` refuse a folder that has a file called `journal`, `journal.draft`, `counts`,
  `fast.pages` or `slow.pages`, unless an interrupted creation left it there.
- A journal that's damaged before its last entry stops the store from opening, unless it's just one
  of its two marks.
- A page file of the wrong size is refused as one that doesn't match the journal. If the journal is
  the odd one out, the message names both page files.
- An older copy of a page file is refused even if the later writes all went to the other file.
- No command salvages a store whose files don't match. It needs the right file, or a whole backup.

### Commands
- A command waits for as long as another has the store open.
- Every command first recovers the store from a crash, even if it then refuses, or has nothing to
  do. So running a resize again may print only the sizes, if the recovery finished it.
- If `fill` is stopped just after a move, that move's line is never printed, even by the next `fill`.
- `run` skips blank lines, and stops at the first request that it can't do. It prints control
  characters and invalid UTF-8 as U+FFFD, whereas `read` prints the exact bytes.
- `run` refuses any line of over 8,000 bytes, as too long for a page, whether or not it has a newline.
