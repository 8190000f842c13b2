# Notes

## Open questions
- **What counts as a single pass?** SPEC.md doesn't say. Here it's a visit to each page, in any
  order, with or without other traffic beside it. A visit may use its page several times in quick
  succession, as a read and then a rewrite does.
- **Does the journal count toward the fast file's limit?** Here it doesn't. It's a third file, and
  stays small.

## Rules that must always hold
1. A write that was confirmed is never lost, even if it was made during a move, and even after a
   kill or a power cut.
2. Every page has exactly one official home, and no two pages share one.
3. The fast file never exceeds its page limit, including the space used for swaps.
4. A single pass through the archive never displaces steadily used pages.
5. Pages are moved only when the expected savings exceed the cost of moving them.
6. Damaged data is reported, and never handed out as a page's contents.
