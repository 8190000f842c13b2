# Reviews

Bugs 1, 2, 3 and 5 below have been fixed, as has the recovery that shut out the real file. The owner
has settled the rest as limits, which README.md gives.

## 2027-01-08, at ed52f8c

Tried on the built program, with no fault found:
- 400 random histories of `run`, `resize`, `fill` and damaged blocks, against a plain list of pages.
  They had kills, disk errors and full disks, during recoveries too, and half had a linked fast file.
- Odd lines, page numbers and folder names, closed standard streams, and 90 commands at once.
- Each file cut short between commands, and `fill` on either side of the count that pays.
- Each workload at the smallest sizes and most extreme costs, and a store of 500,000 pages, where no
  command took over 5 s. The largest store (4 TB) and power cuts weren't tried.

### Bugs

**1. One pass displaces steadily used pages, for a group that's half as busy.**

    import subprocess
    def tiers(command, pages=()):
        lines = "".join(f"read {page}\n" for page in pages)
        out = subprocess.check_output(["tmp/main", command, "store"], text=True, input=lines)
        print([line for line in out.splitlines() if "in place of" in line])

    fast = [*range(256)]
    steady = fast * 2 + [*range(256, 264)]
    tiers("create")
    tiers("run", fast * 40 + steady * 40)
    tiers("status")
    tiers("run", [used for page in range(4096) for used in [page] * 48 + steady])

- Right: no swap, by SPEC.md and rule 4 of NOTES.md. This is a pass as README.md defines one, since
  a page's 48 reads come in a row and a round is 512. Real demand had begun no trial: `status` says
  `not worth moving: pages 256-263 (count 63) in place of pages 0-7 (count 116)`, and the same
  traffic without the pass moves nothing.
- Got: `moved pages 256-263 (count 261) in place of pages 16-23 (count 97)`, and later a swap back.
- With `steady = fast[8:] * 4 + fast[:8] + [*range(256, 264)]`, 20 reads a page are enough, and the
  displaced pages stay slow. It wasn't seen at 8 reads a page or fewer.

**2. A journal that's cut short after a kill silently undoes a confirmed write.**

Create a store with `--pages 64 --fast-pages 16`, and write `old` to page 20. Send one `run` 200
lines of `read 20`, which move pages 16-23, and then `write 20 new`. Kill it with SIGKILL once it has
printed `wrote 20`. Then `truncate -s -4097 store/journal`, as an interrupted copy might.

- Right: exit 4, or `new`. The cut reaches the entry before the last, and NOTES.md says that a journal
  that's damaged before its last entry stops the store from opening. README.md's limit on the
  journal excuses only the last entry.
- Got: `read store 20` prints `old` and exits with 0, and `check` says `every page is intact`. A cut
  of 8,192 bytes does the same.

### Gaps, for the owner to decide

README.md or NOTES.md names each of these. Each was seen, and could hurt a user.

- **A recovery can shut out the store's real file.** After a kill, put random bytes of the same size in
  place of `fast.pages`, and run `status`, which accepts them. Put the real file back, and it's refused
  with 4, and nothing salvages it. README.md mentions only that the wrong file is accepted.
- **Just reading a copy can shut the original.** Copy a store with a linked fast file by `cp -R`, and
  read the copy until a group moves. The original then exits with 4, even for its slow pages. If the
  copy writes a fast page instead, a `run` that has the original open serves the copy's contents.
- **A pipe from a store into its own `run` can hang.**
  `tiers read s 1 | sed 's/^/write 8 /' | tiers run s` hung, with no message, in 4 tries of 6. A pipe
  into `write` works.
- **Damage to the journal's last entry isn't reported.** After two confirmed writes to a page and a
  kill, cutting one byte off the journal brings back the first, and `check` passes.
- **An older `slow.pages` that's copied in during a `run` is served.** That `run` gave a page's old
  contents after confirming new ones, and exited with 0. Only the next command refused the store.
- **A page that the disk can't read stops `fill`** with 3 each time, though a page that fails its
  checksum moves. The message doesn't say which page it is.
- **`fill` leaves a slot free for a group with a count of 17,** and takes it at 18. Its ticket excepts
  only groups with no count. This is the open question in NOTES.md.
- **A pass can finish a trial that would have lapsed.** At 16 reads a page, it brought in a group that
  was 1.4 times as busy as the fast ones, which stayed slow without the pass.

## 2027-01-08, a second review, at 9595ece

This looked where the first didn't. Tried on the built program, with no fault found:
- 48,000 simulated power cuts in `run`, `resize` and `fill`, half of them with more during recovery.
  Its traced system calls were replayed on a model disk that dropped, tore or garbled unsynced
  writes. The stores had 1 to 20 pages, and a third of the cuts were on stores that had been made by
  the builds at c6240ed and ff86d84.
- 2,000,000 pages with 500,000 slots, a resize and a `fill` that each moved 49,000 groups, and groups
  of 5,000 pages. No command took over 16 s. The largest store (4 TB) still wasn't tried.
- 240 replays of `scan` and `burst`, with various seeds and sizes. Neither brought about a swap.
- A killed `create`, signals partway through a `write`'s input, private file modes, a linked journal
  and slow file, a store inside another, and a store that's renamed during a `run`.

### Bugs

The numbers go on from the first review's. These are worst first, and 3 is the worst of all five.

**3. A `run` destroys another store's journal, if that store takes over its folder's name.**

    tiers create a; tiers create b; echo precious | tiers write b 20
    ln -s a current
    (echo 'write 1 hello'; sleep 1; ln -sfn b current) | tiers run current
    tiers read b 20

- Right: `precious`. By rule 8 of NOTES.md, a store never changes another's pages, and no command
  was using `b`. The `run` could finish on `a`, or fail.
- Got: the `run` exits with 0 and no warning. Then `read` exits with 4, as do `status` and `check`:
  `fast.pages and slow.pages don't match the journal`. The journal of `b` has been overwritten, so
  there's no right file to put back, and without a backup all of its pages are out of reach.
- It needs no link: `mv a a.old; mv b a` during `tiers run a` does the same.

**4. One pass can save a nearly idle fast group, and have a steadily used one evicted instead.**

    import subprocess
    def tiers(command, pages=(), *options):
        lines = "".join(f"read {page}\n" for page in pages)
        return subprocess.check_output(["tmp/main", command, "store", *options], text=True, input=lines)

    idle, steady = [*range(8)], [*range(3848, 4096)]
    tiers("create")
    tiers("run", (idle + steady) * 40 + steady * 200 + idle + steady * 3)
    print(tiers("status"))
    tiers("run", [page for page in range(4096) for _ in range(16)])
    print(tiers("resize", (), "--fast-pages", "248"))

- Right: pages 0-7 go back, as they do without the pass. `status` gives them a count of 6, against
  116 for pages 3848-3855. SPEC.md says that a pass never displaces steadily used pages, and the
  resize ticket (80f868b) that "a recent pass or burst can't save an idle group at a steady one's
  expense".
- Got: `moved pages 3848-3855 (count 84) out to the slow file`. It wasn't seen at 8 reads a page or
  fewer. At 128, a pass saved even a group that had had no use for 38 rounds.
- A review does it too. In place of the last two lines, run `(steady + [1000] * 60) * 60`, taking
  turns read by read with a pass of 32 reads a page. Pages 1000-1007 displace 3984-3991, and another
  swap brings those back. Without the pass, they displace pages 0-7. Unlike in bug 1, the newcomer
  has earned a slot, and the wrong group pays for it.

**5. A store's slow file is accepted as its fast file, and undoes a confirmed write.** The two have to
be the same size, as they are by default for up to 256 pages.

    tiers create s --pages 256; echo old | tiers write s 3
    yes 'read 3' | head -1200 | tiers run s > /dev/null
    echo new | tiers write s 3
    cp s/slow.pages s/fast.pages
    tiers read s 3; tiers check s

- Right: exit 4, which README.md gives for damage or files that don't belong together (and rule 6).
- Got: `old` and `every page is intact`, both with exit 0. If the two files trade names instead,
  `read` still prints `old`, though `check` then reports other pages.

### Gaps, for the owner to decide

- **A half-refreshed backup serves old pages.** Copy a default store, and rewrite page 3000 of the
  original. Refresh the copy's files in place, but stop halfway through `slow.pages`
  (`dd conv=notrunc`). The copy opens and gives the old contents, and `check` blames only page 4095.
  README.md says that an older copy can go unnoticed "if it's of single blocks", and this is half a file.
- **A `counts` file that the disk can't read keeps every page from being read.** `read` and `status`
  exit with 3, while `check` passes. Counts that fail their checksum only draw a warning.
- **`check` stops at the first page that the disk can't read,** with 3. It doesn't name that page, and
  a damaged page further on goes unreported.
