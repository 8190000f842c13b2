# Reviews

## 2027-01-08, at ed52f8c

Tried on the built program, with no fault found:
- 400 random histories of `run`, `resize`, `fill` and damaged blocks, against a plain list of pages.
  They had kills, disk errors and full disks, during recoveries too, and half had a linked fast file.
- Odd lines, page numbers and folder names, closed standard streams, and 90 commands at once.
- Each file cut short between commands, and `fill` on either side of the count that pays.
- Each workload at the smallest sizes and most extreme costs, and a store of 500,000 pages, where no
  command took over 5 s. The largest store (4 TB) and power cuts weren't tried.

### Bugs

**1. One pass displaces steadily used pages, for a group that's half as busy.**

    import subprocess
    def tiers(command, pages=()):
        lines = "".join(f"read {page}\n" for page in pages)
        out = subprocess.check_output(["tmp/main", command, "store"], text=True, input=lines)
        print([line for line in out.splitlines() if "in place of" in line])

    fast = [*range(256)]
    steady = fast * 2 + [*range(256, 264)]
    tiers("create")
    tiers("run", fast * 40 + steady * 40)
    tiers("status")
    tiers("run", [used for page in range(4096) for used in [page] * 48 + steady])

- Right: no swap, by SPEC.md and rule 4 of NOTES.md. This is a pass as README.md defines one, since
  a page's 48 reads come in a row and a round is 512. Real demand had begun no trial: `status` says
  `not worth moving: pages 256-263 (count 63) in place of pages 0-7 (count 116)`, and the same
  traffic without the pass moves nothing.
- Got: `moved pages 256-263 (count 261) in place of pages 16-23 (count 97)`, and later a swap back.
- With `steady = fast[8:] * 4 + fast[:8] + [*range(256, 264)]`, 20 reads a page are enough, and the
  displaced pages stay slow. It wasn't seen at 8 reads a page or fewer.

**2. A journal that's cut short after a kill silently undoes a confirmed write.**

Create a store with `--pages 64 --fast-pages 16`, and write `old` to page 20. Send one `run` 200
lines of `read 20`, which move pages 16-23, and then `write 20 new`. Kill it with SIGKILL once it has
printed `wrote 20`. Then `truncate -s -4097 store/journal`, as an interrupted copy might.

- Right: exit 4, or `new`. The cut reaches the entry before the last, and NOTES.md says that a journal
  that's damaged before its last entry stops the store from opening. README.md's limit on the
  journal excuses only the last entry.
- Got: `read store 20` prints `old` and exits with 0, and `check` says `every page is intact`. A cut
  of 8,192 bytes does the same.

### Gaps, for the owner to decide

README.md or NOTES.md names each of these. Each was seen, and could hurt a user.

- **A recovery can shut out the store's real file.** After a kill, put random bytes of the same size in
  place of `fast.pages`, and run `status`, which accepts them. Put the real file back, and it's refused
  with 4, and nothing salvages it. README.md mentions only that the wrong file is accepted.
- **Just reading a copy can shut the original.** Copy a store with a linked fast file by `cp -R`, and
  read the copy until a group moves. The original then exits with 4, even for its slow pages. If the
  copy writes a fast page instead, a `run` that has the original open serves the copy's contents.
- **A pipe from a store into its own `run` can hang.**
  `tiers read s 1 | sed 's/^/write 8 /' | tiers run s` hung, with no message, in 4 tries of 6. A pipe
  into `write` works.
- **Damage to the journal's last entry isn't reported.** After two confirmed writes to a page and a
  kill, cutting one byte off the journal brings back the first, and `check` passes.
- **An older `slow.pages` that's copied in during a `run` is served.** That `run` gave a page's old
  contents after confirming new ones, and exited with 0. Only the next command refused the store.
- **A page that the disk can't read stops `fill`** with 3 each time, though a page that fails its
  checksum moves. The message doesn't say which page it is.
- **`fill` leaves a slot free for a group with a count of 17,** and takes it at 18. Its ticket excepts
  only groups with no count. This is the open question in NOTES.md.
- **A pass can finish a trial that would have lapsed.** At 16 reads a page, it brought in a group that
  was 1.4 times as busy as the fast ones, which stayed slow without the pass.
