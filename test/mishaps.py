#!/usr/bin/env python3
"""Moves, replaces and cuts a store's files under the built program, $PROGRAM."""
import os
import random
from pathlib import Path

from tiers import LiveRun, expect_refusal, files_of, tiers


def start_run(store, requests):
    """Returns a run that has answered these requests, and is waiting for more."""
    run = LiveRun(store)
    for request in requests:
        run.ask(request)
    assert run.moves == 0
    return run


def try_wrong_files(store, wrong_files):
    """The store is refused with these contents in its files. The right ones are then put back."""
    right = {name: Path(store, name).read_bytes() for name in wrong_files}
    for name, contents in wrong_files.items():
        Path(store, name).write_bytes(contents)
    expect_refusal(store, blamed=wrong_files)
    for name, contents in right.items():
        Path(store, name).write_bytes(contents)


def give_the_name_to_another_store(request, is_link):
    a, b, link = (f"{name}-{request.split()[0]}-{is_link}" for name in ["a", "b", "link"])
    for store in [a, b]:
        tiers("create", store)
    tiers("write", b, "20", requests="precious")
    before = files_of(b)
    os.symlink(a, link)
    name = link if is_link else a

    run = start_run(name, [request])
    os.rename(name, f"{name}.old")
    (os.symlink if is_link else os.rename)(b, name)
    run.finish()

    assert files_of(name) == before, "the other store's files were changed"
    assert tiers("read", name, "20") == "precious"
    assert tiers("read", f"{name}.old", "1") == ("hello" if "hello" in request else "")


def put_in_random_bytes_after_a_kill(name):
    store = f"random-{name}"
    tiers("create", store)
    start_run(store, ["write 20 kept"]).kill()
    size = Path(store, name).stat().st_size
    try_wrong_files(store, {name: random.Random(1).randbytes(size)})
    assert tiers("read", store, "20") == "kept"


def cut_the_journal_in_half_after_a_kill():
    tiers("create", "cut")
    start_run("cut", [f"write 20 v{version}" for version in range(1, 11)]).kill()
    journal = Path("cut/journal").read_bytes()
    try_wrong_files("cut", {"journal": journal[: len(journal) // 2]})
    assert tiers("read", "cut", "20") == "v10"


def mix_up_the_page_files():
    tiers("create", "mixed", "--pages=16", "--fast-pages=16")
    requests = "write 3 old\nwrite 12 knee MRI\n" + "read 3\n" * 200 + "write 3 new\n"
    moved = "moved pages 0-7 (count 56) into a free slot, to save 235.2 ms at a cost of 45.8 ms"
    assert moved in tiers("run", "mixed", requests=requests).splitlines()

    fast, slow = (Path("mixed", name).read_bytes() for name in ["fast.pages", "slow.pages"])
    try_wrong_files("mixed", {"fast.pages": slow})
    try_wrong_files("mixed", {"fast.pages": slow, "slow.pages": fast})
    assert tiers("run", "mixed", requests="read 3\nread 12\n") == "read 3 new\nread 12 knee MRI\n"


for request in ["write 1 hello", "read 1"]:
    for is_link in [False, True]:
        give_the_name_to_another_store(request, is_link)
for name in ["fast.pages", "slow.pages"]:
    put_in_random_bytes_after_a_kill(name)
cut_the_journal_in_half_after_a_kill()
mix_up_the_page_files()
