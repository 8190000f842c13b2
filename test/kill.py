#!/usr/bin/env python3
"""Kills the built program, $PROGRAM, while it moves pages, and checks each confirmed write."""
import os
import random

from tiers import LiveRun, expect_refusal, files_of, reads, tiers

GROUP = 64
PAGES = 4 * GROUP
ROUND = 2 * GROUP  # The fast file has one slot.


def create(store):
    tiers("create", store, f"--pages={PAGES}", f"--fast-pages={GROUP}", f"--group-pages={GROUP}")


def stored_pages(store):
    assert os.path.getsize(f"{store}/fast.pages") == GROUP * 4096
    answers = tiers("run", store, requests=reads(range(PAGES)))
    return [line.split(" ", 2)[2] for line in answers.splitlines() if line.startswith("read")]


def kill_halfway_through_a_move():
    create("halfway")
    run = LiveRun("halfway")

    # Page 0 is counted after one round. Two more pay for its move, which then copies half a group.
    for _ in range(3 * ROUND + GROUP // 2):
        run.ask("read 0")
    assert run.ask("write 0 copied") == "wrote 0"
    assert run.ask("write 63 not copied") == "wrote 63"
    run.kill()

    with open("halfway/fast.pages", "rb") as fast:
        assert b"copied" in fast.read(4096), "the move should have begun"
    assert "holds 0 of" in tiers("status", "halfway"), "the move shouldn't have finished"
    pages = stored_pages("halfway")
    assert (pages[0], pages[63]) == ("copied", "not copied")


def kill_at_random_points():
    create("random")
    rng = random.Random(1)
    expected = [""] * PAGES
    moves = 0
    for life in range(40):
        run = LiveRun("random")
        busy_group = life // 3 % 4
        for use in range(rng.randrange(2000)):
            page = busy_group * GROUP + rng.randrange(GROUP)
            if rng.randrange(10) == 0:
                expected[page] = f"life {life}, use {use}"
                assert run.ask(f"write {page} {expected[page]}") == f"wrote {page}"
            else:
                assert run.ask(f"read {page}") == f"read {page} {expected[page]}"

        # This write races with the kill, so it may or may not be made.
        page = rng.randrange(PAGES)
        run.send(f"write {page} unconfirmed {life}")
        run.kill()
        moves += run.moves

        found = stored_pages("random")
        if found[page] == f"unconfirmed {life}":
            expected[page] = found[page]
        assert found == expected, f"a write was lost in life {life}"

    assert moves >= 5, f"only {moves} moves were made"


def kill_and_link_to_another_fast_file():
    for store in ["mine", "theirs"]:
        create(store)
        run = LiveRun(store)
        while run.moves == 0:
            run.ask("read 7")
        assert run.ask(f"write 7 {store}") == "wrote 7"
        run.kill()

    os.rename("mine/fast.pages", "aside")
    os.symlink(os.path.abspath("theirs/fast.pages"), "mine/fast.pages")
    theirs = files_of("theirs")
    expect_refusal("mine", ["fast.pages"], FAST_FOLDER=os.path.abspath("theirs"))
    assert files_of("theirs") == theirs

    os.replace("aside", "mine/fast.pages")
    for store in ["mine", "theirs"]:
        assert tiers("read", store, "7") == store


kill_halfway_through_a_move()
kill_and_link_to_another_fast_file()
kill_at_random_points()
