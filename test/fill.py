#!/usr/bin/env python3
"""Kills the built program, $PROGRAM, while it fills a store whose fast file is a link."""
import random

from linked_store import checked_state, create_original, restore
from tiers import killed_after, tiers, timed


def kill_fills_at_random_times():
    def make_room():
        restore()
        tiers("resize", "store", "--fast-pages=64")
        tiers("resize", "store", "--fast-pages=512")

    make_room()
    output, duration = timed("fill", "store")
    lines = output.splitlines()
    assert len(lines) > 20
    after = checked_state()

    rng = random.Random(1)
    for _ in range(20):
        make_room()
        printed = killed_after(rng.uniform(0, duration), "fill", "store").splitlines()
        assert printed == lines[: len(printed)]

        # The kill may have come between a move and its line.
        moves = sum(line.startswith("moved") for line in printed)
        assert tiers("fill", "store").splitlines() in (lines[moves:], lines[moves + 1 :])
        assert checked_state() == after


create_original()
kill_fills_at_random_times()
