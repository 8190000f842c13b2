#!/usr/bin/env python3
"""Kills the built program, $PROGRAM, while it resizes a store whose fast file is a link."""
import random
import resource
import subprocess

from linked_store import checked_state, create_original, restore, sizes
from tiers import PROGRAM, killed_after, timed


def kill_at_random_times(options, expected_sizes):
    restore()
    before = checked_state()
    restore()
    _, duration = timed("resize", "store", *options)
    assert sizes() == expected_sizes
    after = checked_state()

    rng = random.Random(1)
    for _ in range(40):
        restore()
        printed = killed_after(rng.uniform(0, duration), "resize", "store", *options)
        assert sizes()[0] <= max(512, expected_sizes[0])
        assert checked_state() in ([after] if printed else [before, after])


def run_out_of_room():
    restore()
    before = checked_state()
    restore()
    stopped = subprocess.run(
        [PROGRAM, "resize", "store", "--pages=1000000000", "--fast-pages=1024"],
        preexec_fn=lambda: resource.setrlimit(resource.RLIMIT_FSIZE, (10_000_000, 10_000_000)),
        capture_output=True,
    )
    assert (stopped.returncode, stopped.stdout) == (3, b"")
    assert sizes() == [512, 1000] and checked_state() == before


create_original()
kill_at_random_times(["--pages=1500", "--fast-pages=260"], [256, 1504])
kill_at_random_times(["--pages=700", "--fast-pages=800"], [704, 704])
run_out_of_room()
