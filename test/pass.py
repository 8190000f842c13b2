#!/usr/bin/env python3
"""Runs passes over busy slow pages through the built program, $PROGRAM, at its default sizes."""
from tiers import reads, tiers


def swaps(store, pages):
    """Reads the pages in one run, and returns the number of groups that were evicted."""
    return tiers("run", store, requests=reads(pages)).count("in place of")


def pass_over_a_group_that_is_nearly_busy_enough():
    fast = [*range(3840, 4096)]

    def cycle(slow_reads):
        return fast * 2 + [read % 8 for read in range(slow_reads)]

    tiers("create", "nearly")
    assert swaps("nearly", fast * 40 + cycle(22) * 42) == 0
    assert swaps("nearly", range(4096)) == 0
    assert swaps("nearly", cycle(22) * 60) == 0
    assert swaps("nearly", cycle(25) * 60) == 1, "a little more lasting demand should be enough"


def pass_that_reads_each_page_eight_times():
    tiers("create", "eightfold")
    assert swaps("eightfold", [*range(256, 512)] * 40 + [*range(512)] * 40) == 0
    assert swaps("eightfold", [page for page in range(4096) for _ in range(8)]) == 0
    assert swaps("eightfold", [*range(512)] * 60) == 0
    assert swaps("eightfold", [*range(256)] * 40) == 32, "a lasting shift should be followed"


def pass_that_takes_several_commands():
    tiers("create", "pieces")
    assert swaps("pieces", [*range(256, 512)] * 40 + [*range(512)] * 40) == 0
    pages = [page for page in range(4096) for _ in range(8)]
    for start in range(0, len(pages), 900):
        assert swaps("pieces", pages[start : start + 900]) == 0


def pass_over_a_group_that_has_other_use():
    fast = [*range(256)]
    cycle = fast * 2 + [*range(256, 264)]
    tiers("create", "other")
    assert swaps("other", fast * 40 + cycle * 40) == 0
    assert swaps("other", [used for page in range(4096) for used in [page] * 48 + cycle]) == 0
    assert swaps("other", (cycle + [256] * 48) * 15) == 1, "one busy page should be enough"


pass_over_a_group_that_is_nearly_busy_enough()
pass_that_reads_each_page_eight_times()
pass_that_takes_several_commands()
pass_over_a_group_that_has_other_use()
