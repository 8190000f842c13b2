#!/usr/bin/env python3
"""Kills the built program, $PROGRAM, while it resizes or fills a store whose fast file is a link."""
import os
import random
import resource
import shutil
import subprocess
import time

PROGRAM = os.environ["PROGRAM"]
os.environ["FAST_FOLDER"] = os.path.abspath("other-disk")
WRITTEN = 512


def tiers(*arguments, requests=""):
    return subprocess.run(
        [PROGRAM, *arguments], input=requests, stdout=subprocess.PIPE, text=True, check=True
    ).stdout


def reads(pages):
    return "".join(f"read {page}\n" for page in pages)


def create_original():
    tiers("create", "original", "--pages=1000", "--fast-pages=512")
    writes = "".join(f"write {page} page {page}\n" for page in range(WRITTEN))

    # The busiest groups end up in the last slots, so a smaller fast file has to shift them.
    demand = reads(range(WRITTEN)) * 12 + reads(range(256, WRITTEN))
    tiers("run", "original", requests=writes + demand)
    assert "slot 63: pages 504-511" in tiers("status", "original")
    os.mkdir("other-disk")


def restore():
    shutil.rmtree("store", ignore_errors=True)
    shutil.copytree("original", "store")
    os.replace("store/fast.pages", "other-disk/fast.pages")
    os.symlink(os.path.abspath("other-disk/fast.pages"), "store/fast.pages")


def sizes():
    assert os.path.islink("store/fast.pages")
    return [os.path.getsize(path) / 4096 for path in ["other-disk/fast.pages", "store/slow.pages"]]


def checked_state():
    state = (tiers("status", "store"), sizes())
    tiers("check", "store")
    answers = tiers("run", "store", requests=reads(range(WRITTEN))).splitlines()
    assert [line for line in answers if line.startswith("read")] == [
        f"read {page} page {page}" for page in range(WRITTEN)
    ]
    return state


def kill_at_random_times(options, expected_sizes):
    restore()
    before = checked_state()
    restore()
    started = time.monotonic()
    tiers("resize", "store", *options)
    duration = time.monotonic() - started
    assert sizes() == expected_sizes
    after = checked_state()

    rng = random.Random(1)
    for _ in range(40):
        restore()
        process = subprocess.Popen([PROGRAM, "resize", "store", *options], stdout=subprocess.PIPE)
        time.sleep(rng.uniform(0, duration))
        process.kill()
        printed, _ = process.communicate()
        assert sizes()[0] <= max(512, expected_sizes[0])
        assert checked_state() in ([after] if printed else [before, after])


def kill_fills_at_random_times():
    def make_room():
        restore()
        tiers("resize", "store", "--fast-pages=64")
        tiers("resize", "store", "--fast-pages=512")

    make_room()
    started = time.monotonic()
    lines = tiers("fill", "store").splitlines()
    duration = time.monotonic() - started
    assert len(lines) > 20
    after = checked_state()

    rng = random.Random(1)
    for _ in range(20):
        make_room()
        process = subprocess.Popen([PROGRAM, "fill", "store"], stdout=subprocess.PIPE, text=True)
        time.sleep(rng.uniform(0, duration))
        process.kill()
        printed = process.communicate()[0].splitlines()
        assert printed == lines[: len(printed)]

        # The kill may have come between a move and its line.
        moves = sum(line.startswith("moved") for line in printed)
        assert tiers("fill", "store").splitlines() in (lines[moves:], lines[moves + 1 :])
        assert checked_state() == after


def run_out_of_room():
    restore()
    before = checked_state()
    restore()
    stopped = subprocess.run(
        [PROGRAM, "resize", "store", "--pages=1000000000", "--fast-pages=1024"],
        preexec_fn=lambda: resource.setrlimit(resource.RLIMIT_FSIZE, (10_000_000, 10_000_000)),
        capture_output=True,
    )
    assert (stopped.returncode, stopped.stdout) == (3, b"")
    assert sizes() == [512, 1000] and checked_state() == before


create_original()
kill_at_random_times(["--pages=1500", "--fast-pages=260"], [256, 1504])
kill_at_random_times(["--pages=700", "--fast-pages=800"], [704, 704])
kill_fills_at_random_times()
run_out_of_room()
