#!/usr/bin/env python3
"""Kills the built program, $PROGRAM, while it moves pages, and checks each confirmed write."""
import os
import random
import subprocess
from pathlib import Path

PROGRAM = os.environ["PROGRAM"]
GROUP = 64
PAGES = 4 * GROUP
ROUND = 2 * GROUP  # The fast file has one slot.


def tiers(*arguments, requests=""):
    return subprocess.run(
        [PROGRAM, *arguments], input=requests, stdout=subprocess.PIPE, text=True, check=True
    ).stdout


class Session:
    def __init__(self, store):
        self.process = subprocess.Popen(
            [PROGRAM, "run", store], stdin=subprocess.PIPE, stdout=subprocess.PIPE, text=True
        )
        self.moves = 0

    def send(self, request):
        self.process.stdin.write(request + "\n")
        self.process.stdin.flush()

    def ask(self, request):
        self.send(request)
        while (answer := self.process.stdout.readline()).startswith("moved"):
            self.moves += 1
        return answer.rstrip("\n")

    def kill(self):
        self.process.kill()
        self.process.wait()


def create(store):
    tiers("create", store, f"--pages={PAGES}", f"--fast-pages={GROUP}", f"--group-pages={GROUP}")


def stored_pages(store):
    assert os.path.getsize(f"{store}/fast.pages") == GROUP * 4096
    answers = tiers("run", store, requests="".join(f"read {page}\n" for page in range(PAGES)))
    return [line.split(" ", 2)[2] for line in answers.splitlines() if line.startswith("read")]


def kill_halfway_through_a_move():
    create("halfway")
    session = Session("halfway")

    # Page 0 is counted after one round. Two more pay for its move, which then copies half a group.
    for _ in range(3 * ROUND + GROUP // 2):
        session.ask("read 0")
    assert session.ask("write 0 copied") == "wrote 0"
    assert session.ask("write 63 not copied") == "wrote 63"
    session.kill()

    with open("halfway/fast.pages", "rb") as fast:
        assert b"copied" in fast.read(4096), "the move should have begun"
    assert "holds 0 of" in tiers("status", "halfway"), "the move shouldn't have finished"
    pages = stored_pages("halfway")
    assert (pages[0], pages[63]) == ("copied", "not copied")


def kill_at_random_points():
    create("random")
    rng = random.Random(1)
    expected = [""] * PAGES
    moves = 0
    for life in range(40):
        session = Session("random")
        busy_group = life // 3 % 4
        for use in range(rng.randrange(2000)):
            page = busy_group * GROUP + rng.randrange(GROUP)
            if rng.randrange(10) == 0:
                expected[page] = f"life {life}, use {use}"
                assert session.ask(f"write {page} {expected[page]}") == f"wrote {page}"
            else:
                assert session.ask(f"read {page}") == f"read {page} {expected[page]}"

        # This write races with the kill, so it may or may not be made.
        page = rng.randrange(PAGES)
        session.send(f"write {page} unconfirmed {life}")
        session.kill()
        moves += session.moves

        found = stored_pages("random")
        if found[page] == f"unconfirmed {life}":
            expected[page] = found[page]
        assert found == expected, f"a write was lost in life {life}"

    assert moves >= 5, f"only {moves} moves were made"


def kill_and_link_to_another_fast_file():
    for store in ["mine", "theirs"]:
        create(store)
        session = Session(store)
        while session.moves == 0:
            session.ask("read 7")
        assert session.ask(f"write 7 {store}") == "wrote 7"
        session.kill()

    def files():
        paths = [*Path("mine").iterdir(), *Path("theirs").iterdir()]
        return {path: (path.read_bytes(), path.stat().st_mtime_ns) for path in paths}

    os.rename("mine/fast.pages", "aside")
    os.symlink(os.path.abspath("theirs/fast.pages"), "mine/fast.pages")
    before = files()
    refused = subprocess.run(
        [PROGRAM, "read", "mine", "7"],
        env={**os.environ, "FAST_FOLDER": os.path.abspath("theirs")},
        capture_output=True,
        text=True,
    )
    assert (refused.returncode, refused.stdout) == (4, "") and "fast.pages" in refused.stderr
    assert files() == before

    os.replace("aside", "mine/fast.pages")
    for store in ["mine", "theirs"]:
        assert tiers("read", store, "7") == store


kill_halfway_through_a_move()
kill_and_link_to_another_fast_file()
kill_at_random_points()
