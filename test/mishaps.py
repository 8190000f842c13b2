#!/usr/bin/env python3
"""Moves, replaces and cuts a store's files under the built program, $PROGRAM."""
import os
import subprocess
from pathlib import Path

PROGRAM = os.environ["PROGRAM"]


def tiers(*arguments, requests=""):
    return subprocess.check_output([PROGRAM, *arguments], input=requests, text=True)


def start_run(store, requests):
    """Returns a run that has answered these requests, and is waiting for more."""
    run = subprocess.Popen(
        [PROGRAM, "run", store], stdin=subprocess.PIPE, stdout=subprocess.PIPE, text=True
    )
    for request in requests:
        print(request, file=run.stdin, flush=True)
        assert run.stdout.readline().startswith(("read", "wrote"))
    return run


def files_of(store):
    return {path.name: path.read_bytes() for path in Path(store).iterdir()}


def give_the_name_to_another_store(request, is_link):
    a, b, link = (f"{name}-{request.split()[0]}-{is_link}" for name in ["a", "b", "link"])
    for store in [a, b]:
        tiers("create", store)
    tiers("write", b, "20", requests="precious")
    before = files_of(b)
    os.symlink(a, link)
    name = link if is_link else a

    run = start_run(name, [request])
    os.rename(name, f"{name}.old")
    (os.symlink if is_link else os.rename)(b, name)
    run.communicate()

    assert files_of(name) == before, "the other store's files were changed"
    assert run.returncode == 0 and tiers("read", name, "20") == "precious"
    assert tiers("read", f"{name}.old", "1") == ("hello" if "hello" in request else "")


for request in ["write 1 hello", "read 1"]:
    for is_link in [False, True]:
        give_the_name_to_another_store(request, is_link)
