#!/usr/bin/env python3
"""Moves, replaces and cuts a store's files under the built program, $PROGRAM."""
import os
import random
import subprocess
from pathlib import Path

PROGRAM = os.environ["PROGRAM"]


def tiers(*arguments, requests=""):
    return subprocess.check_output([PROGRAM, *arguments], input=requests, text=True)


def start_run(store, requests):
    """Returns a run that has answered these requests, and is waiting for more."""
    run = subprocess.Popen(
        [PROGRAM, "run", store], stdin=subprocess.PIPE, stdout=subprocess.PIPE, text=True
    )
    for request in requests:
        print(request, file=run.stdin, flush=True)
        assert run.stdout.readline().startswith(("read", "wrote"))
    return run


def files_of(store):
    return {path.name: path.read_bytes() for path in Path(store).iterdir()}


def kill_after(store, requests):
    run = start_run(store, requests)
    run.kill()
    run.wait()


def expect_refusal(store, wrong_files):
    """Tries the store with these contents in its files, and then puts the right ones back."""
    right = files_of(store)
    for name, contents in wrong_files.items():
        Path(store, name).write_bytes(contents)
    for command in [["status", store], ["read", store, "3"], ["check", store]]:
        refused = subprocess.run([PROGRAM, *command], capture_output=True, text=True)
        assert (refused.returncode, refused.stdout) == (4, ""), refused
        assert all(name in refused.stderr for name in wrong_files)
        assert files_of(store) == right | wrong_files
    for name in wrong_files:
        Path(store, name).write_bytes(right[name])


def give_the_name_to_another_store(request, is_link):
    a, b, link = (f"{name}-{request.split()[0]}-{is_link}" for name in ["a", "b", "link"])
    for store in [a, b]:
        tiers("create", store)
    tiers("write", b, "20", requests="precious")
    before = files_of(b)
    os.symlink(a, link)
    name = link if is_link else a

    run = start_run(name, [request])
    os.rename(name, f"{name}.old")
    (os.symlink if is_link else os.rename)(b, name)
    run.communicate()

    assert files_of(name) == before, "the other store's files were changed"
    assert run.returncode == 0 and tiers("read", name, "20") == "precious"
    assert tiers("read", f"{name}.old", "1") == ("hello" if "hello" in request else "")


def put_in_random_bytes_after_a_kill(name):
    store = f"random-{name}"
    tiers("create", store)
    kill_after(store, ["write 20 kept"])
    size = Path(store, name).stat().st_size
    expect_refusal(store, {name: random.Random(1).randbytes(size)})
    assert tiers("read", store, "20") == "kept"


def cut_the_journal_in_half_after_a_kill():
    tiers("create", "cut")
    kill_after("cut", [f"write 20 v{version}" for version in range(1, 11)])
    journal = Path("cut/journal").read_bytes()
    expect_refusal("cut", {"journal": journal[: len(journal) // 2]})
    assert tiers("read", "cut", "20") == "v10"


def mix_up_the_page_files():
    tiers("create", "mixed", "--pages=16", "--fast-pages=16")
    requests = "write 3 old\nwrite 12 knee MRI\n" + "read 3\n" * 200 + "write 3 new\n"
    moved = "moved pages 0-7 (count 56) into a free slot, to save 235.2 ms at a cost of 45.8 ms"
    assert moved in tiers("run", "mixed", requests=requests).splitlines()

    fast, slow = (Path("mixed", name).read_bytes() for name in ["fast.pages", "slow.pages"])
    expect_refusal("mixed", {"fast.pages": slow})
    expect_refusal("mixed", {"fast.pages": slow, "slow.pages": fast})
    assert tiers("run", "mixed", requests="read 3\nread 12\n") == "read 3 new\nread 12 knee MRI\n"


for request in ["write 1 hello", "read 1"]:
    for is_link in [False, True]:
        give_the_name_to_another_store(request, is_link)
for name in ["fast.pages", "slow.pages"]:
    put_in_random_bytes_after_a_kill(name)
cut_the_journal_in_half_after_a_kill()
mix_up_the_page_files()
