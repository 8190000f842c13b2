"""The store that resize.py and fill.py work on, whose fast file is a link to another folder."""
import os
import shutil

from tiers import reads, tiers

os.environ["FAST_FOLDER"] = os.path.abspath("other-disk")
WRITTEN = 512


def create_original():
    tiers("create", "original", "--pages=1000", "--fast-pages=512")
    writes = "".join(f"write {page} page {page}\n" for page in range(WRITTEN))

    # The busiest groups end up in the last slots, so a smaller fast file has to shift them.
    demand = reads(range(WRITTEN)) * 12 + reads(range(256, WRITTEN))
    tiers("run", "original", requests=writes + demand)
    assert "slot 63: pages 504-511" in tiers("status", "original")
    os.mkdir("other-disk")


def restore():
    shutil.rmtree("store", ignore_errors=True)
    shutil.copytree("original", "store")
    os.replace("store/fast.pages", "other-disk/fast.pages")
    os.symlink(os.path.abspath("other-disk/fast.pages"), "store/fast.pages")


def sizes():
    assert os.path.islink("store/fast.pages")
    return [os.path.getsize(path) / 4096 for path in ["other-disk/fast.pages", "store/slow.pages"]]


def checked_state():
    state = (tiers("status", "store"), sizes())
    tiers("check", "store")
    answers = tiers("run", "store", requests=reads(range(WRITTEN))).splitlines()
    assert [line for line in answers if line.startswith("read")] == [
        f"read {page} page {page}" for page in range(WRITTEN)
    ]
    return state
