"""How the scripts drive the built program, $PROGRAM. With no #!, this isn't run as a script."""
import os
import subprocess
import time
from pathlib import Path

PROGRAM = os.environ["PROGRAM"]


def tiers(*arguments, requests=""):
    """Runs a command that has to succeed, and returns what it printed."""
    return subprocess.check_output([PROGRAM, *arguments], input=requests, text=True)


def timed(*arguments):
    """Returns what a command printed, and how many seconds it took."""
    started = time.monotonic()
    return tiers(*arguments), time.monotonic() - started


def killed_after(seconds, *arguments):
    """Returns what a command had printed by the time that it was killed."""
    process = subprocess.Popen([PROGRAM, *arguments], stdout=subprocess.PIPE, text=True)
    time.sleep(seconds)
    process.kill()
    return process.communicate()[0]


def reads(pages):
    return "".join(f"read {page}\n" for page in pages)


class LiveRun:
    """A `run` that's given one request at a time."""

    def __init__(self, store):
        self.process = subprocess.Popen(
            [PROGRAM, "run", store], stdin=subprocess.PIPE, stdout=subprocess.PIPE, text=True
        )
        self.moves = 0

    def send(self, request):
        print(request, file=self.process.stdin, flush=True)

    def ask(self, request):
        self.send(request)
        while (answer := self.process.stdout.readline()).startswith("moved"):
            self.moves += 1
        assert answer.startswith(("read", "wrote")), answer
        return answer.rstrip("\n")

    def finish(self):
        self.process.communicate()
        assert self.process.returncode == 0

    def kill(self):
        self.process.kill()
        self.process.wait()


def files_of(store):
    """The contents of each file, and when it was last changed."""
    paths = Path(store).iterdir()
    return {path.name: (path.read_bytes(), path.stat().st_mtime_ns) for path in paths}


def expect_refusal(store, blamed, **variables):
    """The commands exit with 4, name these files, and change none."""
    before = files_of(store)
    for command in [["status", store], ["read", store, "3"], ["check", store]]:
        refused = subprocess.run(
            [PROGRAM, *command], env=os.environ | variables, capture_output=True, text=True
        )
        assert (refused.returncode, refused.stdout) == (4, ""), refused
        assert all(name in refused.stderr for name in blamed), refused
        assert files_of(store) == before
