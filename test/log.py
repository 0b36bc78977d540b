#!/usr/bin/env python3
"""Tries the built program, $PROGRAM, with a standard output that can't be written."""
import contextlib
import os
import signal
import subprocess
import time
from pathlib import Path

WARNING = "relink: the log can't be written to standard output, so it goes on here\n"
STARTED = "watching 2 pages\n"
REPAIRED = "moved a.md -> b.md\nrepaired index.md:1: a.md -> b.md\n"


@contextlib.contextmanager
def watching(folder, stdout):
    os.mkdir(folder)
    Path(folder, "index.md").write_text("[a](a.md)")
    Path(folder, "a.md").touch()
    with open("errors", "w") as stderr:
        watcher = subprocess.Popen([os.environ["PROGRAM"], folder], stdout=stdout, stderr=stderr)
    try:
        yield watcher
        assert Path(folder, "index.md").read_text() == "[a](b.md)"
    finally:
        watcher.kill()
        watcher.wait()


def wait_for_errors(expected):
    started = time.monotonic()
    while (errors := Path("errors").read_text()) != expected:
        assert time.monotonic() - started < 20, f"standard error has {errors!r}"
        time.sleep(0.05)


with open("/dev/full", "w") as full, watching("full", full) as watcher:
    wait_for_errors(WARNING + STARTED)
    os.rename("full/a.md", "full/b.md")
    wait_for_errors(WARNING + STARTED + REPAIRED)
    assert watcher.poll() is None, "the watcher has ended"

with watching("pipe", subprocess.PIPE) as watcher:
    assert watcher.stdout.readline().decode() == STARTED
    watcher.stdout.close()
    os.rename("pipe/a.md", "pipe/b.md")
    assert watcher.wait(20) == -signal.SIGPIPE
    wait_for_errors(WARNING + REPAIRED)
