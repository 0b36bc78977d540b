#!/usr/bin/env python3
"""Tries the built program with a standard output that can't be written."""
import contextlib
import os
import signal
import subprocess

from helpers import read, running, wait_for, write_files

WARNING = "relink: the log can't be written to standard output, so it goes on here\n"
STARTED = "watching 2 pages\n"
REPAIRED = "moved a.md -> b.md\nrepaired index.md:1: a.md -> b.md\n"


@contextlib.contextmanager
def watching(folder, stdout):
    write_files(folder, {"index.md": "[a](a.md)", "a.md": ""})
    with open("errors", "w") as stderr, running(folder, stdout=stdout, stderr=stderr) as watcher:
        yield watcher
        assert read(f"{folder}/index.md") == "[a](b.md)"


def wait_for_errors(expected):
    wait_for(f"just {expected!r}", lambda: read("errors") == expected, log="errors")


with open("/dev/full", "w") as full, watching("full", full) as watcher:
    wait_for_errors(WARNING + STARTED)
    os.rename("full/a.md", "full/b.md")
    wait_for_errors(WARNING + STARTED + REPAIRED)
    assert watcher.poll() is None, "the watcher has ended"

with watching("pipe", subprocess.PIPE) as watcher:
    assert watcher.stdout.readline() == STARTED
    watcher.stdout.close()
    os.rename("pipe/a.md", "pipe/b.md")
    assert watcher.wait(20) == -signal.SIGPIPE
    wait_for_errors(WARNING + REPAIRED)
