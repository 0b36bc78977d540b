#!/usr/bin/env python3
"""Tries the built program on a large handbook, with a busy writer and lost events."""
import glob
import os
import random
import re
import sys
import threading
import time

from helpers import held_up, read, running, wait_for, write

PAGES = int(sys.argv[1]) if len(sys.argv) > 1 else 2000
LINKS_PER_PAGE = 10
rng = random.Random(1)

# Each page's path, and the pages that it links to, by number.
paths = [f"docs/part{n % 20}/chapter{n % 100}/page{n}.md" for n in range(PAGES)]
targets = [rng.sample(range(PAGES), LINKS_PER_PAGE) for _ in paths]


def text_of(number):
    folder = os.path.dirname(paths[number])
    return f"# Page {number}\n" + "".join(
        f"{'Some words. ' * 30}[{n}]({os.path.relpath(paths[n], folder)}#s{n})\n"
        for n in targets[number]
    )


def is_right(number):
    """A link that still works is left alone, even if there's now a shorter way."""
    folder = os.path.dirname(paths[number])
    shortest = lambda match: f"({os.path.relpath(os.path.join(folder, match[1]), folder)}#"
    return re.sub(r"\((.*)#", shortest, read(paths[number])) == text_of(number)


def move(source, target):
    os.makedirs(os.path.dirname(target), exist_ok=True)
    os.rename(source, target)
    for number, path in enumerate(paths):
        if path == source or path.startswith(source + "/"):
            paths[number] = target + path[len(source):]


def time_until(what, is_done):
    print(f"{what}: {wait_for(what, is_done, seconds=120, watcher=watcher):.1f} s", flush=True)


def wait_for_repairs(what):
    waiting = list(range(PAGES))

    def is_done():
        while waiting and is_right(waiting[-1]):
            waiting.pop()
        return not waiting

    time_until(what, is_done)


def move_a_folder():
    move("docs/part0", "docs/archive/part0")
    wait_for_repairs("a folder's move")


def move_pages_during_repairs():
    for number in rng.sample(range(PAGES), 30):
        move(paths[number], f"docs/new{number % 7}/page{number}.md")
        time.sleep(rng.choice([0, 0, 0.01, 0.22]))
    wait_for_repairs("moves during repairs")


def move_while_events_are_lost():
    with held_up(watcher):
        for _ in range(min(int(read("/proc/sys/fs/inotify/max_queued_events")), 100_000) // 2):
            write("docs/noise", "x")
            os.remove("docs/noise")
        first, second, spare = paths[1], paths[2], "docs/spare.md"
        for source, target in [(first, spare), (second, first), (spare, second)]:
            move(source, target)
        move("docs/part3/chapter3", "docs/chapter3")
    wait_for_repairs("moves while events were lost")


def move_while_a_writer_appends():
    added, stop = [], threading.Event()

    def append():
        while not stop.wait(0.003):
            added.append(f"line {len(added)}")
            write("docs/diary.md", added[-1] + "\n", "a")

    writer = threading.Thread(target=append, daemon=True)
    writer.start()
    for n in range(1, 6):
        move(f"docs/topic{n - 1}.md", f"docs/topic{n}.md")
        time.sleep(0.5)
    stop.set()
    writer.join()
    time_until("a busy page", lambda: read("docs/diary.md").startswith("[topic](topic5.md)\n"))

    # If both versions of the page were edited during a swap, one is kept beside it (see NOTES.md).
    versions = ["docs/diary.md"] + glob.glob("docs/.relink-*-diary.md")
    kept = {line for version in versions for line in read(version).splitlines()[1:]}
    assert kept == set(added), "an edit was lost"


for number, path in enumerate(paths):
    write(path, text_of(number))
write("docs/topic0.md", "")
write("docs/diary.md", "[topic](topic0.md)\n")

with open("log", "w") as log, running("docs", "--wait", "200ms", stdout=log) as watcher:
    time_until("the first scan", lambda: f"watching {PAGES + 2:,} pages" in read("log"))
    move_a_folder()
    move_pages_during_repairs()
    move_while_events_are_lost()
    move_while_a_writer_appends()
    assert "broken" not in read("log")
    print(re.search(r"VmHWM.*", read(f"/proc/{watcher.pid}/status"))[0])
