#!/usr/bin/env python3
"""Tries the built program, $PROGRAM, on a large handbook, with a busy writer and lost events."""
import glob
import os
import random
import re
import signal
import subprocess
import sys
import threading
import time

PAGES = int(sys.argv[1]) if len(sys.argv) > 1 else 2000
LINKS_PER_PAGE = 10
rng = random.Random(1)

# Each page's path, and the pages that it links to, by number.
paths = [f"docs/part{n % 20}/chapter{n % 100}/page{n}.md" for n in range(PAGES)]
targets = [rng.sample(range(PAGES), LINKS_PER_PAGE) for _ in paths]


def text_of(number):
    folder = os.path.dirname(paths[number])
    return f"# Page {number}\n" + "".join(
        f"{'Some words. ' * 30}[{n}]({os.path.relpath(paths[n], folder)}#s{n})\n"
        for n in targets[number]
    )


def read(path):
    with open(path) as file:
        return file.read()


def is_right(number):
    """A link that still works is left alone, even if there's now a shorter way."""
    folder = os.path.dirname(paths[number])
    shortest = lambda match: f"({os.path.relpath(os.path.join(folder, match[1]), folder)}#"
    return re.sub(r"\((.*)#", shortest, read(paths[number])) == text_of(number)


def write(path, text, mode="w"):
    os.makedirs(os.path.dirname(path), exist_ok=True)
    with open(path, mode) as file:
        file.write(text)


def move(source, target):
    os.makedirs(os.path.dirname(target), exist_ok=True)
    os.rename(source, target)
    for number, path in enumerate(paths):
        if path == source or path.startswith(source + "/"):
            paths[number] = target + path[len(source):]


def wait_for(what, is_done):
    started = time.monotonic()
    while not is_done():
        assert watcher.poll() is None, "the watcher has ended"
        assert time.monotonic() - started < 120, f"still waiting: {what}"
        time.sleep(0.05)
    print(f"{what}: {time.monotonic() - started:.1f} s", flush=True)


def wait_for_repairs(what):
    waiting = list(range(PAGES))

    def is_done():
        while waiting and is_right(waiting[-1]):
            waiting.pop()
        return not waiting

    wait_for(what, is_done)


def move_a_folder():
    move("docs/part0", "docs/archive/part0")
    wait_for_repairs("a folder's move")


def move_pages_during_repairs():
    for number in rng.sample(range(PAGES), 30):
        move(paths[number], f"docs/new{number % 7}/page{number}.md")
        time.sleep(rng.choice([0, 0, 0.01, 0.22]))
    wait_for_repairs("moves during repairs")


def move_while_events_are_lost():
    watcher.send_signal(signal.SIGSTOP)
    for _ in range(min(int(read("/proc/sys/fs/inotify/max_queued_events")), 100_000) // 2):
        write("docs/noise", "x")
        os.remove("docs/noise")
    first, second = paths[1], paths[2]
    for source, target in [(first, "docs/spare.md"), (second, first), ("docs/spare.md", second)]:
        move(source, target)
    move("docs/part3/chapter3", "docs/chapter3")
    watcher.send_signal(signal.SIGCONT)
    wait_for_repairs("moves while events were lost")


def move_while_a_writer_appends():
    added, stop = [], threading.Event()

    def append():
        while not stop.wait(0.003):
            added.append(f"line {len(added)}")
            write("docs/diary.md", added[-1] + "\n", "a")

    writer = threading.Thread(target=append, daemon=True)
    writer.start()
    for n in range(1, 6):
        move(f"docs/topic{n - 1}.md", f"docs/topic{n}.md")
        time.sleep(0.5)
    stop.set()
    writer.join()
    wait_for("a busy page", lambda: read("docs/diary.md").startswith("[topic](topic5.md)\n"))

    # If both versions of the page were edited during a swap, one is kept beside it (see NOTES.md).
    versions = ["docs/diary.md"] + glob.glob("docs/.relink-*-diary.md")
    kept = {line for version in versions for line in read(version).splitlines()[1:]}
    assert kept == set(added), "an edit was lost"


for number, path in enumerate(paths):
    write(path, text_of(number))
write("docs/topic0.md", "")
write("docs/diary.md", "[topic](topic0.md)\n")

with open("log", "w") as log:
    watcher = subprocess.Popen([os.environ["PROGRAM"], "docs", "--wait", "200ms"], stdout=log)
try:
    wait_for("the first scan", lambda: f"watching {PAGES + 2:,} pages" in read("log"))
    move_a_folder()
    move_pages_during_repairs()
    move_while_events_are_lost()
    move_while_a_writer_appends()
    assert "broken" not in read("log")
    print(re.search(r"VmHWM.*", read(f"/proc/{watcher.pid}/status"))[0])
finally:
    watcher.kill()
    watcher.wait()
