#!/usr/bin/env python3
"""Renames files as quickly as a script can under the built program, on a real disk."""
import os
import random
import sys
import tempfile
import time
from concurrent.futures import ThreadPoolExecutor
from pathlib import Path

from helpers import finish, read, running, write_files

RUNS = int(sys.argv[1]) if len(sys.argv) > 1 else 80

# The files, the targets of index.md's links, and the steps. A step with one name makes a folder.
SCRIPTS = [
    ("a.png d/b.png", "a.png", "a.png d/2.png; d/b.png a.png; d e; e/2.png 3.png; a.png e/2.png"),
    ("a.md b.md d/c.md", "a.md b.md", "d e; a.md e/t.md; b.md a.md; e/t.md b.md"),
    (
        "a.md b.md",
        "a.md b.md",
        "new; a.md new/a.md; b.md t.md; new/a.md b.md; t.md new/a.md; b.md c.md",
    ),
]


def after(step, path):
    is_moved = len(step) == 2 and f"{path}/".startswith(f"{step[0]}/")
    return step[1] + path[len(step[0]):] if is_moved else path


def draw_script(seed):
    """Files and folders compete for a few names. Nothing links to the last picture."""
    rng = random.Random(seed)
    files = ["a.md", "d/b.md", "a.png", "d/b.png", "d/a.png"]
    paths, folders, steps = files, ["d"], []
    while len(steps) < 20:
        free = [name for name in ["d", "e", "f"] if name not in folders]
        if free and rng.random() < 0.3:
            step = [rng.choice(free)]
            if rng.random() < 0.8:
                step.insert(0, folders.pop(rng.randrange(len(folders))))
            folders.append(step[-1])
        else:
            source = rng.choice(paths)
            name = rng.choice("ab") + Path(source).suffix
            step = [source, os.path.join(rng.choice(["", *folders]), name)]
        if step[-1] not in paths:
            paths = [after(step, path) for path in paths]
            steps.append(" ".join(step))
    return " ".join(files), " ".join(files[:-1]), ";".join(steps)


def index_of(targets):
    return " ".join(f"[{n}]({target})" for n, target in enumerate(targets))


def play(script, seed):
    """Returns what went wrong, if anything did."""
    files, targets, steps = script[0].split(), script[1].split(), script[2].split(";")
    rng = random.Random(seed)
    with tempfile.TemporaryDirectory(dir=".") as folder:
        book = Path(folder)
        write_files(book, {name: name for name in files} | {"index.md": index_of(targets)})
        with running(folder, "--wait", "200ms", until="watching") as watcher:
            for step in map(str.split, steps):
                (os.mkdir if len(step) == 1 else os.rename)(*(book / name for name in step))
                targets = [after(step, target) for target in targets]
                if rng.random() < 0.5:
                    time.sleep(rng.uniform(0, 0.002))
            log = finish(watcher)

        text = read(book / "index.md")
        if text != index_of(targets) or "broken" in log:
            return f"{script}, seed {seed}: {text} should be {index_of(targets)}\n{log}"


with ThreadPoolExecutor(8) as pool:
    runs = [pool.submit(play, script, seed) for script in SCRIPTS for seed in range(RUNS)]
    runs += [pool.submit(play, draw_script(seed), seed) for seed in range(RUNS)]
failures = [run.result() for run in runs if run.result()]
assert not failures, f"{len(failures)} of {len(runs)} runs went wrong, such as {failures[0]}"
