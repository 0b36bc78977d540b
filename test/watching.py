#!/usr/bin/env python3
"""Tries the built program as a watcher with no memory, on a real disk."""
import os
import signal
import subprocess
from pathlib import Path

from helpers import (
    has_birth_times, held_up, read, run_to_end, running, shell, wait_for, write, write_files,
)


def has_line(path, line):
    return os.path.exists(path) and line in read(path).splitlines()


def wait_for_line(path, line):
    wait_for(f"{line} in {path}", lambda: has_line(path, line), log="log")


def keep_a_pages_mode():
    shell("chmod 640 docs/index.md; mv docs/guide docs/manual")
    wait_for_line("docs/index.md", "[Setup](setup.md#linux) [Style](manual/style.md)")
    assert os.stat("docs/index.md").st_mode & 0o7777 == 0o640


def move_into_a_new_folder():
    """While the watcher is held up it can't watch the folder, so it gets only half of the rename."""
    with held_up(watcher):
        shell("mkdir 'docs/first steps'; mv docs/setup.md 'docs/first steps'")
    wait_for_line("docs/index.md", "[Setup](first%20steps/setup.md#linux) [Style](manual/style.md)")
    wait_for_line("docs/first steps/setup.md", "[Home](../index.md)")
    wait_for_line("docs/manual/style.md", "[Setup](../first%20steps/setup.md)")


def save_unseen_in_a_moved_folder():
    """The page is known by its folder. That takes birth times, which the simulated disk lacks."""
    if not has_birth_times():
        return
    with held_up(watcher):
        shell("sed -i '$a Saved.' manual/style.md; mkdir archive; mv manual archive", "docs")
    wait_for_line("docs/archive/manual/style.md", "[Setup](../../first%20steps/setup.md)")
    shell("mv docs/archive/manual docs")
    wait_for_line("docs/manual/style.md", "[Setup](../first%20steps/setup.md)")


def save_from_a_new_folder():
    """The temporary file isn't seen to be made, so only the disk shows that it's new."""
    write_files("docs", {"a.md": "A", "faq.md": "[a](a.md) [scanned](before-save)"})
    wait_for_line("log", "broken faq.md:1: before-save")
    logged = read("log")
    with held_up(watcher):
        shell("mkdir w; echo B > w/tmp1; mv a.md a-old.md; mv w/tmp1 a.md", "docs")
        write("docs/marker.md", "[Scanned](after-save)")
    wait_for_line("log", "broken marker.md:1: after-save")
    assert read("log") == logged + "broken marker.md:1: after-save\n"
    assert read("docs/faq.md").startswith("[a](a.md)")


def restore_from_a_copy():
    """What's restored may get its old inode, size and time, but it's a new file. The first restore
    takes the lowest free inodes, so that the second is likely to get them again."""
    write_files("docs/kit", {"map.png": "", "list.md": ""})
    write("docs/camp.md", "[Kit](kit/list.md) ![](kit/map.png)\n")
    for restored in ["kit/map.png", "kit/list.md", "kit"]:
        shell(f"cp -a docs/{restored} copy")
        for turn in [1, 2]:
            with held_up(watcher):
                write("docs/marker.md", f"[Scanned]({restored}-{turn})\n")
                shell(f"rm -r docs/{restored}; cp -a copy docs/{restored}")
            wait_for_line("log", f"broken marker.md:1: {restored}-{turn}")

        with held_up(watcher):
            shell("mkdir docs/bag; mv docs/kit/* docs/bag")
        wait_for_line("docs/camp.md", "[Kit](bag/list.md) ![](bag/map.png)")
        shell("mv docs/bag/* docs/kit")
        wait_for_line("docs/camp.md", "[Kit](kit/list.md) ![](kit/map.png)")
        shell("rm -r copy docs/bag")


def leave_an_open_page_until_it_is_closed():
    with open("docs/index.md", "a") as page:
        shell("mv docs/manual/style.md docs/style.md")
        wait_for("a warning", lambda: "can't repair index.md yet" in read("log"), log="log")
        page.write("The end.\n")
    wait_for_line("docs/index.md", "[Setup](first%20steps/setup.md#linux) [Style](style.md)")
    assert has_line("docs/index.md", "The end.")


def list_a_link_whose_page_leaves():
    shell("mv docs/style.md .")
    wait_for_line("log", "broken index.md:1: style.md")
    assert not list(Path("docs").rglob(".*"))


def refuse_a_second_watcher():
    assert run_to_end("docs").returncode == 1


def finish_a_move_at_a_signal():
    shell("mv docs/index.md docs/home.md")
    watcher.terminate()
    assert watcher.wait(20) == -signal.SIGTERM
    assert has_line("docs/first steps/setup.md", "[Home](../home.md)")


write_files("docs", {
    "index.md": "[Setup](setup.md#linux) [Style](guide/style.md)\n",
    "setup.md": "[Home](index.md)\n",
    "guide/style.md": "[Setup](../setup.md)\n",
})

# Each step goes on from where the last left the tree.
with open("log", "w") as log:
    with running("docs", "--wait", "500ms", stdout=log, stderr=subprocess.STDOUT) as watcher:
        wait_for_line("log", "watching 3 pages")
        keep_a_pages_mode()
        move_into_a_new_folder()
        save_unseen_in_a_moved_folder()
        save_from_a_new_folder()
        restore_from_a_copy()
        leave_an_open_page_until_it_is_closed()
        list_a_link_whose_page_leaves()
        refuse_a_second_watcher()
        finish_a_move_at_a_signal()
