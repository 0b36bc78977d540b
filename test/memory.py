#!/usr/bin/env python3
"""Tries the built program with a memory, on a real disk."""
import os
import re
import shutil
import sys
import tempfile
import time
from pathlib import Path

from helpers import finish, has_birth_times, run_to_end, running, shell, write_files

HERE = os.getcwd()
WATCH = ["book", "--memory", "mem"]
HANDBOOK = {
    "index.md": "[Setup](setup.md#linux) [Guide](guide/)",
    "setup.md": "[Home](index.md) ![s](img/s.png)",
    "guide/rules.md": "[Setup](../setup.md)",
    "img/s.png": "png",
}
SETUP_MOVED = """moved setup.md -> guide/setup.md
repaired guide/rules.md:1: ../setup.md -> setup.md
repaired guide/setup.md:1: index.md -> ../index.md
repaired guide/setup.md:1: img/s.png -> ../img/s.png
repaired index.md:1: setup.md#linux -> guide/setup.md#linux
"""
GUIDE_MOVED = """moved guide -> all/guide
repaired all/guide/rules.md:1: ../setup.md -> ../../setup.md
repaired index.md:1: guide/ -> all/guide/
"""
ALBUM = {"index.md": "![one](1.png) ![two](2.png)", "1.png": "1", "2.png": "2"}
RENUMBERED = "![one](2.png) ![two](3.png)"


def run():
    done = run_to_end(*WATCH, "--once")
    sys.stderr.write(done.stderr)
    return done.returncode, done.stdout


def give(commands):
    shell(commands, "book")


def begin(files):
    os.chdir(tempfile.mkdtemp(dir=HERE))
    write_files("book", files)
    assert run()[0] == 0


def log_while_watching(commands):
    with running(*WATCH, until="watching") as watcher:
        give(commands)
        return finish(watcher)


def move_and_edit():
    begin(HANDBOOK)
    if not has_birth_times():
        return
    give("mv setup.md guide/; echo more >> guide/setup.md")
    assert run() == (0, SETUP_MOVED + "checked 3 pages\n")
    assert run() == (0, "checked 3 pages\n")

    # The repair made it a new file, and the memory knows that one.
    give("mv guide/rules.md .")
    assert run()[0] == 0
    give("mv rules.md guide/; echo more >> guide/rules.md")
    assert run()[0] == 0
    assert Path("book/guide/rules.md").read_text() == "[Setup](setup.md)more\n"

    # The new 2.png is likely to get the old one's inode, as well as its size and time.
    begin(ALBUM)
    give("touch -r 1.png 2.png")
    run()
    give("cp -p 2.png 3.png; rm 2.png; cp -p 1.png 2.png; rm 1.png")
    assert run()[0] == 0 and Path("book/index.md").read_text() == RENUMBERED


def copy_and_remove():
    commands = "mkdir all; cp -r guide all/; rm -r guide"
    begin(HANDBOOK)
    give(commands)
    assert run() == (0, GUIDE_MOVED + "checked 3 pages\n")
    begin(HANDBOOK)
    assert log_while_watching(commands) == GUIDE_MOVED
    begin(HANDBOOK)
    assert log_while_watching("ln setup.md guide/; sleep 0.2; rm setup.md") == SETUP_MOVED


def use_another_folder():
    begin({"README.md": "R", "docs/index.md": "[r](../README.md)"})
    before = Path("mem").stat()
    inner = run_to_end("book/docs", "--memory", "mem", "--once")
    assert inner.returncode == 1 and "above" in inner.stderr
    assert (Path("mem").stat().st_ino, Path("mem").stat().st_mtime) == (before.st_ino, before.st_mtime)

    # One of the new folders is likely to get the inode that book had.
    shell("cp -r book copy; rm -r book; mv copy book")
    give("mkdir 1 2 3 4 5; mv README.md home.md")
    assert run()[0] == 0 and Path("book/docs/index.md").read_text() == "[r](../home.md)"


def kill_during_repairs():
    begin(ALBUM | {f"{n}.md": ALBUM["index.md"] for n in range(1999)})
    give("mv 2.png 3.png; mv 1.png 2.png")
    with running(*WATCH, "--once", until="repaired"):
        pass
    assert run()[0] == 0
    assert [page.read_text() for page in Path("book").glob("[!.]*.md")] == [RENUMBERED] * 2000


def write_to_a_colleagues_page():
    """Root stands in for an ordinary user, by giving up its right to ask about others' files."""
    if os.geteuid() != 0 or not shutil.which("setpriv"):
        return
    begin({"a.md": "a", "index.md": "[a](a.md)", "mine.md": "[a](a.md)"})
    give("chown 1001 index.md; chmod 664 index.md; mv a.md b.md")
    with open("book/index.md", "a") as page:
        done = run_to_end(*WATCH, "--once", under=["setpriv", "--bounding-set", "-lease"])
        page.write("New text")
    assert Path("book/index.md").read_text() == "[a](a.md)New text"
    assert done.returncode == 3 and "can't repair index.md yet" in done.stderr
    assert Path("book/mine.md").read_text() == "[a](b.md)"
    assert run()[0] == 0 and Path("book/index.md").read_text() == "[a](b.md)New text"
    assert os.stat("book/index.md").st_uid == 1001


def steps(count):
    return " ".join(f"![Step {n}]({n}.png)" for n in range(1, count + 1))


def prepare_merge(commands):
    """Commits the change on a branch, and returns the command that brings it."""
    git = "git -c user.name=w -c user.email=w@example.com -c commit.gpgsign=false"
    give(f"{git} init -q; {git} add -A; {git} commit -qm before; {git} checkout -qb change")
    give(f"{commands}; {git} add -A; {git} commit -qm after; {git} checkout -q -")
    assert run()[0] == 0
    return f"{git} merge -q change"


def renumber_by_hand():
    up = "mv 2.png 3.png; mv 1.png 2.png; echo new > 1.png"
    down = "rm 1.png; mv 2.png 1.png; mv 3.png 2.png"
    for before, moves, after in [(2, up, 3), (3, down, 2)]:
        for is_merged in [False, True] if shutil.which("git") else [False]:
            for is_watched in [False, True]:
                begin({"index.md": steps(before)} | {f"{n + 1}.png": f"{n}" for n in range(before)})
                commands = f"{moves}; printf '{steps(after)}' > index.md"
                if is_merged:
                    commands = prepare_merge(commands)
                if is_watched:
                    log = log_while_watching(commands)
                else:
                    give(commands)
                    code, log = run()
                    assert code == 0
                assert "repaired" not in log and "broken" not in log
                assert run() == (0, "checked 1 page\n")
                assert Path("book/index.md").read_text() == steps(after)


def renumber_folders_with_files_alike():
    contents = "[one]({0}/index.md) [q1]({0}/quiz.md) [two]({1}/index.md) [q2]({1}/quiz.md)".format
    quiz = "[Back](index.md) ![](img/logo.png) [](img/)"
    chapter = lambda n, title: {f"{n}/index.md": title, f"{n}/quiz.md": quiz, f"{n}/img/logo.png": "l"}
    ways = [("cp -r 2 3; rm -r 2; cp -r 1 2; rm -r 1", False, 2, 3)]
    if shutil.which("git"):
        ways += [("mv 2 3; mv 1 2", True, 2, 3), ("mv 2 t; mv 1 2; mv t 1", True, 2, 1)]
    for commands, is_merged, one, two in ways:
        for is_watched in [False, True]:
            begin({"index.md": contents(1, 2)} | chapter(1, "One") | chapter(2, "Two"))
            change = prepare_merge(commands) if is_merged else commands
            if is_watched:
                assert "broken" not in log_while_watching(change)
            else:
                give(change)
                assert run()[0] == 0
            expected = {"index.md": contents(one, two)} | chapter(one, "One") | chapter(two, "Two")
            assert all(Path("book", name).read_text() == text for name, text in expected.items())


def hand_a_page_over_and_renumber():
    if not has_birth_times():
        return
    files = {"1/index.md": "One", "2/index.md": "Two", "2/x.md": "x", "index.md": "[a](1/) [b](2/)"}
    for commands, index in [
        ("mv 2/x.md 1/; mv 2 3; mv 1 2", "[a](2/) [b](3/)"),
        ("mv 2 3; mv 1 2; mv 3/x.md 2/", "[a](2/) [b](3/)"),
        ("mv 2/x.md 1/; mv 2 t; mv 1 2; mv t 1", "[a](2/) [b](1/)"),
    ]:
        begin(files)
        give(commands)
        code, log = run()
        assert code == 0 and "/x.md" not in log and Path("book/index.md").read_text() == index


def save_in_a_renamed_folder():
    if not has_birth_times():
        return
    begin({"index.md": "[a](guide/a.md)", "guide/a.md": "A"})
    give("mv guide manual; cd manual; echo B > tmp1; mv a.md a.md~; mv tmp1 a.md; rm a.md~")
    log = "moved guide -> manual\nrepaired index.md:1: guide/a.md -> manual/a.md\n"
    assert run() == (0, log + "checked 2 pages\n")


def renumber_a_large_book_by_hand():
    """One renumbering has 5,000 moves. One page links to all of them, and each other to two."""
    count = 5000
    pages = lambda shift: {
        f"{n}.md": f"![]({n + shift}.png) ![]({n + shift + 1}.png)" for n in range(1, count)
    } | {"index.md": steps(count + shift)}
    begin(pages(0) | {f"{n + 1}.png": f"{n}" for n in range(count)})
    for n in range(count, 0, -1):
        os.rename(f"book/{n}.png", f"book/{n + 1}.png")
    for name, text in (pages(1) | {"1.png": "new"}).items():
        Path("book", name).write_text(text)
    code, log = run()
    assert code == 0 and "repaired" not in log
    assert all(Path("book", name).read_text() == text for name, text in pages(1).items())


def leave_the_ending_off():
    for is_watched in [False, True]:
        begin({"index.md": "[a](setup#linux) [b](faq)", "setup.md": "[Home](index)", "faq.md": "?"})
        commands = "mkdir setup; sleep 0.2; mv setup.md setup/index.md; mkdir faq"
        if is_watched:
            log_while_watching(commands)
        else:
            give(commands)
            assert run()[0] == 0
        assert Path("book/index.md").read_text() == "[a](setup/index#linux) [b](faq.md)"
        assert Path("book/setup/index.md").read_text() == "[Home](../index)"
        assert run() == (0, "checked 3 pages\n")

    # A symbolic link isn't a page.
    give("ln -s faq.md help.md; echo '[h](help)' > index.md")
    assert run() == (3, "broken index.md:1: help\nchecked 3 pages\n")


def move_a_folder_in_a_large_book_of_short_links():
    def pages(folder_of):
        targets = lambda n: [(n * 31 + k * 977) % 20_000 for k in range(10)]
        return {
            f"{folder_of(n)}/{n}.md": "".join(f"[{k}](../{folder_of(k)}/{k}#s)\n" for k in targets(n))
            for n in range(20_000)
        }

    begin(pages(lambda n: f"part{n % 1000}"))
    give("mv part1 first")
    code, log = run()
    assert code == 0 and log.count("repaired") == 200
    expected = pages(lambda n: "first" if n % 1000 == 1 else f"part{n % 1000}")
    assert all(Path("book", name).read_text() == text for name, text in expected.items())


def start_with_nothing_changed():
    def text_of(n):
        targets = [(n * 31 + k * 977) % 20_000 for k in range(10)]
        return "".join(f"{'Some words. ' * 9}[{k}](../part{k % 100}/{k}.md#s)\n" for k in targets)

    def start(arguments):
        started = time.monotonic()
        with running(*arguments, until="watching 20,000 pages") as watcher:
            seconds = time.monotonic() - started
            return seconds, int(re.search(r"\d+", Path(f"/proc/{watcher.pid}/io").read_text())[0])

    picture_size = 200_000_000
    begin({f"part{n % 100}/{n}.md": text_of(n) for n in range(20_000)})
    give(f"truncate -s {picture_size} large.png")
    run()
    starts = [(start(["book"]), start(WATCH)) for _ in range(3)]
    (plain, _), (remembering, bytes_read) = map(min, zip(*starts))
    print(f"a start takes {plain:.2f} s, or {remembering:.2f} s with a memory")
    assert remembering <= 2 * plain and bytes_read < picture_size


move_and_edit()
copy_and_remove()
use_another_folder()
kill_during_repairs()
write_to_a_colleagues_page()
renumber_by_hand()
renumber_folders_with_files_alike()
hand_a_page_over_and_renumber()
save_in_a_renamed_folder()
renumber_a_large_book_by_hand()
leave_the_ending_off()
move_a_folder_in_a_large_book_of_short_links()
start_with_nothing_changed()
