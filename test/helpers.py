"""What the scripts share: starting the built program, $PROGRAM, and waiting for it."""
import contextlib
import os
import signal
import subprocess
import time
from pathlib import Path

PROGRAM = os.path.abspath(os.environ["PROGRAM"])


def read(path):
    return Path(path).read_text()


def write(path, text, mode="w"):
    Path(path).parent.mkdir(parents=True, exist_ok=True)
    with open(path, mode) as file:
        file.write(text)


def write_files(folder, files):
    for name, text in files.items():
        write(Path(folder, name), text)


def shell(commands, folder="."):
    subprocess.run(["sh", "-ec", commands], cwd=folder, check=True)


def has_birth_times():
    return subprocess.check_output(["stat", "-c", "%W", "."]) != b"0\n"


def run_to_end(*arguments, under=()):
    """`under` is a command to run the program with."""
    command = [*under, PROGRAM, *arguments]
    return subprocess.run(command, capture_output=True, text=True, timeout=120)


@contextlib.contextmanager
def running(*arguments, until=None, stdout=subprocess.PIPE, stderr=None):
    """Starts the program, reads up to a line that begins with `until`, and ends it by SIGKILL."""
    command = [PROGRAM, *arguments]
    with subprocess.Popen(command, stdout=stdout, stderr=stderr, text=True) as process:
        try:
            assert until is None or any(line.startswith(until) for line in process.stdout)
            yield process
        finally:
            process.kill()


def finish(watcher):
    """Returns the rest of its log. At SIGTERM, it first finishes the moves that it has seen."""
    watcher.terminate()
    return watcher.stdout.read()


@contextlib.contextmanager
def held_up(watcher):
    watcher.send_signal(signal.SIGSTOP)
    yield
    watcher.send_signal(signal.SIGCONT)


def wait_for(what, is_done, seconds=20, watcher=None, log=None):
    """Returns how long it took. It fails if `watcher` ends first, and then shows the file `log`."""
    started = time.monotonic()
    while not is_done():
        has_ended = watcher is not None and watcher.poll() is not None
        if has_ended or time.monotonic() - started > seconds:
            reason = "the watcher has ended" if has_ended else "the time is up"
            shown = read(log) if log else ""
            raise AssertionError(f"still waiting for {what}, but {reason}\n{shown}")
        time.sleep(0.05)
    return time.monotonic() - started
