"""Starts the built program, $PROGRAM, and disturbs it."""
import contextlib
import fcntl
import os
import resource
import signal
import subprocess
import time
import traceback
from concurrent.futures import ThreadPoolExecutor

import rules

OVERLOADED = "flash: overloaded, so some time goes unobserved\n"

# The options of the first run in each folder.
asked_for = {}

# Scripts run side by side, and each holds this lock until it exits.
machine = open(__file__)
fcntl.flock(machine, fcntl.LOCK_SH)


def take_the_whole_machine():
    """Waits until no other script is running, and keeps them waiting until this one exits."""
    fcntl.flock(machine, fcntl.LOCK_EX)


def side_by_side(checks):
    """Calls all the checks at once, and returns their results. It reports every one that fails."""
    with ThreadPoolExecutor(len(checks)) as pool:
        tries = [pool.submit(check) for check in checks]
    failures = [(check, each.exception()) for check, each in zip(checks, tries) if each.exception()]
    for _, error in failures:
        traceback.print_exception(error)
    assert not failures, "\n".join(map(repr, failures))
    return [each.result() for each in tries]


class FullPipe:
    """A pipe with no room left. A run that's given it as a stream can't write there."""

    def __init__(self):
        self.reader, self.writer = os.pipe()
        self.filled = os.write(self.writer, b"x" * fcntl.fcntl(self.writer, fcntl.F_GETPIPE_SZ))

    def fileno(self):
        return self.writer

    def make_room(self):
        os.read(self.reader, self.filled)

    def read_to_end(self):
        """Returns all that the run writes, once it has exited."""
        os.close(self.writer)
        with open(self.reader) as file:
            return file.read()[self.filled:]


def given_up(string):
    """What a run says of a string that dies with no tries left."""
    return f"flash: string {string} has ended\nflash: string {string} is given up\n"


def start(folder, options, program=None, **popen_options):
    asked_for.setdefault(folder, options)
    streams = {"stdout": subprocess.PIPE, "stderr": subprocess.PIPE}
    return subprocess.Popen([program or os.environ["PROGRAM"], "run", folder, *options.split()],
                            text=True, **(streams | popen_options))


def finish(process, exit_code=0):
    """Waits for a run to end, and returns what it printed as errors."""
    try:
        _, errors = process.communicate(timeout=50)
    finally:
        process.kill()
    assert process.returncode == exit_code, (process.returncode, errors)
    return errors


def finish_for_memory(process):
    """Waits for a run to end normally, and returns the bytes that its largest process took."""
    _, status, usage = os.wait4(process.pid, 0)
    assert status == 0, process.stderr.read()
    return usage.ru_maxrss << 10


def wait_until(condition):
    deadline = time.monotonic() + 30
    while not condition():
        assert time.monotonic() < deadline
        time.sleep(0.02)


def start_watching(folder, options, **popen_options):
    """Returns a run that has just got under way, and the process ids of its strings."""
    process = start(folder, options, **popen_options)
    wait_until(lambda: os.path.exists(f"{folder}/account.json"))
    return process, children(process)


def children(process):
    with open(f"/proc/{process.pid}/task/{process.pid}/children") as file:
        return [int(pid) for pid in file.read().split()]


def is_running(pid):
    try:
        with open(f"/proc/{pid}/stat") as file:
            return file.read().rsplit(") ", 1)[1][0] != "Z"
    except (FileNotFoundError, ProcessLookupError):
        return False


def signal_string(process, string, sent=signal.SIGKILL):
    """Signals the process that's playing a string now."""
    for pid in children(process):
        with contextlib.suppress(OSError), open(f"/proc/{pid}/cmdline") as file:
            if file.read() == f"flash\0string\0{string}\0":
                return os.kill(pid, sent)
    raise AssertionError(f"string {string} has no process")


def descriptors(process):
    """How many files and pipes a run keeps open, apart from those that it's writing just now."""
    counts = []
    for _ in range(10):
        counts.append(len(os.listdir(f"/proc/{process.pid}/fd")))
        time.sleep(0.01)
    return min(counts)


def count_children(process):
    """How many children a run has, and how many of them are stopped or zombies."""
    states = []
    for pid in children(process):
        with contextlib.suppress(OSError), open(f"/proc/{pid}/stat") as file:
            states.append(file.read().rsplit(") ", 1)[1][0])
    return len(states), sum(state in "TZ" for state in states)


def freeze(pids, seconds):
    for pid in pids:
        os.kill(pid, signal.SIGSTOP)
    time.sleep(seconds)
    for pid in pids:
        os.kill(pid, signal.SIGCONT)


@contextlib.contextmanager
def hung_disk(folder):
    """Keeps a run from writing its events, by holding the lock that it takes to add them."""
    with open(f"{folder}/events.jsonl") as file:
        fcntl.flock(file, fcntl.LOCK_EX)
        yield


def wait_until_back(folder, string, times=1):
    wait_until(lambda: rules.story(folder, string).count("back") == times)


def check(folder):
    return rules.check(folder, asked_for[folder])


def limited_to(files):
    return lambda: resource.setrlimit(resource.RLIMIT_NOFILE, (files, files))


def kill_every_string(process):
    with contextlib.suppress(FileNotFoundError):
        for pid in children(process):
            with contextlib.suppress(ProcessLookupError):
                os.kill(pid, signal.SIGKILL)


def survives_restarts(folder, options, files, seconds, kills):
    """Kills every string at each time in `kills`, and checks that the run gets to its end."""
    process, _ = start_watching(folder, f"--for {seconds}s {options}", preexec_fn=limited_to(files))
    began = time.monotonic()
    for at in kills:
        time.sleep(max(began + at - time.monotonic(), 0))
        kill_every_string(process)
    _, errors = process.communicate(timeout=50)
    assert "output was lost" not in errors, errors[-200:]

    _, account = check(folder)
    changes = rules.read_lines(f"{folder}/strings.jsonl")
    last_changes = {change["string"]: change["what"] for change in changes}
    assert account["until"] == seconds * 1_000_000 and sum(account["restarts_by_string"]) > 0
    assert process.returncode == (0 if set(last_changes.values()) == {"back"} else 1)
