"""Starts the built program, $PROGRAM, and disturbs it. Every script uses these helpers."""
import contextlib
import fcntl
import json
import os
import re
import resource
import signal
import subprocess
import time
import traceback
from concurrent.futures import ThreadPoolExecutor

import rules

OVERLOADED = "flash: overloaded, so some time goes unobserved\n"

# Scripts run side by side, and each holds this lock until it exits.
machine = open(__file__)
fcntl.flock(machine, fcntl.LOCK_SH)


def take_the_whole_machine():
    """Waits until no other script is running, and keeps them waiting until this one exits."""
    fcntl.flock(machine, fcntl.LOCK_EX)


def side_by_side(checks):
    """Calls all the checks at once, and returns their results. It reports every one that fails."""
    with ThreadPoolExecutor(len(checks)) as pool:
        tries = [pool.submit(check) for check in checks]
    failures = [(check, each.exception()) for check, each in zip(checks, tries) if each.exception()]
    for _, error in failures:
        traceback.print_exception(error)
    assert not failures, "\n".join(map(repr, failures))
    return [each.result() for each in tries]


def wait_until(condition):
    deadline = time.monotonic() + 30
    while not condition():
        assert time.monotonic() < deadline
        time.sleep(0.02)


def given_up(string):
    """What a run says of a string that dies with no tries left."""
    return f"flash: string {string} has ended\nflash: string {string} is given up\n"


def is_running(pid):
    try:
        with open(f"/proc/{pid}/stat") as file:
            return file.read().rsplit(") ", 1)[1][0] != "Z"
    except (FileNotFoundError, ProcessLookupError):
        return False


def freeze(pids, seconds):
    for pid in pids:
        os.kill(pid, signal.SIGSTOP)
    time.sleep(seconds)
    for pid in pids:
        os.kill(pid, signal.SIGCONT)


def limited_to(files):
    """A `preexec_fn` that sets a run's limit on open files."""
    return lambda: resource.setrlimit(resource.RLIMIT_NOFILE, (files, files))


class FullPipe:
    """A pipe with no room left. A run that's given it as a stream can't write there."""

    def __init__(self):
        self.reader, self.writer = os.pipe()
        self.filled = os.write(self.writer, b"x" * fcntl.fcntl(self.writer, fcntl.F_GETPIPE_SZ))

    def fileno(self):
        return self.writer

    def make_room(self):
        os.read(self.reader, self.filled)

    def read_to_end(self):
        """Returns all that the run writes, once it has exited."""
        os.close(self.writer)
        with open(self.reader) as file:
            return file.read()[self.filled:]


class Run(subprocess.Popen):
    """A run of the program, which starts at once."""

    def __init__(self, folder, options, program=None, **popen_options):
        self.folder, self.options = folder, options
        streams = {"stdout": subprocess.PIPE, "stderr": subprocess.PIPE}
        super().__init__([program or os.environ["PROGRAM"], "run", folder, *options.split()],
                         text=True, **(streams | popen_options))

    # Waiting for it

    def watching(self):
        """Waits until it's under way. `strings` then has the ids of its first processes."""
        wait_until(lambda: os.path.exists(f"{self.folder}/account.json"))
        self.strings, self.began = self.children(), time.monotonic()
        return self

    def at(self, seconds):
        """Waits until this long after `watching` returned."""
        time.sleep(max(self.began + seconds - time.monotonic(), 0))
        return self

    def wait_until_back(self, string, times=1):
        wait_until(lambda: self.story(string).count("back") == times)

    def wait_for_event(self, after, complete=True):
        def has_come():
            with open(f"{self.folder}/events.jsonl") as file:
                events = [json.loads(line) for line in file if line.endswith("\n")]
            return any(e["complete"] == complete and e["span"]["start"] > after for e in events)

        wait_until(has_come)

    def finish(self, exit_code=0):
        """Waits for it to exit, and returns its standard error. `printed` has its output."""
        try:
            self.printed, errors = self.communicate(timeout=50)
        finally:
            self.kill()
        assert self.returncode == exit_code, (self.returncode, errors)
        return errors

    def stop(self, exit_code=0):
        self.terminate()
        return self.finish(exit_code)

    def finish_for_memory(self):
        """Waits for it to end normally, and returns the bytes that its largest process took."""
        _, status, usage = os.wait4(self.pid, 0)
        assert status == 0, self.stderr.read()
        return usage.ru_maxrss << 10

    # Disturbing it

    def signal_string(self, string, sent=signal.SIGKILL):
        """Signals the process that's playing a string now, and returns its id."""
        for pid in self.children():
            with contextlib.suppress(OSError), open(f"/proc/{pid}/cmdline") as file:
                if file.read() == f"flash\0string\0{string}\0":
                    os.kill(pid, sent)
                    return pid
        raise AssertionError(f"string {string} has no process")

    def kill_every_string(self):
        with contextlib.suppress(FileNotFoundError):
            for pid in self.children():
                with contextlib.suppress(ProcessLookupError):
                    os.kill(pid, signal.SIGKILL)

    @contextlib.contextmanager
    def locked(self, log, kind):
        with open(f"{self.folder}/{log}") as file:
            fcntl.flock(file, kind)
            yield

    def hung_disk(self):
        """Keeps it from writing its events, by holding the lock that it takes to add them."""
        return self.locked("events.jsonl", fcntl.LOCK_EX)

    # Looking at its processes

    def children(self):
        with open(f"/proc/{self.pid}/task/{self.pid}/children") as file:
            return [int(pid) for pid in file.read().split()]

    def count_children(self):
        """How many children it has, and how many of them are stopped or zombies."""
        states = []
        for pid in self.children():
            with contextlib.suppress(OSError), open(f"/proc/{pid}/stat") as file:
                states.append(file.read().rsplit(") ", 1)[1][0])
        return len(states), sum(state in "TZ" for state in states)

    def descriptors(self):
        """How many files and pipes it keeps open, apart from those that it's writing just now."""
        counts = []
        for _ in range(10):
            counts.append(len(os.listdir(f"/proc/{self.pid}/fd")))
            time.sleep(0.01)
        return min(counts)

    def memory_bytes(self, measure):
        with open(f"/proc/{self.pid}/status") as file:
            return int(re.search(rf"{measure}:\s*(\d+)", file.read())[1]) << 10

    # Reading what it has written

    def account(self):
        return rules.read_account(self.folder)

    def periods(self):
        return rules.read_lines(f"{self.folder}/lost.jsonl")

    def changes(self):
        return rules.read_lines(f"{self.folder}/strings.jsonl")

    def story(self, string):
        return rules.story(self.folder, string)

    def change_times(self, string):
        return [time for _, time in rules.changes(self.folder, string)]

    def check(self):
        """Checks the rules for any finished run, and returns its events and its account."""
        return rules.check(self.folder, self.options)


def observe(folder, options, errors=""):
    """Makes a whole run, which should say just `errors`, and returns what `check` does."""
    run = Run(folder, options)
    assert run.finish() == errors
    return run.check()


def four_strings(folder, memory, **popen_options):
    """Returns a long run that's under way in a session of its own, and restarts no string."""
    options = f"--for 45s --strings 4 --threshold 3 --flashes 100 --memory {memory} --restarts 0"
    return Run(folder, options, start_new_session=True, **popen_options).watching()


def survives_restarts(folder, options, files, seconds, kills):
    """Kills every string at each time in `kills`, and checks that the run gets to its end."""
    run = Run(folder, f"--for {seconds}s {options}", preexec_fn=limited_to(files)).watching()
    for at in kills:
        run.at(at).kill_every_string()
    _, errors = run.communicate(timeout=50)
    assert "output was lost" not in errors, errors[-200:]

    _, account = run.check()
    last_changes = {change["string"]: change["what"] for change in run.changes()}
    assert account["until"] == seconds * 1_000_000 and sum(account["restarts_by_string"]) > 0
    assert run.returncode == (0 if set(last_changes.values()) == {"back"} else 1)
