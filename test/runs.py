"""Starts the built program, $PROGRAM, and checks what it wrote against the rules in NOTES.md."""
import bisect
import contextlib
import fcntl
import json
import os
import re
import resource
import signal
import subprocess
import time
import traceback
from concurrent.futures import ThreadPoolExecutor

OVERLOADED = "flash: overloaded, so some time goes unobserved\n"

# The options of the first run in each folder.
asked_for = {}

# Scripts run side by side, and each holds this lock until it exits.
machine = open(__file__)
fcntl.flock(machine, fcntl.LOCK_SH)


def take_the_whole_machine():
    """Waits until no other script is running, and keeps them waiting until this one exits."""
    fcntl.flock(machine, fcntl.LOCK_EX)


def side_by_side(checks):
    """Calls all the checks at once, and returns their results. It reports every one that fails."""
    with ThreadPoolExecutor(len(checks)) as pool:
        tries = [pool.submit(check) for check in checks]
    failures = [(check, each.exception()) for check, each in zip(checks, tries) if each.exception()]
    for _, error in failures:
        traceback.print_exception(error)
    assert not failures, "\n".join(map(repr, failures))
    return [each.result() for each in tries]


class FullPipe:
    """A pipe with no room left. A run that's given it as a stream can't write there."""

    def __init__(self):
        self.reader, self.writer = os.pipe()
        self.filled = os.write(self.writer, b"x" * fcntl.fcntl(self.writer, fcntl.F_GETPIPE_SZ))

    def fileno(self):
        return self.writer

    def make_room(self):
        os.read(self.reader, self.filled)

    def read_to_end(self):
        """Returns all that the run writes, once it has exited."""
        os.close(self.writer)
        with open(self.reader) as file:
            return file.read()[self.filled:]


def given_up(string):
    """What a run says of a string that dies with no tries left."""
    return f"flash: string {string} has ended\nflash: string {string} is given up\n"


def start(folder, options, program=None, **popen_options):
    asked_for.setdefault(folder, options)
    streams = {"stdout": subprocess.PIPE, "stderr": subprocess.PIPE}
    return subprocess.Popen([program or os.environ["PROGRAM"], "run", folder, *options.split()],
                            text=True, **(streams | popen_options))


def finish(process, exit_code=0):
    """Waits for a run to end, and returns what it printed as errors."""
    try:
        _, errors = process.communicate(timeout=50)
    finally:
        process.kill()
    assert process.returncode == exit_code, (process.returncode, errors)
    return errors


def finish_for_memory(process):
    """Waits for a run to end normally, and returns the bytes that its largest process took."""
    _, status, usage = os.wait4(process.pid, 0)
    assert status == 0, process.stderr.read()
    return usage.ru_maxrss << 10


def wait_until(condition):
    deadline = time.monotonic() + 30
    while not condition():
        assert time.monotonic() < deadline
        time.sleep(0.02)


def start_watching(folder, options, **popen_options):
    """Returns a run that has just got under way, and the process ids of its strings."""
    process = start(folder, options, **popen_options)
    wait_until(lambda: os.path.exists(f"{folder}/account.json"))
    return process, children(process)


def children(process):
    with open(f"/proc/{process.pid}/task/{process.pid}/children") as file:
        return [int(pid) for pid in file.read().split()]


def is_running(pid):
    try:
        with open(f"/proc/{pid}/stat") as file:
            return file.read().rsplit(") ", 1)[1][0] != "Z"
    except (FileNotFoundError, ProcessLookupError):
        return False


def signal_string(process, string, sent=signal.SIGKILL):
    """Signals the process that's playing a string now."""
    for pid in children(process):
        with contextlib.suppress(OSError), open(f"/proc/{pid}/cmdline") as file:
            if file.read() == f"flash\0string\0{string}\0":
                return os.kill(pid, sent)
    raise AssertionError(f"string {string} has no process")


def descriptors(process):
    """How many files and pipes a run keeps open, apart from those that it's writing just now."""
    counts = []
    for _ in range(10):
        counts.append(len(os.listdir(f"/proc/{process.pid}/fd")))
        time.sleep(0.01)
    return min(counts)


def count_children(process):
    """How many children a run has, and how many of them are stopped or zombies."""
    states = []
    for pid in children(process):
        with contextlib.suppress(OSError), open(f"/proc/{pid}/stat") as file:
            states.append(file.read().rsplit(") ", 1)[1][0])
    return len(states), sum(state in "TZ" for state in states)


def freeze(pids, seconds):
    for pid in pids:
        os.kill(pid, signal.SIGSTOP)
    time.sleep(seconds)
    for pid in pids:
        os.kill(pid, signal.SIGCONT)


@contextlib.contextmanager
def hung_disk(folder):
    """Keeps a run from writing its events, by holding the lock that it takes to add them."""
    with open(f"{folder}/events.jsonl") as file:
        fcntl.flock(file, fcntl.LOCK_EX)
        yield


def read_account(folder):
    with open(f"{folder}/account.json") as file:
        return json.load(file)


def read_lines(path):
    with open(path) as file:
        return [json.loads(line) for line in file]


def changes(folder, string):
    """A string's lines in strings.jsonl so far, each as what happened and when."""
    with open(f"{folder}/strings.jsonl") as file:
        lines = [json.loads(line) for line in file if line.endswith("\n")]
    return [(line["what"], line["time"]) for line in lines if line["string"] == string]


def story(folder, string):
    return [what for what, _ in changes(folder, string)]


def wait_until_back(folder, string, times=1):
    wait_until(lambda: story(folder, string).count("back") == times)


def events_from(events, start):
    """The events that begin from this time on, without their numbers."""
    return [event | {"number": None} for event in events if event["span"]["start"] >= start]


def has(span, time):
    return span["start"] <= time < span["end"]


def settings_of(options):
    """The settings that a command line asks for, as account.json should give them."""
    def value(name, default):
        given = re.search(rf"--{name} (\d+)([a-z]*)", options)
        if not given:
            return default
        return int(given[1]) * {"": 1, "us": 1, "ms": 1000, "s": 10**6, "m": 60 * 10**6}[given[2]]

    rule = {"threshold": value("threshold", 3), "window": value("window", 5),
            "margin": value("margin", 10), "tail": value("tail", 0)}
    return {"strings": value("strings", 8), "rule": rule, "memory": value("memory", 1_000_000)}


def event_spans(hits, rule, until):
    """The spans of the events that these hits call for. The hits are in order of time."""
    times, spans = [hit["time"] for hit in hits], []
    for time in times:
        first, after = bisect.bisect_left(times, time - rule["window"]), bisect.bisect(times, time)
        if len({hit["string"] for hit in hits[first:after]}) < rule["threshold"]:
            continue
        start = max(time - rule["window"] - rule["margin"], 0)
        if spans and start < spans[-1]["end"]:
            start = spans.pop()["start"]
        spans.append({"start": start, "end": min(time + rule["margin"] + 1, until)})
    limits = [span["start"] for span in spans[1:]] + [until]
    return [span | {"end": min(span["end"] + rule["tail"], limit)}
            for span, limit in zip(spans, limits)]


def down_times(folder, string, until):
    spans, since = [], None
    for what, time in changes(folder, string):
        if what == "back":
            assert since + 100_000 <= time < until
            spans.append({"start": since, "end": time})
            since = None
        elif since is None:
            since = time
    return spans + ([{"start": since, "end": until}] if since is not None and since < until else [])


def check_restarts(folder, events, account):
    """Checks that no string's down time is hidden."""
    periods = read_lines(f"{folder}/lost.jsonl")
    for string, restarts in enumerate(account["restarts_by_string"]):
        times = [time for _, time in changes(folder, string)]
        assert times == sorted(times) and restarts == story(folder, string).count("back")
        for down in down_times(folder, string, account["until"]):
            def overlap(span):
                return max(min(span["end"], down["end"]) - max(span["start"], down["start"]), 0)

            assert any(overlap(period["span"]) == overlap(down) and string in period["strings"]
                       and "ended" in period["causes"] for period in periods)
            for event in (event for event in events if overlap(event["span"])):
                assert not any(hit["string"] == string and has(down, hit["time"])
                               for hit in event["hits"] + event["readings"])
                assert overlap(event["span"]) == sum(
                    overlap(loss["span"]) for loss in event["missing"]
                    if loss["string"] == string and loss["cause"] == "unanswered")


def check(folder):
    """Checks the rules that hold for any finished run, and returns its events and its account."""
    events, account = read_lines(f"{folder}/events.jsonl"), read_account(folder)
    periods = [period["span"] for period in read_lines(f"{folder}/lost.jsonl")]
    period_starts = [period["start"] for period in periods]
    settings = settings_of(asked_for[folder])
    assert account["settings"] == settings

    rule, hits = settings["rule"], [hit for event in events for hit in event["hits"]]
    assert [event["span"] for event in events] == event_spans(hits, rule, account["until"])

    last_end = 0
    for event in events:
        span, coincidence = event["span"], event["coincidence"]
        assert last_end <= span["start"] < span["end"] <= account["until"]
        last_end = span["end"]

        assert len({hit["string"] for hit in coincidence}) >= rule["threshold"]
        times = [hit["time"] for hit in coincidence]
        assert max(times) - min(times) <= rule["window"]
        assert all(has(span, hit["time"]) for hit in event["hits"] + event["readings"])

        assert event["complete"] == (not event["missing"])
        read = {(reading["string"], reading["time"]) for reading in event["readings"]}
        missing = {}
        for loss in event["missing"]:
            missing.setdefault(loss["string"], []).append(loss["span"])
            period = periods[bisect.bisect(period_starts, loss["span"]["start"]) - 1]
            assert has(period, loss["span"]["start"]) and has(period, loss["span"]["end"] - 1)
        for hit in event["hits"]:
            is_missing = any(has(lost, hit["time"]) for lost in missing.get(hit["string"], []))
            assert ((hit["string"], hit["time"]) in read) != is_missing

    assert all(a["end"] < b["start"] for a, b in zip(periods, periods[1:]))
    assert account["lost"] == sum(span["end"] - span["start"] for span in periods)
    assert account["blind"] <= account["lost"] <= sum(account["lost_by_string"])
    assert account["finished"] and account["events"] == len(events)
    assert account["incomplete_events"] == sum(not event["complete"] for event in events)
    assert len(account["restarts_by_string"]) == settings["strings"]
    check_restarts(folder, events, account)
    return events, account


def limited_to(files):
    return lambda: resource.setrlimit(resource.RLIMIT_NOFILE, (files, files))


def kill_every_string(process):
    with contextlib.suppress(FileNotFoundError):
        for pid in children(process):
            with contextlib.suppress(ProcessLookupError):
                os.kill(pid, signal.SIGKILL)


def survives_restarts(folder, options, files, seconds, kills):
    """Kills every string at each time in `kills`, and checks that the run gets to its end."""
    process, _ = start_watching(folder, f"--for {seconds}s {options}", preexec_fn=limited_to(files))
    began = time.monotonic()
    for at in kills:
        time.sleep(max(began + at - time.monotonic(), 0))
        kill_every_string(process)
    _, errors = process.communicate(timeout=50)
    assert "output was lost" not in errors, errors[-200:]

    _, account = check(folder)
    changes = read_lines(f"{folder}/strings.jsonl")
    last_changes = {change["string"]: change["what"] for change in changes}
    assert account["until"] == seconds * 1_000_000 and sum(account["restarts_by_string"]) > 0
    assert process.returncode == (0 if set(last_changes.values()) == {"back"} else 1)
