#!/usr/bin/env python3
"""Restarts strings in runs that are near their limit on open files."""
import contextlib
import itertools
import os
import resource
import signal
import time
from concurrent.futures import ThreadPoolExecutor

import runs

# Starting hundreds of strings over and over would hold up other scripts' processes.
runs.take_the_whole_machine()


def limited_to(files):
    return lambda: resource.setrlimit(resource.RLIMIT_NOFILE, (files, files))


def kill_every_string(process):
    with contextlib.suppress(FileNotFoundError):
        for pid in runs.children(process):
            with contextlib.suppress(ProcessLookupError):
                os.kill(pid, signal.SIGKILL)


def survives_restarts(folder, options, files, seconds, kills):
    """Kills every string at each time in `kills`, and checks that the run gets to its end."""
    process, _ = runs.start_watching(folder, f"--for {seconds}s {options}",
                                     preexec_fn=limited_to(files))
    began = time.monotonic()
    for at in kills:
        time.sleep(max(began + at - time.monotonic(), 0))
        kill_every_string(process)
    _, errors = process.communicate(timeout=50)
    assert "output was lost" not in errors, errors[-200:]

    _, account = runs.check(folder)
    changes = runs.read_lines(f"{folder}/strings.jsonl")
    last_changes = {change["string"]: change["what"] for change in changes}
    assert account["until"] == seconds * 1_000_000 and sum(account["restarts_by_string"]) > 0
    assert process.returncode == (0 if set(last_changes.values()) == {"back"} else 1)


def least_limit(options):
    """The lowest limit on open files with which an undisturbed run works."""
    for files in itertools.count(20):
        process = runs.start(f"least-{files}", f"--for 100ms {options}",
                             preexec_fn=limited_to(files))
        process.communicate(timeout=50)
        if process.returncode == 0:
            return files


# The output is always busy. The memory is long, so that a busy machine doesn't make a string late.
busy = "--strings 16 --threshold 1 --noise 0 --flashes 300 --samples 1 --memory 40s"
least = least_limit(busy)

# However little room there is, and however the tries fall together, none costs the output.
with ThreadPoolExecutor(12) as pool:
    list(pool.map(lambda spare: survives_restarts(f"spare-{spare}", busy, least + spare, seconds=3,
                                                  kills=[0.2, 0.7, 1.4]), range(12)))

many = "--strings 250 --threshold 25 --flashes 20 --memory 40s"
survives_restarts("many", many, files=1024, seconds=5, kills=[1, 2, 3])
