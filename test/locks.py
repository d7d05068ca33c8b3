#!/usr/bin/env python3
"""Holds a lock on a log for so long that the run says so, while standard error is full."""
import fcntl
import os
import time
from concurrent.futures import ThreadPoolExecutor

import runs

# The memory is long, so that a busy machine doesn't make a string late.
options = "--for 14s --memory 40s"


def a_lock_and_a_full_standard_error_cost_no_time(log):
    folder = log.removesuffix(".jsonl")
    reader, writer = os.pipe()
    filled = os.write(writer, b"x" * fcntl.fcntl(writer, fcntl.F_GETPIPE_SZ))
    process, _ = runs.start_watching(folder, options, stderr=writer)
    os.close(writer)
    try:
        with open(f"{folder}/{log}") as file:
            fcntl.flock(file, fcntl.LOCK_SH)

            # The other logs only get lines when something goes wrong.
            if log != "events.jsonl":
                runs.signal_string(process, 3)
            time.sleep(13)
        runs.wait_until(lambda: runs.read_account(folder)["finished"])
    finally:
        with open(reader) as file:
            errors = file.read()[filled:]
    runs.finish(process)
    assert errors.count(f"waiting for the lock on {folder}/{log}") == 1, errors
    _, account = runs.check(folder)
    assert account["until"] == 14_000_000 and account["blind"] == 0
    lost = 0 if log == "events.jsonl" else account["lost"]
    assert account["lost_by_string"] == [0, 0, 0, lost, 0, 0, 0, 0]


with ThreadPoolExecutor(3) as pool:
    list(pool.map(a_lock_and_a_full_standard_error_cost_no_time,
                  ["events.jsonl", "lost.jsonl", "strings.jsonl"]))
