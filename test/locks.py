#!/usr/bin/env python3
"""Holds a lock on a log for so long that the run says so, while standard error is full."""
import fcntl
import time
from functools import partial

import runs
from runs import Run

# The memory is long, so that a busy machine doesn't make a string late.
options = "--for 14s --memory 40s"


def a_lock_and_a_full_standard_error_cost_no_time(log):
    folder = log.removesuffix(".jsonl")
    unread = runs.FullPipe()
    run = Run(folder, options, stderr=unread).watching()
    try:
        with run.locked(log, fcntl.LOCK_SH):
            # The other logs only get lines when something goes wrong.
            if log != "events.jsonl":
                run.signal_string(3)
            time.sleep(13)
        runs.wait_until(lambda: run.account()["finished"])
    finally:
        errors = unread.read_to_end()
    run.finish()
    assert errors.count(f"waiting for the lock on {folder}/{log}") == 1, errors
    _, account = run.check()
    assert account["until"] == 14_000_000 and account["blind"] == 0
    lost = 0 if log == "events.jsonl" else account["lost"]
    assert account["lost_by_string"] == [0, 0, 0, lost, 0, 0, 0, 0]


runs.side_by_side([partial(a_lock_and_a_full_standard_error_cost_no_time, log)
                   for log in ["events.jsonl", "lost.jsonl", "strings.jsonl"]])
