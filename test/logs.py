#!/usr/bin/env python3
"""Locks and renames a run's logs, and fills its disk.

The strings' memory is long, so that a busy machine doesn't make a string late.
"""
import fcntl
import os
import resource
import time
from functools import partial
from pathlib import Path

import runs
from runs import Run


def a_lock_and_a_full_standard_error_cost_no_time(log):
    folder = log.removesuffix(".jsonl")
    unread = runs.FullPipe()
    run = Run(folder, "--for 14s --memory 40s", stderr=unread).watching()
    try:
        with run.locked(log, fcntl.LOCK_SH):
            # The other logs only get lines when something goes wrong.
            if log != "events.jsonl":
                run.signal_string(3)
            time.sleep(13)
        runs.wait_until(lambda: run.account()["finished"])
    finally:
        errors = unread.read_to_end()
    run.finish()
    assert errors.count(f"waiting for the lock on {folder}/{log}") == 1, errors
    _, account = run.check()
    assert account["until"] == 14_000_000 and account["blind"] == 0
    lost = 0 if log == "events.jsonl" else account["lost"]
    assert account["lost_by_string"] == [0, 0, 0, lost, 0, 0, 0, 0]


def an_event_thats_too_long_to_copy_waits_for_the_lock_and_is_written_whole():
    options = "--for 1s --threshold 1 --margin 100ms --samples 8192 --memory 40s"
    run = Run("huge", options).watching()
    with run.hung_disk():
        time.sleep(3)
        assert os.path.getsize("huge/events.jsonl") == 0
        os.rename("huge/events.jsonl", "huge/events.1")
    assert run.finish() == ""

    [event], account = run.check()
    assert event["complete"] and os.path.getsize("huge/events.jsonl") > 30_000_000
    assert os.path.getsize("huge/events.1") == 0


def a_renamed_log_is_made_again_and_no_line_is_lost():
    options = "--for 3s --memory 40s"
    runs.observe("undisturbed", options)
    run = Run("rotated", options).watching()
    run.at(1.5).wait_for_event(after=0)
    os.rename("rotated/events.jsonl", "rotated/events.1")
    assert run.finish() == "" and run.account()["events"] == 15

    before, after = Path("rotated/events.1").read_bytes(), Path("rotated/events.jsonl").read_bytes()
    assert before and after and before + after == Path("undisturbed/events.jsonl").read_bytes()


def a_full_disk_ends_the_run():
    def limit_file_size():
        resource.setrlimit(resource.RLIMIT_FSIZE, (100_000, 100_000))

    run = Run("full", "--for 45s --flashes 100", preexec_fn=limit_file_size)
    assert "output was lost" in run.finish(exit_code=3)
    assert not run.account()["finished"]


runs.side_by_side([partial(a_lock_and_a_full_standard_error_cost_no_time, log)
                   for log in ["events.jsonl", "lost.jsonl", "strings.jsonl"]])
an_event_thats_too_long_to_copy_waits_for_the_lock_and_is_written_whole()
a_renamed_log_is_made_again_and_no_line_is_lost()
a_full_disk_ends_the_run()
