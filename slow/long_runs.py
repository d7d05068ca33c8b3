#!/usr/bin/env python3
"""Long events, large memory, many restarts and a long lock. They take four cores for ten minutes.

    stet build && PROGRAM=$PWD/tmp/main slow/long_runs.py
"""
import fcntl
import os
import sys
import tempfile
import time

sys.path.insert(0, os.path.join(os.path.dirname(os.path.abspath(__file__)), "..", "test"))
import runs
from runs import Run

endless = "--strings 100 --threshold 1 --margin 10ms --noise 50 --memory 100ms"


def a_long_margin_or_tail_stays_within_the_memory():
    options = "--for 16s --noise 100000 --samples 1 --memory 1m "
    for folder, more in [("margin", "--strings 24 --margin 14s"),
                         ("tail", "--threshold 2 --window 100us --tail 14s")]:
        run = Run(folder, options + more)
        assert run.finish_for_memory() < 2_000_000_000
        assert run.account()["finished"]


def a_signal_ends_a_long_event_within_seconds():
    run = Run("signaled", endless)
    time.sleep(180)
    run.terminate()
    signaled_at = time.monotonic()
    run.finish()
    assert time.monotonic() - signaled_at < 5 and run.account()["finished"]


def the_watching_goes_on_while_a_long_event_is_finished():
    run = Run("ongoing", endless + " --for 200s --buffer 64")
    time.sleep(200)
    run.finish()
    account = run.account()
    assert account["events"] > 1 and account["lost_by_cause"]["unheard"] < 1_000_000


def no_restart_ends_a_run_thats_near_its_limit():
    options = "--strings 250 --threshold 25 --flashes 20"
    for attempt in range(20):
        runs.survives_restarts(f"many-{attempt}", options, files=1024, seconds=5, kills=[1, 2, 3])

    run = Run("unkilled", options + " --for 5s", preexec_fn=runs.limited_to(1024))
    run.finish()
    events, account = run.check()
    assert len(events) == 91 and account["lost"] == 0


def a_lock_and_a_full_standard_error_cost_no_time():
    unread = runs.FullPipe()
    run = Run("held", "--for 45s", stderr=unread).watching()
    with run.at(1).locked("events.jsonl", fcntl.LOCK_SH):
        time.sleep(15)
    time.sleep(24)
    unread.read_to_end()
    run.finish()
    events, account = run.check()
    assert len(events) == 195 and all(event["complete"] for event in events)
    assert account["lost"] == 0


with tempfile.TemporaryDirectory() as scratch:
    os.chdir(scratch)
    a_long_margin_or_tail_stays_within_the_memory()
    a_signal_ends_a_long_event_within_seconds()
    the_watching_goes_on_while_a_long_event_is_finished()
    no_restart_ends_a_run_thats_near_its_limit()
    a_lock_and_a_full_standard_error_cost_no_time()
