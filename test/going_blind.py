#!/usr/bin/env python3
"""Overloads real runs, and checks that they go blind for a while and carry on."""
import os
import signal
import time

import runs
from runs import Run

# The first event would never end. The memory is long, so that a busy machine doesn't make a string
# late.
endless = "--for 6s --threshold 1 --margin 100ms --samples 1 --buffer 1 --memory 40s"


def an_endless_event_is_cut_into_several():
    events, account = runs.observe("endless", endless, errors=runs.OVERLOADED)
    assert len(events) >= 2 and account["until"] == 6_000_000
    assert 0 < account["lost_by_cause"]["overloaded"] == account["blind"] == account["lost"]


def a_dead_string_and_an_overload_lose_their_time_once():
    run = Run("dead", endless + " --restarts 0").watching()
    os.kill(run.at(0.5).strings[3], signal.SIGKILL)
    assert run.finish(exit_code=1) == runs.given_up(3) + runs.OVERLOADED
    _, account = run.check()
    last, by_cause = run.periods()[-1], account["lost_by_cause"]
    assert last["span"]["start"] <= 6_000_000 - by_cause["ended"] < 2_000_000
    assert last["span"]["end"] == 6_000_000 and last["strings"] == list(range(8))
    assert {"ended", "overloaded"} <= set(last["causes"])
    assert account["blind"] == by_cause["overloaded"]


def a_run_behind_a_hung_disk_stops_growing_and_can_be_ended():
    # The memory is short, so that few notices wait for a string that a busy machine makes late.
    run = Run("hung", "--for 45s --noise 100000 --threshold 5 --samples 1 "
                      "--buffer 8 --memory 200ms").watching()
    with run.hung_disk():
        assert run.stderr.readline() == runs.OVERLOADED
        time.sleep(1)

        # Just the times of two seconds' hits would take 12 MB.
        before = run.memory_bytes("VmRSS")
        time.sleep(2)
        assert run.memory_bytes("VmRSS") - before < 4 << 20
        signaled_at = (time.monotonic() - run.began) * 1e6
        run.terminate()
        time.sleep(0.5)
    assert run.finish() == ""
    events, account = run.check()
    assert sum(len(event["hits"]) * 128 + 8 * 64 for event in events) > 8 << 20
    assert signaled_at < account["until"] < signaled_at + 2_000_000
    assert run.periods()[-1]["span"]["end"] == account["until"]


def so_much_noise_that_an_event_would_never_end_overloads_a_run():
    options = "--for 1s --noise 100000 --threshold 1 --samples 1 --buffer 8 --memory 40s"
    events, account = runs.observe("noisy", options, errors=runs.OVERLOADED)
    assert events and all(event["complete"] for event in events) and account["until"] == 1_000_000


def requests_that_pile_up_overload_a_run():
    # This calls for 40 million replies a second, so requests pile up though each event is short.
    options = ("--for 1s --strings 100 --noise 5000 --threshold 1 --window 0s --margin 0s "
               "--samples 1 --buffer 8 --memory 40s")
    events, account = runs.observe("swamped", options, errors=runs.OVERLOADED)
    assert len(events) > 1000 and account["lost"] == account["lost_by_cause"]["overloaded"]
    assert account["until"] == 1_000_000


an_endless_event_is_cut_into_several()
a_dead_string_and_an_overload_lose_their_time_once()
a_run_behind_a_hung_disk_stops_growing_and_can_be_ended()

# These keep every processor busy.
runs.take_the_whole_machine()
so_much_noise_that_an_event_would_never_end_overloads_a_run()
requests_that_pile_up_overload_a_run()
