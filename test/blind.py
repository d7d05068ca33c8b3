#!/usr/bin/env python3
"""Overloads real runs, and checks that they go blind for a while and carry on."""
import os
import re
import signal
import time

import rules
import runs

# The first event would never end. The memory is long, so that a busy machine doesn't make a string
# late.
endless = "--for 6s --threshold 1 --margin 100ms --samples 1 --buffer 1 --memory 40s"


def memory_bytes(process, measure):
    with open(f"/proc/{process.pid}/status") as file:
        return int(re.search(rf"{measure}:\s*(\d+)", file.read())[1]) << 10


def an_endless_event_is_cut_into_several():
    assert runs.finish(runs.start("endless", endless)) == runs.OVERLOADED
    events, account = runs.check("endless")
    assert len(events) >= 2 and account["until"] == 6_000_000
    assert 0 < account["lost_by_cause"]["overloaded"] == account["blind"] == account["lost"]


def a_dead_string_and_an_overload_lose_their_time_once():
    process, strings = runs.start_watching("dead", endless + " --restarts 0")
    time.sleep(0.5)
    os.kill(strings[3], signal.SIGKILL)
    assert runs.finish(process, exit_code=1) == runs.given_up(3) + runs.OVERLOADED
    _, account = runs.check("dead")
    last, by_cause = rules.read_lines("dead/lost.jsonl")[-1], account["lost_by_cause"]
    assert last["span"]["start"] <= 6_000_000 - by_cause["ended"] < 2_000_000
    assert last["span"]["end"] == 6_000_000 and last["strings"] == list(range(8))
    assert {"ended", "overloaded"} <= set(last["causes"])
    assert account["blind"] == by_cause["overloaded"]


def a_run_behind_a_hung_disk_stops_growing_and_can_be_ended():
    # The memory is short, so that few notices wait for a string that a busy machine makes late.
    process, _ = runs.start_watching("hung", "--for 45s --noise 100000 --threshold 5 --samples 1 "
                                             "--buffer 8 --memory 200ms")
    began = time.monotonic()
    with runs.hung_disk("hung"):
        assert process.stderr.readline() == runs.OVERLOADED
        time.sleep(1)

        # Just the times of two seconds' hits would take 12 MB.
        before = memory_bytes(process, "VmRSS")
        time.sleep(2)
        assert memory_bytes(process, "VmRSS") - before < 4 << 20
        signaled_at = (time.monotonic() - began) * 1e6
        process.terminate()
        time.sleep(0.5)
    assert runs.finish(process) == ""
    events, account = runs.check("hung")
    assert sum(len(event["hits"]) * 128 + 8 * 64 for event in events) > 8 << 20
    assert signaled_at < account["until"] < signaled_at + 2_000_000
    assert rules.read_lines("hung/lost.jsonl")[-1]["span"]["end"] == account["until"]


def catching_up_after_a_pause_takes_about_six_times_the_buffer():
    process, _ = runs.start_watching("paused", "--for 45s --strings 50 --noise 300 --threshold 1 "
                                               "--samples 1 --buffer 16")
    runs.freeze([process.pid], 4)
    runs.wait_until(lambda: rules.read_account("paused")["until"] > 4_500_000)
    peak = memory_bytes(process, "VmHWM")
    process.terminate()
    errors = runs.finish(process)
    assert peak < 7 * (16 << 20), peak
    assert errors == runs.OVERLOADED
    runs.check("paused")


an_endless_event_is_cut_into_several()
a_dead_string_and_an_overload_lose_their_time_once()
a_run_behind_a_hung_disk_stops_growing_and_can_be_ended()
catching_up_after_a_pause_takes_about_six_times_the_buffer()
