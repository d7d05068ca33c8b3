#!/usr/bin/env python3
"""Stops and kills the real processes, and checks that the account shows the time that's lost."""
import os
import signal
import time

import runs


def two_frozen_strings_lose_their_time_once():
    run = runs.four_strings("frozen", memory="1s")
    runs.freeze(run.strings[:2], 1.5)
    run.wait_for_event(after=1_500_000)
    run.stop()
    _, account = run.check()
    by_string = account["lost_by_string"]
    assert min(by_string[:2]) > 1_000_000 and account["blind"] > 1_000_000
    assert account["lost"] <= sum(by_string) - account["blind"]


def a_frozen_watcher_still_finds_the_events_whose_readings_are_gone():
    run = runs.four_strings("late", memory="1s")
    runs.freeze([run.pid], 2)
    run.wait_for_event(after=2_000_000)
    run.stop()
    events, account = run.check()
    assert account["lost_by_cause"]["overwritten"] > 0
    assert any(event["hits"] and not event["readings"] for event in events)


def a_killed_string_is_lost_from_then_on():
    run = runs.four_strings("killed", memory="40s")
    os.kill(run.strings[2], signal.SIGKILL)
    time.sleep(1)
    run.wait_for_event(after=0, complete=False)
    assert run.stop(exit_code=1) == runs.given_up(2)
    events, account = run.check()
    assert account["lost_by_string"] == [0, 0, account["lost"], 0] and account["blind"] == 0
    assert account["lost_by_cause"]["ended"] > 500_000 and not events[-1]["complete"]


two_frozen_strings_lose_their_time_once()
a_frozen_watcher_still_finds_the_events_whose_readings_are_gone()
a_killed_string_is_lost_from_then_on()
