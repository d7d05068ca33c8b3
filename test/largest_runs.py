#!/usr/bin/env python3
"""Runs at the largest sizes: the bulkiest replies, the most strings and a very long event."""
import time

import runs
from runs import Run


def bulky_replies_cost_readings_but_no_notice():
    # The replies add up to about 6 GB a second, and the events should still be those of a run with
    # tiny replies. The buffer has room for all the hits and missing replies, or else the run would
    # rightly go blind whenever the disk fell behind.
    options = "--for 300ms --flashes 20000 --memory 4s"
    bulky_run = Run("bulky", options + " --samples 65536 --buffer 8")
    bulky_run.finish()
    bulky, account = bulky_run.check()
    tiny, _ = runs.observe("tiny", options + " --samples 1")
    assert sum(len(event["hits"]) * 128 + 8 * 64 for event in tiny) < 8 << 20
    assert account["incomplete_events"] > 0 and account["lost_by_cause"]["unheard"] == 0
    assert [event["hits"] for event in bulky] == [event["hits"] for event in tiny]


def a_thousand_strings_lose_nothing():
    events, account = runs.observe("wide", "--for 1s --strings 1000 --threshold 30 --memory 40s")
    assert events and account["lost"] == 0


def a_run_exits_within_seconds_of_a_long_event_that_lacks_many_replies():
    # A short memory is what makes so many pieces.
    began = time.monotonic()
    run = Run("long", "--for 30s --strings 200 --threshold 1 --margin 5ms --noise 100 "
                      "--memory 50ms --buffer 128")
    run.finish()
    took = time.monotonic() - began
    assert took < 34, took
    account = run.account()
    assert account["finished"] and account["until"] == 30_000_000
    assert account["lost_by_cause"]["no_room"] > 0


# A thousand strings can keep another script's processes from running for seconds, and a string that
# waits that long has rightly hung.
runs.take_the_whole_machine()
bulky_replies_cost_readings_but_no_notice()
a_thousand_strings_lose_nothing()
a_run_exits_within_seconds_of_a_long_event_that_lacks_many_replies()
