#!/usr/bin/env python3
"""Ends events that have lasted minutes, or are very large. It takes about seven minutes."""
import signal
import time

import by_hand
from runs import Run

endless = "--strings 100 --threshold 1 --margin 10ms --noise 50 --memory 100ms"


def a_signal_ends_a_long_event_within_seconds():
    run = Run("signaled", endless)
    time.sleep(180)
    run.terminate()
    signaled_at = time.monotonic()
    run.finish()
    assert time.monotonic() - signaled_at < 5 and run.account()["finished"]


def the_watching_goes_on_while_a_long_event_is_finished():
    run = Run("ongoing", endless + " --for 200s --buffer 64")
    time.sleep(200)
    run.finish()
    account = run.account()
    assert account["events"] > 1 and account["lost_by_cause"]["unheard"] < 1_000_000


def a_huge_event_outlives_a_signal():
    options = "--for 2s --threshold 1 --margin 100ms --samples 65536 --buffer 1024"
    run = Run("huge", options).watching()
    time.sleep(2.2)
    run.send_signal(signal.SIGTERM)
    assert run.finish() == ""
    [event], account = run.check()
    assert event["complete"] and account["until"] == 2_000_000


with by_hand.in_an_empty_folder():
    a_signal_ends_a_long_event_within_seconds()
    the_watching_goes_on_while_a_long_event_is_finished()
    a_huge_event_outlives_a_signal()
