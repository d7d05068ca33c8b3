#!/usr/bin/env python3
"""Checks that `--buffer` bounds the watcher's memory."""
import runs
from runs import Run


def an_event_that_reaches_far_into_skipped_time_stays_within_the_memory():
    run = Run("long", "--for 5s --noise 100000 --samples 1 --memory 1m --buffer 32 --margin 14s")

    # A child's figure starts from this script's own, so this has to be the first check.
    peak = run.finish_for_memory()
    assert peak < 300_000_000, peak
    [event], account = run.check()
    assert event["span"] == {"start": 0, "end": 5_000_000}
    assert event["missing"] and all(loss["cause"] == "no_room" for loss in event["missing"])
    assert account["lost_by_cause"]["no_room"] > 0

    # The readings of the hits that were seen do fit.
    assert len(event["readings"]) >= len(event["hits"])


def catching_up_after_a_pause_takes_about_six_times_the_buffer():
    run = Run("paused", "--for 45s --strings 50 --noise 300 --threshold 1 "
                        "--samples 1 --buffer 16").watching()
    runs.freeze([run.pid], 4)
    runs.wait_until(lambda: run.account()["until"] > 4_500_000)
    peak = run.memory_bytes("VmHWM")
    errors = run.stop()
    assert peak < 7 * (16 << 20), peak
    assert errors == runs.OVERLOADED
    run.check()


# Millions of readings keep every processor busy.
runs.take_the_whole_machine()
an_event_that_reaches_far_into_skipped_time_stays_within_the_memory()
catching_up_after_a_pause_takes_about_six_times_the_buffer()
