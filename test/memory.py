#!/usr/bin/env python3
"""Checks that `--buffer` bounds the memory of a run whose event reaches far into skipped time."""
import runs
from runs import Run

# Millions of readings keep every processor busy.
runs.take_the_whole_machine()

options = "--for 5s --noise 100000 --samples 1 --memory 1m --buffer 32"
long_margin, usual = Run("long", options + " --margin 14s"), Run("usual", options)

# A child's figure starts from this script's own, so nothing large is read before these are started.
peak = long_margin.finish_for_memory()
assert peak < 300_000_000, peak
[event], account = long_margin.check()
assert event["span"] == {"start": 0, "end": 5_000_000}
assert event["missing"] and all(loss["cause"] == "no_room" for loss in event["missing"])
assert account["lost_by_cause"]["no_room"] > 0

# The readings of the hits that were seen do fit.
assert len(event["readings"]) >= len(event["hits"])

assert usual.finish() == ""
events, account = usual.check()
assert len(events) == 192 and account["lost"] == 0
