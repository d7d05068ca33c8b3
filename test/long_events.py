#!/usr/bin/env python3
"""Checks that a run exits within seconds of a long event that lacks many replies."""
import time

import runs
from runs import Run

# These strings keep every processor busy, and a short memory is what makes so many pieces.
runs.take_the_whole_machine()

began = time.monotonic()
run = Run("long", "--for 30s --strings 200 --threshold 1 --margin 5ms --noise 100 --memory 50ms "
                  "--buffer 128")
run.finish()
took = time.monotonic() - began
assert took < 34, took
account = run.account()
assert account["finished"] and account["until"] == 30_000_000
assert account["lost_by_cause"]["no_room"] > 0
