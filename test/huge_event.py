#!/usr/bin/env python3
"""Checks that an event which is too long to copy waits for the log's lock, and is written whole."""
import os
import time

from runs import Run

# The memory is long, so that a busy machine doesn't make a string late.
options = "--for 1s --threshold 1 --margin 100ms --samples 8192 --memory 40s"
run = Run("huge", options).watching()
with run.hung_disk():
    time.sleep(3)
    assert os.path.getsize("huge/events.jsonl") == 0
    os.rename("huge/events.jsonl", "huge/events.1")
assert run.finish() == ""

[event], account = run.check()
assert event["complete"] and os.path.getsize("huge/events.jsonl") > 30_000_000
assert os.path.getsize("huge/events.1") == 0
