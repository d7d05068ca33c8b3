#!/usr/bin/env python3
"""Checks that an event which is too long to copy waits for the log's lock, and is written whole."""
import os
import time

import runs

# The memory is long, so that a busy machine doesn't make a string late.
options = "--for 1s --threshold 1 --margin 100ms --samples 8192 --memory 40s"
process, _ = runs.start_watching("huge", options)
with runs.hung_disk("huge"):
    time.sleep(3)
    assert os.path.getsize("huge/events.jsonl") == 0
    os.rename("huge/events.jsonl", "huge/events.1")
assert runs.finish(process) == ""

[event], account = runs.check("huge")
assert event["complete"] and os.path.getsize("huge/events.jsonl") > 30_000_000
assert os.path.getsize("huge/events.1") == 0
