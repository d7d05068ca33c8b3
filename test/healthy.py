#!/usr/bin/env python3
"""Runs with real processes and pipes, in which nothing goes wrong."""
import runs
from runs import Run

# The memory is long, so that a busy machine doesn't make a string late.
options = "--for 1s --flashes 50 --memory 40s"
first, again = Run("first", options), Run("again", options)
other = Run("other", options + " --seed 2")
for run in [first, again, other]:
    assert run.finish() == ""

events, account = first.check()
assert account["until"] == 1_000_000 and account["lost"] == 0
assert len(events) > 20 and all(event["complete"] for event in events)
assert first.changes() == []

# A seed gives the same events, however the processes were scheduled.
assert again.check()[0] == events
assert other.check()[0] != events

# An earlier run is never overwritten.
assert "events.jsonl" in Run("first", "--for 1ms").finish(exit_code=2)
assert first.check() == (events, account)

# A run that stays within its buffer skips nothing.
events, account = runs.observe("usual", "--for 1s --samples 4 --memory 40s")
assert account["lost_by_cause"]["overloaded"] == 0
assert [(event["span"]["start"], event["span"]["end"], len(event["hits"])) for event in events] == [
    (203724, 203753, 8), (336694, 336720, 4), (358853, 358880, 8), (359220, 359249, 6),
    (651708, 651734, 4), (911980, 912008, 4)]
