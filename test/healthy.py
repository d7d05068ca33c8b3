#!/usr/bin/env python3
"""Runs with real processes and pipes, in which nothing goes wrong."""
import rules
import runs

# The memory is long, so that a busy machine doesn't make a string late.
options = "--for 1s --flashes 50 --memory 40s"
started = [runs.start("first", options), runs.start("again", options),
           runs.start("other", options + " --seed 2")]
for process in started:
    assert runs.finish(process) == ""

events, account = runs.check("first")
assert account["until"] == 1_000_000 and account["lost"] == 0
assert len(events) > 20 and all(event["complete"] for event in events)
assert rules.read_lines("first/strings.jsonl") == []

# A seed gives the same events, however the processes were scheduled.
assert runs.check("again")[0] == events
assert runs.check("other")[0] != events

# An earlier run is never overwritten.
assert "events.jsonl" in runs.finish(runs.start("first", "--for 1ms"), exit_code=2)
assert runs.check("first") == (events, account)

# A run that stays within its buffer skips nothing.
assert runs.finish(runs.start("usual", "--for 1s --samples 4 --memory 40s")) == ""
events, account = runs.check("usual")
assert account["lost_by_cause"]["overloaded"] == 0
assert [(event["span"]["start"], event["span"]["end"], len(event["hits"])) for event in events] == [
    (203724, 203753, 8), (336694, 336720, 4), (358853, 358880, 8), (359220, 359249, 6),
    (651708, 651734, 4), (911980, 912008, 4)]
