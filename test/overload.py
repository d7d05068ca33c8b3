#!/usr/bin/env python3
"""Runs at the largest sizes, with more readings than the pipes and the disk can carry."""
import runs
from runs import Run

# A thousand strings can keep another script's processes from running for seconds, and a string that
# waits that long has rightly hung.
runs.take_the_whole_machine()

# The replies add up to about 6 GB a second. Readings are lost, but no notice is, so the events are
# the same as those of a run with tiny replies. The buffer has room for all the hits and missing
# replies, or else the run would rightly go blind whenever the disk fell behind.
options = "--for 300ms --flashes 20000 --memory 4s"
bulky_run = Run("bulky", options + " --samples 65536 --buffer 8")
bulky_run.finish()
bulky, account = bulky_run.check()
tiny, _ = runs.observe("tiny", options + " --samples 1")
assert sum(len(event["hits"]) * 128 + 8 * 64 for event in tiny) < 8 << 20
assert account["incomplete_events"] > 0 and account["lost_by_cause"]["unheard"] == 0
assert [event["hits"] for event in bulky] == [event["hits"] for event in tiny]

events, account = runs.observe("wide", "--for 1s --strings 1000 --threshold 30 --memory 40s")
assert events and account["lost"] == 0

# With this much noise, the first event would never end.
options = "--for 1s --noise 100000 --threshold 1 --samples 1 --buffer 8 --memory 40s"
events, account = runs.observe("endless", options, errors=runs.OVERLOADED)
assert events and all(event["complete"] for event in events) and account["until"] == 1_000_000

# This calls for 40 million replies a second, so requests pile up though each event is short.
options = ("--for 1s --strings 100 --noise 5000 --threshold 1 --window 0s --margin 0s "
           "--samples 1 --buffer 8 --memory 40s")
events, account = runs.observe("swamped", options, errors=runs.OVERLOADED)
assert len(events) > 1000 and account["lost"] == account["lost_by_cause"]["overloaded"]
assert account["until"] == 1_000_000
