#!/usr/bin/env python3
"""Checks that the real program finds every coincidence in its light, by the rule it was given."""
import rules
import runs

# The light depends only on these options, and not on the rule. The memory is long, so that a busy
# machine doesn't make a string late.
light = "--for 500ms --strings 6 --noise 4000 --flashes 200 --seed 7 --samples 1 --memory 40s"


def observe(folder, rule):
    events, account = runs.observe(folder, f"{light} {rule}")
    assert account["lost"] == 0
    return events


# Each hit is a coincidence by this rule, so the run lists them all. There should be 12,000 of noise
# and about 350 from flashes.
hits = [hit for event in observe("all", "--threshold 1") for hit in event["hits"]]
assert 11_800 < len(hits) < 12_900

for threshold, window, margin, tail in [(3, 5, 10, 0), (2, 0, 0, 0), (4, 60, 300, 0), (6, 3, 1, 0),
                                        (2, 0, 0, 2000), (4, 60, 300, 500)]:
    events = observe(f"threshold-{threshold}-tail-{tail}", f"--threshold {threshold} "
                     f"--window {window}us --margin {margin}us --tail {tail}us")
    rule = {"threshold": threshold, "window": window, "margin": margin, "tail": tail}
    spans = rules.event_spans(hits, rule, until=500_000)
    assert spans and [event["span"] for event in events] == spans
    for event in events:
        assert event["hits"] == [hit for hit in hits if rules.has(event["span"], hit["time"])]
