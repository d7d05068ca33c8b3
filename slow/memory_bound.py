#!/usr/bin/env python3
"""Checks that `--buffer` bounds the watcher's memory at the highest rates of hits."""
import by_hand
import runs
from runs import Run


def a_long_margin_or_tail_stays_within_the_memory():
    options = "--for 16s --noise 100000 --samples 1 --memory 1m "
    for folder, more in [("margin", "--strings 24 --margin 14s"),
                         ("tail", "--threshold 2 --window 100us --tail 14s")]:
        run = Run(folder, options + more)
        assert run.finish_for_memory() < 2_000_000_000
        assert run.account()["finished"]


def with_the_usual_margin_a_small_buffer_loses_nothing():
    options = "--for 5s --noise 100000 --samples 1 --memory 1m --buffer 32"
    events, account = runs.observe("usual", options)
    assert len(events) == 192 and account["lost"] == 0


with by_hand.in_an_empty_folder():
    a_long_margin_or_tail_stays_within_the_memory()
    with_the_usual_margin_a_small_buffer_loses_nothing()
