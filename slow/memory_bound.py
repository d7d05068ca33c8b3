#!/usr/bin/env python3
"""Checks that `--buffer` bounds the watcher's memory at the highest rates of hits."""
import by_hand
from runs import Run


def a_long_margin_or_tail_stays_within_the_memory():
    options = "--for 16s --noise 100000 --samples 1 --memory 1m "
    for folder, more in [("margin", "--strings 24 --margin 14s"),
                         ("tail", "--threshold 2 --window 100us --tail 14s")]:
        run = Run(folder, options + more)
        assert run.finish_for_memory() < 2_000_000_000
        assert run.account()["finished"]


with by_hand.in_an_empty_folder():
    a_long_margin_or_tail_stays_within_the_memory()
