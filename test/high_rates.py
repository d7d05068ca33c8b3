#!/usr/bin/env python3
"""Checks that runs of four million hits lose nothing, if their events fit in `--buffer`.

At the highest rate, 32 MiB is rightly outgrown if the machine or the disk is 0.15 s late. So that
rate and that buffer are tried apart here, and together in slow/memory_bound.py.
"""
import runs
from runs import Run


def the_highest_rate_loses_nothing():
    options = "--for 5s --noise 100000 --samples 1 --memory 1m --buffer 512"
    events, account = runs.observe("roomy", options)
    assert len(events) == 192 and account["lost"] == 0


def hits_that_would_fill_the_buffer_many_times_pass_through_it():
    run = Run("slower", "--for 20s --noise 25000 --window 20us --margin 40us --samples 1 "
                        "--memory 1m --buffer 32")
    assert run.finish() == ""
    assert run.printed == "288 events (0 incomplete) in 20s; lost 0s, blind for 0s\n"


# Millions of readings keep every processor busy.
runs.take_the_whole_machine()
the_highest_rate_loses_nothing()
hits_that_would_fill_the_buffer_many_times_pass_through_it()
