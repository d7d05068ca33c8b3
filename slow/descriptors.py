#!/usr/bin/env python3
"""Restarts 250 strings in twenty runs that are near their limit on open files."""
import by_hand
import runs
from runs import Run


def no_restart_ends_a_run_thats_near_its_limit():
    options = "--strings 250 --threshold 25 --flashes 20"
    for attempt in range(20):
        runs.survives_restarts(f"many-{attempt}", options, files=1024, seconds=5, kills=[1, 2, 3])

    run = Run("unkilled", options + " --for 5s", preexec_fn=runs.limited_to(1024))
    run.finish()
    events, account = run.check()
    assert len(events) == 91 and account["lost"] == 0


with by_hand.in_an_empty_folder():
    no_restart_ends_a_run_thats_near_its_limit()
