#!/usr/bin/env python3
"""Checks that the strings leave processor time for the watcher."""
import os

import runs


def the_strings_leave_the_watcher_a_processor():
    run = runs.four_strings("spared", memory="40s")
    cpus = os.sched_getaffinity(run.pid)
    for pid in run.strings:
        if len(cpus) > 1:
            assert os.sched_getaffinity(pid) == cpus - {min(cpus)}
        else:
            assert os.getpriority(os.PRIO_PROCESS, pid) == 19
    run.stop()


the_strings_leave_the_watcher_a_processor()
