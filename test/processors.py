#!/usr/bin/env python3
"""Checks that the strings leave processor time for the watcher."""
import os

import runs
from runs import Run


def the_strings_leave_the_watcher_a_processor():
    run = runs.four_strings("spared", memory="40s")
    cpus = os.sched_getaffinity(run.pid)
    for pid in run.strings:
        if len(cpus) > 1:
            assert os.sched_getaffinity(pid) == cpus - {min(cpus)}
        else:
            assert os.getpriority(os.PRIO_PROCESS, pid) == 19
    run.stop()


def on_one_processor_the_strings_have_the_lowest_priority():
    options, one = "--for 3s --memory 40s", {min(os.sched_getaffinity(0))}
    run = Run("one", options, preexec_fn=lambda: os.sched_setaffinity(0, one)).watching()
    assert [os.getpriority(os.PRIO_PROCESS, pid) for pid in run.strings] == [19] * 8
    assert os.getpriority(os.PRIO_PROCESS, run.pid) == os.getpriority(os.PRIO_PROCESS, 0)
    assert run.finish() == ""
    events, account = run.check()
    assert account["lost"] == 0 and len(events) == 15 and events == runs.observe("all", options)[0]


the_strings_leave_the_watcher_a_processor()
on_one_processor_the_strings_have_the_lowest_priority()
