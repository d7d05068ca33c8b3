#!/usr/bin/env python3
"""Starts and restarts strings in runs that are near their limit on open files."""
import contextlib
import itertools
import os
from functools import partial

import runs
from runs import Run


def running_in_session(leader):
    pids = []
    for pid in map(int, filter(str.isdigit, os.listdir("/proc"))):
        with contextlib.suppress(ProcessLookupError):
            if os.getsid(pid) == leader and runs.is_running(pid):
                pids.append(pid)
    return pids


def a_run_that_cant_start_every_string_leaves_nothing_behind():
    run = Run("refused", "--for 1s --strings 100", preexec_fn=runs.limited_to(64),
              start_new_session=True)
    errors = run.finish(exit_code=2)
    assert "can't start string" in errors and "too many files are open" in errors, errors
    assert not os.path.exists("refused")
    runs.wait_until(lambda: not running_in_session(run.pid))


def least_limit(options):
    """The lowest limit on open files with which an undisturbed run works."""
    for files in itertools.count(20):
        run = Run(f"least-{files}", f"--for 100ms {options}", preexec_fn=runs.limited_to(files))
        run.communicate(timeout=50)
        if run.returncode == 0:
            return files


def no_restart_costs_the_output_however_little_room_there_is():
    # The output is always busy, and the memory is long, so that no string is late.
    busy = "--strings 16 --threshold 1 --noise 0 --flashes 300 --samples 1 --memory 40s"
    least = least_limit(busy)
    runs.side_by_side([partial(runs.survives_restarts, f"spare-{spare}", busy, least + spare,
                               seconds=3, kills=[0.2, 0.7, 1.4]) for spare in range(12)])

    many = "--strings 250 --threshold 25 --flashes 20 --memory 40s"
    runs.survives_restarts("many", many, files=1024, seconds=5, kills=[1, 2, 3])


a_run_that_cant_start_every_string_leaves_nothing_behind()

# Starting hundreds of strings over and over would hold up other scripts' processes.
runs.take_the_whole_machine()
no_restart_costs_the_output_however_little_room_there_is()
