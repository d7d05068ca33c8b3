#!/usr/bin/env python3
"""Restarts strings in runs that are near their limit on open files."""
import itertools
from functools import partial

import runs
from runs import Run

# Starting hundreds of strings over and over would hold up other scripts' processes.
runs.take_the_whole_machine()


def least_limit(options):
    """The lowest limit on open files with which an undisturbed run works."""
    for files in itertools.count(20):
        run = Run(f"least-{files}", f"--for 100ms {options}", preexec_fn=runs.limited_to(files))
        run.communicate(timeout=50)
        if run.returncode == 0:
            return files


# The output is always busy. The memory is long, so that a busy machine doesn't make a string late.
busy = "--strings 16 --threshold 1 --noise 0 --flashes 300 --samples 1 --memory 40s"
least = least_limit(busy)

# However little room there is, and however the tries fall together, none costs the output.
runs.side_by_side([partial(runs.survives_restarts, f"spare-{spare}", busy, least + spare,
                           seconds=3, kills=[0.2, 0.7, 1.4]) for spare in range(12)])

many = "--strings 250 --threshold 25 --flashes 20 --memory 40s"
runs.survives_restarts("many", many, files=1024, seconds=5, kills=[1, 2, 3])
