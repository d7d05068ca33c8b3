#!/usr/bin/env python3
"""Checks that one signal never kills a run, and that another can once the watching is over."""
import signal
import time

import runs

options = "--for 1s --flashes 100 --memory 40s"


def a_first_signal_lets_the_writing_finish():
    process, _ = runs.start_watching("late", options)
    with runs.hung_disk("late"):
        time.sleep(1.5)
        process.send_signal(signal.SIGTERM)
    assert runs.finish(process) == ""
    events, account = runs.check("late")
    assert account["until"] == 1_000_000 and events[-1]["span"]["start"] > 900_000


a_first_signal_lets_the_writing_finish()
