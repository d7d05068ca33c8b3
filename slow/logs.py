#!/usr/bin/env python3
"""Holds a long lock on a log while standard error is full, with the usual memory."""
import fcntl
import time

import by_hand
import runs
from runs import Run


def a_lock_and_a_full_standard_error_cost_no_time():
    unread = runs.FullPipe()
    run = Run("held", "--for 45s", stderr=unread).watching()
    with run.at(1).locked("events.jsonl", fcntl.LOCK_SH):
        time.sleep(15)
    time.sleep(24)
    unread.read_to_end()
    run.finish()
    events, account = run.check()
    assert len(events) == 195 and all(event["complete"] for event in events)
    assert account["lost"] == 0


with by_hand.in_an_empty_folder():
    a_lock_and_a_full_standard_error_cost_no_time()
