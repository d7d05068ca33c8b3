#!/usr/bin/env python3
"""Checks what a run prints, and that it copes with a standard stream that's full or closed."""
import os
import signal

import runs
from runs import Run


def the_exit_code_is_a_documented_one_wherever_the_last_line_goes():
    reader, nobody_reads = os.pipe()
    os.close(reader)
    full = os.open("/dev/full", os.O_WRONLY)
    too_much = "--for 1s --noise 100000 --threshold 1 --samples 1 --buffer 1 --memory 40s"
    cases = [(nobody_reads, "--for 1ms", 0, ""), (nobody_reads, too_much, 0, runs.OVERLOADED),
             (full, "--for 1ms", 3, "output was lost"), (full, too_much, 3, runs.OVERLOADED)]
    for at, (stdout, options, exit_code, message) in enumerate(cases):
        run = Run(f"print-{at}", options, stdout=stdout)
        assert message in run.finish(exit_code) and run.account()["finished"]


def a_full_standard_error_holds_up_nothing_but_its_line():
    unread = runs.FullPipe()
    run = runs.four_strings("unread", memory="40s", stderr=unread)
    os.kill(run.strings[2], signal.SIGKILL)
    try:
        runs.wait_until(lambda: run.account()["lost"] > 500_000)
    finally:
        run.terminate()
        errors = unread.read_to_end()
    run.finish(exit_code=1)
    assert errors == runs.given_up(2)
    run.check()


the_exit_code_is_a_documented_one_wherever_the_last_line_goes()
a_full_standard_error_holds_up_nothing_but_its_line()
