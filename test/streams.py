#!/usr/bin/env python3
"""Checks what a run prints, and that it copes with a standard stream that's full or closed."""
import os
import signal

import runs
from runs import Run


def a_run_prints_one_line():
    # The memory is long, so that a busy machine doesn't make a string late.
    run = Run("usual", "--for 3s --memory 40s")
    assert run.finish() == ""
    assert run.printed == "15 events (0 incomplete) in 3s; lost 0s, blind for 0s\n"


def a_run_with_no_light_prints_its_line_and_leaves_empty_logs():
    run = Run("dark", "--for 1s --noise 0 --flashes 0 --memory 40s")
    assert run.finish() == ""
    assert run.printed == "0 events (0 incomplete) in 1s; lost 0s, blind for 0s\n"
    for log in ["events.jsonl", "lost.jsonl", "strings.jsonl"]:
        assert os.path.getsize(f"dark/{log}") == 0
    assert run.check()[1]["finished"]


def the_exit_code_is_a_documented_one_wherever_the_last_line_goes():
    reader, nobody_reads = os.pipe()
    os.close(reader)
    full = os.open("/dev/full", os.O_WRONLY)
    too_much = "--for 1s --noise 100000 --threshold 1 --samples 1 --buffer 1 --memory 40s"
    cases = [(nobody_reads, "--for 1ms", 0, ""), (nobody_reads, too_much, 0, runs.OVERLOADED),
             (full, "--for 1ms", 3, "output was lost"), (full, too_much, 3, runs.OVERLOADED)]
    for at, (stdout, options, exit_code, message) in enumerate(cases):
        run = Run(f"print-{at}", options, stdout=stdout)
        assert message in run.finish(exit_code) and run.account()["finished"]


def a_full_standard_error_holds_up_nothing_but_its_line():
    unread = runs.FullPipe()
    run = runs.four_strings("unread", memory="40s", stderr=unread)
    os.kill(run.strings[2], signal.SIGKILL)
    try:
        runs.wait_until(lambda: run.account()["lost"] > 500_000)
    finally:
        run.terminate()
        errors = unread.read_to_end()
    run.finish(exit_code=1)
    assert errors == runs.given_up(2)
    run.check()


a_run_prints_one_line()
a_run_with_no_light_prints_its_line_and_leaves_empty_logs()
the_exit_code_is_a_documented_one_wherever_the_last_line_goes()
a_full_standard_error_holds_up_nothing_but_its_line()
