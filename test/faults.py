#!/usr/bin/env python3
"""Stops and kills the real processes, and checks that the account shows it."""
import fcntl
import json
import os
import resource
import signal
import termios
import time

import runs
from runs import Run, freeze, is_running, wait_until


def start_watching(folder, memory, **popen_options):
    """Returns a run of four strings that's under way."""
    options = f"--for 45s --strings 4 --threshold 3 --flashes 100 --memory {memory} --restarts 0"
    return Run(folder, options, start_new_session=True, **popen_options).watching()


def wait_for_event(folder, after, complete=True):
    def has_come():
        with open(f"{folder}/events.jsonl") as file:
            events = [json.loads(line) for line in file if line.endswith("\n")]
        return any(e["complete"] == complete and e["span"]["start"] > after for e in events)

    wait_until(has_come)


def a_signal_finishes_the_last_events(sent):
    # The run would inherit a signal that's ignored here, as SIGHUP is under nohup.
    signal.signal(sent, signal.SIG_DFL)
    run = start_watching(sent.name, "40s")
    wait_for_event(sent.name, after=0)
    os.killpg(run.pid, sent)
    assert run.finish() == ""
    events, account = run.check()
    assert events and account["lost"] == 0 and account["until"] < 45_000_000
    wait_until(lambda: not any(map(is_running, run.strings)))


def closing_the_terminal_is_a_normal_end():
    window, terminal = os.openpty()
    run = start_watching("hung-up", "40s", stdout=terminal,
                         preexec_fn=lambda: fcntl.ioctl(terminal, termios.TIOCSCTTY, 0))
    os.close(terminal)
    os.close(window)
    assert run.finish() == ""
    run.check()


def the_exit_code_is_a_documented_one_wherever_the_last_line_goes():
    reader, nobody_reads = os.pipe()
    os.close(reader)
    full = os.open("/dev/full", os.O_WRONLY)
    too_much = "--for 1s --noise 100000 --threshold 1 --samples 1 --buffer 1 --memory 40s"
    cases = [(nobody_reads, "--for 1ms", 0, ""), (nobody_reads, too_much, 0, runs.OVERLOADED),
             (full, "--for 1ms", 3, "output was lost"), (full, too_much, 3, runs.OVERLOADED)]
    for at, (stdout, options, exit_code, message) in enumerate(cases):
        run = Run(f"print-{at}", options, stdout=stdout)
        assert message in run.finish(exit_code) and run.account()["finished"]


def the_strings_leave_the_watcher_a_processor():
    run = start_watching("spared", "40s")
    cpus = os.sched_getaffinity(run.pid)
    for pid in run.strings:
        if len(cpus) > 1:
            assert os.sched_getaffinity(pid) == cpus - {min(cpus)}
        else:
            assert os.getpriority(os.PRIO_PROCESS, pid) == 19
    run.stop()


def two_frozen_strings_lose_their_time_once():
    run = start_watching("frozen", "1s")
    freeze(run.strings[:2], 1.5)
    wait_for_event("frozen", after=1_500_000)
    run.stop()
    _, account = run.check()
    by_string = account["lost_by_string"]
    assert min(by_string[:2]) > 1_000_000 and account["blind"] > 1_000_000
    assert account["lost"] <= sum(by_string) - account["blind"]


def a_frozen_watcher_still_finds_the_events_whose_readings_are_gone():
    run = start_watching("late", "1s")
    freeze([run.pid], 2)
    wait_for_event("late", after=2_000_000)
    run.stop()
    events, account = run.check()
    assert account["lost_by_cause"]["overwritten"] > 0
    assert any(event["hits"] and not event["readings"] for event in events)


def a_killed_string_is_lost_from_then_on():
    run = start_watching("killed", "40s")
    os.kill(run.strings[2], signal.SIGKILL)
    time.sleep(1)
    wait_for_event("killed", after=0, complete=False)
    assert run.stop(exit_code=1) == runs.given_up(2)
    events, account = run.check()
    assert account["lost_by_string"] == [0, 0, account["lost"], 0] and account["blind"] == 0
    assert account["lost_by_cause"]["ended"] > 500_000 and not events[-1]["complete"]


def a_full_standard_error_holds_up_nothing_but_its_line():
    unread = runs.FullPipe()
    run = start_watching("unread", "40s", stderr=unread)
    os.kill(run.strings[2], signal.SIGKILL)
    try:
        wait_until(lambda: run.account()["lost"] > 500_000)
    finally:
        run.terminate()
        errors = unread.read_to_end()
    run.finish(exit_code=1)
    assert errors == runs.given_up(2)
    run.check()


def a_killed_watcher_leaves_an_unfinished_account_and_no_process():
    run = start_watching("cut", "40s")
    wait_until(lambda: run.account()["events"] > 0)
    run.kill()
    run.finish(exit_code=-signal.SIGKILL)
    wait_until(lambda: not any(map(is_running, run.strings)))
    account = run.account()
    with open("cut/events.jsonl") as file:
        assert not account["finished"] and file.read().count("\n") >= account["events"]


def a_full_disk_ends_the_run():
    def limit_file_size():
        resource.setrlimit(resource.RLIMIT_FSIZE, (100_000, 100_000))

    run = Run("full", "--for 45s --flashes 100", preexec_fn=limit_file_size)
    assert "output was lost" in run.finish(exit_code=3)
    assert not run.account()["finished"]


a_signal_finishes_the_last_events(signal.SIGINT)
a_signal_finishes_the_last_events(signal.SIGTERM)
a_signal_finishes_the_last_events(signal.SIGHUP)
the_exit_code_is_a_documented_one_wherever_the_last_line_goes()
closing_the_terminal_is_a_normal_end()
the_strings_leave_the_watcher_a_processor()
two_frozen_strings_lose_their_time_once()
a_frozen_watcher_still_finds_the_events_whose_readings_are_gone()
a_killed_string_is_lost_from_then_on()
a_full_standard_error_holds_up_nothing_but_its_line()
a_killed_watcher_leaves_an_unfinished_account_and_no_process()
a_full_disk_ends_the_run()
