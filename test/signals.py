#!/usr/bin/env python3
"""Signals the watcher. One signal only ends its watching, and after that another can kill it."""
import contextlib
import fcntl
import itertools
import os
import signal
import termios
import time
from functools import partial

import runs
from runs import Run

SIGNALS = [signal.SIGINT, signal.SIGTERM, signal.SIGHUP]
options = "--for 2s --flashes 100 --samples 1 --memory 40s"


# Each stage starts a run, and yields it once it has got that far. Where it can, it holds it there.
@contextlib.contextmanager
def making_its_files(folder):
    run = Run(folder, options)
    while run.poll() is None and not os.path.exists(f"{folder}/events.jsonl"):
        time.sleep(0.0002)
    yield run


@contextlib.contextmanager
def watching(folder):
    yield Run(folder, options).watching()


@contextlib.contextmanager
def writing(folder):
    run = Run(folder, options).watching()
    with run.hung_disk():
        time.sleep(3)
        yield run


@contextlib.contextmanager
def finished_but_for(stream, folder, more_options=""):
    unread = runs.FullPipe()
    run = Run(folder, options + more_options, **{stream: unread}).watching()
    runs.wait_until(lambda: run.account()["finished"])
    yield run
    unread.make_room()


def warning(folder):
    return finished_but_for("stderr", folder, " --noise 1000 --threshold 1 --margin 1s --buffer 1")


def printing(folder):
    return finished_but_for("stdout", folder)


@contextlib.contextmanager
def exiting(folder):
    run = Run(folder, options)
    run.stdout.readline()
    yield run


def a_first_signal_lets_the_writing_finish(folder, sent):
    with writing(folder) as run:
        run.send_signal(sent)
    assert run.finish() == ""
    events, account = run.check()
    assert account["until"] == 2_000_000 and events[-1]["span"]["start"] > 1_900_000


def one_signal_never_kills(folder, stage, sent):
    with stage(folder) as run:
        run.send_signal(sent)
        time.sleep(0.1)
    run.finish()
    assert run.check()[1]["incomplete_events"] == 0


def a_further_signal_kills(folder, stage, sent):
    with stage(folder) as run:
        run.send_signal(sent)
        time.sleep(0.5)
        assert run.poll() is None
        run.send_signal(sent)
        run.finish(exit_code=-sent)
    assert run.account()["finished"] == (stage != writing)


def a_signal_that_ended_the_watching_was_the_first(folder, sent):
    run = Run(folder, "--for 45s --flashes 100 --memory 40s").watching()
    with run.hung_disk():
        for _ in range(2):
            time.sleep(1.5)
            run.send_signal(sent)
        run.finish(exit_code=-sent)
    assert not run.account()["finished"]


def a_signal_finishes_the_last_events(sent):
    run = runs.four_strings(sent.name, memory="40s")
    run.wait_for_event(after=0)
    os.killpg(run.pid, sent)
    assert run.finish() == ""
    events, account = run.check()
    assert events and account["lost"] == 0 and account["until"] < 45_000_000
    runs.wait_until(lambda: not any(map(runs.is_running, run.strings)))


def closing_the_terminal_is_a_normal_end():
    window, terminal = os.openpty()
    run = runs.four_strings("hung-up", memory="40s", stdout=terminal,
                            preexec_fn=lambda: fcntl.ioctl(terminal, termios.TIOCSCTTY, 0))
    os.close(terminal)
    os.close(window)
    assert run.finish() == ""
    run.check()


def a_killed_watcher_leaves_an_unfinished_account_and_no_process():
    run = runs.four_strings("cut", memory="40s")
    runs.wait_until(lambda: run.account()["events"] > 0)
    run.kill()
    run.finish(exit_code=-signal.SIGKILL)
    runs.wait_until(lambda: not any(map(runs.is_running, run.strings)))
    account = run.account()
    with open("cut/events.jsonl") as file:
        assert not account["finished"] and file.read().count("\n") >= account["events"]


def try_each(check, *choices):
    """Tries every combination side by side, each in a folder of its own."""
    runs.side_by_side([partial(check, f"{check.__name__}-{at}", *case)
                       for at, case in enumerate(itertools.product(*choices))])


# A run would inherit a signal that's ignored here, as SIGHUP is under nohup.
for number in SIGNALS:
    signal.signal(number, signal.SIG_DFL)

for number in SIGNALS:
    a_signal_finishes_the_last_events(number)
closing_the_terminal_is_a_normal_end()
a_killed_watcher_leaves_an_unfinished_account_and_no_process()
try_each(one_signal_never_kills,
         [making_its_files, watching, writing, warning, printing, exiting], SIGNALS)
try_each(a_first_signal_lets_the_writing_finish, SIGNALS)
try_each(a_further_signal_kills, [writing, warning, printing], SIGNALS)
try_each(a_signal_that_ended_the_watching_was_the_first, SIGNALS)
