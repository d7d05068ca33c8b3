#!/usr/bin/env python3
"""Failures at set times, with the usual memory. They need idle cores, so the gate leaves them out.

    stet build && PROGRAM=$PWD/tmp/main slow/restarts.py
"""
import os
import signal
import sys
import tempfile
import time

sys.path.insert(0, os.path.join(os.path.dirname(os.path.abspath(__file__)), "..", "test"))
import rules
import runs


class Run:
    def __init__(self, folder, options):
        self.folder, self.options = folder, options
        self.process, self.strings = runs.start_watching(folder, options)
        self.began = time.monotonic()

    def at(self, seconds):
        time.sleep(max(self.began + seconds - time.monotonic(), 0))
        return self

    def signal(self, *strings, sent=signal.SIGKILL):
        for string in strings:
            runs.signal_string(self.process, string, sent)
        return self

    def finish(self, exit_code=0):
        runs.finish(self.process, exit_code)
        self.periods = rules.read_lines(f"{self.folder}/lost.jsonl")
        self.changes = rules.read_lines(f"{self.folder}/strings.jsonl")
        self.story = [change["what"] for change in self.changes]
        self.times = [change["time"] for change in self.changes]
        self.events, self.account = runs.check(self.folder)
        return self

    def undisturbed(self):
        return Run(self.folder + "-undisturbed", self.options).finish()


def one_is_killed():
    run = Run("one", "--for 10s --flashes 100").at(1).signal(3).finish()
    assert run.story == ["ended", "back"] and run.times[1] - run.times[0] >= 100_000
    assert run.account["restarts_by_string"] == [0, 0, 0, 1, 0, 0, 0, 0]
    assert run.account["lost"] < 500_000 and run.account["blind"] == 0
    after = rules.events_from(run.events, 2_000_000)
    assert all(event["complete"] for event in after)
    assert after == rules.events_from(run.undisturbed().events, 2_000_000)


def many_are_killed(options, killed):
    run = Run(f"many-{killed}", options).at(1)
    for pid in run.strings[:killed]:
        os.kill(pid, signal.SIGKILL)
    account, others = run.finish().account, len(run.strings) - killed
    assert account["restarts_by_string"] == [1] * killed + [0] * others
    assert account["lost_by_string"][killed:] == [0] * others


def one_event_outlasts_a_restart():
    run = Run("long", "--for 4s --threshold 1 --margin 100ms --samples 1").at(1).signal(3).finish()
    [event], [whole] = run.events, run.undisturbed().events
    assert event["span"] == {"start": 0, "end": 4_000_000} and not event["complete"]
    assert {loss["string"] for loss in event["missing"]} == {3}
    for part in ["hits", "readings"]:
        kept, expected = ([hit for hit in one[part] if not 500_000 <= hit["time"] < 2_000_000]
                          for one in [event, whole])
        assert kept == expected


hanging = "--for 8s --flashes 100 --hung-after 2s"


def one_hangs():
    run = Run("hung", hanging)
    descriptors = runs.descriptors(run.at(0.5).process)
    run.at(1).signal(3, sent=signal.SIGSTOP).at(5)
    assert runs.count_children(run.process) == (8, 0)
    assert runs.descriptors(run.process) == descriptors
    assert run.finish().story == ["hung", "back"] and abs(run.times[0] - 3_000_000) < 100_000
    [period] = [period for period in run.periods if rules.has(period["span"], 2_000_000)]
    assert abs(period["span"]["start"] - 1_000_000) < 100_000 and period["strings"] == [3]
    assert period["span"]["end"] >= run.times[1] and {"unheard", "ended"} <= set(period["causes"])


def one_stalls():
    run = Run("stalled", hanging).at(1).signal(3, sent=signal.SIGSTOP)
    assert run.at(2).signal(3, sent=signal.SIGCONT).finish().changes == []


def all_are_paused():
    run = Run("paused", hanging).at(1).signal(*range(8), sent=signal.SIGSTOP)
    runs.freeze([run.process.pid], 4)
    assert run.at(5.2).signal(*range(8), sent=signal.SIGCONT).finish().changes == []


def kill_whenever_back(run, times):
    for restarts in range(times):
        runs.wait_until_back(run.folder, 3, restarts)
        run.signal(3)


def one_keeps_failing():
    run = Run("failing", "--for 6s --restarts 3").at(1)
    kill_whenever_back(run, 4)
    assert run.finish(exit_code=1).story == ["ended", "back"] * 3 + ["ended", "given_up"]
    assert all(run.times[2 * at + 1] - run.times[2 * at] >= 100_000 << at for at in range(3))
    assert run.account["restarts_by_string"][3] == 3
    assert run.periods[-1]["span"]["end"] == 6_000_000


def one_begins_afresh():
    run = Run("afresh", "--for 14s --restarts 1").at(1).signal(3).at(12).signal(3).finish()
    assert run.story == ["ended", "back"] * 2
    run = Run("too-soon", run.options).at(1).signal(3).at(3).signal(3).finish(exit_code=1)
    assert run.story == ["ended", "back", "ended", "given_up"]


def all_are_killed():
    account = Run("all", "--for 4s --flashes 100").at(1).signal(*range(8)).finish().account
    assert account["until"] == 4_000_000 and account["restarts_by_string"] == [1] * 8
    assert 0 < account["blind"] < 1_000_000
    run = Run("none-left", "--for 4s --flashes 100 --restarts 0").at(1).signal(*range(8))
    assert abs(run.finish(exit_code=1).account["until"] - 1_000_000) < 100_000
    assert all(rules.story(run.folder, string) == ["ended", "given_up"] for string in range(8))


def a_signal_comes_while_a_try_waits():
    run = Run("waiting", "")
    kill_whenever_back(run, 6)
    time.sleep(0.05)
    left = runs.children(run.process)
    run.process.terminate()
    run.process.wait(timeout=1)
    assert not any(map(runs.is_running, left))
    assert run.finish(exit_code=1).story == ["ended", "back"] * 5 + ["ended"]


with tempfile.TemporaryDirectory() as scratch:
    os.chdir(scratch)
    one_is_killed()
    many_are_killed("--for 10s --flashes 100 --strings 86 --threshold 8", killed=40)
    many_are_killed("--for 10s --strings 1000 --threshold 30 --noise 10", killed=990)
    one_event_outlasts_a_restart()
    one_hangs()
    one_stalls()
    all_are_paused()
    one_keeps_failing()
    one_begins_afresh()
    all_are_killed()
    a_signal_comes_while_a_try_waits()
