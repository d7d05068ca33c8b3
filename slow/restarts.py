#!/usr/bin/env python3
"""Makes strings fail at set times, with the usual memory."""
import os
import signal
import time

import by_hand
import rules
import runs

class TimedRun(runs.Run):
    """A run that's under way. Once it has finished, its fields have what it wrote."""

    def __init__(self, folder, options):
        super().__init__(folder, options)
        self.watching()

    def signal(self, *strings, sent=signal.SIGKILL):
        for string in strings:
            self.signal_string(string, sent)
        return self

    def finished(self, exit_code=0):
        self.finish(exit_code)
        self.whats = [change["what"] for change in self.changes()]
        self.times = [change["time"] for change in self.changes()]
        self.events, self.totals = self.check()
        return self

    def undisturbed(self):
        return TimedRun(self.folder + "-undisturbed", self.options).finished()


def one_is_killed():
    run = TimedRun("one", "--for 10s --flashes 100").at(1).signal(3).finished()
    assert run.whats == ["ended", "back"] and run.times[1] - run.times[0] >= 100_000
    assert run.totals["restarts_by_string"] == [0, 0, 0, 1, 0, 0, 0, 0]
    assert run.totals["lost"] < 500_000 and run.totals["blind"] == 0
    after = rules.events_from(run.events, 2_000_000)
    assert all(event["complete"] for event in after)
    assert after == rules.events_from(run.undisturbed().events, 2_000_000)


def many_are_killed(options, killed):
    run = TimedRun(f"many-{killed}", options).at(1)
    for pid in run.strings[:killed]:
        os.kill(pid, signal.SIGKILL)
    account, others = run.finished().totals, len(run.strings) - killed
    assert account["restarts_by_string"] == [1] * killed + [0] * others
    assert account["lost_by_string"][killed:] == [0] * others


def one_event_outlasts_a_restart():
    run = TimedRun("long", "--for 4s --threshold 1 --margin 100ms --samples 1")
    run.at(1).signal(3).finished()
    [event], [whole] = run.events, run.undisturbed().events
    assert event["span"] == {"start": 0, "end": 4_000_000} and not event["complete"]
    assert {loss["string"] for loss in event["missing"]} == {3}
    for part in ["hits", "readings"]:
        kept, expected = ([hit for hit in one[part] if not 500_000 <= hit["time"] < 2_000_000]
                          for one in [event, whole])
        assert kept == expected


hanging = "--for 8s --flashes 100 --hung-after 2s"


def one_hangs():
    run = TimedRun("hung", hanging)
    descriptors = run.at(0.5).descriptors()
    run.at(1).signal(3, sent=signal.SIGSTOP).at(5)
    assert run.count_children() == (8, 0)
    assert run.descriptors() == descriptors
    assert run.finished().whats == ["hung", "back"] and abs(run.times[0] - 3_000_000) < 100_000
    [period] = [period for period in run.periods() if rules.has(period["span"], 2_000_000)]
    assert abs(period["span"]["start"] - 1_000_000) < 100_000 and period["strings"] == [3]
    assert period["span"]["end"] >= run.times[1] and {"unheard", "ended"} <= set(period["causes"])


def one_stalls():
    run = TimedRun("stalled", hanging).at(1).signal(3, sent=signal.SIGSTOP)
    assert run.at(2).signal(3, sent=signal.SIGCONT).finished().changes() == []


def all_are_paused():
    run = TimedRun("paused", hanging).at(1).signal(*range(8), sent=signal.SIGSTOP)
    runs.freeze([run.pid], 4)
    assert run.at(5.2).signal(*range(8), sent=signal.SIGCONT).finished().changes() == []


def kill_whenever_back(run, times):
    for restarts in range(times):
        run.wait_until_back(3, restarts)
        run.signal(3)


def one_keeps_failing():
    run = TimedRun("failing", "--for 6s --restarts 3").at(1)
    kill_whenever_back(run, 4)
    assert run.finished(exit_code=1).whats == ["ended", "back"] * 3 + ["ended", "given_up"]
    assert all(run.times[2 * at + 1] - run.times[2 * at] >= 100_000 << at for at in range(3))
    assert run.totals["restarts_by_string"][3] == 3
    assert run.periods()[-1]["span"]["end"] == 6_000_000


def one_begins_afresh():
    run = TimedRun("afresh", "--for 14s --restarts 1").at(1).signal(3).at(12).signal(3).finished()
    assert run.whats == ["ended", "back"] * 2
    run = TimedRun("too-soon", run.options).at(1).signal(3).at(3).signal(3).finished(exit_code=1)
    assert run.whats == ["ended", "back", "ended", "given_up"]


def all_are_killed():
    account = TimedRun("all", "--for 4s --flashes 100").at(1).signal(*range(8)).finished().totals
    assert account["until"] == 4_000_000 and account["restarts_by_string"] == [1] * 8
    assert 0 < account["blind"] < 1_000_000
    run = TimedRun("none-left", "--for 4s --flashes 100 --restarts 0").at(1).signal(*range(8))
    assert abs(run.finished(exit_code=1).totals["until"] - 1_000_000) < 100_000
    assert all(run.story(string) == ["ended", "given_up"] for string in range(8))


def a_signal_comes_while_a_try_waits():
    run = TimedRun("waiting", "")
    kill_whenever_back(run, 6)
    time.sleep(0.05)
    left = run.children()
    run.terminate()
    run.wait(timeout=1)
    assert not any(map(runs.is_running, left))
    assert run.finished(exit_code=1).whats == ["ended", "back"] * 5 + ["ended"]


with by_hand.in_an_empty_folder():
    one_is_killed()
    many_are_killed("--for 10s --flashes 100 --strings 86 --threshold 8", killed=40)
    many_are_killed("--for 10s --strings 1000 --threshold 30 --noise 10", killed=990)
    one_event_outlasts_a_restart()
    one_hangs()
    one_stalls()
    all_are_paused()
    one_keeps_failing()
    one_begins_afresh()
    all_are_killed()
    a_signal_comes_while_a_try_waits()
