#!/usr/bin/env python3
"""Overloads runs of hundreds of strings or thousands of flashes, which should then recover."""
import time

import by_hand
import rules
import runs
from runs import Run


def a_paused_watcher_catches_up():
    options = "--for 15s --strings 200"
    run = Run("paused", options).watching()
    time.sleep(1)
    runs.freeze([run.pid], 7.5)
    assert run.finish_for_memory() < 1_600_000 << 10
    assert Run("unpaused", options).finish() == ""

    def last_events(folder):
        assert rules.read_account(folder)["until"] == 15_000_000
        return [(event["span"], event["hits"], event["complete"])
                for event in rules.read_lines(f"{folder}/events.jsonl")
                if event["span"]["start"] > 13_000_000]

    last = last_events("paused")
    assert last and last == last_events("unpaused") and all(complete for _, _, complete in last)


def a_stalled_string_costs_only_a_while():
    options = "--for 20s --flashes 20000 --samples 1 --buffer 8 --memory 10s"
    run = Run("stalled", options).watching()
    time.sleep(1)
    runs.freeze([run.strings[3]], 10)
    run.finish()
    assert run.check()[1]["until"] == 20_000_000
    assert run.periods()[-1]["span"]["end"] <= 16_000_000


def too_many_strings_are_observed_by_turns():
    run = Run("wide", "--for 10s --strings 400")
    assert run.finish() == runs.OVERLOADED
    events, account = run.check()
    skipped = next(period["span"] for period in run.periods()
                   if "overloaded" in period["causes"])
    assert account["until"] == 10_000_000
    assert events[0]["span"]["end"] <= skipped["start"]
    assert skipped["end"] <= events[-1]["span"]["start"]


with by_hand.in_an_empty_folder():
    a_paused_watcher_catches_up()
    a_stalled_string_costs_only_a_while()
    too_many_strings_are_observed_by_turns()
