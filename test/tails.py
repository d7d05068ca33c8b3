#!/usr/bin/env python3
"""Checks that real runs keep the late light after an event."""
import hashlib
import time

import runs
from runs import Run

# This light has one event in its first three seconds, which starts at 536506.
one_flash = "--flashes 1 --seed 20 --samples 1"


def observe(folder, options):
    events, account = runs.observe(folder, options)
    assert account["lost"] == 0 and all(event["complete"] for event in events)
    return events


def outline(event):
    return event["span"]["start"], event["span"]["end"], len(event["hits"])


def total(events, part):
    return sum(len(event[part]) for event in events)


def a_tail_adds_light_to_the_same_events():
    # The memory is long, so that a busy machine doesn't make a string late.
    plain = observe("plain", "--for 3s --memory 40s")
    tailed = observe("tailed", "--for 3s --memory 40s --tail 300us")
    assert len(tailed) == len(plain) == 15
    for event, without in zip(tailed, plain):
        assert event["number"] == without["number"]
        assert event["span"]["start"] == without["span"]["start"]
        assert event["coincidence"] == without["coincidence"]
    assert total(tailed, "hits") == total(tailed, "readings") == 106 and total(plain, "hits") == 86
    assert outline(tailed[0]) == (203724, 204053, 11)
    assert outline(tailed[-1]) == (2999745, 3000000, 8)


def no_tail_gives_the_events_of_a_build_without_the_option():
    for folder, option in [("default", ""), ("zero", "--tail 0s")]:
        assert outline(observe(folder, f"--for 3s --memory 40s {option}")[0]) == (203724, 203753, 8)
        with open(f"{folder}/events.jsonl", "rb") as file:
            assert hashlib.sha256(file.read()).hexdigest() == (
                "596bd09db4f22eee21835f0ab825e1c4e10bd90a6c3e367f4164a9935d7d15f3")


def a_tail_leaves_out_its_end():
    [short] = observe("short", "--for 300ms --memory 40s --tail 224us")
    [longer] = observe("longer", "--for 300ms --memory 40s --tail 225us")
    assert outline(short) == (203724, 203977, 8) and outline(longer) == (203724, 203978, 9)
    assert longer["hits"][-1] == {"string": 6, "time": 203977} and len(longer["readings"]) == 9


def the_longest_tail_is_allowed():
    assert runs.observe("longest", "--for 100ms --tail 249985us")[0] == []


def a_string_that_dies_in_a_tail_is_missing_from_it():
    options = f"--for 3s {one_flash} --memory 8s --restarts 0"
    [whole] = observe("whole", f"{options} --tail 1900ms")
    assert outline(whole) == (536506, 2436533, 7723)

    def with_a_kill(folder, option):
        # That's the middle of the tail, so a busy machine has time to be late.
        run = Run(folder, f"{options} {option}").watching()
        time.sleep(1.5)
        run.signal_string(3)
        assert run.finish(exit_code=1) == runs.given_up(3)
        [event], _ = run.check()
        return event

    # `check` has made sure that it lists all the time from the failure on.
    event = with_a_kill("killed", "--tail 1900ms")
    assert event["span"] == whole["span"] and not event["complete"]
    assert {loss["string"] for loss in event["missing"]} == {3}
    assert with_a_kill("killed-after", "")["complete"]


def a_signal_cuts_a_tail_off():
    run = Run("signaled", f"{one_flash} --memory 1m --tail 10s").watching()
    time.sleep(1)
    run.terminate()
    signaled_at = time.monotonic()
    assert run.finish() == "" and time.monotonic() - signaled_at < 4
    [event], account = run.check()
    assert event["complete"] and event["span"] == {"start": 536506, "end": account["until"]}


runs.side_by_side([a_tail_adds_light_to_the_same_events,
                   no_tail_gives_the_events_of_a_build_without_the_option,
                   a_tail_leaves_out_its_end,
                   the_longest_tail_is_allowed,
                   a_string_that_dies_in_a_tail_is_missing_from_it,
                   a_signal_cuts_a_tail_off])
