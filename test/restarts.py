#!/usr/bin/env python3
"""Makes real strings fail, and checks that they're replaced. slow/restarts.py checks the timing."""
import os
import shutil
import signal
import time

import rules
import runs

# The memory is long, so that a busy machine doesn't make a string late.
options = "--for 45s --flashes 100 --samples 16 --memory 40s"
impatient = "--for 45s --flashes 100 --samples 16 --memory 2s --hung-after 4s"


def stop(process, exit_code=0):
    process.terminate()
    return runs.finish(process, exit_code)


def a_killed_string_comes_back_with_the_same_light():
    process, _ = runs.start_watching("killed", options)
    runs.signal_string(process, 3)
    runs.wait_until_back("killed", 3)
    time.sleep(1)
    assert stop(process) == "flash: string 3 has ended\nflash: string 3 is back\n"
    events, account = runs.check("killed")
    assert account["restarts_by_string"] == [0, 0, 0, 1, 0, 0, 0, 0] and account["blind"] == 0
    assert account["lost_by_string"] == [0, 0, 0, account["lost"], 0, 0, 0, 0]

    (_, _), (_, back) = rules.changes("killed", 3)
    runs.finish(runs.start("undisturbed", options.replace("45s", f"{account['until']}us")))
    after = rules.events_from(events, back)
    assert after and after == rules.events_from(runs.check("undisturbed")[0], back)


def a_hung_string_is_replaced_and_leaves_nothing_behind():
    process, _ = runs.start_watching("hung", impatient)
    time.sleep(0.5)
    descriptors = runs.descriptors(process)
    runs.signal_string(process, 3, signal.SIGSTOP)
    runs.wait_until_back("hung", 3)
    runs.wait_until(lambda: runs.count_children(process) == (8, 0))
    runs.wait_until(lambda: runs.descriptors(process) <= descriptors)
    assert stop(process) == "flash: string 3 has hung\nflash: string 3 is back\n"
    runs.check("hung")
    (_, hung), (_, back) = rules.changes("hung", 3)
    assert any(period["span"]["start"] <= hung - 3_900_000 and back <= period["span"]["end"]
               and {"unheard", "ended"} <= set(period["causes"])
               for period in rules.read_lines("hung/lost.jsonl"))


def a_pause_of_the_whole_run_replaces_nothing():
    process, strings = runs.start_watching("paused", impatient)
    for pid in strings:
        os.kill(pid, signal.SIGSTOP)
    runs.freeze([process.pid], 5)
    runs.freeze(strings, 0.2)
    assert stop(process) == "" and rules.read_lines("paused/strings.jsonl") == []
    runs.check("paused")


def with_no_restarts_a_silent_string_is_left_alone():
    process, strings = runs.start_watching("alone", impatient + " --restarts 0")
    runs.freeze([strings[3]], 5)
    assert stop(process) == "" and rules.read_lines("alone/strings.jsonl") == []


def a_garbled_string_that_cant_be_started_is_given_up():
    process, strings = runs.start_watching("unstartable", options + " --restarts 2",
                                           program="./flash")
    os.chmod("flash", 0o644)
    with open(f"/proc/{strings[3]}/fd/1", "w") as notices:
        notices.write("warning: too hot\n")
    runs.wait_until(lambda: "given_up" in rules.story("unstartable", 3))
    runs.wait_until(lambda: runs.count_children(process) == (7, 0))
    assert stop(process, exit_code=1).splitlines() == [
        f"flash: string 3 {message}" for message in
        ["sent a garbled notice", "can't be started", "can't be started", "is given up"]]
    assert rules.story("unstartable", 3) == ["garbled", "cannot_start", "cannot_start", "given_up"]
    runs.check("unstartable")


def a_signal_ends_a_run_whose_try_is_waiting():
    process, _ = runs.start_watching("waiting", options.replace("--for 45s", ""))
    for restarts in range(6):
        runs.wait_until_back("waiting", 3, restarts)
        runs.signal_string(process, 3)
    runs.wait_until(lambda: rules.story("waiting", 3).count("ended") == 6)
    left = runs.children(process)
    stop(process, exit_code=1)
    assert rules.story("waiting", 3) == ["ended", "back"] * 5 + ["ended"]
    times = [time for _, time in rules.changes("waiting", 3)]
    assert all(times[2 * at + 1] - times[2 * at] >= 100_000 << at for at in range(5))
    assert runs.check("waiting")[1]["restarts_by_string"][3] == 5
    runs.wait_until(lambda: not any(map(runs.is_running, left)))


def all_come_back_while_the_run_is_blind_and_its_disk_and_errors_hang():
    unread = runs.FullPipe()
    process, strings = runs.start_watching(
        "stuck", "--for 45s --noise 2000 --threshold 1 --samples 1 --buffer 1 --memory 40s",
        stderr=unread)
    with runs.hung_disk("stuck"):
        # Half a second's hits fill the buffer.
        time.sleep(2)
        for pid in strings:
            os.kill(pid, signal.SIGKILL)
        runs.wait_until(lambda: len(set(runs.children(process)) - set(strings)) == 8)
    runs.wait_until(lambda: rules.read_account("stuck")["restarts_by_string"] == [1] * 8)
    process.terminate()
    errors = unread.read_to_end()
    runs.finish(process)
    assert runs.OVERLOADED in errors and errors.count("is back") == 8
    runs.check("stuck")


# This copy can be made unrunnable, which the one that the other scripts use can't.
shutil.copy(os.environ["PROGRAM"], "flash")

runs.side_by_side([a_killed_string_comes_back_with_the_same_light,
                   a_hung_string_is_replaced_and_leaves_nothing_behind,
                   a_pause_of_the_whole_run_replaces_nothing,
                   with_no_restarts_a_silent_string_is_left_alone,
                   a_garbled_string_that_cant_be_started_is_given_up,
                   a_signal_ends_a_run_whose_try_is_waiting,
                   all_come_back_while_the_run_is_blind_and_its_disk_and_errors_hang])
