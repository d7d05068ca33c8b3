#!/usr/bin/env python3
"""Makes real strings fail, and checks that they're replaced. slow/restarts.py checks the timing."""
import os
import shutil
import signal
import time

import rules
import runs
from runs import Run

# The memory is long, so that a busy machine doesn't make a string late.
options = "--for 45s --flashes 100 --samples 16 --memory 40s"
impatient = "--for 45s --flashes 100 --samples 16 --memory 2s --hung-after 4s"


def a_killed_string_comes_back_with_the_same_light():
    run = Run("killed", options).watching()
    run.signal_string(3)
    run.wait_until_back(3)
    time.sleep(1)
    assert run.stop() == "flash: string 3 has ended\nflash: string 3 is back\n"
    events, account = run.check()
    assert account["restarts_by_string"] == [0, 0, 0, 1, 0, 0, 0, 0] and account["blind"] == 0
    assert account["lost_by_string"] == [0, 0, 0, account["lost"], 0, 0, 0, 0]

    _, back = run.change_times(3)
    undisturbed, _ = runs.observe("undisturbed", options.replace("45s", f"{account['until']}us"))
    after = rules.events_from(events, back)
    assert after and after == rules.events_from(undisturbed, back)


def a_hung_string_is_replaced_and_leaves_nothing_behind():
    run = Run("hung", impatient).watching()
    time.sleep(0.5)
    descriptors = run.descriptors()
    run.signal_string(3, signal.SIGSTOP)
    run.wait_until_back(3)
    runs.wait_until(lambda: run.count_children() == (8, 0))
    runs.wait_until(lambda: run.descriptors() <= descriptors)
    assert run.stop() == "flash: string 3 has hung\nflash: string 3 is back\n"
    run.check()
    hung, back = run.change_times(3)
    assert any(period["span"]["start"] <= hung - 3_900_000 and back <= period["span"]["end"]
               and {"unheard", "ended"} <= set(period["causes"])
               for period in run.periods())


def a_hung_string_thats_given_up_is_killed_while_the_run_goes_on():
    run = Run("given-up", "--for 8s --restarts 1 --hung-after 2s").watching()
    run.signal_string(3)
    run.wait_until_back(3)
    stopped = run.signal_string(3, signal.SIGSTOP)
    runs.wait_until(lambda: "given_up" in run.story(3))
    runs.wait_until(lambda: not os.path.exists(f"/proc/{stopped}"))
    assert run.count_children() == (7, 0) and not run.account()["finished"]
    run.finish(exit_code=1)
    assert run.story(3) == ["ended", "back", "hung", "given_up"]
    run.check()


def a_pause_of_the_whole_run_replaces_nothing():
    run = Run("paused", impatient).watching()
    for pid in run.strings:
        os.kill(pid, signal.SIGSTOP)
    runs.freeze([run.pid], 5)
    runs.freeze(run.strings, 0.2)
    assert run.stop() == "" and run.changes() == []
    run.check()


def with_no_restarts_a_silent_string_is_left_alone():
    run = Run("alone", impatient + " --restarts 0").watching()
    runs.freeze([run.strings[3]], 5)
    assert run.stop() == "" and run.changes() == []


def a_garbled_string_that_cant_be_started_is_given_up():
    run = Run("unstartable", options + " --restarts 2", program="./flash").watching()
    os.chmod("flash", 0o644)
    with open(f"/proc/{run.strings[3]}/fd/1", "w") as notices:
        notices.write("warning: too hot\n")
    runs.wait_until(lambda: "given_up" in run.story(3))
    runs.wait_until(lambda: run.count_children() == (7, 0))
    assert run.stop(exit_code=1).splitlines() == [
        f"flash: string 3 {message}" for message in
        ["sent a garbled notice", "can't be started", "can't be started", "is given up"]]
    assert run.story(3) == ["garbled", "cannot_start", "cannot_start", "given_up"]
    run.check()


def a_signal_ends_a_run_whose_try_is_waiting():
    run = Run("waiting", options.replace("--for 45s", "")).watching()
    for restarts in range(6):
        run.wait_until_back(3, restarts)
        run.signal_string(3)
    runs.wait_until(lambda: run.story(3).count("ended") == 6)
    left = run.children()
    run.stop(exit_code=1)
    assert run.story(3) == ["ended", "back"] * 5 + ["ended"]
    times = run.change_times(3)
    assert all(times[2 * at + 1] - times[2 * at] >= 100_000 << at for at in range(5))
    assert run.check()[1]["restarts_by_string"][3] == 5
    runs.wait_until(lambda: not any(map(runs.is_running, left)))


def all_come_back_while_the_run_is_blind_and_its_disk_and_errors_hang():
    unread = runs.FullPipe()
    run = Run("stuck", "--for 45s --noise 2000 --threshold 1 --samples 1 --buffer 1 --memory 40s",
              stderr=unread).watching()
    with run.hung_disk():
        # Half a second's hits fill the buffer.
        time.sleep(2)
        for pid in run.strings:
            os.kill(pid, signal.SIGKILL)
        runs.wait_until(lambda: len(set(run.children()) - set(run.strings)) == 8)
    runs.wait_until(lambda: run.account()["restarts_by_string"] == [1] * 8)
    run.terminate()
    errors = unread.read_to_end()
    run.finish()
    assert runs.OVERLOADED in errors and errors.count("is back") == 8
    run.check()


# This copy can be made unrunnable, which the one that the other scripts use can't.
shutil.copy(os.environ["PROGRAM"], "flash")

runs.side_by_side([a_killed_string_comes_back_with_the_same_light,
                   a_hung_string_is_replaced_and_leaves_nothing_behind,
                   a_hung_string_thats_given_up_is_killed_while_the_run_goes_on,
                   a_pause_of_the_whole_run_replaces_nothing,
                   with_no_restarts_a_silent_string_is_left_alone,
                   a_garbled_string_that_cant_be_started_is_given_up,
                   a_signal_ends_a_run_whose_try_is_waiting,
                   all_come_back_while_the_run_is_blind_and_its_disk_and_errors_hang])
