#!/usr/bin/env python3
"""Checks which folders a run can begin in, and that it keeps to its own whatever happens."""
import os
import pathlib
import shutil
from functools import partial

import rules
import runs
from runs import Run

# The memory is long, so that a busy machine doesn't make a string late.
first, second = "--for 5s --memory 40s", "--for 2s --seed 2 --memory 40s"


def run_quietly(folder, options):
    assert Run(folder, options).finish() == ""


def under_way(folder, options):
    return Run(folder, options).watching().at(1.5)


def whole_run(folder, options):
    """The events in a folder that has to hold one finished run, which lost nothing."""
    events, account = rules.check(folder, options)
    assert account["lost"] == 0
    return events


def contents(folder):
    return {file.name: file.read_bytes() for file in pathlib.Path(folder).iterdir()}


def a_plain_file_is_refused_and_left_as_it_was():
    pathlib.Path("plain").write_text("precious")
    assert "it isn't a folder" in Run("plain", "--for 1s").finish(exit_code=2)
    assert pathlib.Path("plain").read_text() == "precious"


def a_folder_may_have_other_files_or_not_be_there_yet():
    options = "--for 1s --memory 40s"
    os.mkdir("used")
    pathlib.Path("used/notes.txt").write_text("precious")
    events, _ = runs.observe("used", options)
    assert len(events) == 6 and contents("used")["notes.txt"] == b"precious"
    assert not os.path.exists("a") and runs.observe("a/b/c", options)[0] == events


def a_renamed_folder_keeps_its_run():
    run = under_way("night", first)
    os.rename("night", "old")
    run_quietly("night", second)
    assert run.finish() == ""
    assert whole_run("old", first) == first_alone and whole_run("night", second) == second_alone


def a_link_thats_pointed_at_a_finished_run_spoils_nothing():
    options = "--for 3s --memory 40s"
    os.mkdir("fresh")
    os.symlink("fresh", "current")
    run = under_way("current", options)
    os.symlink("done", "next")
    os.replace("next", "current")
    assert run.finish() == ""
    assert len(whole_run("fresh", options)) == 15 and contents("done") == done


def a_removed_folder_ends_its_run():
    run = under_way("removed", first)

    # The run may add a file while the others are being removed.
    while os.path.exists("removed"):
        shutil.rmtree("removed", ignore_errors=True)
    run_quietly("removed", second)
    assert "output was lost" in run.finish(exit_code=3)
    assert whole_run("removed", second) == second_alone
    assert contents("removed").keys() == done.keys()


def a_link_in_the_folder_isnt_followed():
    run = under_way("planted", first)
    os.symlink("../done/events.jsonl", "planted/link")
    os.replace("planted/link", "planted/events.jsonl")
    assert "output was lost" in run.finish(exit_code=3)
    assert contents("done") == done


runs.side_by_side([partial(run_quietly, "alone", first), partial(run_quietly, "done", second)])
first_alone, second_alone = whole_run("alone", first), whole_run("done", second)
done = contents("done")
assert (len(first_alone), len(second_alone)) == (29, 11)

runs.side_by_side([a_plain_file_is_refused_and_left_as_it_was,
                   a_folder_may_have_other_files_or_not_be_there_yet,
                   a_renamed_folder_keeps_its_run,
                   a_link_thats_pointed_at_a_finished_run_spoils_nothing,
                   a_removed_folder_ends_its_run,
                   a_link_in_the_folder_isnt_followed])
