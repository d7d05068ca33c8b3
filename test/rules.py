"""Reads what a run wrote, and checks it against the rules in NOTES.md and README.md."""
import bisect
import json
import re


def read_account(folder):
    with open(f"{folder}/account.json") as file:
        return json.load(file)


def read_lines(path):
    with open(path) as file:
        return [json.loads(line) for line in file]


def changes(folder, string):
    """A string's lines in strings.jsonl so far, each as what happened and when."""
    with open(f"{folder}/strings.jsonl") as file:
        lines = [json.loads(line) for line in file if line.endswith("\n")]
    return [(line["what"], line["time"]) for line in lines if line["string"] == string]


def story(folder, string):
    return [what for what, _ in changes(folder, string)]


def events_from(events, start):
    """The events that begin from this time on, without their numbers."""
    return [event | {"number": None} for event in events if event["span"]["start"] >= start]


def has(span, time):
    return span["start"] <= time < span["end"]


def settings_of(options):
    """The settings that a command line asks for, as account.json should give them."""
    def value(name, default):
        given = re.search(rf"--{name} (\d+)([a-z]*)", options)
        if not given:
            return default
        return int(given[1]) * {"": 1, "us": 1, "ms": 1000, "s": 10**6, "m": 60 * 10**6}[given[2]]

    rule = {"threshold": value("threshold", 3), "window": value("window", 5),
            "margin": value("margin", 10), "tail": value("tail", 0)}
    return {"strings": value("strings", 8), "rule": rule, "memory": value("memory", 1_000_000)}


def event_spans(hits, rule, until):
    """The spans of the events that these hits call for. The hits are in order of time."""
    times, spans = [hit["time"] for hit in hits], []
    for time in times:
        first, after = bisect.bisect_left(times, time - rule["window"]), bisect.bisect(times, time)
        if len({hit["string"] for hit in hits[first:after]}) < rule["threshold"]:
            continue
        start = max(time - rule["window"] - rule["margin"], 0)
        if spans and start < spans[-1]["end"]:
            start = spans.pop()["start"]
        spans.append({"start": start, "end": min(time + rule["margin"] + 1, until)})
    limits = [span["start"] for span in spans[1:]] + [until]
    return [span | {"end": min(span["end"] + rule["tail"], limit)}
            for span, limit in zip(spans, limits)]


def down_times(folder, string, until):
    spans, since = [], None
    for what, time in changes(folder, string):
        if what == "back":
            assert since + 100_000 <= time < until
            spans.append({"start": since, "end": time})
            since = None
        elif since is None:
            since = time
    return spans + ([{"start": since, "end": until}] if since is not None and since < until else [])


def check_restarts(folder, events, account):
    """Checks that no string's down time is hidden."""
    periods = read_lines(f"{folder}/lost.jsonl")
    for string, restarts in enumerate(account["restarts_by_string"]):
        times = [time for _, time in changes(folder, string)]
        assert times == sorted(times) and restarts == story(folder, string).count("back")
        for down in down_times(folder, string, account["until"]):
            def overlap(span):
                return max(min(span["end"], down["end"]) - max(span["start"], down["start"]), 0)

            assert any(overlap(period["span"]) == overlap(down) and string in period["strings"]
                       and "ended" in period["causes"] for period in periods)
            for event in (event for event in events if overlap(event["span"])):
                assert not any(hit["string"] == string and has(down, hit["time"])
                               for hit in event["hits"] + event["readings"])
                assert overlap(event["span"]) == sum(
                    overlap(loss["span"]) for loss in event["missing"]
                    if loss["string"] == string and loss["cause"] == "unanswered")


def check(folder, options):
    """Checks the rules that hold for any finished run, and returns its events and its account."""
    events, account = read_lines(f"{folder}/events.jsonl"), read_account(folder)
    periods = [period["span"] for period in read_lines(f"{folder}/lost.jsonl")]
    period_starts = [period["start"] for period in periods]
    settings = settings_of(options)
    assert account["settings"] == settings

    rule, hits = settings["rule"], [hit for event in events for hit in event["hits"]]
    assert [event["span"] for event in events] == event_spans(hits, rule, account["until"])

    last_end = 0
    for event in events:
        span, coincidence = event["span"], event["coincidence"]
        assert last_end <= span["start"] < span["end"] <= account["until"]
        last_end = span["end"]

        assert len({hit["string"] for hit in coincidence}) >= rule["threshold"]
        times = [hit["time"] for hit in coincidence]
        assert max(times) - min(times) <= rule["window"]
        assert all(has(span, hit["time"]) for hit in event["hits"] + event["readings"])

        assert event["complete"] == (not event["missing"])
        read = {(reading["string"], reading["time"]) for reading in event["readings"]}
        missing = {}
        for loss in event["missing"]:
            missing.setdefault(loss["string"], []).append(loss["span"])
            period = periods[bisect.bisect(period_starts, loss["span"]["start"]) - 1]
            assert has(period, loss["span"]["start"]) and has(period, loss["span"]["end"] - 1)
        for hit in event["hits"]:
            is_missing = any(has(lost, hit["time"]) for lost in missing.get(hit["string"], []))
            assert ((hit["string"], hit["time"]) in read) != is_missing

    assert all(a["end"] < b["start"] for a, b in zip(periods, periods[1:]))
    assert account["lost"] == sum(span["end"] - span["start"] for span in periods)
    assert account["blind"] <= account["lost"] <= sum(account["lost_by_string"])
    assert account["finished"] and account["events"] == len(events)
    assert account["incomplete_events"] == sum(not event["complete"] for event in events)
    assert len(account["restarts_by_string"]) == settings["strings"]
    check_restarts(folder, events, account)
    return events, account
