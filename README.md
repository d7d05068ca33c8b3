# flash

Watches simulated strings of light sensors, each a child process that sends brief notices of its
hits and keeps their detailed readings for only a moment. When enough different strings are hit at
nearly the same time, it fetches the readings from every string and writes an event. It also keeps
an account of the time that it couldn't observe. It runs on Linux.

    stet build
    tmp/main run night1 --for 3s

Without `--for`, it runs until Ctrl-C, SIGTERM or SIGHUP, and then finishes the events that it has.
`tmp/main run --help` lists the settings. To see what happens when a string stalls:

    tmp/main run night2 --for 5s --flashes 50 &
    sleep 1; string=$(pgrep -P $! -f 'string 3')
    kill -STOP $string; sleep 2; kill -CONT $string
    wait; cat night2/lost.jsonl

It exits with 0 after a normal run, even if time was lost. It exits with 1 if a string died or the
run had to stop early, 2 if it couldn't start, and 3 if it couldn't write its output.

## What it writes
Times are microseconds since the run began, and a span includes its start but not its end.

| File | What it has |
|-|-|
| events.jsonl | A line for each event: its `span`, the `coincidence` that set it off, all its `hits`, their `readings` in base64, whether it's `complete`, and which replies are `missing` |
| lost.jsonl | A line for each unbroken period of lost observation, with the strings and causes that had a part in it |
| account.json | The totals, saved every second. `lost` is the time in which anything is missing, and `blind` the part with too few strings for any event. `finished` stays false if the run is killed |

| Cause | Why the time was lost |
|-|-|
| `unheard` | The string's notices were dropped, or came too late |
| `ended` | The string's process had ended |
| `overwritten` | The string no longer had the readings |
| `unanswered` | The string didn't finish its reply |
| `no_room` | `--buffer` was full of readings that were waiting to be written |

## How it works
Each string has three pipes, for requests, notices and replies. One loop (src/watch.stet) reads the
notices first and then at most 64 KB of each reply, and never waits for a string or the disk. It
passes them to src/observatory.stet, which joins the parts that have the rules: notices, trigger,
readout, event and account. A string is src/station.stet, sensors and light.

On four cores, 86 strings with 1,700 events a second lose nothing. When the disk is behind, the
watcher takes up to about three times `--buffer` of memory.

## What's proved
- Every event that the trigger finds has hits on the set number of different strings within the
  window. That it finds every coincidence, and merges just the windows that overlap, is only tested.
- The trigger's events never overlap, and an event's hits and readings are all inside its span. So
  no hit belongs to two events.
- An event is marked complete exactly when none of the replies that it's built from is missing. That
  those cover its whole span is checked on every event. That there are some from every string, and
  that a reply counts only once all of it has come, is only tested.
- The account's `lost` counts each microsecond of the losses that it's given exactly once. That it's
  given every loss is only tested, and so are its other totals and its periods.
- Of a string's waiting requests, the one that's sent next is the one with the oldest readings.

The rest is tested: against slow models, with strings that stall, drop notices and die, with disk
faults, and by the scripts in test/, which signal and overload the real processes. That includes the
rule that nothing holds up the notices. The scripts need Python 3.
