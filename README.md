# flash

Watches simulated strings of light sensors, each a child process that sends brief notices of its
hits and keeps their detailed readings for only a moment. When enough different strings are hit at
nearly the same time, it fetches the readings from every string and writes an event. It also keeps
an account of the time that it couldn't observe. It runs on Linux.

    stet build
    tmp/main run night1 --for 3s

Without `--for`, it runs until Ctrl-C, SIGTERM or SIGHUP, and then finishes the events that it has.
One signal never kills a run, but a further one does once the watching is over.
`tmp/main run --help` lists the settings. To see what happens when a string stalls:

    tmp/main run night2 --for 5s --flashes 50 &
    sleep 1; string=$(pgrep -P $! -f 'string 3')
    kill -STOP $string; sleep 2; kill -CONT $string
    wait; cat night2/lost.jsonl

A string that dies, sends something garbled or is silent for `--hung-after` is killed, and a new
process is started 100 ms later. The wait doubles with each failure in a row, and after `--restarts`
tries the string is given up. Try `kill -KILL $string` above, and look at night2/strings.jsonl.

It exits with 0 after a normal run, even if time was lost. It exits with 1 if a string was still
down at the end, 2 if it couldn't start, and 3 if it couldn't write its output. A run keeps to the
folder that it began in, even if that's renamed, and exits with 3 if it's removed.

## Where an event starts and ends
A hit at time T that completes a coincidence calls for the time from T - `--window` - `--margin` up
to and including T + `--margin`. Those stretches that overlap are one event, which starts where its
first one does, or at 0. `--tail` (0s by default) then keeps the late light. If T is the event's last
such hit, its `span` ends at the earliest of these, and doesn't include that microsecond:
- T + `--margin` + `--tail` + 1 µs
- the start of the next event, since no hit belongs to two events
- the end of the run, which never goes on longer for a tail

A tail never merges events or moves their starts. It's a part of its event like any other, so its
hits and readings are kept, and a reply that's missing for it makes the event incomplete. It also
counts against `--buffer`, and a run whose event outgrows that is blind until the tail is over.

## What it writes
Times are microseconds since the run began, and a span includes its start but not its end.

| File | What it has |
|-|-|
| events.jsonl | A line for each event: its `span`, the `coincidence` that set it off, all its `hits`, their `readings` in base64, whether it's `complete`, and which replies are `missing` |
| lost.jsonl | A line for each unbroken period of lost observation, with the strings and causes that had a part in it |
| strings.jsonl | A line for each change in a string, with its `time`, the `string` and `what` happened: `ended`, `garbled`, `hung`, `cannot_start`, `back` or `given_up` |
| account.json | The totals, saved every second. `restarts_by_string` counts the `back` lines. `lost` is the time in which anything is missing, and `blind` the part with too few strings for any event. `finished` stays false if the run is killed. `settings` has the `rule`, whose `tail` is 0 if an older account lacks it |

| Cause | Why the time was lost |
|-|-|
| `unheard` | The string's notices were dropped, or came too late |
| `ended` | The string had failed, and wasn't back yet |
| `overwritten` | The string no longer had the readings |
| `unanswered` | The string didn't finish its reply, or its process was too new to have the readings |
| `no_room` | `--buffer` was full of readings that were waiting to be written. One whose hit was skipped or unheard takes 128 bytes of it, besides its samples |
| `overloaded` | The events that were waiting had outgrown `--buffer`, so no coincidences were looked for |

## How it works
Each string has three pipes, for requests, notices and replies. One loop (src/watch.stet) reads the
notices first and then at most 64 KB of each reply, and never waits for a string or the disk. It
passes them to src/observatory.stet, which joins the parts that have the rules: notices, trigger,
readout, event and account. A string is src/station.stet, sensors and light. src/roster.stet says
when a failed string is tried again, and a task for each string kills and starts its processes, so
that the loop waits for neither.

On four cores, 86 strings with 1,700 events a second lose nothing. At the usual settings, 300
strings have more events than the watcher can fetch. When it or the disk can't keep up, the run goes
blind until the events that are waiting are down to half of `--buffer`, and says so on standard
error the first time. It takes up to about six times `--buffer` of memory, even as it catches up
after a pause. The notices that are on their way come on top of that, and they pile up while a
string stalls.

## Limits
- At millions of hits a second, a wide window can make the watcher fall behind, and that time is lost
  as `unheard`, with no warning.
- A long tail delays the fetching of the flash's own readings, so a string that fails soon afterwards
  can lose them.
- A SIGTERM should go to the watcher alone, since strings that get it too count as failed.
- An event is written only once it ends, so killing a run loses an event that's still growing.
- The memory figure is the watcher's, and the strings come on top of it.
- The watcher pauses as it finishes one of the largest events, in proportion to what that counts
  against `--buffer`. With the usual buffer it takes about 0.1 s, or 0.3 s for millions of missing
  replies. The notices wait in their pipes, but with a shorter `--memory`, readings can be `overwritten`.

## What's proved
These rules hold for any notices and replies, in any order and with any timing. They take a string's
word for what it saw, and that a reply which it ends has all its readings. They're claims of
`Observatory.step`, the *step* that the watcher takes in each round of its loop, and of its parts.

A notice is *in time* if its string is up, and that moment hasn't already been heard or given up. A
string that's up gets a quarter of `--memory` to send it. A hit is *seen* if its notice came in time,
and that time wasn't skipped for an overload.

- **Every coincidence is found.** Any hits on the set number of different strings within the window,
  which were seen and are before the run's end, are all in one event.
- **Every event has a coincidence,** and exactly the hits in its span that were seen.
  That a span has the right margins, and merges just the windows that overlap, is only tested.
- **Given the same hits, a tail changes only where events end.** As many are found, with the same
  starts and coincidences. Each has its whole tail, unless the next event's start or the run's end
  comes first. But a tail that outgrows `--buffer` makes the run blind, and so can cost events. Only
  tested are that whole runs which lose nothing agree in this way, that a tail is asked for as it
  passes, and that a run with no tail writes the same events as before there was a `--tail`.
- **No hit belongs to two events.** No two events of a run overlap, and an event's hits and readings
  are all inside its span.
- **An event that lacks a reply is marked incomplete.** For each string and each moment of an event,
  either that string sent a reply to its end, or the event lists it as missing. It's complete
  exactly when it lists nothing, even if it lacks hits whose notices were lost or skipped. That a
  reply is only given up when it has to be, and that all of its readings are kept, is only tested.
- **Every loss reaches the account, and is counted once.** `lost` is exactly the number of
  microseconds that were skipped, or for which some string's notice didn't come in time or an event
  lists a reply as missing. The periods cover exactly those microseconds, and a finished run's
  account reaches its end. Only tested are the account's other totals, such as `blind` and the counts
  of events, the strings and causes that a period names, and that periods never overlap or touch.
- **A restart hides no gap.** From a string's failure until it's back, no notice or reply of its own
  counts. An event has none of that string's hits from then and lists all of that time as missing,
  and the account counts it once. Only tested are the cause that it's given, that the event has no
  reading from then, and that the loop reports each failure and writes it to strings.jsonl.
- **A string is given up just when it has had its tries.** Until then, each failure is followed by a
  wait of 100 ms to a minute, and no try begins sooner. Only tested are the doubling, what counts as
  a failure, and that the loop begins the tries that are due and none after the run's end.
- **A run goes blind when `--buffer` is outgrown, and looks again when it's down to half.** That's
  proved for the start of each step. With too much waiting, the step looks at no hit. Otherwise,
  until the run's end, it doesn't skip the next microsecond. No step ends the run early. Only tested
  are the count of what's waiting, that the rest of a step skips no more than it has to, that a run
  stays blind from one step to the next, and that the loop ends no run for an overload.
- **Of a string's waiting requests, the one that's sent next has the oldest readings.**

Of the watcher's loop, this much is proved:
- It hands the output each event and each lost period once, and returns only when the run is
  finished. That it hands over the right totals for account.json is only tested.
- It opens and writes no file, prints and logs nothing, and makes no read or write that waits. That
  its wait between rounds is short, whatever the strings do, is only tested. Nothing is proved of how
  long a round's own work takes.
- It reads replies no more often than notices, and at most 64 KB at a time from a pipe that's open.
  Between reads, it keeps at most 128 KB of an unfinished message.
- Each round reads the clock before any pipe, and judges the strings by that time.

Of the whole run, this much is proved or checked by the compiler:
- It opens one folder, once, and reaches files only by the library's calls on that folder and the
  files in it, apart from starting its strings. That those calls stay in the folder is only tested.
- Once its strings have started, only the thread for alerts logs to standard error, or the run itself
  after the watching if it couldn't have that thread. That leaves out the runtime's own warnings,
  such as the one that the limit on open files was reached, which waits up to 0.25 s for a full pipe.

## What's checked as it runs
The program panics if an event's replies don't cover its span, if a hit or a loss turns up for time
that's already been decided, if it's asked to stop at such a time, or if a string that's down fails or
comes back with no try under way. The proofs don't rule those out, or any other panic. They're about
the steps that return.

## What's only tested
The proofs begin at a decoded notice or reply, and end where findings are handed to the output. So
these are only tested:
- that the options become the settings
- that messages cross the pipes unchanged, and are credited to the string that sent them
- that what's handed to the output reaches the four files, even with disk faults and a power cut
- that a slow disk, a lock, a bulky reply, a full standard error, a restart or a string that comes
  back from a stall doesn't hold up the notices, and that a run gets to its end
- that the work for a long event is in proportion to it, whatever it lacks
- that restarts near the limit on open files cost no output
- that all a string sent before it died is read
- that a string whose notices fit in its pipe isn't blamed for the watcher's own delay
- that a silent string is found to have hung, that one which keeps sending never is, and that the
  watcher's own pauses don't count
- that a failed process is killed and leaves nothing behind
- the memory figure, `no_room`, the signals, the exit codes and the simulated strings

The tests compare with slow models, and have strings that stall, drop notices, die, hang and come
back, and a disk that hangs. The scripts in test/ signal and overload the real processes, and check
that they find every coincidence by the rule on their command line. slow/full_size.py has the
overloads that need the whole machine, slow/restarts.py has failures at set times, and
slow/long_runs.py has events that last minutes. Those are run by hand. The scripts need Python 3.

Nothing checks that events are encoded on another thread, or that a long one is written without being
copied. Without those, an overloaded run could lose more time.
