# flash

flash watches a simulated neutrino observatory for flashes of light, and saves the details of each
one before the sensors forget them. It also keeps an account of the time that it couldn't observe.
It runs on Linux.

- A **string** is a line of light sensors. Each string is simulated by a child process.
- A **hit** is light that one string saw at one microsecond. Most hits are only noise.
- A **notice** is a brief message in which a string lists the times of its latest hits.
- A **reading** is the detailed waveform of one hit. A string keeps it only for a moment (`--memory`),
  and sends it only in a **reply** to a request.
- A **coincidence** is a group of hits on enough different strings (`--threshold`) at nearly the same
  time (`--window`).
- An **event** is a stretch of time around a coincidence, with all its hits and their readings.

The main process is the **watcher**. It reads the notices and looks for coincidences. For each one,
it asks every string for its readings, even a string that had no hit, and then writes the event.

## Running it
This builds the program, watches eight strings for three seconds, and writes to the new folder night1.
It asks for readings of just four bytes, so that the events are easy to read.

    stet build
    tmp/main run night1 --for 3s --samples 4

At the end, it prints this line:

    15 events (0 incomplete) in 3s; lost 0s, blind for 0s

`lost` is the time for which anything is missing, and `blind` is the part of that in which too few
strings were watched for any event to be found. `tmp/main run --help` lists all the settings.

Without `--for`, it runs until Ctrl-C, SIGTERM or SIGHUP, and then finishes the events that it has.
One signal never kills a run, but a further one does once the watching is over.

It exits with 0 after a normal run, even if time was lost. It exits with 1 if a string was still
down at the end, 2 if it couldn't start, and 3 if it couldn't write its output. A run keeps to the
folder that it began in, even if that's renamed, and exits with 3 if it's removed.

## Reading an event
Each line of night1/events.jsonl is one event. `sed -n 2p night1/events.jsonl` prints the second,
which is spread over several lines here:

    {"number":2,"span":{"start":336694,"end":336720},"complete":true,"missing":[],
     "coincidence":[{"string":5,"time":336704},{"string":7,"time":336707},{"string":0,"time":336709}],
     "hits":[{"string":5,"time":336704},{"string":7,"time":336707},{"string":0,"time":336709},
             {"string":6,"time":336715}],
     "readings":[{"string":0,"time":336709,"samples":"HxYNCw=="},
                 {"string":5,"time":336704,"samples":"LR4RDQ=="},
                 {"string":6,"time":336715,"samples":"NiMVCg=="},
                 {"string":7,"time":336707,"samples":"NyEUCw=="}]}

Times are microseconds since the run began, and a `span` includes its start but not its end.
Strings 5, 7 and 0 were hit within 5 µs, and that `coincidence` set the event off. `hits` has every
hit in the span, so it also has a later one on string 6. `readings` has each hit's waveform in
base64, with one byte for each sample.

The event is `complete` because every string's reply came. Otherwise, `missing` would give the
string, the cause and the span of each reply that didn't. An event can be complete and still lack
hits, if their notices were lost or skipped.

### Where an event starts and ends
A hit at time T that completes a coincidence calls for the time from T - `--window` - `--margin` up
to and including T + `--margin`. Those stretches that overlap are one event, which starts where its
first one does, or at 0. `--tail` (0s by default) then keeps the late light. If T is the event's last
such hit, its `span` ends at the earliest of these, and doesn't include that microsecond:
- T + `--margin` + `--tail` + 1 µs
- the start of the next event, since no hit belongs to two events
- the end of the run, which never goes on longer for a tail

A tail never merges events or moves their starts. It's a part of its event like any other, so its
hits and readings are kept, and a reply that's missing for it makes the event incomplete. It also
counts against `--buffer`, and a run whose event outgrows that is blind until the tail is over.

## The other files
| File | What it has |
|-|-|
| lost.jsonl | It has a line for each unbroken period of lost observation, with the strings and causes that had a part in it. |
| strings.jsonl | It has a line for each change in a string, with its `time`, the `string` and `what` happened: `ended`, `garbled`, `hung`, `cannot_start`, `back` or `given_up`. |
| account.json | It has the totals, such as `lost` and `blind`, and is saved every second. `restarts_by_string` counts the `back` lines. `finished` stays false if the run is killed. `settings` has the `rule`, whose `tail` is 0 if an older account lacks it. |

| Cause | Why the time was lost |
|-|-|
| `unheard` | The string's notices were dropped, or came too late. |
| `ended` | The string had failed in any way, and wasn't back yet. |
| `overwritten` | The string no longer had the readings. |
| `unanswered` | The string didn't finish its reply, or its process was too new to have the readings. |
| `no_room` | `--buffer` was full of readings that were waiting to be written. |
| `overloaded` | The events that were waiting had outgrown `--buffer`, so no coincidences were looked for. |

## When something goes wrong
**A string stalls.** Its notices are waited for up to a quarter of `--memory`. Later ones are dropped,
and their time is lost. This stops string 3 for two seconds, and shows what that cost:

    tmp/main run night2 --for 5s --flashes 50 &
    sleep 1; string=$(pgrep -P $! -f 'string 3')
    kill -STOP $string; sleep 2; kill -CONT $string
    wait; cat night2/lost.jsonl

**A string fails.** One that dies, sends something garbled or is silent for `--hung-after` is killed,
and is *down* until a new process is back. The first try to start one comes 100 ms later. The wait
doubles with each failure in a row, up to a minute, and the string is given up if it fails after
`--restarts` tries in a row. To see a restart, use `kill -KILL $string` and a new folder in the
example above, and look at its strings.jsonl.

**The watcher or the disk can't keep up.** Once the events that are waiting outgrow `--buffer`, the
run *goes blind*: it skips time, as if no string had been heard, until they're down to half of it. It
says so on standard error the first time. On four cores, 86 strings with 1,700 events a second lose
nothing, but at the usual settings, 300 strings have more events than the watcher can fetch.

The watcher takes up to about six times `--buffer` of memory, even as it catches up after a pause.
The notices that are on their way come on top of that, and they pile up while a string stalls.

## Limits
- At millions of hits a second, a wide window can make the watcher fall behind, and that time is lost
  as `unheard`, with no warning.
- A long tail delays the fetching of the flash's own readings, so a string that fails soon afterwards
  can lose them.
- A SIGTERM should go to the watcher alone, since strings that get it too count as failed.
- An event is written only once it ends, so killing a run loses an event that's still growing.
- The memory figure is the watcher's, and the strings come on top of it.
- The watcher pauses as it finishes one of the largest events. With the usual `--buffer` that takes
  0.1 to 0.3 s, and with a larger one it takes longer. The notices wait in their pipes, but readings
  can be `overwritten` if `--memory` is shorter than the pause.

## What's proved
The watcher works in rounds. In each, it reads what the strings have sent, and then takes one *step*
that decides what to request and what to write. The compiler proves the following of that step and
its parts, for any notices and replies, in any order and with any timing. The proofs take a string's
word for what it saw, and that a reply which it ends has all its readings.

A notice is *in time* if its string is up, and that moment hasn't already been heard or given up. A
string that's up gets a quarter of `--memory` to send it. A hit is *seen* if its notice came in time,
and that time wasn't skipped for an overload.

- **Every coincidence is found.** Any hits on the set number of different strings within the window,
  which were seen and are before the run's end, are all in one event.
- **Every event has a coincidence,** and exactly the hits in its span that were seen.
- **Given the same hits, a tail changes only where events end.** As many are found, with the same
  starts and coincidences. Each has its whole tail, unless the next event's start or the run's end
  comes first. But a tail that outgrows `--buffer` makes the run blind, and so can cost events.
- **No hit belongs to two events.** No two events of a run overlap, and an event's hits and readings
  are all inside its span.
- **An event that lacks a reply is marked incomplete.** For each string and each moment of an event,
  either that string sent a reply to its end, or the event lists it as missing. It's complete
  exactly when it lists nothing.
- **Every loss reaches the account, and is counted once.** `lost` is exactly the number of
  microseconds that were skipped, or for which some string's notice didn't come in time or an event
  lists a reply as missing. The periods cover exactly those microseconds, and a finished run's
  account reaches its end.
- **A restart hides no gap.** From when the step is told of a string's failure until it's back, no
  notice or reply of its own counts. An event has none of that string's hits from then and lists all
  of that time as missing, and the account counts it once.
- **A string is given up just when it has had its tries.** Until then, each failure is followed by a
  wait of 100 ms to a minute, and no try begins sooner.
- **A step looks at no hit if it begins with too much counted as waiting.** That means more than
  `--buffer`, or more than half of it if the run is blind already. Otherwise, until the run's end, it
  doesn't skip the next microsecond. No step ends the run early.
- **Of a string's waiting requests, the one that's sent next has the oldest readings.**

This much is proved of the watcher's loop:
- It hands the output each event and each lost period once, and returns only when the run is finished.
- It opens and writes no file, prints and logs nothing, and makes no read or write that waits.
- It reads replies no more often than notices, and at most 64 KB at a time from a pipe that's open.
  Between reads, it keeps at most 128 KB of an unfinished message.
- Each round reads the clock before any pipe, and its step judges the strings by that time.

This much is proved or checked by the compiler of the whole run:
- It opens one folder, once, and reaches files only by the library's calls on that folder and the
  files in it, apart from starting its strings.
- Once its strings have started, only the thread for alerts logs to standard error, or the run itself
  after the watching if it couldn't have that thread. That leaves out the runtime's own warnings,
  such as the one that the limit on open files was reached, which waits up to 0.25 s for a full pipe.

## What's checked as it runs
The program panics if an event's replies don't cover its span, if a hit or a loss turns up for time
that's already been decided, if it's asked to stop at such a time, or if a string that's down fails or
comes back with no try under way. The proofs don't rule those out, or any other panic. They're about
the steps that return.

## What's only tested
The proofs begin at a decoded notice or reply, and end where the findings are handed to the output.
They say nothing of how long any work takes. All of the following is tested, and isn't proved.

- **Events.** A span has the right margins, and merges just the windows that overlap. A reply is only
  given up when it has to be, and all of its readings are kept.
- **Tails.** Whole runs that lose nothing have the same events with any tail, apart from their ends.
  A tail is asked for as it passes, and a run with no tail writes a known set of events byte for byte.
- **The account.** Its other totals are right, such as `blind` and the counts of events, and so are
  those that the loop hands over for account.json. A period names the right strings and causes, and
  periods never overlap or touch.
- **Failures.** The loop notices each failure, gives it the right cause and writes it to
  strings.jsonl. All that a string sent before it died is read, and an event has no reading from when
  it was down. A silent string is found to have hung, one that keeps sending never is, and the
  watcher's own pauses don't count. A string whose notices fit in its pipe isn't blamed for the
  watcher's delay.
- **Restarts.** A failed process is killed and leaves nothing behind. The wait doubles, and the loop
  begins the tries that are due and none after the run's end. Restarts near the limit on open files
  cost no output.
- **The buffer.** What's waiting is counted rightly, and readings that don't fit are missing as
  `no_room`. A step skips no more than it has to, a run stays blind from one step to the next, and
  the loop ends no run for an overload. The watcher stays within its memory figure.
- **Delays.** The wait between rounds is short, whatever the strings do. A slow disk, a lock, a bulky
  reply, a full standard error, a restart or a string that comes back from a stall doesn't hold up
  the notices, and a run gets to its end. The work for a long event is in proportion to it, whatever
  it lacks.
- **The files.** What's handed to the output reaches the four files, even with disk faults and a
  power cut, and the library's calls on the folder stay inside it.
- **The rest.** The options become the settings. Messages cross the pipes unchanged, and are credited
  to the string that sent them. The signals, the exit codes, the last line and the simulated strings
  work as described.

Nothing checks that the logs are encoded on another thread, or that a long event is written without
being copied. Without those, an overloaded run could lose more time.

## Working on it
NOTES.md has the rules that a change has to keep. `stet prove` proves the claims, and
`stet test --scripts` runs the tests and the scripts, which need Python 3.

Each string has three pipes, for requests, notices and replies. The loop in src/watch.stet reads the
notices first and then at most 64 KB of each reply, and never waits for a string or the disk. It
passes them to src/observatory.stet, whose `step` joins the modules that have the rules: notices,
trigger, fetcher, readout, event and account. src/backlog.stet says what counts against `--buffer`,
and src/output.stet writes the files. src/roster.stet says when a failed string is tried again, and a
task for each string kills and starts its processes, so that the loop waits for neither. A string
itself is the modules station, sensors and light.

Each module's tests are beside it, and many compare it with a slow model. Those in src/whole_runs/ run
all the real loops in simulated time, with strings that stall, die, hang and come back, and a disk
that hangs. The scripts in test/ disturb the real processes, with one script for each subject. They
start runs with test/runs.py, and check the files with test/rules.py. The scripts in slow/ need idle
cores or take minutes, so they're run by hand, as slow/by_hand.py shows.
