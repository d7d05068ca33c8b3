# Notes

## Open questions about the spec
There are none.

## Rules that must always hold
1. Every event has hits on the set number of different strings within the window, and every such
   coincidence is in an event, or has a hit in time that the account gives as lost for that string.
2. No hit belongs to two events.
3. An event that's missing any requested reply is marked incomplete, and no other is.
4. All lost time is in the account, and overlapping periods are counted only once. That includes all
   the time in which a string was down, for which it never counts as having watched or answered.
5. The readings that will be overwritten soonest are asked for first.
6. Nothing holds up the notices: not a bulky reply, a slow disk, a lock, a full standard error, or a
   string that stalls or fails over and over. The one exception is the short pause at the end of the
   largest events, which is among the limits in README.md.
7. Neither an overload nor a restart ends a run. Once an overload has passed, the run observes
   again, and a restart costs none of its output.
8. One signal never loses an event that was found.
9. A string that keeps sending sound messages is never replaced.
10. In a run that loses nothing, a tail never changes how many events there are, or where any starts.
11. A run never changes a file outside the folder that it began in.

## Other rules
These are the ones that neither SPEC.md nor README.md gives.

### Events and replies
- The window includes both its ends: with a window of 5 µs, hits at 100 and 105 coincide.
- Spans that overlap are one event however long that gets, but those that only touch aren't.
- A long event is asked for in pieces of at most an eighth of `--memory`, and a piece comes whole or
  is missing. A piece also ends where the run goes blind, so that the readings of skipped time don't
  cost those before it.
- A string has to begin a reply before `--memory` has passed, and then has as long again to finish.
  Once that first deadline has passed, a silence of a quarter of `--memory` ends the wait.
- An event's span may reach into time that was skipped or unheard, or right across it. The event then
  has the readings of that time that fit, without their hits.

### Strings that stall or fail
- One stalled string can cost the others' readings, which fill `--buffer` while they wait for its own.
- A string that has stalled for long can drop its own notices, even those that would still be in time.
- While the watcher is paused, a string drops its notices once its pipe and 64 KB more are full.
  That takes 10 s at the usual rates and 0.3 s at the highest, and the time is lost as `unheard`.
- What a string had sent before it failed still counts, unless it was garbled.
- A string hangs once no byte has come from it for `--hung-after`, unless `--restarts` is 0. Of a
  pause of the watcher's own, at most 20 ms counts toward that.
- A failure's time is when the watcher noticed it. A dead or garbled string's `ended` time begins a
  little earlier, where its notices stop. A hung string's begins at the failure.
- Tries that are due together begin eight at a time, a few milliseconds apart. A start that takes
  over 30 s fails as `cannot_start`, and so does one that meets the limit on open files.
- A string is back when its new process's first notice is read, and only its hits from then on
  count. A process that fails before that has a line for its failure, with no `back` before it.
- Once a string has been back for 10 s, its earlier failures no longer count as being in a row.
- A piece of an event that begins before a string was back, and that its old process hadn't finished
  answering, is missing as `unanswered`.

### The buffer
- Toward going blind, a hit counts as 128 bytes while its event may still grow, and again once its
  replies have come. A reply that's awaited or missing counts as 64, even while its event grows. The
  notices, hits and answered replies that wait for a stalled string aren't counted.
- Toward `no_room`, the readings that are waiting count as their samples, and 128 bytes more for each
  one beyond the number of hits that are waiting. So only those of skipped or unheard time cost more
  than their samples.
- After a pause, the watcher takes on the oldest notices first. It skips the rest once `--buffer` is
  outgrown, or the hits of the events that it has just found would outgrow it by themselves.
- A run that's blind when `--for` runs out or a signal comes stays blind to its end. Events that
  outgrow `--buffer` only once all the run's time has been looked at cost nothing.

### The end of a run
- With no signal, a run ends before `--for` has run out only if every string is given up, or it can't
  write its output.
- A signal ends a run at the time when the watcher notices it, and never before it was sent.
- From when a run begins to make its files, the first signal only ends the watching. A further one
  is ignored during the watching. Two SIGHUPs within 50 ms count as one, since closing a terminal
  sends two.
- Once `--for` has run out or a signal has come, no try begins and no string comes back. A string can
  still fail, even by hanging, while the last replies are awaited. It gets its line in strings.jsonl,
  and the run exits with 1.

### The output
- A folder that has any of the four files of an earlier run is refused, and left as it was.
- A run exits with 3 if one of its files is replaced by a symbolic link, which it never follows.
- A log that's renamed or removed is made again, and the account still counts the lines that it had.
- account.json never counts an event or a restart that hasn't reached the disk. After a kill, the
  logs may have more than it counts, and lost.jsonl lacks a period that was still going on.
- A lock on a log holds up the output like a slow disk, and after 10 s standard error says so.
- Output that meets the limit on open files while a string is being started waits for room. At any
  other time, the run exits with 3.
- Lines about strings and locks are dropped from standard error while 32 for each string are waiting
  to be read. The line about an overload never is.
- The line that a run prints last only repeats account.json. If its terminal or reader has gone,
  it's dropped, and the exit code is the same.

### The simulated strings
- Settings are refused if they leave no time to fetch readings, or call for over 10 million hits a
  second. Strings that the machine can't keep up with lose time like any others.
- The strings keep off one processor, which leaves it for the watcher. If there's only one, they run
  at the lowest priority.
- A seed gives the same events in every run with the same settings that loses nothing.
