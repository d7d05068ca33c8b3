# Notes

## Open questions about the spec
- **Is a short pause at the end of the largest events within rule 6?** Finishing one still takes the
  watcher's thread 0.1 to 0.3 s at the usual `--buffer`, and longer with a larger one. The notices wait
  in their pipes, but with a `--memory` below the pause, readings can be `overwritten`. Having no pause
  would mean putting events together and settling the account on another thread.

## Rules that must always hold
1. Every event has hits on the set number of different strings within the window, and every such
   coincidence is in an event, or has a hit in time that the account gives as lost for that string.
2. No hit belongs to two events.
3. An event that's missing any requested reply is marked incomplete, and no other is.
4. All lost time is in the account, and overlapping periods are counted only once.
5. The readings that will be overwritten soonest are asked for first.
6. Nothing holds up the notices: not a bulky reply, the end of a long event, a slow disk, a lock, a
   full standard error, or a string that stalls or fails over and over.
7. Overload never ends a run, and once it has passed, the run observes again.
8. One signal never loses an event that was found.
9. A restart hides no gap. No string counts as having watched or answered for time in which it was
   down, and all of that time is in the account, once.
10. A string that keeps sending sound messages is never replaced.
11. In a run that loses nothing, a tail never changes how many events there are, or where any starts.
12. With no tail, a run gives the same events as it did before there was a `--tail`.
13. A run never changes a file outside the folder that it began in.
14. No restart ends a run, or costs any of its output.

## Other rules
- The window includes both its ends: with a window of 5 µs, hits at 100 and 105 coincide.
- The hit that completes a coincidence opens a span from `--window` plus `--margin` before it to
  `--margin` after it. Spans that overlap are one event, however long, and those that only touch
  aren't. An event has every hit in its span, and is cut off at the start and end of the run.
- `--tail` is added once the spans have been merged. It's fetched, listed as missing and counted
  against `--buffer` like the rest of its event, so a long one can overload a run until it's over.
- Every string is asked for every event, even one that had no hit in it. A long event is asked for
  in pieces of at most an eighth of `--memory`, and a piece comes whole or is missing. A piece also
  ends where the run goes blind, so that the readings of skipped time don't cost those before it.
- An event whose replies all came is complete, even if a string's notices for that time were lost.
  That string's readings are then there without their hits.
- A string's notices are waited for up to a quarter of `--memory`. Later ones are dropped, and their
  time is lost.
- A string has to begin a reply before `--memory` has passed, and then has as long again to finish.
  Once that first deadline has passed, a silence of a quarter of `--memory` ends the wait.
- A string fails when its process ends, sends something garbled, hangs or can't be started again.
  Its process is then killed. What it had sent still counts, unless it was garbled.
- A string hangs once no byte has come from it for `--hung-after`, unless `--restarts` is 0. Of a
  pause of the watcher's own, at most 20 ms counts toward that.
- A try begins 100 ms after a failure. Each further failure in a row doubles that, up to a minute,
  and a string that has been back for 10 s begins afresh. The failure after `--restarts` tries in a
  row gives the string up, and a run ends early only when every string is given up.
- Tries that are due together begin eight at a time, a few milliseconds apart. A start that takes
  over 30 s counts as `cannot_start`, and so does one that meets the limit on open files.
- Output that meets that limit while a string is being started waits for room. At any other time, the
  run exits with 3.
- A signal ends a run at the time when the watcher notices it, and never before it was sent.
- Once `--for` has run out or a signal has come, no try begins and no string comes back.
- A string can fail, even by hanging, while the last replies are awaited after the run's end. It gets
  its line in strings.jsonl and no further try, and the run exits with 1.
- A failure's time is when the watcher noticed it. A dead or garbled string's `ended` time begins a
  little earlier, where its notices stop. A hung string's begins at the failure.
- A string is back when its new process's first notice is read, and only its hits from then on
  count. A process that fails before that has a line for its failure, with no `back` before it.
- A piece of an event that begins before a string was back, and that its old process hadn't finished
  answering, is missing as `unanswered`.
- A lock on a log holds up the output like a slow disk, and after 10 s standard error says so.
- Lines about strings and locks are dropped from standard error while 32 for each string are waiting
  to be read. The line about an overload never is.
- A run goes blind when the events that are waiting outgrow `--buffer`, and looks again as soon as
  they're down to half of it. A hit counts as 128 bytes while its event may still grow, and again
  once its replies have come. A reply that's awaited or missing counts as 64, even while its event
  grows. The notices, hits and answered replies that wait for a stalled string aren't counted.
- Readings are missing as `no_room` while those that are waiting fill `--buffer`. They count as their
  samples, and 128 bytes more for each one beyond the number of hits that are waiting. So only those
  of skipped or unheard time cost more than their samples.
- After a pause, the watcher takes on the oldest notices first. It skips the rest once `--buffer` is
  outgrown, or the hits of the events that it has just found would outgrow it by themselves.
- Skipped time is like time in which no string was heard. An event's margins and tail may reach into
  it, or right across it, and the event then has the readings of that time that fit, without their hits.
- A run that's blind when `--for` runs out or a signal comes stays blind to its end. Events that
  outgrow `--buffer` only once all the run's time has been looked at cost nothing.
- While the watcher is paused, a string drops its notices once its pipe and 64 KB more are full.
  That takes 10 s at the usual rates and 0.3 s at the highest, and the time is lost as `unheard`.
- A folder that has any of the four files of an earlier run is refused, and left as it was.
- A run keeps to its folder, whatever happens to the name. It exits with 3 if the folder is removed,
  or if one of its files is replaced by a symbolic link, which it never follows.
- From when a run begins to make its files, the first signal only ends the watching. A further one
  is ignored during the watching, and otherwise kills the run. Two SIGHUPs within 50 ms count as one,
  since closing a terminal sends two.
- The line that a run prints last only repeats account.json. If its terminal or reader has gone,
  it's dropped, and the exit code is the same.
- account.json never counts an event or a restart that isn't on the disk. After a kill, the logs may
  have more than it counts, and lost.jsonl lacks a period that was still going on.
- Settings are refused if they leave no time to fetch readings, or call for over 10 million hits a
  second. Strings that the machine can't keep up with lose time like any others.
- The strings keep off one processor, which leaves it for the watcher. If there's only one, they run
  at the lowest priority.
- A seed gives the same events in every run with the same settings that loses nothing.
