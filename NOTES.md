# Notes

## Open questions about the spec
- **Is time lost when one string is out, or only when no event could be seen?** The account gives
  both. `lost` counts time in which any string's notices or requested readings are missing.
  `blind` counts the part of it in which fewer strings were heard than an event needs.
- **Should a string that dies be started again?** The spec doesn't say so, and it isn't. The run
  goes on without it, the rest of its time is lost, and every later event is incomplete.
- **Should a run that outgrows `--buffer` stop, or go blind for a while?** It stops. It could
  instead drop notices until it has caught up, count that time as lost, and go on.
- **Should what waits for a stalled string count against `--buffer`?** The other strings' notices,
  and the events' hits and finished replies, don't count until that string answers or is given up.
  So only `--memory` bounds them: 9 s of 5 million hits a second take about 500 MB. If the string
  comes back and they're over the buffer, the run stops. The alternative is to give the string up
  sooner.
- **Should a string keep more notices while the watcher is paused?** It drops them once its pipe and
  64 KB more are full, which takes 10 s at the usual rates and 0.3 s at the highest, whatever
  `--memory` is. That time is lost as `unheard`, though the string wasn't at fault.

## Rules that must always hold
1. Every event has hits on the set number of different strings within the window, and every such
   coincidence among the notices that came in time is in an event.
2. No hit belongs to two events.
3. An event that's missing any requested reply is marked incomplete, and no other is.
4. All lost time is in the account, and overlapping periods are counted only once.
5. The readings that will be overwritten soonest are asked for first.
6. Nothing holds up the notices: not a bulky reply, a stalled string or a slow disk.

## Other rules
- The window includes both its ends: with a window of 5 µs, hits at 100 and 105 coincide.
- The hit that completes a coincidence opens a span from `--window` plus `--margin` before it to
  `--margin` after it. Spans that overlap are one event, however long, and those that only touch
  aren't. An event has every hit in its span, and is cut off at the start and end of the run.
- Every string is asked for every event, even one that had no hit in it. A long event is asked for
  in pieces of at most an eighth of `--memory`, and a piece comes whole or is missing.
- An event whose replies all came is complete, even if a string's notices for that time were lost.
  That string's readings are then there without their hits.
- A string's notices are waited for up to a quarter of `--memory`. Later ones are dropped, and their
  time is lost.
- A string has to begin a reply before `--memory` has passed, and then has as long again to finish.
  Once that first deadline has passed, a silence of a quarter of `--memory` ends the wait.
- A string that sends something garbled is treated as dead. What a dead string had sent still
  counts, unless it was garbled. The run ends when no string is left.
- The run also stops early if the events that are waiting to be written outgrow `--buffer`, at 128
  bytes a hit and 64 for each reply that's awaited or missing. An event that never ends does that,
  as do a hung disk and more events than the machine can fetch, even from a pause of the watcher.
  The run then ends at the time up to which it has looked for coincidences, and everything before
  that is written. Events that outgrow it only after the run's end haven't stopped it, so that run
  exits as usual.
- A folder that has any of the three files of an earlier run is refused, and left as it was.
- Signals only end the watching. Once that's over, even the first one kills a run that's still
  writing.
- The line that a run prints last only repeats account.json. If its terminal or reader has gone,
  it's dropped, and the exit code is the same.
- account.json never counts an event that isn't on the disk. After a kill, the logs may have more
  than it counts, and lost.jsonl lacks a period that was still going on.
- Settings are refused if they leave no time to fetch readings, or call for over 10 million hits a
  second. Strings that the machine can't keep up with lose time like any others.
- The strings keep off one processor, which leaves it for the watcher. If there's only one, they run
  at the lowest priority.
- A seed gives the same events in every run with the same settings that loses nothing.
