# Notes

## Open questions about the spec
- **Is time lost when one string is out, or only when no event could be seen?** The account gives
  both. `lost` counts time in which any string's notices or requested readings are missing.
  `blind` counts the part of it in which fewer strings were heard than an event needs.
- **Should a string that dies be started again?** The spec doesn't say so, and it isn't. The run goes
  on without it, the rest of its time is lost, and every later event is incomplete.

## Rules that must always hold
1. Every event has hits on the set number of different strings within the window, and every such
   coincidence among the notices that came in time is in an event.
2. No hit belongs to two events.
3. An event that's missing any requested reply is marked incomplete, and no other is.
4. All lost time is in the account, and overlapping periods are counted only once.
5. The readings that will be overwritten soonest are asked for first.
6. Nothing holds up the notices: not a bulky reply, a stalled string or a slow disk.

## Other rules
- The window includes both its ends: with a window of 5 µs, hits at 100 and 105 coincide.
