// What the proofs of the observatory's claims rely on.
part of observatory

// Each of the trigger's candidates is either one of the events so far, which are in the settled
// time, or is being fetched and comes after that time.
spec fn is_tracked(
  trigger: Trigger,
  fetching: [Candidate],
  event_count: Int,
  settled_until: Int,
) -> Bool {
  0 <= event_count <= trigger.returned.size
    and fetching == trigger.returned[event_count..]
    and settled_until <= trigger.earliest_start()
    and every at, candidate in trigger.returned {
      if at < event_count {
        candidate.span.end <= settled_until
      } else {
        settled_until <= candidate.span.start
      }
    }
}

// Whether `events` are made from the candidates that follow the first `earlier` ones.
spec fn are_made_from(events: [Event], candidates: [Candidate], earlier: Int) -> Bool {
  0 <= earlier
    and earlier + events.size <= candidates.size
    and every at, found in events { is_made_from(found, candidates[earlier + at]) }
}

// `events` are the latest ones, which are all those after the time `from`. A coincidence with a hit
// in the settled time is over, so the trigger has had all of it and has returned its candidate.
// That can't be an earlier event's, or one that's still being fetched, so it's one of these.
proof fn latest_events(observatory: Observatory, events: [Event], from: Micros) {
  spec candidates = observatory.trigger.returned
  spec earlier = observatory.event_count - events.size

  require are_made_from(events, candidates, earlier) and from <= observatory.account.settled_until
  require every at, candidate in candidates {
    if at < earlier { candidate.span.end <= from } else { from <= candidate.span.start }
  }

  claim are_in_order(events, from, observatory.account.settled_until)
  claim every found in events { observatory.bears_out(found) }
  claim observatory.has_found_all(events, from)
}

spec fn is_told(account: Account, notices: Notices) -> Bool {
  every time: Micros {
    if time >= account.settled_until {
      is_lost(account.unsettled, time) == notices.has_missed(time)
    }
  }
}

// The `earlier` events are in the settled time, and the account has been given the losses of the
// `later` ones. Settling it up to `end` then adds just the time that was unobserved.
proof fn counts_on(
  account: Account,
  notices: Notices,
  earlier: [Event],
  later: [Event],
  from: Micros,
  end: Micros,
) {
  spec settled = account.settled_until

  require from <= settled <= end <= notices.taken_until
  require every found in earlier { found.misses_only_its_own() and found.span.end <= settled }
  require every found in later { found.misses_only_its_own() and settled <= found.span.start }
  require every time in settled..end {
    is_lost(account.unsettled, time)
      == (notices.has_missed(time) or any found in later { is_lost(found.missing, time) })
  }

  claim every time in from..settled {
    is_unobserved(notices, earlier + later, time) == is_unobserved(notices, earlier, time)
  }

  claim every time in settled..end {
    is_unobserved(notices, earlier + later, time) == is_lost(account.unsettled, time)
  }

  claim unobserved_time(notices, earlier + later, from, end)
    == unobserved_time(notices, earlier, from, settled) + lost_time(account.unsettled, settled, end)
}

// No notice of the outage's time has been heard, and none will be.
spec fn is_unwatched(outage: Outage, notices: Notices) -> Bool {
  0 <= outage.string < notices.strings()
    and (if outage.end is some(end) {
      end <= notices.awaited_from(outage.string)
    } else {
      notices.counts_as_down(outage.string)
    })
    and every time: Int {
      not (outage.has(time) and notices.heard.covers(outage.string, time))
    }
}

// No reply for the outage's time has been taken, and none will be.
spec fn is_unanswered(outage: Outage, readouts: [Readout]) -> Bool {
  readouts.get(outage.string) is some(readout)
    and (if outage.end is some(end) { end <= readout.back_at } else { readout.is_down })
    and every span in readout.answered {
      span.end <= outage.start or (outage.end is some(end) and end <= span.start)
    }
}

// An event has only hits that were heard, and lacks all that wasn't answered.
proof fn shows_outages(observatory: Observatory, found: Event) {
  require observatory.bears_out(found) and observatory.fetcher.has_had_the_rest(found)
  claim observatory.hides_no_outage(found)
}
