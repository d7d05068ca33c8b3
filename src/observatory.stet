// The whole of the watcher's logic. It's told what the strings have sent and what the time is, and
// says what to request and what to write. It uses no ports.
part proofs/observatory

import ./account { Account, Cause, Period, is_listed, is_lost, lost_time }
import ./backlog { Backlog, Buffer, Held }
import ./event { Event }
import ./fetcher { Fetcher, is_made_from }
import ./heard { Heard, Outage, was_down }
import ./notices { Notice, Notices }
import ./readout { Readout, Reply }
import ./timeline { Hit, Micros, Span, StringNumber }
import ./trigger { Candidate, Rule, Trigger, is_coincidence, is_coincidence_among }

// `memory` is how long a string keeps a reading.
pub data Settings { strings: Size, rule: Rule, memory: Micros }
  where 1 <= rule.threshold <= strings and memory >= 8

// How long a silent string is waited for. The others' readings have to outlast that wait.
fn Settings.patience(self) -> Micros { @memory / 4 }

// How much of the time that waited for a late string is made up in one step. Seconds of hits at
// once would keep the other strings' notices unread for too long.
const catch_up = 25_000

// How much time's hits are taken on between two looks at the buffer. After a pause, one step may
// have enough to fill it many times.
const look_length = 1000

// How much is skipped between two of those looks. It's more, since each skip adds a loss for every
// string.
const skip_length = 25_000

// What's ready to be written.
pub data Findings { events: List<Event> = [], periods: List<Period> = [] }

pub type Observatory {
  pub readonly settings: Settings,
  notices: Notices,
  trigger: Trigger,
  fetcher: Fetcher,
  // When the run ends, if that's known yet.
  end: Micros? = none,
  has_reached_end: Bool = false,
  // How far the trigger was behind the clock after the last step.
  lag: Micros = 0,
  // While too much is waiting, time is skipped, as if no string had been heard.
  is_overloaded: Bool = false,
  pub readonly has_skipped: Bool = false,
  pub readonly account: Account,
  pub readonly event_count: Int = 0,
  pub readonly incomplete_count: Int = 0,
  outages: ProofOnly<List<Outage>> = proof_only([]),
}
  claim @trigger.rule == @settings.rule and @notices.strings() == @settings.strings
  claim @fetcher.readouts.size == @settings.strings and @notices.patience == @settings.memory / 4
  // The trigger has had every hit that was seen, as far as the notices have been taken.
  claim every hit: Hit {
    @trigger.added.has(hit) == (@notices.has_seen(hit) and hit.time < @notices.taken_until)
  }
  claim if @has_reached_end {
    @end == @notices.taken_until
      and @trigger.earliest_start() == @notices.taken_until
      and @trigger.growing_span() is none
  } else {
    @trigger.now == @notices.taken_until
  }
  claim is_tracked(@trigger, @fetcher.candidates.items(), @event_count, @account.settled_until)
  // The account knows of all the notices that were missed in the time that it has yet to settle.
  claim is_told(@account, @notices)
  // No string counts as having watched or answered for time in which it was down.
  claim every outage in @outages { is_unwatched(outage, @notices) }
  claim every outage in @outages { is_unanswered(outage, @fetcher.readouts) }
  claim @fetcher.wanted_until <= @notices.taken_until
  claim every pub method except [note_down, note_back] { @outages == old @outages }
  claim every pub method except [hear_notice] { @notices.heard == old @notices.heard }
  // Nothing else can shorten the wait for a string's notices, or move the end of the run.
  claim every pub method except [step, hear_notice, note_down, note_back] {
    every string in 0..@settings.strings {
      @notices.awaited_from(string) == old @notices.awaited_from(string)
    }
  }
  claim every pub method except [note_down, note_back] {
    every string in 0..@settings.strings {
      @notices.counts_as_down(string) == old @notices.counts_as_down(string)
    }
  }
  claim every pub method except [stop_at] { @end == old @end }
  claim every pub method except [step] {
    @account.settled_until == old @account.settled_until
      and @account.totals.lost == old @account.totals.lost
      and @account.ongoing?.span == old @account.ongoing?.span
      and @notices.skipped == old @notices.skipped
      and @is_overloaded == old @is_overloaded
  }

// Whether the events lie one after another, with no overlap, in the time from `start` to `end`.
spec fn are_in_order(events: [Event], start: Int, end: Int) -> Bool {
  start <= end and every j, later in events {
    start <= later.span.start
      and later.span.end <= end
      and every i in 0..j { events[i].span.end <= later.span.start }
  }
}

spec fn has_all(found: Event, hits: [Hit]) -> Bool {
  every hit in hits { found.hits.has(hit) }
}

// Whether an event has a coincidence, and exactly the hits that were seen in its span.
spec fn Observatory.bears_out(self, found: Event) -> Bool {
  is_coincidence(found.coincidence, @settings.rule)
    and has_all(found, found.coincidence)
    and every hit: Hit {
      found.hits.has(hit) == (@notices.has_seen(hit) and found.span.has(hit.time))
    }
}

// Whether `group` is a coincidence among the hits that were seen before the end of the run, and
// has a hit in the time from `from` on that's settled.
spec fn Observatory.has_seen_coincidence(self, group: [Hit], from: Int) -> Bool {
  is_coincidence_among(group, @notices.heard.hits, @settings.rule)
    and (every hit in group { not @notices.has_skipped(hit.time) })
    and (every hit in group { @end is not some(end) or hit.time < end })
    and any hit in group { from <= hit.time < @account.settled_until }
}

// Whether each of those coincidences is wholly in one of the events.
spec fn Observatory.has_found_all(self, events: [Event], from: Int) -> Bool {
  every group: List<Hit> {
    if @has_seen_coincidence(group, from) {
      any found in events { has_all(found, group) }
    }
  }
}

// Whether this time was skipped, some string's notice of it didn't come in time, or an event lacks
// a reply for it.
spec fn is_unobserved(notices: Notices, events: [Event], time: Micros) -> Bool {
  notices.has_skipped(time)
    or (any string in 0..notices.strings() { not notices.heard.covers(string, time) })
    or any found in events { is_lost(found.missing, time) }
}

// How many such microseconds there are from `start` to `end`.
spec fn unobserved_time(notices: Notices, events: [Event], start: Micros, end: Micros) -> Int {
  range_list(start, end).count(time => is_unobserved(notices, events, time))
}

// Whether the lost time has grown by just those of them that were settled meanwhile.
spec fn is_counted(before: Account, after: Account, notices: Notices, events: [Event]) -> Bool {
  after.totals.lost
    == before.totals.lost
      + unobserved_time(notices, events, before.settled_until, after.settled_until)
}

// Whether the periods, with the one that's still going on, have gained just those too.
spec fn is_in_periods(before: Account, after: Account, notices: Notices, found: Findings) -> Bool {
  every time: Micros {
    is_listed(found.periods, after.ongoing, time)
      == (is_listed([], before.ongoing, time)
        or (before.settled_until <= time < after.settled_until
          and is_unobserved(notices, found.events, time)))
  }
}

spec fn Observatory.hides_no_outage(self, found: Event) -> Bool {
  every outage in @outages {
    (every hit in found.hits { not (hit.string == outage.string and outage.has(hit.time)) })
      and every time in found.span.start..found.span.end {
        if outage.has(time) { found.lacks(outage.string, time) }
      }
  }
}

spec fn leaves_others_alone(before: Notices, after: Notices, string: Int) -> Bool {
  every other in 0..before.strings() {
    other == string
      or (after.awaited_from(other) == before.awaited_from(other)
        and after.counts_as_down(other) == before.counts_as_down(other))
  }
}

spec fn skips_nothing_before(before: Notices, after: Notices, end: Int) -> Bool {
  every time in 0..end { after.has_skipped(time) == before.has_skipped(time) }
}

pub fn Observatory.new(settings: Settings) -> Observatory {
  claim result.account.settled_until == 0 and result.notices.heard == Heard {}

  Observatory {
    settings,
    notices: Notices.new(settings.strings, settings.patience()),
    trigger: Trigger.new(settings.rule),
    fetcher: Fetcher.new(settings.strings, settings.memory, settings.patience()),
    account: Account.new(spare_strings: settings.strings - settings.rule.threshold),
  }
}

pub fn Observatory.hear_notice(edit self, string: StringNumber, notice: Notice) {
  spec awaited_from = old @notices.awaited_from(string)

  // While the string is up and until the run's end, all of a notice is heard but for any part
  // that's no longer awaited. That never changes what was heard of the settled time.
  claim if @has_reached_end or @notices.counts_as_down(string) {
    @notices.heard == old @notices.heard
  } else {
    @notices.heard == (old @notices.heard).with_notice(string, notice, awaited_from)
      and awaited_from >= @account.settled_until
  }

  if @has_reached_end or @notices.is_down(string) { return }
  if @notices.receive(string, notice) is some(loss) { @account.add(loss) }
}

pub fn Observatory.hear_reply(
  edit self,
  string: StringNumber,
  take reply: Reply,
  now: Micros,
  has_room: Bool,
) {
  @fetcher.receive(string, reply, now, has_room)
}

// Takes a string to be down, and loses the time since its last notice to `silence`. Returns when it
// failed, which is later than `now` if a notice of later time has been heard.
pub fn Observatory.note_down(
  edit self,
  string: StringNumber,
  now: Micros,
  silence: Cause = :ended,
) -> Micros {
  claim result == max(now, old @notices.awaited_from(string))
  claim every other: Int, time: Int {
    was_down(@outages, other, time)
      == (was_down(old @outages, other, time) or (other == string and time >= result))
  }

  claim leaves_others_alone(old @notices, @notices, string) and @notices.counts_as_down(string)

  if @notices.note_down(string, now, silence) is some(loss) { @account.add(loss) }
  @fetcher.note_down(string)
  failed_at = @notices.known_until(string)
  @outages = proof_only(@outages + [Outage { string, start: failed_at, end: none }])
  failed_at
}

// Takes back a string that was down, and returns the time from which its new process counts.
pub fn Observatory.note_back(edit self, string: StringNumber, now: Micros) -> Micros {
  claim result == max(now, old @notices.awaited_from(string))
  claim every other: Int, time: Int {
    was_down(@outages, other, time)
      == (was_down(old @outages, other, time) and not (other == string and time >= result))
  }

  claim leaves_others_alone(old @notices, @notices, string) and not @notices.counts_as_down(string)
  claim @notices.awaited_from(string) == result

  if @notices.note_back(string, now) is some(loss) { @account.add(loss) }
  back_at = @notices.known_until(string)
  @fetcher.note_back(string, back_at)
  @outages = proof_only(@outages.map(outage => outage.after_return(string, back_at)))
  back_at
}

pub fn Observatory.next_request(edit self, string: StringNumber, now: Micros) -> Span? {
  @fetcher.next_request(string, now)
}

// Ends the run at `end`, unless it's to end sooner. That time can't have been reached yet.
pub fn Observatory.stop_at(edit self, end: Micros) {
  require end >= @trigger.earliest_start()

  if @goes_on_after(end) { @end = end }
}

pub fn Observatory.goes_on_after(self, time: Micros) -> Bool { @end is not some(end) or time < end }

// Whether the run has ended, and all its findings have been returned.
pub fn Observatory.is_done(self) -> Bool { @has_reached_end and @fetcher.candidates.is_empty() }

// Whether there's room for the readings that come next.
pub fn Observatory.has_room(self, buffer: Buffer) -> Bool {
  @backlog(buffer).reading_bytes() < buffer.size
}

fn Observatory.backlog(self, buffer: Buffer) -> Backlog {
  Backlog {
    growing_hits: @trigger.held_hits(),
    fetching: @fetcher.held(),
    at_output: buffer.at_output,
  }
}

// Acts on what has been heard. Pass it all that had arrived by `now` first, so that no string is
// blamed for a delay of this program's own.
pub fn Observatory.step(edit self, now: Micros, buffer: Buffer) -> Findings {
  spec from = old @account.settled_until
  spec waiting = old @backlog(buffer).event_bytes()
  spec room = if old @is_overloaded { buffer.size / 2 } else { buffer.size }

  // Each step settles the time after the last one's, and its events lie apart in that time. So no
  // hit belongs to two events, even of different steps.
  claim are_in_order(result.events, from, @account.settled_until)

  // Every event has a coincidence, and every coincidence in that time is in an event.
  claim every found in result.events { @bears_out(found) }
  claim @has_found_all(result.events, from)

  // Whatever an event doesn't list as missing, every string has answered in full.
  claim every found in result.events { @fetcher.has_had_the_rest(found) }

  // A restart hides no gap. An event has no hit of a string that was down, and lists that time as
  // missing. All of it is unobserved, and so is counted below.
  claim every found in result.events { @hides_no_outage(found) }
  claim every string: Int, time: Int {
    if was_down(@outages, string, time) { is_unobserved(@notices, result.events, time) }
  }

  // Every loss in that time reaches the account, where each microsecond counts once.
  claim is_counted(old @account, @account, @notices, result.events)
  claim is_in_periods(old @account, @account, @notices, result)

  // A string that's still there has a quarter of `memory` to send a notice.
  claim every string in 0..@settings.strings {
    old @notices.counts_as_down(string)
      or @notices.awaited_from(string)
        <= max(old @notices.awaited_from(string), now - @settings.memory / 4)
  }

  // While too much is waiting it takes on no hit. Otherwise it looks at the time that's next,
  // unless the run's end has come. Time that it has looked at is never skipped later.
  claim if waiting > room { @trigger.added == old @trigger.added }
  claim if waiting <= room and (@end is not some(end) or now + 1 < end) {
    not @notices.has_skipped(old @notices.taken_until)
  }

  claim skips_nothing_before(old @notices, @notices, old @notices.taken_until)

  // Once the run is done, all its time has been settled.
  claim if @is_done() { @end == @account.settled_until and @account.ongoing is none }

  if not @has_reached_end { @take_on_hits(now, buffer) }
  @fetcher.give_up(now)
  @take_findings()
}

// Stops waiting for overdue notices, and moves the trigger on through the time that's now known.
fn Observatory.take_on_hits(edit self, now: Micros, buffer: Buffer) {
  proved require not @has_reached_end

  @account.add_all(@notices.give_up(now))

  // A run that's blind when its end comes stays so, though its last notices are still to come.
  if @backlog(buffer).event_bytes() <= buffer.size / 2 and @goes_on_after(now + 1) {
    @is_overloaded = false
  }

  @look_or_skip(min(@notices.horizon(), @step_limit(now)), buffer)
  @lag = now - @trigger.now
}

// How far one step may move the trigger, even if every string has been heard further.
fn Observatory.step_limit(self, now: Micros) -> Micros {
  // It keeps pace with the clock, and gains `catch_up` on it if it's behind.
  remaining_lag = max(@lag - catch_up, 0)

  // Time with no hits, as when notices were dropped during a pause, is made up at once.
  quiet_until = min(@notices.next_hit() else now, now)
  max(now - remaining_lag, quiet_until)
}

// Looks for coincidences up to `horizon`, or until the buffer is outgrown, and skips the rest.
fn Observatory.look_or_skip(edit self, horizon: Micros, buffer: Buffer) {
  proved require every string in 0..@notices.strings() { horizon <= @notices.awaited_from(string) }
  proved require not @has_reached_end
  spec from = old @notices.taken_until
  spec skips_all = old (@is_overloaded or @backlog(buffer).event_bytes() > buffer.size)
  spec kept_until = if skips_all { from } else { from + 1 }
  claim if skips_all { @trigger.added == old @trigger.added }
  claim skips_nothing_before(old @notices, @notices, kept_until)

  earlier_hits = copy @fetcher.hit_count
  spec var is_first = true
  loop {
    invariant not @has_reached_end
    invariant if is_first {
      identical(self, old self)
    } else {
      @notices.taken_until >= kept_until and (@is_overloaded or not skips_all)
    }

    invariant if skips_all { @trigger.added == old @trigger.added }
    invariant skips_nothing_before(old @notices, @notices, kept_until)

    // Hits don't count as waiting while they're fetched, but those of one step have to fit.
    taken_on = Held { hits: @fetcher.hit_count - earlier_hits }.event_bytes()
    if not @is_overloaded and max(@backlog(buffer).event_bytes(), taken_on) > buffer.size {
      @is_overloaded = true

      // The readings of the hits so far mustn't share a piece with more than there's room for.
      @fetch_growing(shortest: 1)
    }

    length = if @is_overloaded { skip_length } else { look_length }
    until = min(horizon, (@notices.next_hit() else horizon) + length)
    @find_candidates(until)
    if until == horizon or @has_reached_end { return }
    spec is_first = false
  }
}

fn Observatory.find_candidates(edit self, horizon: Micros) {
  proved require every string in 0..@notices.strings() { horizon <= @notices.awaited_from(string) }
  proved require not @has_reached_end
  claim if @is_overloaded {
    @trigger.added == old @trigger.added
  } else {
    @notices.skipped == old @notices.skipped
  }

  claim skips_nothing_before(old @notices, @notices, old @notices.taken_until)
  claim @notices.taken_until == max(old @notices.taken_until, min(horizon, @end else horizon))

  until = min(horizon, @end else horizon)
  if @is_overloaded and @trigger.now < until {
    @account.add_all(@notices.skip(Span { start: @trigger.now, end: until }))
    @has_skipped = true
  }

  hits = @notices.take_before(until)
  for at, hit in hits {
    invariant @trigger.added == old @trigger.added + hits[..at] and @trigger.rule == @settings.rule
    invariant @trigger.now >= old @trigger.now and @fetcher.wanted_until <= @notices.taken_until
    invariant every outage in @outages { is_unanswered(outage, @fetcher.readouts) }
    invariant is_tracked(
      @trigger,
      @fetcher.candidates.items(),
      @event_count,
      @account.settled_until,
    )

    @fetcher.fetch(@trigger.add(hit))
  }

  if until == @end {
    @has_reached_end = true
    return @fetcher.fetch(@trigger.finish(until))
  }

  @fetcher.fetch(@trigger.advance(until))
  @fetch_growing(shortest: @fetcher.longest_request)
}

// Asks for the rest of the growing candidate's time so far, if there's at least that much.
fn Observatory.fetch_growing(edit self, shortest: Micros) {
  if @trigger.growing_span() is some(span) and @trigger.certain_until() is some(certain_until) {
    if certain_until - max(span.start, @fetcher.wanted_until) >= shortest {
      @fetcher.want(Span { start: span.start, end: certain_until })
    }
  }
}

// Puts together the events whose replies are all in, and settles the account as far as it can be.
fn Observatory.take_findings(edit self) -> Findings {
  spec from = old @account.settled_until

  prove is_tracked(@trigger, @fetcher.candidates.items(), old @event_count, from)
  var findings = Findings {}
  while @fetcher.next_event(number: @event_count + 1) is some(assembled) {
    invariant @event_count == old @event_count + findings.events.size
    invariant is_tracked(
      @trigger,
      @fetcher.candidates.items(),
      @event_count,
      @account.settled_until,
    )
    invariant are_made_from(findings.events, @trigger.returned, old @event_count)
    invariant @fetcher.readouts.size == @settings.strings
    invariant every found in findings.events { @fetcher.has_had_the_rest(found) }
    invariant is_told(@account, @notices) and from <= @account.settled_until
    invariant every found in findings.events { found.span.end <= @account.settled_until }
    invariant is_counted(old @account, @account, @notices, findings.events)
    invariant is_in_periods(old @account, @account, @notices, findings)

    @event_count += 1
    if not assembled.complete { @incomplete_count += 1 }
    @account.add_all(assembled.missing)
    proof counts_on(@account, @notices, findings.events, [assembled], from, assembled.span.end)
    findings.periods.append(@account.settle(assembled.span.end))
    findings.events.push(assembled)
  }

  // Time that may yet be part of an event isn't settled, since its readings could still be lost.
  undecided_from = @fetcher.candidates.first()?.span.start else @trigger.earliest_start()
  proof counts_on(@account, @notices, findings.events, [], from, undecided_from)
  findings.periods.append(@account.settle(undecided_from))
  if @is_done() and @account.finish() is some(period) { findings.periods.push(period) }
  proof latest_events(self, findings.events, from)
  prove every found in findings.events { @hides_no_outage(found) } by { shows_outages(self, found) }
  findings
}
