// The whole of the watcher's logic. It's told what the strings have sent and what the time is, and
// says what to request and what to write. It uses no ports.
import ./account { Account, Period }
import ./event { Event }
import ./notices { Notice, Notices }
import ./readout { Readout, Reply }
import ./timeline { Micros, Span, StringNumber }
import ./trigger { Candidate, Rule, Trigger }

// `memory` is how long a string keeps a reading.
pub data Settings { strings: Size, rule: Rule, memory: Micros }
  where 1 <= rule.threshold <= strings and memory >= 8

// How long a silent string is waited for. The others' readings have to outlast that wait.
fn Settings.patience(self) -> Micros { @memory / 4 }

// An event that lasts longer is requested in pieces as it grows, before its start is overwritten.
fn Settings.longest_request(self) -> Micros { @memory / 8 }

// What's ready to be written.
pub data Findings { events: List<Event> = [], periods: List<Period> = [] }

// Has every string asked for each candidate's span, and puts the replies together.
type Fetcher {
  longest_request: Micros,
  readouts: List<Readout>,
  // The candidates whose replies are awaited, in order.
  candidates: Deque<Candidate> = Deque(),
  wanted_until: Micros = 0,
}

pub type Observatory {
  pub readonly settings: Settings,
  notices: Notices,
  trigger: Trigger,
  fetcher: Fetcher,
  // When the run ends, if that's known yet.
  end: Micros? = none,
  has_reached_end: Bool = false,
  pub readonly account: Account,
  pub readonly event_count: Int = 0,
  pub readonly incomplete_count: Int = 0,
}

pub fn Observatory.new(settings: Settings) -> Observatory {
  Observatory {
    settings,
    notices: Notices.new(settings.strings, settings.patience()),
    trigger: Trigger.new(settings.rule),
    fetcher: Fetcher {
      longest_request: settings.longest_request(),
      readouts: List.filled(settings.strings, Readout.new(settings.memory, settings.patience())),
    },
    account: Account.new(spare_strings: settings.strings - settings.rule.threshold),
  }
}

pub fn Observatory.hear_notice(edit self, string: StringNumber, notice: Notice) {
  if @has_reached_end { return }
  if @notices.receive(string, notice) is some(loss) { @account.add(loss) }
}

pub fn Observatory.hear_reply(
  edit self,
  string: StringNumber,
  take reply: Reply,
  now: Micros,
  has_room: Bool,
) {
  @fetcher.readouts[string].receive(reply, now, has_room)
}

pub fn Observatory.end_string(edit self, string: StringNumber) {
  @notices.end(string)
  @fetcher.readouts[string].end()
}

pub fn Observatory.next_request(edit self, string: StringNumber, now: Micros) -> Span? {
  @fetcher.readouts[string].next_request(now)
}

// Ends the run at `end`, unless it's to end sooner. That time can't have been reached yet.
pub fn Observatory.stop_at(edit self, end: Micros) {
  if @end is not some(planned) or end < planned { @end = end }
}

// Whether the run has ended, and all its findings have been returned.
pub fn Observatory.is_done(self) -> Bool { @has_reached_end and @fetcher.candidates.is_empty() }

// The size of the readings that have come but aren't in an event yet.
pub fn Observatory.held_bytes(self) -> Int { @fetcher.readouts.sum(readout => readout.held_bytes) }

// How many hits may yet be part of an event that isn't over.
pub fn Observatory.held_hits(self) -> Size { @trigger.held_hits() }

// Acts on what has been heard. Pass it all that had arrived by `now` first, so that no string is
// blamed for a delay of this program's own.
pub fn Observatory.step(edit self, now: Micros) -> Findings {
  if not @has_reached_end {
    for loss in @notices.give_up(now) { @account.add(loss) }
    @find_candidates(min(@notices.horizon(), now))
  }

  for edit readout in @fetcher.readouts { readout.give_up(now) }

  var findings = Findings {}
  while @fetcher.next_event(number: @event_count + 1) is some(assembled) {
    @event_count += 1
    if not assembled.complete { @incomplete_count += 1 }
    for loss in assembled.missing { @account.add(loss) }
    findings.periods.append(@account.settle(assembled.span.end))
    findings.events.push(assembled)
  }

  // Time that may yet be part of an event isn't settled, since its readings could still be lost.
  undecided_from = @fetcher.candidates.first()?.span.start else @trigger.earliest_start()
  findings.periods.append(@account.settle(undecided_from))
  if @is_done() and @account.finish() is some(period) { findings.periods.push(period) }
  findings
}

fn Observatory.find_candidates(edit self, horizon: Micros) {
  proved require every string in 0..@notices.strings() { horizon <= @notices.awaited_from(string) }

  until = min(horizon, @end else horizon)
  for hit in @notices.take_before(until) { @fetcher.fetch(@trigger.add(hit)) }

  if until == @end {
    @has_reached_end = true
    return @fetcher.fetch(@trigger.finish(until))
  }

  @fetcher.fetch(@trigger.advance(until))
  if @trigger.growing_span() is some(span) {
    certain_until = min(span.end, until)
    if certain_until - max(span.start, @fetcher.wanted_until) >= @fetcher.longest_request {
      @fetcher.want(Span { start: span.start, end: certain_until })
    }
  }
}

fn Fetcher.fetch(edit self, take found: Candidate?) {
  candidate = take found else return
  @want(candidate.span)
  @candidates.push_back(candidate)
}

// Has every string asked for the part of the span that isn't wanted already.
fn Fetcher.want(edit self, span: Span) {
  while @wanted_until < span.end {
    start = max(span.start, @wanted_until)
    piece = Span { start, end: min(start + @longest_request, span.end) }
    for edit readout in @readouts { readout.want(piece) }
    @wanted_until = piece.end
  }
}

// Assembles the oldest candidate, if all its replies have come or been given up.
fn Fetcher.next_event(edit self, number: Int) -> Event? {
  end = (try @candidates.first()).span.end
  if not @readouts.all(readout => readout.is_finished_until(end)) { return none }

  candidate = @candidates.pop_front() else panic("there's a first candidate")
  replies = List.filled_by(@readouts.size, string => @readouts[string].take_before(end))
  event.assemble(number, candidate, replies)
}
