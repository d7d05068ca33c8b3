// Fetches the detailed readings of one string. Every span that's wanted ends up in a Part, which
// has either the string's whole replies or the reason that there's none.
import bytes { Bytes }
import ./account { Cause }
import ./backlog { Held }
import ./timeline { Micros, Span }

// Requests beyond this many wait here, where they can still be dropped once they're hopeless.
const max_unanswered = 64

// The waveform of one hit.
pub data Reading { time: Micros, samples: List<u8> }

// A string answers requests in order. It sends each reading by itself and then `done`. If it
// no longer has them all, it ends with `overwritten`.
pub type Reply = reading(Reading) | done(Span) | overwritten(Span)

pub Reply is Bytes

// The string sent something that doesn't answer the request that was next.
pub data UnexpectedReply {}

pub type Answer = readings(List<Reading>) | missing(Cause)

pub type Part { pub readonly span: Span, pub readonly answer: Answer }
  claim if @answer is :readings(readings) {
    every reading in readings { @span.has(reading.time) }
  }

// A part counts as answered only if the string has sent the replies for all of it to their ends.
pub spec fn Part.is_honest(self, answered: [Span]) -> Bool {
  @answer is :missing(_) or every time in @span.start..@span.end {
    any span in answered { span.has(time) }
  }
}

pub fn Part.into_answer(take self) -> Answer { take @answer }

pub type Readout {
  // How long the string keeps a reading, and how long it may be silent while it owes a reply.
  memory: Micros,
  patience: Micros,
  // The spans with no Part yet. The first `asked` of them have been requested.
  pending: Deque<Span> = Deque(),
  asked: Size = 0,
  pub readonly wanted_until: Micros = 0,
  // Where the event begins that was wanted last.
  event_start: Micros = 0,
  // The reply so far for the first pending span.
  arriving: List<Reading> = [],
  // How many replies are still to come for requests that were given up.
  abandoned: Size = 0,
  silent_since: Micros = 0,
  pub readonly is_down: Bool = false,
  // When the string was last back. Its process remembers nothing from before that.
  pub readonly back_at: Micros = 0,
  finished: Deque<Part> = Deque(),
  // How many of those are missing.
  missing: Int = 0,
  // How many readings there are in `arriving` and `finished`, and the size of all their samples.
  readings: Int = 0,
  sample_bytes: Int = 0,
  // For proofs: the spans whose replies the string has sent to their end.
  pub readonly answered: ProofOnly<List<Span>> = proof_only([]),
}
  claim every part in @finished { part.is_honest(@answered) }
  claim every pub method except [receive] { @answered == old @answered }
  claim @asked <= @pending.size
  claim every span in @pending { @back_at <= span.start and span.end <= @wanted_until }
  claim every span in @answered { span.end <= @wanted_until }
  claim if @is_down { @asked == 0 }
  claim every j in 0..@pending.size {
    every i in 0..j { @pending[i].end <= @pending[j].start }
  }
  claim every reading in @arriving { @pending.size > 0 and @pending[0].has(reading.time) }

pub fn Readout.new(memory: Micros, patience: Micros) -> Readout { Readout { memory, patience } }

// When the string will overwrite the first reading of a span.
fn Readout.deadline(self, span: Span) -> Micros { span.start + @memory }

// Wants a piece of the event that begins at `event_start`.
pub fn Readout.want(edit self, span: Span, event_start: Micros) {
  require span.start >= @wanted_until

  @event_start = event_start
  @wanted_until = span.end
  if span.start < @back_at { @finish_missing(span, :unanswered) } else { @pending.push_back(span) }
}

// Returns the span to request now, if there's one and the string has room for it.
pub fn Readout.next_request(edit self, now: Micros) -> Span? {
  claim (result is not none)
    == old (not @is_down and @asked < @pending.size and @asked + @abandoned < max_unanswered)

  // Of the spans that were waiting, it's the first to be overwritten.
  claim if result is some(chosen) {
    chosen == @pending[old @asked]
      and @asked == old @asked + 1
      and every i in old @asked..@pending.size { chosen.start <= @pending[i].start }
  }

  claim @pending == old @pending

  if @is_down or @asked + @abandoned >= max_unanswered { return none }
  span = try @pending.get(@asked)
  if not @owes_reply() { @silent_since = now }
  @asked += 1
  span
}

// The readings and the lacking replies that aren't in an event yet.
pub fn Readout.held(self) -> Held {
  Held {
    readings: @readings,
    sample_bytes: @sample_bytes,
    lacking_replies: @pending.size + @missing,
  }
}

fn Readout.owes_reply(self) -> Bool { @asked > 0 or @abandoned > 0 }

// Takes the next piece of a reply. Without `has_room`, a reply that has readings is given up.
pub fn Readout.receive(edit self, take reply: Reply, now: Micros, has_room: Bool) {
  claim @answered == old @answered
    or (reply is :done(span)
      and @answered == old @answered + [span]
      and not @is_down
      and @back_at <= span.start)

  @silent_since = now
  if @abandoned > 0 {
    if reply is not :reading(_) { @abandoned -= 1 }
    return
  }

  if @asked == 0 { fail UnexpectedReply {} }
  span = copy @pending[0]
  match take reply {
    :reading(reading) => {
      is_in_order = @arriving.last() is not some(last) or last.time < reading.time
      if not span.has(reading.time) or not is_in_order { fail UnexpectedReply {} }
      if not has_room { return @abandon_first(:no_room) }
      @readings += 1
      @sample_bytes += reading.samples.size
      @arriving.push(reading)
    }
    :done(answered) => {
      if answered != span { fail UnexpectedReply {} }
      @answered = proof_only(@answered + [answered])
      @finish_first(none)
    }
    :overwritten(answered) => if answered == span {
      @finish_first(:overwritten)
    } else {
      fail UnexpectedReply {}
    }
  }
}

// Notes that the string is down, so that it isn't waited for.
pub fn Readout.note_down(edit self) {
  @give_up_all()
  @is_down = true
}

// Has a new process answer for the time from `back_at` on. Any span that's still pending was wanted
// while the string was down, and that process has no readings of it.
pub fn Readout.note_back(edit self, back_at: Micros) {
  @give_up_all()
  @is_down = false
  @back_at = back_at
}

// Gives up every pending span, and expects no more of any reply.
fn Readout.give_up_all(edit self) {
  while not @pending.is_empty() { @finish_first(:unanswered) }
  @abandoned = 0
}

// Gives up the spans whose readings can no longer be had. A string may finish a reply that it
// began in time, so one that keeps coming is waited for even after the deadline.
pub fn Readout.give_up(edit self, now: Micros) {
  while @pending.first() is some(span) {
    is_overdue = now > @deadline(span)
    if @is_down or (is_overdue and @owes_reply() and now - @silent_since > @patience) {
      @abandon_first(:unanswered)
    } else if is_overdue and @asked == 0 {
      @finish_first(:overwritten)
    } else {
      return
    }
  }
}

// Gives up the first pending span, and skips the rest of its reply if that comes.
fn Readout.abandon_first(edit self, cause: Cause) {
  require @pending.size > 0

  if @asked > 0 { @abandoned += 1 }
  @finish_first(cause)
}

fn Readout.finish_first(edit self, failure: Cause?) {
  require @pending.size > 0
  proved require failure is not none or @answered.has(@pending[0])

  span = @pending.pop_front() else panic("a span is pending")
  prove every i in 0..@pending.size { @pending[i] == (old @pending)[i + 1] }
  readings = replace(edit @arriving, [])
  if @asked > 0 { @asked -= 1 }
  if failure is some(cause) {
    @release(readings)
    @finish_missing(span, cause)
  } else {
    @finish_answered(span, readings)
  }
}

// An event's answered pieces are joined, so that a long one takes no more room than its readings.
fn Readout.finish_answered(edit self, span: Span, take readings: List<Reading>) {
  proved require @answered.has(span)
  proved require every reading in readings { span.has(reading.time) }

  if edit @finished.last() is some(last)
      and last.span.start >= @event_start
      and last.span.end == span.start
      and edit last.answer is :readings(earlier) {
    earlier.append(readings)
    last.span = Span { start: last.span.start, end: span.end }
  } else {
    @finished.push_back(Part { span, answer: :readings(readings) })
  }
}

fn Readout.finish_missing(edit self, span: Span, cause: Cause) {
  @finished.push_back(Part { span, answer: :missing(cause) })
  @missing += 1
}

// Whether every span that was wanted before `end` has its Part.
pub fn Readout.is_finished_until(self, end: Micros) -> Bool {
  @pending.first() is not some(span) or span.start >= end
}

// Removes and returns the parts that begin before `end`, in order.
pub fn Readout.take_before(edit self, end: Micros) -> List<Part> {
  claim every part in result { part.is_honest(@answered) }

  var parts = List<Part>()
  while @finished.first() is some(first) and first.span.start < end {
    part = @finished.pop_front() else panic("there's a first part")
    if part.answer is :readings(readings) { @release(readings) } else { @missing -= 1 }
    parts.push(part)
  }

  parts
}

fn Readout.release(edit self, readings: [Reading]) {
  @readings -= readings.size
  @sample_bytes -= readings.sum(reading => reading.samples.size)
}
