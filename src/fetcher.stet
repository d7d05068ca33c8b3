// Has every string asked for each candidate's span, and puts the replies together as events.
import ./backlog { Held }
import ./event { Event }
import ./readout { Readout, Reply }
import ./timeline { Micros, Span, StringNumber }
import ./trigger { Candidate }

pub type Fetcher {
  // An event that lasts longer is requested in pieces as it grows, before its start is overwritten.
  pub readonly longest_request: Micros,
  pub readonly readouts: List<Readout>,
  // The candidates whose replies are awaited, in order.
  pub readonly candidates: Deque<Candidate> = Deque(),
  pub readonly wanted_until: Micros = 0,
  // How many hits those candidates have.
  pub readonly hit_count: Int = 0,
}
  claim every readout in @readouts { readout.wanted_until <= @wanted_until }

// Whether each string has sent a whole reply for all of an event that it isn't listed as lacking.
pub spec fn Fetcher.has_had_the_rest(self, found: Event) -> Bool {
  every string, readout in @readouts {
    every time in found.span.start..found.span.end {
      found.lacks(string, time) or any span in readout.answered { span.has(time) }
    }
  }
}

pub spec fn is_made_from(found: Event, candidate: Candidate) -> Bool {
  found.span == candidate.span
    and found.hits == candidate.hits
    and found.coincidence == candidate.coincidence
    and found.misses_only_its_own()
}

spec fn have_same_answers(before: [Readout], after: [Readout]) -> Bool {
  after.size == before.size and every string, readout in after {
    readout.answered == before[string].answered
      and readout.is_down == before[string].is_down
      and readout.back_at == before[string].back_at
  }
}

// A string keeps a reading for `memory`, and may be silent for `patience` while it owes a reply.
pub fn Fetcher.new(strings: Size, memory: Micros, patience: Micros) -> Fetcher {
  Fetcher {
    longest_request: memory / 8,
    readouts: List.filled(strings, Readout.new(memory, patience)),
  }
}

pub fn Fetcher.fetch(edit self, take found: Candidate?) {
  claim @candidates.items()
    == (old @candidates).items() + if found is some(candidate) { [candidate] } else { [] }
  claim @wanted_until == max(old @wanted_until, (old found)?.span.end else old @wanted_until)
  claim have_same_answers(old @readouts, @readouts)

  candidate = take found else return
  @want(candidate.span)
  @hit_count += candidate.hits.size
  @candidates.push_back(candidate)
}

// Has every string asked for the part of the span that isn't wanted already.
pub fn Fetcher.want(edit self, span: Span) {
  claim @wanted_until == max(old @wanted_until, span.end)
  claim have_same_answers(old @readouts, @readouts)

  while @wanted_until < span.end {
    start = max(span.start, @wanted_until)
    piece = Span { start, end: min(start + @longest_request, span.end) }
    for edit readout in @readouts { readout.want(piece, event_start: span.start) }
    @wanted_until = piece.end
  }
}

pub fn Fetcher.next_request(edit self, string: StringNumber, now: Micros) -> Span? {
  @readouts[string].next_request(now)
}

pub fn Fetcher.receive(
  edit self,
  string: StringNumber,
  take reply: Reply,
  now: Micros,
  has_room: Bool,
) {
  @readouts[string].receive(reply, now, has_room)
}

pub fn Fetcher.note_down(edit self, string: StringNumber) { @readouts[string].note_down() }

pub fn Fetcher.note_back(edit self, string: StringNumber, back_at: Micros) {
  @readouts[string].note_back(back_at)
}

// Gives up the replies that can no longer be had.
pub fn Fetcher.give_up(edit self, now: Micros) {
  for edit readout in @readouts { readout.give_up(now) }
}

pub fn Fetcher.held(self) -> Held {
  var held = Held { hits: @hit_count }
  for readout in @readouts { held = held.plus(readout.held()) }
  held
}

// Assembles the oldest candidate, if all its replies have come or been given up.
pub fn Fetcher.next_event(edit self, number: Int) -> Event? {
  claim @readouts.size == old @readouts.size
  claim every string, readout in @readouts { readout.answered == (old @readouts)[string].answered }
  claim if result is some(found) { @has_had_the_rest(found) }
  claim match result {
    some(found) => (old @candidates).first() is some(first)
      and is_made_from(found, first)
      and @candidates.items() == (old @candidates).items()[1..]
    none => @candidates.items() == (old @candidates).items()
  }

  end = (try @candidates.first()).span.end
  if not @readouts.all(readout => readout.is_finished_until(end)) { return none }

  candidate = @candidates.pop_front() else panic("there's a first candidate")
  @hit_count -= candidate.hits.size
  replies = List.filled_by(@readouts.size, string => @readouts[string].take_before(end))
  event.assemble(number, candidate, replies)
}
