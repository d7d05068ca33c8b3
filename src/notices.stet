// Puts the notices of all the strings into one order of time, without waiting long for any string.
import bytes { Bytes }
import ./account { Loss }
import ./timeline { Hit, Micros, Span, StringNumber }

// Lists all of a string's hits in a span. One with no hits still shows that the string was
// watching.
pub data Notice { span: Span, times: List<Micros> }
  where times.all(time => span.has(time)) and every i in 1..times.size { times[i - 1] < times[i] }

pub Notice is Bytes

// What's known of one string. All its time before `known_until` was either heard or reported lost.
type Feed { known_until: Micros = 0, times: Deque<Micros> = Deque(), has_ended: Bool = false }

// Returns the time that the notice skipped over. Any part of it that's already known is ignored.
fn Feed.receive(edit self, notice: Notice) -> Span? {
  claim @known_until == max(old @known_until, notice.span.end)
  claim every time in old @known_until..@known_until {
    notice.span.has(time) != (result is some(skipped) and skipped.has(time))
  }

  start = copy @known_until
  for time in notice.times {
    if time >= start { @times.push_back(time) }
  }

  @known_until = max(start, notice.span.end)
  if start < notice.span.start { Span { start, end: notice.span.start } } else { none }
}

// Stops waiting for notices of the time before `end`, and returns the time that this loses.
fn Feed.give_up(edit self, end: Micros) -> Span? {
  claim @known_until == max(old @known_until, end)
  claim every time: Micros {
    (old @known_until <= time < @known_until) == (result is some(lost) and lost.has(time))
  }

  if end <= @known_until { return none }
  Span { start: replace(edit @known_until, end), end }
}

pub type Notices { patience: Micros, feeds: List<Feed> } where feeds.size > 0

// `patience` is how long a string's notices may lag before it's taken to be out.
pub fn Notices.new(strings: Size, patience: Micros) -> Notices {
  require strings > 0

  Notices { patience, feeds: List.filled(strings, Feed {}) }
}

pub fn Notices.receive(edit self, string: StringNumber, notice: Notice) -> Loss? {
  Loss { string, cause: :unheard, span: try @feeds[string].receive(notice) }
}

// Notes that the string will send no more, so that it isn't waited for.
pub fn Notices.end(edit self, string: StringNumber) { @feeds[string].has_ended = true }

// Gives up on the notices that are overdue, and returns the time that's lost with them.
pub fn Notices.give_up(edit self, now: Micros) -> List<Loss> {
  var losses = List<Loss>()
  for string, edit feed in @feeds {
    span = feed.give_up(if feed.has_ended { now } else { now - @patience }) else continue
    losses.push(Loss { string, cause: if feed.has_ended { :ended } else { :unheard }, span })
  }

  losses
}

// No hit or loss that's still to be reported is earlier than this.
pub fn Notices.horizon(self) -> Micros {
  @feeds.map(feed => feed.known_until).min() else panic("there's at least one string")
}

// Removes and returns the hits before `end`, in order of time and then of string.
pub fn Notices.take_before(edit self, end: Micros) -> List<Hit> {
  var hits = List<Hit>()
  for string, edit feed in @feeds {
    while feed.times.first() is some(time) and time < end {
      hits.push(Hit { string, time })
      feed.times.pop_front()
    }
  }

  hits.sort_by_int(hit => hit.time)
  hits
}
