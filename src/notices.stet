// Puts the notices of all the strings into one order of time, without waiting long for any string.
import bytes { Bytes }
import ./account { Cause, Loss, is_lost }
import ./heard { Heard }
import ./timeline { Hit, Micros, Span, StringNumber }

// Lists all of a string's hits in a span. One with no hits still shows that the string was
// watching.
pub data Notice { span: Span, times: List<Micros> }
  where times.all(time => span.has(time)) and every i in 1..times.size { times[i - 1] < times[i] }

pub Notice is Bytes

// What's known of one string. All its time before `known_until` was either heard or reported lost.
// A string is down from a failure until a new process is back.
type Feed { known_until: Micros = 0, times: Deque<Micros> = Deque(), is_down: Bool = false }
  claim @known_until >= 0 and every time in @times { time < @known_until }
  claim every j in 0..@times.size {
    every i in 0..j { @times[i] < @times[j] }
  }

// Returns the time that the notice skipped over. Any part of it that's already known is ignored.
fn Feed.receive(edit self, notice: Notice) -> Span? {
  claim @known_until == max(old @known_until, notice.span.end)
  claim every time in old @known_until..@known_until {
    notice.span.has(time) != (result is some(skipped) and skipped.has(time))
  }

  claim if result is some(skipped) {
    skipped.start == old @known_until and skipped.end <= @known_until
  }

  claim every time: Micros {
    @times.has(time)
      == ((old @times).has(time) or (notice.times.has(time) and time >= old @known_until))
  }

  start = copy @known_until
  for at, time in notice.times {
    invariant @times.items()
      == (old @times).items() + notice.times[..at].filter(each => each >= start)

    if time >= start { @times.push_back(time) }
  }

  @known_until = max(start, notice.span.end)
  if start < notice.span.start { Span { start, end: notice.span.start } } else { none }
}

// Stops waiting for notices of the time before `end`, and returns the time that this loses.
fn Feed.give_up(edit self, end: Micros) -> Span? {
  claim @known_until == max(old @known_until, end)
  claim every time: Micros {
    (old @known_until <= time < @known_until) == (result is some(lost) and lost.has(time))
  }

  if end <= @known_until { return none }
  Span { start: replace(edit @known_until, end), end }
}

// Moves the hits before `end` to `hits`.
fn Feed.take_before(edit self, end: Micros, string: StringNumber, edit hits: List<Hit>) {
  claim every time: Micros { @times.has(time) == ((old @times).has(time) and time >= end) }
  claim every hit: Hit {
    hits.has(hit)
      == ((old hits).has(hit)
        or (hit.string == string and (old @times).has(hit.time) and hit.time < end))
  }

  spec all = @times.items()
  spec var taken = 0
  while @times.first() is some(time) and time < end {
    invariant hits == old hits + all[..taken].map(each => Hit { string, time: each })

    hits.push(Hit { string, time })
    @times.pop_front()
    spec taken += 1
  }

  proof splits_at(all, taken, end)
}

proof fn splits_at(times: [Micros], at: Int, end: Micros) {
  require every j in 0..times.size {
    every i in 0..j { times[i] < times[j] }
  }

  require 0 <= at <= times.size and (at == times.size or times[at] >= end)
  require every i in 0..at { times[i] < end }
  claim every time: Micros { times[..at].has(time) == (times.has(time) and time < end) }
  claim every time: Micros { times[at..].has(time) == (times.has(time) and time >= end) }
}

pub type Notices {
  pub readonly patience: Micros,
  feeds: List<Feed>,
  pub readonly heard: ProofOnly<Heard> = proof_only(Heard {}),
  pub readonly taken_until: ProofOnly<Micros> = proof_only(0),
  pub readonly skipped: ProofOnly<List<Span>> = proof_only([]),
} where feeds.size > 0
  // A hit that came in time is kept until it's taken.
  claim every hit: Hit {
    (@feeds.get(hit.string) is some(feed) and feed.times.has(hit.time))
      == (@heard.hits.has(hit) and hit.time >= @taken_until)
  }
  claim every hit in @heard.hits { hit.time >= 0 }
  claim every hit in @heard.hits { @heard.covers(hit.string, hit.time) }
  claim every feed in @feeds { 0 <= @taken_until <= feed.known_until }
  claim every span in @skipped { span.end <= @taken_until }
  claim every seen in @heard.watched {
    @feeds.get(seen.string) is some(feed) and seen.end <= feed.known_until
  }

pub spec fn Notices.strings(self) -> Int { @feeds.size }

// What `is_down` returns, for claims. It's false of a number that no string has.
pub spec fn Notices.counts_as_down(self, string: Int) -> Bool {
  @feeds.get(string)?.is_down == true
}

// A string's notice of any time from here on would still be in time.
pub spec fn Notices.awaited_from(self, string: Int) -> Int {
  @feeds.get(string)?.known_until else 0
}

pub spec fn Notices.has_skipped(self, time: Int) -> Bool {
  any span in @skipped { span.start <= time < span.end }
}

// Whether a hit's notice came in time, and its time hasn't been skipped.
pub spec fn Notices.has_seen(self, hit: Hit) -> Bool {
  @heard.hits.has(hit) and not @has_skipped(hit.time)
}

// Whether this time was skipped, or some string's notice of it hasn't come and is no longer
// awaited.
pub spec fn Notices.has_missed(self, time: Int) -> Bool {
  @has_skipped(time) or any string in 0..@feeds.size {
    0 <= time < @feeds[string].known_until and not @heard.covers(string, time)
  }
}

// `patience` is how long a string's notices may lag before it's taken to be out.
pub fn Notices.new(strings: Size, patience: Micros) -> Notices {
  require strings > 0

  Notices { patience, feeds: List.filled(strings, Feed {}) }
}

pub fn Notices.receive(edit self, string: StringNumber, notice: Notice) -> Loss? {
  spec from = old @awaited_from(string)
  claim @heard == (old @heard).with_notice(string, notice, from)
  claim @awaited_from(string) == max(from, notice.span.end) and @strings() == old @strings()

  // The time that it skipped over is returned as lost, and no other.
  claim every time: Micros {
    @has_missed(time)
      == ((old self).has_missed(time) or (result is some(loss) and loss.span.has(time)))
  }

  @heard = proof_only(@heard.with_notice(string, notice, @awaited_from(string)))
  Loss { string, cause: :unheard, span: try @feeds[string].receive(notice) }
}

// All of a string's time before this has been heard or reported lost.
pub fn Notices.known_until(self, string: StringNumber) -> Micros { @feeds[string].known_until }

pub fn Notices.is_down(self, string: StringNumber) -> Bool { @feeds[string].is_down }

// Notes that the string is down, so that it isn't waited for. Returns the time since its last
// notice, which is lost to `silence` unless it was down already.
pub fn Notices.note_down(edit self, string: StringNumber, now: Micros, silence: Cause) -> Loss? {
  edit feed = @feeds[string]
  cause: Cause = if feed.is_down { :ended } else { silence }
  feed.is_down = true
  Loss { string, cause, span: try feed.give_up(now) }
}

// Waits for the string's notices again, from `now` on. Returns the last of its down time.
pub fn Notices.note_back(edit self, string: StringNumber, now: Micros) -> Loss? {
  edit feed = @feeds[string]
  feed.is_down = false
  Loss { string, cause: :ended, span: try feed.give_up(now) }
}

// Gives up on the notices that are overdue, and returns the time that's lost with them.
pub fn Notices.give_up(edit self, now: Micros) -> List<Loss> {
  // A string that's still there is waited for as long as `patience`, and no longer.
  claim every string in 0..@strings() {
    @counts_as_down(string) == old @counts_as_down(string)
      and @awaited_from(string) == max(
        old @awaited_from(string),
        if @counts_as_down(string) { now } else { now - @patience },
      )
  }

  claim @strings() == old @strings()
  claim every time: Micros {
    @has_missed(time) == ((old self).has_missed(time) or is_lost(result, time))
  }

  var losses = List<Loss>()
  for string, edit feed in @feeds {
    span = feed.give_up(if feed.is_down { now } else { now - @patience }) else continue
    losses.push(Loss { string, cause: if feed.is_down { :ended } else { :unheard }, span })
  }

  losses
}

// No hit or loss that's still to be reported is earlier than this.
pub fn Notices.horizon(self) -> Micros {
  claim every string in 0..@strings() { result <= @awaited_from(string) }
  claim any string in 0..@strings() { result == @awaited_from(string) }

  @feeds.map(feed => feed.known_until).min() else panic("there's at least one string")
}

// The time of the first hit that hasn't been taken.
pub fn Notices.next_hit(self) -> Micros? {
  claim if result is some(time) { time >= @taken_until }

  prove every string, feed in @feeds {
    if feed.times.first() is some(time) {
      @heard.hits.has(Hit { string, time }) and time >= @taken_until
    }
  }

  @feeds.filter_map(feed => feed.times.first()).min()
}

// Removes and returns the hits before `end`, in order of time and then of string.
pub fn Notices.take_before(edit self, end: Micros) -> List<Hit> {
  proved require every string in 0..@strings() { end <= @awaited_from(string) }
  claim every hit: Hit {
    result.has(hit) == (@heard.hits.has(hit) and old @taken_until <= hit.time < end)
  }

  claim @taken_until == max(old @taken_until, end) and @strings() == old @strings()
  claim every time: Micros { @has_missed(time) == (old self).has_missed(time) }
  claim every string in 0..@strings() {
    @counts_as_down(string) == old @counts_as_down(string)
      and @awaited_from(string) == old @awaited_from(string)
  }

  var hits = List<Hit>()
  for string, edit feed in @feeds {
    invariant every hit: Hit {
      hits.has(hit)
        == (hit.string < string and @heard.hits.has(hit) and @taken_until <= hit.time < end)
    }

    feed.take_before(end, string, edit hits)
  }

  @taken_until = proof_only(max(@taken_until, end))
  hits.sort_by_int(hit => hit.time)
  hits
}

// Drops the hits of the span that's next to be taken, and returns it as lost for every string.
pub fn Notices.skip(edit self, span: Span) -> List<Loss> {
  proved require span.start == @taken_until
  proved require every string in 0..@strings() { span.end <= @awaited_from(string) }
  claim @skipped == old @skipped + [span] and @taken_until == span.end
  claim result.size == @strings() and @strings() == old @strings()
  claim every string, loss in result { loss == Loss { string, cause: :overloaded, span } }
  claim every time: Micros {
    @has_missed(time) == ((old self).has_missed(time) or is_lost(result, time))
  }

  claim every string in 0..@strings() {
    @counts_as_down(string) == old @counts_as_down(string)
      and @awaited_from(string) == old @awaited_from(string)
  }

  _ = @take_before(span.end)
  @skipped = proof_only(@skipped + [span])
  List.filled_by(@feeds.size, string => Loss { string, cause: :overloaded, span })
}
