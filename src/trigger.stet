// Finds coincidences in the hits of all the strings, and merges their overlapping windows.
part proofs/trigger

import ./timeline { Hit, Micros, Span }

// A hit completes a coincidence if `threshold` different strings have been hit in the `window` that
// ends with it. The readings are then wanted for that window, and for `margin` on either side.
// Once those spans are merged, each goes on for `tail`, or until the next begins if that's sooner.
pub data Rule { threshold: Size, window: Size, margin: Size, tail: Size = 0 }

// How far before a hit the span of its coincidence begins.
pub fn Rule.lookback(self) -> Micros { @window + @margin }

spec fn are_on_different_strings(hits: [Hit]) -> Bool {
  every j in 0..hits.size {
    every i in 0..j { hits[i].string != hits[j].string }
  }
}

pub spec fn is_coincidence(hits: [Hit], rule: Rule) -> Bool {
  hits.size >= rule.threshold and are_on_different_strings(hits) and every a in hits {
    every b in hits { b.time - a.time <= rule.window }
  }
}

// Whether `group` is a coincidence that's made of some of the `hits`.
pub spec fn is_coincidence_among(group: [Hit], hits: [Hit], rule: Rule) -> Bool {
  group.size > 0 and is_coincidence(group, rule) and every hit in group { hits.has(hit) }
}

pub spec fn lies_in(group: [Hit], span: Span) -> Bool {
  every hit in group { span.has(hit.time) }
}

// An event before its readings have been fetched. `coincidence` has the hits that set it off.
pub type Candidate {
  pub readonly span: Span,
  pub readonly coincidence: List<Hit>,
  pub readonly hits: List<Hit>,
}
  claim every hit in @hits { @span.has(hit.time) }
  claim every hit in @coincidence { @hits.has(hit) }

// Whether a candidate has a coincidence, all of the `hits` that are in its span, and no others.
pub spec fn is_drawn_from(candidate: Candidate, hits: [Hit], rule: Rule) -> Bool {
  is_coincidence(candidate.coincidence, rule) and every hit: Hit {
    candidate.hits.has(hit) == (hits.has(hit) and candidate.span.has(hit.time))
  }
}

// A candidate that a later coincidence could still extend or cut short. `span` leaves out its tail.
data Growing { span: Span, coincidence: List<Hit> }

pub type Trigger {
  pub readonly rule: Rule,
  // No hit that's still to come is earlier than this.
  pub readonly now: Micros = 0,
  // Where the last candidate ended.
  pub readonly closed_until: Micros = 0,
  // The hits that may yet belong to a candidate.
  held: Deque<Hit> = Deque(),
  // The latest hit of each string that had one in the window of the last hit.
  recent: List<Hit> = [],
  growing: Growing? = none,
  // For proofs: every hit that has been added, and every candidate that has been returned.
  pub readonly added: ProofOnly<List<Hit>> = proof_only([]),
  pub readonly returned: ProofOnly<List<Candidate>> = proof_only([]),
}
  // No coincidence is missed. Each is inside a candidate that was returned, or the growing one.
  claim every group: List<Hit> {
    if is_coincidence_among(group, @added, @rule) {
      (@growing is some(open) and lies_in(group, open.span))
        or any candidate in @returned { lies_in(group, candidate.span) }
    }
  }
  claim every candidate in @returned {
    is_drawn_from(candidate, @added, @rule) and candidate.span.end <= @closed_until
  }
  claim every j in 0..@returned.size {
    every i in 0..j { @returned[i].span.end <= @returned[j].span.start }
  }
  // The rest is what those rely on.
  claim every hit in @added { 0 <= hit.time <= @now }
  claim every hit in @held { @added.has(hit) }
  claim every hit in @added {
    if hit.time >= (@growing?.span.start else @now - @rule.window - @rule.margin) { @held.has(hit) }
  }
  claim every hit in @added {
    hit.time < @now - @rule.window
      or any latest in @recent { latest.string == hit.string and latest.time >= hit.time }
  }
  claim 0 <= @closed_until <= max(@now - @rule.window - @rule.margin, 0) and @now >= 0
  claim are_on_different_strings(@recent)
  claim every hit in @recent { 0 <= hit.time <= @now }
  claim every hit in @recent { hit.time < @now - @rule.window or @held.has(hit) }
  claim if @growing is some(open) {
    @closed_until <= open.span.start <= max(@now - @rule.window - @rule.margin, 0)
      and is_coincidence(open.coincidence, @rule)
      and every hit in open.coincidence {
        open.span.has(hit.time) and hit.time <= @now and @held.has(hit)
      }
  }

// Says what every step of a trigger promises. A candidate has a coincidence, and begins only after
// the one before it has ended. Its hits are all in its span, so no hit is in two candidates.
pub spec fn follows(before: Trigger, found: Candidate?, after: Trigger) -> Bool {
  after.rule == before.rule and before.earliest_start() <= after.earliest_start() and match found {
    some(candidate) => is_coincidence(candidate.coincidence, before.rule)
      and before.closed_until <= candidate.span.start
      and before.earliest_start() <= candidate.span.start
      and after.closed_until == candidate.span.end
      and after.returned == before.returned + [candidate]
    none => after.closed_until == before.closed_until and after.returned == before.returned
  }
}

// Whether the candidate that was growing has its whole tail, or as much as comes before `limit`.
spec fn has_tail(before: Trigger, found: Candidate, limit: Int?) -> Bool {
  before.growing_span() is some(merged) and {
    tail_end = merged.end + before.rule.tail
    found.span.end == min(tail_end, limit else tail_end)
  }
}

pub fn Trigger.new(rule: Rule) -> Trigger { Trigger { rule } }

// The span so far of the candidate that's still growing, without its tail. Its start won't change.
pub fn Trigger.growing_span(self) -> Span? { @growing?.span }

// How far into the time so far the growing candidate is sure to reach. In its tail that lags by the
// lookback, since the next candidate could still begin there.
pub fn Trigger.certain_until(self) -> Micros? {
  claim if result is some(end) { end <= @now and end <= @merges_until() }

  merged = try @growing_span()
  max(min(merged.end, @now), min(merged.end + @rule.tail, @now - @rule.lookback()))
}

pub fn Trigger.held_hits(self) -> Size { @held.size }

// No candidate that's still to be returned begins before this.
pub fn Trigger.earliest_start(self) -> Micros {
  @growing_span()?.start else max(@now - @rule.lookback(), 0)
}

// Takes the next hit, and returns the candidate that it has left behind, if there is one.
pub fn Trigger.add(edit self, hit: Hit) -> Candidate? {
  require hit.time >= @now
  claim follows(old self, result, self) and @added == old @added + [hit] and @now == hit.time
  claim if result is some(found) { has_tail(old self, found, limit: @growing_span()?.start) }

  // The tail has no say in whether the hit sets off a candidate, or where that starts.
  spec start = hit.time - old (@rule.window + @rule.margin)
  claim if @recent.size >= @rule.threshold and start >= old @merges_until() {
    @onsets() == old @onsets() + [(max(start, 0), @recent)]
  } else {
    @onsets() == old @onsets()
  }

  found = @move_to(hit.time, cuts_tail: @sets_off_another(hit))
  spec earlier = @added
  @added = proof_only(@added + [hit])
  window_start = hit.time - @rule.window
  @held.push_back(hit)
  @recent.retain(other => other.string != hit.string and other.time >= window_start)
  @recent.push(hit)
  prove every other in @added {
    other.time < window_start
      or any latest in @recent { latest.string == other.string and latest.time >= other.time }
  }

  prove every group: List<Hit> {
    if is_coincidence_among(group, @added, @rule) {
      is_coincidence_among(group, earlier, @rule)
        or (@recent.size >= @rule.threshold
          and every member in group { window_start <= member.time <= hit.time })
    }
  } by {
    if group.has(hit) { needs_as_many_strings(group, @recent) }
  }

  if @recent.size < @rule.threshold { return found }

  end = hit.time + @rule.margin + 1
  if edit @growing is some(open) {
    open.span = Span { start: open.span.start, end }
  } else {
    span = Span { start: max(hit.time - @rule.lookback(), 0), end }
    @growing = Growing { span, coincidence: @recent }
  }

  found
}

// Whether the next hit completes a coincidence that's too late to extend the growing candidate.
fn Trigger.sets_off_another(self, hit: Hit) -> Bool {
  merged = @growing_span() else return false
  if merged.end > hit.time - @rule.lookback() { return false }

  window_start = hit.time - @rule.window
  others = @recent.count(other => other.string != hit.string and other.time >= window_start)
  others + 1 >= @rule.threshold
}

// Notes that every hit before `time` has been added, and returns the candidate that this completes.
pub fn Trigger.advance(edit self, time: Micros) -> Candidate? {
  require time >= @now
  claim follows(old self, result, self) and @added == old @added and @now == time
  claim if result is some(found) { has_tail(old self, found, limit: none) }

  found = @move_to(time, cuts_tail: false)
  if @growing is none {
    start = @earliest_start()
    while @held.first() is some(hit) and hit.time < start { @held.pop_front() }
  }

  found
}

// Ends the run at `end`, and returns the last candidate, which is cut off there.
pub fn Trigger.finish(edit self, end: Micros) -> Candidate? {
  require end > @now
  claim follows(old self, result, self) and @added == old @added
  claim @growing_span() is none and @earliest_start() == end
  claim if result is some(found) { has_tail(old self, found, limit: end) }

  if edit @growing is some(open) {
    open.span = Span { start: open.span.start, end: min(open.span.end, end) }
  }

  // A candidate can begin as much as the lookback before `now`. Moving that far past the end makes
  // `end` the earliest start of another, which closes this one and cuts its tail there.
  @move_to(end + @rule.lookback(), cuts_tail: true)
}

// Closes the growing candidate if no coincidence from `time` on could overlap it. With
// `cuts_tail`, it gives up as much of its tail as that takes.
fn Trigger.move_to(edit self, time: Micros, cuts_tail: Bool) -> Candidate? {
  require time >= @now
  claim follows(old self, result, self) and @now == time and @added == old @added
  claim @onsets() == old @onsets()

  @now = time
  merged = try @growing_span()
  (tail_end, next_start) = (merged.end + @rule.tail, time - @rule.lookback())
  if next_start < (if cuts_tail { merged.end } else { tail_end }) { return none }

  span = Span { start: merged.start, end: min(tail_end, next_start) }
  Growing { coincidence, .. } = try @growing.take()
  hits = @held.filter(hit => span.has(hit.time)).into_list()
  @held.retain(hit => hit.time >= span.end)
  @closed_until = span.end
  candidate = Candidate { span, coincidence, hits }
  @returned = proof_only(@returned + [candidate])
  candidate
}

// If each of a group's different strings has a hit in `recent`, that's no smaller than the group.
proof fn needs_as_many_strings(group: [Hit], recent: [Hit]) {
  require are_on_different_strings(group)
  require every hit in group {
    any latest in recent { latest.string == hit.string }
  }

  claim group.size <= recent.size

  pigeonhole(group, hit => hit.string, recent.map(hit => hit.string))
}
