// Proves that a tail plays no part in finding events. Two triggers whose rules differ only in their
// tails agree at first, and still do after each step that both take. Nothing calls these functions.
part of trigger

// The start and the coincidence of each candidate so far, including the growing one.
spec fn Trigger.onsets(self) -> [(Micros, List<Hit>)] {
  @returned.map(candidate => (candidate.span.start, candidate.coincidence))
    + if @growing is some(open) { [(open.span.start, open.coincidence)] } else { [] }
}

// A coincidence that's still to come sets off a new candidate if its span begins here or later.
spec fn Trigger.merges_until(self) -> Int {
  earliest = @now - @rule.window - @rule.margin
  max(@growing?.span.end else earliest, earliest)
}

spec fn agree(a: Trigger, b: Trigger) -> Bool {
  a.onsets() == b.onsets()
    and a.rule == Rule { ..b.rule, tail: a.rule.tail }
    and a.now == b.now
    and a.recent == b.recent
    and a.merges_until() == b.merges_until()
}

pub proof fn agree_at_first(rule: Rule, tail: Size) {
  claim agree(Trigger.new(rule), Trigger.new(Rule { ..rule, tail }))
}

pub fn agree_after_add(edit a: Trigger, edit b: Trigger, hit: Hit) {
  claim if old agree(a, b) { agree(a, b) }

  _ = (a.add(hit), b.add(hit))
}

pub fn agree_after_advance(edit a: Trigger, edit b: Trigger, time: Micros) {
  claim if old agree(a, b) { agree(a, b) }

  _ = (a.advance(time), b.advance(time))
}

pub fn agree_after_finish(edit a: Trigger, edit b: Trigger, end: Micros) {
  claim if old agree(a, b) { agree(a, b) }

  _ = (a.finish(end), b.finish(end))
}
