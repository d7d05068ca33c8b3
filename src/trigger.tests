import ./model

const three_in_five = Rule { threshold: 3, window: 5, margin: 10 }

fn candidates(rule: Rule, hits: [(Size, Int)], end: Int = 1000) -> List<Candidate> {
  var trigger = Trigger.new(rule), found = List<Candidate>()
  for (string, time) in hits {
    if trigger.add(Hit { string, time }) is some(candidate) { found.push(candidate) }
  }

  if trigger.finish(end) is some(candidate) { found.push(candidate) }
  found
}

fn spans(hits: [(Size, Int)], end: Int = 1000, tail: Size = 0) -> List<(Int, Int)> {
  rule = Rule { ..three_in_five, tail }
  candidates(rule, hits, end).map(found => (found.span.start, found.span.end))
}

test "the window includes both its ends" {
  expect spans([(0, 100), (1, 102), (2, 105)]) == [(90, 116)]
  expect spans([(0, 100), (1, 102), (2, 106)]).is_empty()
  expect spans([(0, 100), (1, 100), (2, 100)]) == [(85, 111)]
}

test "many hits on too few strings aren't an event" {
  expect spans([(0, 100), (1, 101), (0, 102), (1, 103), (0, 104)]).is_empty()
}

test "windows that overlap are merged, and those that only touch aren't" {
  first: List<(Size, Int)> = [(0, 100), (1, 100), (2, 100)]
  expect spans(first + [(0, 125), (1, 125), (2, 125)]) == [(85, 136)]
  expect spans(first + [(0, 126), (1, 126), (2, 126)]) == [(85, 111), (111, 137)]
}

test "an event doesn't reach outside the run" {
  expect spans([(0, 0), (1, 1), (2, 2)], end: 3) == [(0, 3)]
}

test "an event has the stray hits in its margins" {
  [found] = candidates(three_in_five, [(4, 84), (4, 85), (0, 100), (1, 100), (2, 100), (4, 111)])
    else panic("there's one event")
  expect found.hits.map(hit => hit.time) == [85, 100, 100, 100]
  expect found.coincidence.map(hit => hit.string) == [0, 1, 2]
}

fn flash(time: Int) -> List<(Size, Int)> { [(0, time), (1, time), (2, time)] }

test "a tail makes an event end that much later, but not after the run does" {
  expect spans(flash(100), tail: 50) == [(85, 161)]
  expect spans(flash(100), end: 160, tail: 50) == [(85, 160)]
  expect spans(flash(100), end: 105, tail: 50) == [(85, 105)]
}

test "a tail follows the last of the merged windows" {
  expect spans(flash(100) + flash(125), tail: 50) == [(85, 186)]
}

test "a tail merges no events, and stops where the next one starts" {
  expect spans(flash(100) + flash(126), tail: 50) == [(85, 111), (111, 187)]
  expect spans(flash(100) + flash(175), tail: 50) == [(85, 160), (160, 236)]
  expect spans(flash(100) + flash(177), tail: 50) == [(85, 161), (162, 238)]
}

test "late light belongs to the next event from where that starts" {
  hits = flash(100) + [(4, 134), (4, 135)] + flash(150) + [(4, 210), (4, 211)]
  found = candidates(Rule { ..three_in_five, tail: 50 }, hits)
  expect found.map(candidate => candidate.hits.map(hit => hit.time))
    == [[100, 100, 100, 134], [135, 150, 150, 150, 210]]
}

type Few = Int where 0 <= it <= 3
type Gap = Int where 0 <= it <= 8
type Step = hit(string: Few, after: Gap) | quiet(Gap)

test "the trigger agrees with the model" (steps: List<Step>, extra: Few, window: Few, margin: Few) {
  rule = Rule { threshold: 1 + extra, window, margin, tail: each(0, 1, 4, 30) }
  var trigger = Trigger.new(rule), hits = List<Hit>(), found = List<Candidate?>(), now = 0
  for step in steps {
    match step {
      :hit(string, after) => {
        now += after / 2
        hits.push(Hit { string, time: now })
        found.push(trigger.add(Hit { string, time: now }))
      }
      :quiet(gap) => {
        now += gap
        found.push(trigger.advance(now))
      }
    }
  }

  found.push(trigger.finish(now + 1))
  expect found.filter_map(each => each.map(candidate => (candidate.span, candidate.hits)))
    == model.events(hits, rule, now + 1)
}
