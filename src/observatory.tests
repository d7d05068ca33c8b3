import random
import tasks
import ./event { Waveform }
import ./model
import ./readout { Reading }
import ./timeline { Hit }

const string_count = 3
const memory = 40
const patience = 10
const roomy = Buffer { size: 1 << 30 }
const two_in_three = Rule { threshold: 2, window: 3, margin: 2 }
const long_tail = Rule { ..two_in_three, tail: 30 }

// A string that sends only when the test says so, and remembers what really happened.
type Puppet {
  times: List<Int> = [],
  notified_until: Int = 0,
  requests: Deque<Span> = Deque(),
  is_down: Bool = false,
  // When it failed and was back, by turns.
  changes: List<Int> = [],
  // The microseconds whose notices came in time, and those for which it sent a whole reply.
  heard: Set<Int> = Set(),
  answered: Set<Int> = Set(),
}

fn Puppet.was_down(self, time: Int) -> Bool { @changes.count(change => change <= time) % 2 == 1 }

// An observatory whose strings are puppets, with all that it has found.
type Stage {
  observatory: Observatory,
  puppets: List<Puppet> = List.filled(string_count, Puppet {}),
  now: Int = 0,
  findings: Findings = Findings {},
  buffer: Buffer = roomy,
  // Whether the test has overloaded it, and the microseconds that it should have skipped for that.
  is_blind: Bool = false,
  skipped: Set<Int> = Set(),
}

fn Stage.new(rule: Rule) -> Stage {
  Stage { observatory: Observatory.new(Settings { strings: string_count, rule, memory }) }
}

fn Stage.hit(edit self, string: Size) { @puppets[string].times.push_unique(@now) }

fn Stage.notify(edit self, string: Size, is_dropped: Bool = false) {
  edit puppet = @puppets[string]
  if puppet.is_down or puppet.notified_until == @now { return }
  span = Span { start: replace(edit puppet.notified_until, @now), end: @now }
  if is_dropped { return }
  for time in span.start..span.end { puppet.heard.add(time) }
  @observatory.hear_notice(string, Notice { span, times: puppet.times.filter(t => span.has(t)) })
}

fn Stage.answer(edit self, string: Size, has_room: Bool = true) {
  edit puppet = @puppets[string]
  while not puppet.is_down and puppet.requests.pop_front() is some(span) {
    if span.start < @now - memory {
      @observatory.hear_reply(string, :overwritten(span), @now, has_room)
      continue
    }

    for time in puppet.times.filter(t => span.has(t)) {
      @observatory.hear_reply(string, :reading(Reading { time, samples: [1] }), @now, has_room)
    }

    @observatory.hear_reply(string, :done(span), @now, has_room)
    for time in span.start..span.end { puppet.answered.add(time) }
  }
}

fn Stage.serve(edit self, strings: [Size]) {
  for string in strings {
    @notify(string)
    @answer(string)
  }
}

fn Stage.kill(edit self, string: Size, silence: Cause) {
  expect @observatory.note_down(string, @now, silence) == @now
  edit puppet = @puppets[string]
  if not puppet.is_down { puppet.changes.push(@now) }
  puppet.is_down = true
  puppet.requests = Deque()
}

// The new process begins with a notice of time from before it was back, which mustn't count.
fn Stage.restart(edit self, string: Size) {
  edit puppet = @puppets[string]
  if not puppet.is_down { return }
  expect @observatory.note_back(string, @now) == @now
  span = Span { start: @now - 3, end: @now }
  @observatory.hear_notice(string, Notice { span, times: [@now - 1] })
  puppet.changes.push(@now)
  puppet.is_down = false
  puppet.notified_until = @now
}

// The test fills the buffer with missing replies at the output, each of which counts as 64 bytes.
fn Stage.load(edit self, replies: Int) { @buffer.at_output = Held { lacking_replies: replies } }

fn Stage.overload(edit self) { @load(@buffer.size / 64 + 1) }

// Steps the observatory at the present time, and then moves the clock on.
fn Stage.pass(edit self, time: Int) {
  from = copy @observatory.trigger.now
  found = @observatory.step(@now, @buffer)
  if @is_blind {
    for skipped in from..@observatory.trigger.now { @skipped.add(skipped) }
  }

  @findings.events.extend(found.events)
  @findings.periods.extend(found.periods)
  for string, edit puppet in @puppets {
    while @observatory.next_request(string, @now) is some(span) { puppet.requests.push_back(span) }
    puppet.notified_until = max(puppet.notified_until, @now - patience)
  }

  @now += time
}

// Strings 0 and 1 are hit together at each of the `flashes`, and every string that's up keeps up.
fn Stage.pass_served(edit self, until: Int, flashes: [Int] = []) {
  while @now < until {
    if flashes.has(@now) {
      for string in 0..2 { @hit(string) }
    }

    @serve([0, 1, 2])
    @pass(1)
  }
}

fn Stage.pass_unanswered(edit self, until: Int) {
  while @now < until {
    for string in 0..string_count { @notify(string) }
    @pass(1)
  }
}

// Every string keeps up, and each step comes after the notices of the time up to it.
fn Stage.pass_promptly(edit self, until: Int) {
  while @now < until {
    @now += 1
    @serve([0, 1, 2])
    @pass(0)
  }
}

// Stops the run, with only these strings still sending, and returns when it ended.
fn Stage.finish(edit self, strings: [Size]) -> Int {
  end = @now + 1
  @observatory.stop_at(end)
  while not @observatory.is_done() {
    expect @now <= end + 2 * memory
    @serve(strings)
    @pass(1)
  }

  end
}

// Strings 0 and 1 are hit at time 20, which calls for the span from 15 to 23. Every string sends
// its notices, and none answers.
fn stage_with_requests() -> Stage {
  var stage = Stage.new(two_in_three)
  stage.pass(20)
  for string in 0..2 { stage.hit(string) }
  stage.serve([0, 1, 2])
  stage.pass(9)
  stage.pass_unanswered(until: 30)
  stage
}

type Which = Int where 0 <= it < 3
type Gap = Int where 1 <= it <= 6

type Step =
  | hit(Which)
  | flash
  | pass(Gap)
  | freeze
  | serve_all
  | notify(Which)
  | drop_notice(Which)
  | answer(Which, has_room: Bool)
  | die(Which)
  | hang(Which)
  | restart(Which)
  | restart_all
  | overload
  | ease
  | recover

fn Stage.play(edit self, step: Step) {
  match step {
    :hit(string) => @hit(string)
    :flash => for string in 0..string_count { @hit(string) }
    :pass(gap) => @pass(gap)
    :freeze => @pass(memory)
    :serve_all => @serve([0, 1, 2])
    :notify(string) => @notify(string)
    :drop_notice(string) => @notify(string, is_dropped: true)
    :answer(string, has_room) => @answer(string, has_room)
    :die(string) => @kill(string, :ended)
    :hang(string) => @kill(string, :unheard)
    :restart(string) => @restart(string)
    :restart_all => for string in 0..string_count { @restart(string) }
    :overload => {
      @overload()
      @is_blind = true
      @pass(0)
    }
    :ease => @load(@buffer.size / 2 / 64 + 1)
    :recover => {
      @load(0)
      @is_blind = false
      @pass(0)
    }
  }
}

fn Stage.expect_rules(self, rule: Rule, end: Int) {
  var heard = List<Hit>()
  for time in 0..end {
    if @skipped.has(time) { continue }
    for string, puppet in @puppets {
      if puppet.times.has(time) and puppet.heard.has(time) { heard.push(Hit { string, time }) }
    }
  }

  events = @findings.events
  expect events.map(found => (found.span, found.hits)) == model.events(heard, rule, end)

  // Whatever an event doesn't list as missing was answered, and has its true readings.
  for found in events {
    var readings = List<Waveform>()
    for string, puppet in @puppets {
      for time in found.span.start..found.span.end {
        if found.missing.any(loss => loss.string == string and loss.span.has(time)) { continue }
        expect puppet.answered.has(time) and not puppet.was_down(time)
        if puppet.times.has(time) { readings.push(Waveform { string, time, samples: [1] }) }
      }
    }

    expect found.readings == readings and found.complete == found.missing.is_empty()
  }

  var lost = 0
  for time in 0..end {
    is_lost = @skipped.has(time)
      or @puppets.any(puppet => puppet.was_down(time) or not puppet.heard.has(time))
      or events.any(found => found.missing.any(loss => loss.span.has(time)))
    expect @findings.periods.count(period => period.span.has(time)) == if is_lost { 1 } else { 0 }
    if is_lost { lost += 1 }
  }

  expect @observatory.account.totals.lost == lost and @observatory.account.settled_until == end
  expect (@observatory.account.totals.by_cause.get(:overloaded) else 0)
    == @skipped.count(time => time < end)
  expect @observatory.incomplete_count == events.count(found => not found.complete)
  expect @observatory.fetcher.held() == Held {}
}

test "an event that outlasts the strings' memory is still complete" {
  var stage = Stage.new(two_in_three)
  for time in 0..10 * memory {
    stage.hit(time % 2)
    stage.serve([0, 1, 2])
    stage.pass(1)
  }

  _ = stage.finish([0, 1, 2])
  [long] = stage.findings.events else panic("the windows all overlap")
  expect long.complete and long.readings.size == 10 * memory and stage.findings.periods.is_empty()
}

test "a stalled string doesn't cost the others their readings" {
  var stage = Stage.new(two_in_three)
  for time in 0..200 {
    if time == 20 {
      for string in 0..3 { stage.hit(string) }
    }

    stage.serve([0, 1])
    stage.pass(1)
  }

  [found] = stage.findings.events else panic("two strings are enough")
  expect found.readings.map(reading => reading.string) == [0, 1] and not found.complete
  expect found.missing.all(loss => loss.string == 2 and loss.cause == :unanswered)
  end = stage.finish([0, 1])
  expect stage.observatory.account.totals.lost == end
  expect stage.observatory.account.totals.blind == 0
}

test "an event that outlasts a restart lacks just the pieces that touch the down time" {
  var stage = Stage.new(two_in_three)
  for time in 0..100 {
    for string in 0..3 { stage.hit(string) }
    stage.serve([0, 1, 2])
    if time == 32 { stage.kill(2, :ended) }
    if time == 62 { stage.restart(2) }
    stage.pass(1)
  }

  stage.expect_rules(two_in_three, stage.finish([0, 1, 2]))
  [long] = stage.findings.events else panic("the windows all overlap")
  expect long.missing.all(loss => loss.string == 2 and loss.cause == :unanswered)
  expect stage.findings.periods.map(period => period.span) == [Span { start: 30, end: 65 }]
  expect stage.observatory.account.totals.by_cause[:ended] == 30
}

test "a tail is fetched as it passes, so a string that dies in it lacks only the rest" {
  var stage = Stage.new(long_tail)
  stage.pass_served(until: 45, flashes: [20])
  stage.kill(1, :ended)
  stage.pass_served(until: 70)
  stage.expect_rules(long_tail, stage.finish([0, 2]))
  [found] = stage.findings.events else panic("there's one flash")
  expect found.span == Span { start: 15, end: 53 } and found.readings.size == 2
  expect found.missing.all(loss => loss.string == 1) and not found.complete

  // From 21 on, each piece of 5 is asked for 5 after its end, so the last to come ends at 36.
  expect stage.findings.periods.map(period => period.span) == [Span { start: 36, end: 71 }]
}

test "no part of a tail is asked for while the next event could still start there" {
  second = each(28..62)
  var stage = Stage.new(long_tail)
  stage.pass_served(until: 100, flashes: [20, second])
  stage.expect_rules(long_tail, stage.finish([0, 1, 2]))
  expect stage.findings.events.map(found => (found.span.start, found.span.end))
    == [(15, min(53, second - 5)), (second - 5, second + 33)]
  expect stage.findings.periods.is_empty()
}

test "a run that's stopped in a tail doesn't wait for the rest of it" {
  var stage = Stage.new(long_tail)
  stage.pass_served(until: each(21..52), flashes: [20])
  end = stage.finish([0, 1, 2])
  expect stage.findings.events.map(found => (found.span.end, found.complete)) == [(end, true)]
  expect stage.now == end + 2
}

test "readings are asked for in pieces of an eighth of the memory" {
  for puppet in stage_with_requests().puppets {
    expect puppet.requests.map(span => (span.start, span.end)) == [(15, 20), (20, 23)]
  }
}

test "a reply is waited for until its readings are overwritten, and no longer" {
  var stage = stage_with_requests()
  stage.pass_unanswered(until: 20 + memory + 1)
  expect stage.findings.events.is_empty()
  stage.pass_unanswered(until: 20 + memory + 2)
  expect stage.findings.events[0].missing.size == 2 * string_count
}

test "after that deadline, a string that was replying may be silent for a quarter of the memory" {
  var stage = stage_with_requests()
  for string in 1..string_count { stage.answer(string) }
  stage.pass_unanswered(until: 55)
  stage.observatory.hear_reply(0, :done(Span { start: 15, end: 20 }), 55, has_room: true)
  stage.pass_unanswered(until: 55 + patience + 1)
  expect stage.findings.events.is_empty()
  stage.pass_unanswered(until: 55 + patience + 2)
  expect stage.findings.events[0].missing.map(loss => loss.span.start) == [20]
}

test "it's blind from when the buffer is outgrown until it's down to half, any number of times" {
  var stage = Stage.new(two_in_three)

  // With the first size, the replies that fit fill it or its half exactly. With the second, one
  // more is over by a byte.
  stage.buffer.size = each(10_240, 10_367)
  (full, half) = (stage.buffer.size / 64, stage.buffer.size / 2 / 64)
  for at, replies in [full, full + 1, half + 1, half, full, full + 1, 0] {
    stage.load(replies)
    stage.pass_promptly(until: 10 * at + 10)
  }

  _ = stage.finish([0, 1, 2])
  expect stage.findings.periods == [(10, 30), (50, 60)].map(((start, end)) => Period {
    span: Span { start, end },
    strings: Set.of([0, 1, 2]),
    causes: Set.of([account.Cause.overloaded]),
  })

  expect stage.observatory.account.totals.blind == 30
}

test "an event's margins reach into skipped time, and have its readings but not its hits" {
  var stage = Stage.new(two_in_three)
  for until in [19, 20, 39, 40] {
    if until > 20 { stage.overload() }
    stage.pass_promptly(until)
    for string in 0..2 { stage.hit(string) }
  }

  stage.load(0)
  stage.pass_promptly(until: 60)
  events = stage.findings.events
  expect events.map(found => (found.span.start, found.span.end)) == [(14, 22), (35, 43)]
  expect events.all(found => found.complete and found.hits.size == 2 and found.readings.size == 4)
}

test "what an event had before the run went blind is asked for apart from the skipped time" {
  blind_from = each(26..50)
  var stage = Stage.new(long_tail)
  stage.pass_served(until: 21, flashes: [20])
  stage.pass_promptly(until: blind_from)
  stage.overload()
  stage.pass_unanswered(until: 70)

  // The next event could still have started in the last 5 µs that were looked at.
  certain_until = max(blind_from - 5, 23)
  expect stage.puppets[0].requests.any(span => span.start == certain_until)
}

test "a run that's blind when it's stopped is blind to its end, even if the overload then passes" {
  var stage = Stage.new(two_in_three)
  stage.overload()
  stage.pass_promptly(until: 10)
  stage.pass(5)
  stage.load(0)
  end = stage.finish([0, 1, 2])
  expect stage.findings.periods.map(period => period.span) == [Span { start: 0, end }]
}

test "the rules hold whatever the strings do" (steps: List<Step>, extra: Which, last: List<Which>) {
  rule = Rule { ..two_in_three, threshold: 1 + extra, tail: each(0, 5, 30) }
  var stage = Stage.new(rule)
  for step in steps { stage.play(step) }
  stage.expect_rules(rule, stage.finish(last.map(string => Size(string))))
}

test "nothing is lost while every string keeps up" (hits: List<(Which, Gap)>, extra: Which) {
  rule = Rule { ..two_in_three, threshold: 1 + extra, tail: each(0, 5, 30) }
  var stage = Stage.new(rule)
  for (string, gap) in hits {
    stage.hit(string)
    stage.serve([0, 1, 2])
    stage.pass(gap)
  }

  stage.expect_rules(rule, stage.finish([0, 1, 2]))
  expect stage.findings.periods.is_empty()
}

// The rest of the tests are about how much work a step does, so they need more hits than a Stage
// could keep track of.

// Three strings with a memory of 40 s. The first two are hit together in every millisecond.
type Steady { observatory: Observatory, now: Int = 0, heard_until: List<Int> = [0, 0, 0] }

fn Steady.new() -> Steady {
  Steady {
    observatory: Observatory.new(Settings { strings: 3, rule: two_in_three, memory: 40_000_000 }),
  }
}

// Lets some milliseconds pass, hears of them from these strings, and steps. Returns how many
// milliseconds' hits the step dealt with.
fn Steady.pass(edit self, ms: Int, strings: [Size]) -> Int {
  @now += ms * 1000
  for string in strings {
    span = Span { start: replace(edit @heard_until[string], @now), end: @now }
    times = List.filled_by((span.end - span.start) / 1000, at => span.start + at * 1000 + 500)
    @observatory.hear_notice(string, Notice { span, times: if string < 2 { times } else { [] } })
  }

  before = @observatory.fetcher.candidates.size
  _ = @observatory.step(@now, roomy)
  @observatory.fetcher.candidates.size - before
}

test "the hits that waited for a stalled string aren't all dealt with in one step" {
  var steady = Steady.new()
  for _ in 0..1800 { _ = steady.pass(5, [0, 1]) }
  expect steady.pass(5, [0, 1, 2]) < 100
}

test "new hits don't pile up behind the time whose notices were dropped in a pause" {
  var steady = Steady.new()
  _ = steady.pass(9000, [])
  steady.heard_until = List.filled(3, steady.now)
  _ = steady.pass(5, [0, 1, 2])
  expect steady.pass(5, [0, 1, 2]) == 10
}

type Trouble = lacks_room | overwrites | drops_notices | is_dead

// One event grows for this many pieces, on ten strings. The first keeps it going, and each of the
// others has the trouble in about half of the pieces, unless it's dead. Returns all the events.
fn grow_long_event(pieces: Int, trouble: Trouble, buffer: Buffer) -> List<Event> {
  rule = Rule { threshold: 1, window: 0, margin: 3 }
  var observatory = Observatory.new(Settings { strings: 10, rule, memory })
  var rng = random.new(1), events = List<Event>(), now = 0
  observatory.stop_at(pieces * 5)
  if trouble is :is_dead {
    for string in 1..10 { _ = observatory.note_down(string, 0) }
  }

  while not observatory.is_done() {
    now += 5
    for string in 0..10 {
      has_trouble = string > 0 and rng.below(2) == 0
      if not (has_trouble and trouble is :drops_notices) {
        times: List<Int> = if string == 0 { [now - 1] } else { [] }
        observatory.hear_notice(string, Notice { span: Span { start: now - 5, end: now }, times })
      }

      while observatory.next_request(string, now) is some(span) {
        if has_trouble and trouble is :lacks_room {
          reading = Reading { time: span.start, samples: [1] }
          observatory.hear_reply(string, :reading(reading), now, has_room: false)
        }

        is_gone = has_trouble and trouble is :overwrites
        ending: Reply = if is_gone { :overwritten(span) } else { :done(span) }
        observatory.hear_reply(string, ending, now, has_room: true)
      }
    }

    events.append(take observatory.step(now, buffer).events)
  }

  events
}

// Work that grows with the square of the length would take minutes.
test "whatever a long event lacks, the work for it is in proportion to its length" {
  set_time_limit(120s)
  trouble = each(Trouble.all)
  spans = tasks.isolated(limits: tasks.Limits { cpu: :total(10s) }, () => {
    grow_long_event(60_000, trouble, roomy).map(found => found.span)
  })

  expect spans == [Span { start: 1, end: 300_000 }]
}

test "however long an event would be, it lacks no more replies than fit the buffer" {
  (trouble, size) = (each(Trouble.all), each(10_000, 100_000))
  events = grow_long_event(2000, trouble, Buffer { size })
  expect events.all(found => found.hits.size * 128 + found.missing.size * 64 < size + 5000)
}

type Pause = Int where 1 <= it <= 12
type Round { pause: Pause, is_long: Bool, third: Third }
type Third = is_heard | is_silent | dies

test "a step's work is in proportion to the time since the last, and it catches up" (
  rounds: List<Round>,
) {
  var steady = Steady.new(), is_alive = true
  for round in rounds.first_items(12) {
    if round.third is :dies {
      _ = steady.observatory.note_down(2, steady.now)
      is_alive = false
    }

    ms = if round.is_long { round.pause * 100 } else { round.pause }
    strings: List<Size> = if is_alive and round.third is :is_heard { [0, 1, 2] } else { [0, 1] }
    expect steady.pass(ms, strings) <= ms + 50
    expect steady.observatory.trigger.now >= steady.now - 10_000_000
  }

  // Two and a half seconds of rounds make up for the longest wait.
  for _ in 0..500 {
    expect steady.pass(5, if is_alive { [0, 1, 2] } else { [0, 1] }) <= 55
  }

  expect steady.observatory.trigger.now == steady.now
}

type Scale = Int where 0 <= it <= 5

// Bursts of hits on one string, which make anything from many events of one hit to one endless one.
test "however long the pause, a step takes on about a buffer, and skips nothing that fits in one" (
  pause: Scale,
  width: Scale,
  burst: Scale,
  margin: Scale,
  room: Scale,
) {
  (now, strings, size) = (4000 << pause, 1 << width, 20_000 << room)
  rule = Rule { threshold: 1, window: 0, margin: 1 + margin * 50 }
  var observatory = Observatory.new(Settings { strings, rule, memory: 40_000_000 })
  times = List.filled_by((now / 500) << burst, at => (at >> burst) * 500 + at % (1 << burst))
  for string in 0..strings {
    span = Span { start: 0, end: now }
    observatory.hear_notice(string, Notice { span, times: if string == 0 { times } else { [] } })
  }

  _ = observatory.step(now, Buffer { size })
  found = observatory.fetcher.candidates
  hits = observatory.trigger.held_hits() + found.map(candidate => candidate.hits.size).sum()
  expect hits * 128 < size * 3 / 2 and found.size * strings * 64 < size * 3 / 2
  if times.size * 128 + now / 500 * strings * 64 <= size { expect not observatory.has_skipped }
}
