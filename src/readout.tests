const early = Span { start: 10, end: 20 }
const late = Span { start: 30, end: 40 }

fn reading_at(time: Int) -> Reading { Reading { time, samples: [1, 2, 3] } }

// The string keeps readings for 1000, and may be silent for 100.
fn wanting_both() -> Readout {
  var readout = Readout.new(memory: 1000, patience: 100)
  readout.want(early, event_start: early.start)
  readout.want(late, event_start: late.start)
  readout
}

fn asked_for_both(now: Int) -> Readout {
  var readout = wanting_both()
  expect readout.next_request(now) == early and readout.next_request(now) == late
  readout
}

fn Readout.hear(edit self, replies: [Reply], now: Int, has_room: Bool = true) {
  for reply in replies { @receive(reply, now, has_room) }
}

fn Readout.answers(edit self) -> List<Answer> { @take_before(1 << 40).map(part => part.answer) }

test "a span is finished only by the end of its reply" {
  var readout = asked_for_both(50)
  readout.hear([:reading(reading_at(10)), :reading(reading_at(19))], 60)
  expect not readout.is_finished_until(20) and readout.held().sample_bytes == 6
  readout.hear([:done(early)], 60)
  expect readout.is_finished_until(30) and not readout.is_finished_until(31)
  readout.hear([:overwritten(late)], 60)
  expect readout.answers()
    == [Answer.readings([reading_at(10), reading_at(19)]), Answer.missing(:overwritten)]
  expect readout.held().sample_bytes == 0
}

test "an event's answered pieces take one part, and none is joined to another event's" (
  pieces: List<(Bool, Bool)>,
) {
  var readout = Readout.new(memory: 1000, patience: 100), expected = List<Part>(), event_start = 0
  for time, (starts_event, is_answered) in pieces {
    if starts_event { event_start = time }
    span = Span { start: time, end: time + 1 }
    readout.want(span, event_start)
    _ = readout.next_request(0)
    readout.hear(
      [:reading(reading_at(time)), if is_answered { :done(span) } else { :overwritten(span) }],
      0,
    )

    if not is_answered {
      expected.push(Part { span, answer: :missing(:overwritten) })
      continue
    }

    var start = time
    while start > event_start and pieces[start - 1].1 { start -= 1 }
    expected.retain(part => part.span.start < start)
    readings = List.filled_by(span.end - start, at => reading_at(start + at))
    expected.push(Part { span: Span { start, end: span.end }, answer: :readings(readings) })
  }

  expect readout.take_before(pieces.size) == expected
  expect readout.held() == Held {}
}

test "a hopeless request isn't sent ahead of one that can be saved" {
  var readout = wanting_both()
  readout.give_up(1011)
  expect readout.next_request(1011) == late
  expect readout.answers() == [Answer.missing(:overwritten)]
}

test "each reply makes room for the most urgent request that's waiting" {
  var readout = Readout.new(memory: 1000, patience: 100)
  for start in 0..100 {
    readout.want(Span { start, end: start + 1 }, event_start: start)
  }

  for start in 0..64 { expect readout.next_request(200)?.start == start }
  expect readout.next_request(200) is none
  readout.hear([:done(Span { start: 0, end: 1 })], 210)
  expect readout.next_request(210)?.start == 64 and readout.next_request(210) is none
}

test "a reply that keeps coming is waited for past its deadline" {
  var readout = asked_for_both(1000)
  readout.hear([:reading(reading_at(10))], 1090)
  readout.give_up(1190)
  expect readout.answers().is_empty()
  readout.give_up(1191)
  expect readout.answers() == [Answer.missing(:unanswered), Answer.missing(:unanswered)]
  expect readout.held().sample_bytes == 0
}

test "a string's silence counts from the first request that it owes a reply to" {
  var readout = wanting_both()
  expect readout.next_request(1000) == early and readout.next_request(1090) == late
  readout.give_up(1100)
  expect readout.answers().is_empty()
  readout.give_up(1101)
  expect readout.answers() == [Answer.missing(:unanswered), Answer.missing(:unanswered)]
}

test "a reply that was given up isn't taken for the next one" {
  var readout = asked_for_both(50)
  readout.give_up(1011)
  readout.hear(
    [:reading(reading_at(15)), :done(early), :reading(reading_at(35)), :done(late)],
    1012,
  )
  expect readout.answers() == [Answer.missing(:unanswered), Answer.readings([reading_at(35)])]
}

test "a reply with no room is dropped whole" {
  var readout = asked_for_both(50)
  readout.hear([:reading(reading_at(11))], 60)
  readout.hear([:reading(reading_at(12))], 60, has_room: false)
  readout.hear([:reading(reading_at(13)), :done(early), :done(late)], 60)
  expect readout.held().sample_bytes == 0
  expect readout.answers() == [Answer.missing(:no_room), Answer.readings([])]
}

test "a string that's down is neither asked nor waited for" {
  var readout = wanting_both()
  readout.note_down()
  expect readout.next_request(50) is none
  readout.give_up(50)
  expect readout.answers() == [Answer.missing(:unanswered), Answer.missing(:unanswered)]
}

test "a new process owes nothing of the old one's, and isn't asked about time before it was back" {
  var readout = asked_for_both(50)
  readout.hear([:reading(reading_at(11))], 60, has_room: each(true, false))
  readout.note_down()
  readout.want(Span { start: 40, end: 50 }, event_start: 40)
  readout.note_back(back_at: 100)
  fresh = Span { start: 100, end: 110 }
  readout.want(Span { start: 99, end: 100 }, event_start: 99)
  readout.want(fresh, event_start: fresh.start)
  expect readout.next_request(120) == fresh and readout.next_request(120) is none
  readout.hear([:reading(reading_at(100)), :done(fresh)], 120)
  expect readout.answers()[1..]
    == List.filled(3, Answer.missing(:unanswered)) + [Answer.readings([reading_at(100)])]
  expect readout.held().sample_bytes == 0
}

test "a reply has to fit its request" {
  var readout = asked_for_both(50), unasked = wanting_both()
  readout.hear([:reading(reading_at(15))], 60)
  wrong: Reply =
    each(:reading(reading_at(15)), :reading(reading_at(20)), :done(late), :overwritten(late))
  expect readout.hear([wrong], 60) fails UnexpectedReply {}
  expect unasked.hear([:done(early)], 60) fails UnexpectedReply {}
}
