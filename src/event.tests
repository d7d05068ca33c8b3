import ./readout { Reading, Readout, Reply }
import ./trigger { Rule, Trigger }

const first_half = Span { start: 95, end: 100 }
const second_half = Span { start: 100, end: 106 }

fn one_hit() -> Candidate {
  var trigger = Trigger.new(Rule { threshold: 1, window: 0, margin: 5 })
  _ = trigger.add(Hit { string: 1, time: 100 })
  trigger.finish(200) else panic("one hit is enough")
}

fn parts_of(replies: [Reply]) -> List<Part> {
  var readout = Readout.new(memory: 1000, patience: 100)
  for span in [first_half, second_half] {
    readout.want(span, event_start: first_half.start)
    _ = readout.next_request(200)
  }

  for reply in replies { readout.receive(reply, 200, has_room: true) }
  readout.take_before(200)
}

fn lit_string() -> List<Part> {
  parts_of([:done(first_half), :reading(Reading { time: 100, samples: [7] }), :done(second_half)])
}

test "a reply with no readings in it is still a reply" {
  event = assemble(1, one_hit(), [parts_of([:done(first_half), :done(second_half)]), lit_string()])
  expect event.complete
  expect event.readings == [Waveform { string: 1, time: 100, samples: [7] }]
}

test "one missing reply makes an event incomplete, even from a string with no hits" {
  dark = parts_of([:overwritten(first_half), :done(second_half)])
  event = assemble(1, one_hit(), [dark, lit_string()])
  expect not event.complete and event.held().sample_bytes == 1
  expect event.missing == [Loss { string: 0, cause: :overwritten, span: first_half }]
}
