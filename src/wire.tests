import tasks
import server/scenarios
import ./light
import ./notices { Notice }
import ./readout { Reading, Reply }
import ./rig
import ./timeline { Span }

// The simulated network takes a moment to deliver.
fn Receiver.fill_soon(edit self) -> Bool {
  _ = tasks.sleep(5ms)
  @fill()
}

test "a message can arrive a byte at a time" with scenarios {
  rig.on_a_machine(() => {
    (near, far) = rig.connect()
    notice = Notice { span: Span { start: 0, end: 5000 }, times: [7, 4999] }
    var sender = Sender.new(far.notices), receiver = Receiver.new(near.notices)
    sender.send(notice)
    for byte in sender.unsent {
      expect receiver.next<Notice>() is none
      expect Net.write(far.notices, [byte]) is :sent
      expect receiver.fill_soon()
    }

    Net.close(far.notices)
    expect not receiver.fill_soon() and receiver.next<Notice>() == notice
  })
}

// It's written as a Notice is, but has no rule about its times.
data LooseNotice is Bytes { span: Span, times: List<Int> }

test "a notice whose hits are out of order or outside its span is garbled" with scenarios {
  rig.on_a_machine(() => {
    (near, far) = rig.connect()
    var sender = Sender.new(far.notices), receiver = Receiver.new(near.notices)
    span = Span { start: 0, end: 10 }
    sender.send(LooseNotice { span, times: [2, 3] })
    sender.send(LooseNotice { span, times: [each(3, 2), each(2, 10)] })
    expect sender.flush() and receiver.fill_soon()
    expect receiver.next<Notice>() == Notice { span, times: [2, 3] }
    expect receiver.next<Notice>() fails Garbled {}
  })
}

test "after 64 KB of a bulky reply, the pipe isn't read again" with scenarios {
  rig.on_a_machine(() => {
    (near, far) = rig.connect()
    var receiver = Receiver.new(near.replies)
    expect Net.write(far.replies, List.filled(65_536, u8(0))) is :sent
    expect receiver.fill_soon() and receiver.received.size == 65_536

    // A real string could have filled its pipe again by now.
    expect Net.read_some.calls.size == 1
  })
}

test "the largest notice and the largest reading aren't too large" {
  span = light.frame_span(1 << 48)
  notice = Notice { span, times: List.filled_by(light.frame_length, at => span.start + at) }
  reply = Reply.reading(Reading { time: span.start, samples: List.filled(65_536, u8(255)) })
  expect bytes.encode(notice).size <= max_message_size
  expect bytes.encode(reply).size <= max_message_size
}
