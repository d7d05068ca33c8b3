import server/scenarios
import ./light { Light }
import ./notices { Notice }
import ./readout { Reply }
import ./rig

// Runs a string with bulky readings, while the test plays the watcher.
fn with_string(noise: Size, watcher: fn(edit Sender, edit Receiver, edit Receiver)) {
  (near, far) = rig.connect()
  design = Design {
    light: Light { seed: 1, strings: 1, noise, flashes: 0 },
    memory: 500_000,
    samples: 20_000,
  }

  _ = tasks.all(
    () => {
      var requests = Sender.new(near.requests)
      var notices = Receiver.new(near.notices), replies = Receiver.new(near.replies)
      requests.send(Setup { design, clock: RunClock.start() })
      expect requests.flush()
      watcher(edit requests, edit notices, edit replies)
      Net.close(near.requests)
    },
    () => serve(0, far),
  )
}

fn read_for<T: Bytes<bytes.Anywhere> + Owned>(time: Duration, edit receiver: Receiver) -> List<T> {
  var messages = List<T>()
  for _ in 0..time.ms() {
    _ = tasks.sleep(1ms)
    expect receiver.fill()
    while receiver.next<T>() is some(message) { messages.push(message) }
  }

  messages
}

test "notices keep coming while a bulky reply is stuck in its pipe" with scenarios {
  rig.on_a_machine(() => with_string(2000, (edit requests, edit notices, edit replies) => {
    noticed = read_for<Notice>(62ms, edit notices).flat_map(notice => notice.times)
    span = Span { start: 0, end: 60_000 }
    requests.send(Request { span })
    expect requests.flush()
    expect read_for<Notice>(450ms, edit notices).size == 90

    pieces = read_for<Reply>(100ms, edit replies)
    expect noticed.size > 80 and pieces.last() == :done(span)
    expect pieces.filter_map(piece => if piece is :reading(one) { one.time } else { none })
      == noticed
  }))
}

test "a reply that stays stuck in its pipe is overwritten, and not queued whole" with scenarios {
  rig.on_a_machine(() => with_string(2000, (edit requests, edit notices, edit replies) => {
    _ = read_for<Notice>(62ms, edit notices)
    span = Span { start: 0, end: 60_000 }
    requests.send(Request { span })
    expect requests.flush()
    _ = read_for<Notice>(1s, edit notices)

    pieces = read_for<Reply>(100ms, edit replies)
    expect pieces.size < 10 and pieces.last() == :overwritten(span)
  }))
}

test "notices that nobody reads are dropped, and leave a gap that shows it" with scenarios {
  rig.on_a_machine(() => with_string(100_000, (edit _, edit notices, edit _) => {
    _ = tasks.sleep(3s)
    spans = read_for<Notice>(50ms, edit notices).map(notice => notice.span)
    expect spans[0].start == 0 and spans[spans.size - 1].end > 3_000_000
    expect any i in 1..spans.size { spans[i - 1].end < spans[i].start }
  }))
}
