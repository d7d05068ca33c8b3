// The loop of a string's process. It never waits for the watcher: notices that can't be sent are
// dropped, and a reply is sent a chunk at a time, with a look for new notices between chunks.
import bytes { Bytes }
import net
import tasks
import unix
import ./sensors { Design, Sensors }
import ./timeline { Micros, Span, StringNumber }
import ./wire { Receiver, Sender }

// The clock that every process on this machine shares. It's never set back, and it goes on while
// the machine sleeps, so that time is lost like any other.
pub data RunClock { began: Micros }

pub fn RunClock.start() -> RunClock { RunClock { began: since_boot() } }
pub fn RunClock.now(self) -> Micros { since_boot() - @began }

fn since_boot() -> Micros { Process.read_clock(:since_boot) / 1000 }

// The watcher sends one Setup, and after that the Span of each request. The process observes the
// time from `from` on, which is 0 unless it replaces another.
pub data Setup { design: Design, clock: RunClock, from: Micros = 0 }
pub data Request { span: Span }

pub Setup is Bytes
pub Request is Bytes

// One side's ends of the pipes between the watcher and a string. Notices have a pipe to themselves,
// so that they never queue behind a reply.
pub data Pipes { requests: net.ConnId, notices: net.ConnId, replies: net.ConnId }

// Plays one string until the watcher closes a pipe.
pub fn serve(string: StringNumber, pipes: Pipes) {
  var requests = Receiver.new(pipes.requests)
  var notices = Sender.new(pipes.notices), replies = Sender.new(pipes.replies)
  Setup { design, clock, from } = wait_for_setup(edit requests) else return
  var sensors = Sensors.new(design, string, from)

  // Requests are read before the clock is, so that none is for time that hasn't been observed.
  while not tasks.is_canceled() and requests.fill() {
    now = clock.now()
    while sensors.observe(now) is some(notice) {
      if notices.unsent_bytes() < wire.chunk_size { notices.send(notice) }
    }

    if not notices.flush() { return }

    while requests.next<Request>() is some(request) { sensors.request(request.span) }
    while replies.unsent_bytes() < wire.chunk_size and sensors.next_reply() is some(reply) {
      replies.send(reply)
    }

    if not replies.flush() { return }

    var to_write = List<net.ConnId>()
    if notices.unsent_bytes() > 0 { to_write.push(notices.pipe) }
    if replies.unsent_bytes() > 0 or sensors.has_reply() { to_write.push(replies.pipe) }
    until_notice = 1us * (sensors.next_notice_due() - clock.now())
    _ = tasks.limit_waits(until_notice, () => Net.wait_for_any([requests.pipe], to_write))
  }
}

fn wait_for_setup(edit requests: Receiver) -> Setup? {
  while Net.wait_for_any([requests.pipe], []) is :ready(_) and requests.fill() {
    if requests.next<Setup>() is some(setup) { return setup }
  }

  none
}
