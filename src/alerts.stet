// Says on standard error which strings have failed. That's done by a thread of its own, since a
// line blocks its whole thread for as long as nobody reads it.
import cores
import queue { Queue, Request, Response }
import ./timeline { StringNumber }

pub table Fault  | message: LogLine {
  ended          | "has ended"
  garbled_notice | "sent a garbled notice"
  garbled_reply  | "sent a garbled reply"
}

pub data Alert { string: StringNumber, fault: Fault }

pub locked port Alerts = Queue<Alert> { handle }
locked port Writer = cores.Crew<()>

pub fn new_queue(strings: Size) -> Queue<Alert> { Queue<Alert>.new(strings) }

pub fn waiting(take request: Request<Alert>) -> Response<Alert> { Alerts.handle(request) }

// This never waits, since the queue has room for every string.
pub fn post(string: StringNumber, fault: Fault) {
  if not queue.try_put(waiting, Alert { string, fault }) { panic("a string fails only once") }
}

// Writes the alerts that `body` posts, and returns once they've all been written.
pub fn write_during<R: Copy + Owned, E: Copy>(body: concurrent fn() -> R fails E) -> R fails E {
  with Writer = cores.Crew<()>.new(1) {
    cores.with_threads(
      Writer,
      () => {
        has_thread = Writer.start(())
        result = body()
        queue.close(waiting)
        if not has_thread { write_all() }
        result
      },
      _ => write_all(),
    )
  }
}

fn write_all() {
  while queue.pop(waiting) is :ok(alert) {
    Log.line("flash: string {alert.string} {alert.fault.message}")
  }
}
