// Says on standard error what has gone wrong in a run. That's done by a thread of its own, since a
// line blocks its whole thread for as long as nobody reads it.
import cores
import queue { Queue, Request, Response }
import system { LogLevel, LogRecord }
import ./roster { Fault }
import ./timeline { StringNumber }

// Room for a string's lines through the usual ten tries, even if it fails as soon as it's back.
const lines_per_string = 32

pub type Alert =
  | failed(string: StringNumber, fault: Fault)
  | back(StringNumber)
  | given_up(StringNumber)
  | overloaded
  | logged(LogLine)
  | fatal(LogLine)

pub locked port Alerts = Queue<Alert> { handle }
locked port Writer = cores.Crew<()>

pub fn new_queue(strings: Size) -> Queue<Alert> { Queue<Alert>.new(strings * lines_per_string) }

// How the calls of std/queue reach the queue of alerts.
pub fn ask_queue(take request: Request<Alert>) -> Response<Alert> { Alerts.handle(request) }

// This never waits. If the queue is full, a line is dropped: this one, or the oldest to make room
// for the overload, which is posted only once.
pub fn post(alert: Alert) {
  if queue.try_put(ask_queue, alert) or alert is not :overloaded | :fatal(_) { return }
  _ = queue.try_pop(ask_queue)
  if not queue.try_put(ask_queue, alert) { panic("only one thread posts alerts") }
}

// Turns what a library logs into alerts.
pub data Relay {}

pub Relay is Log {
  fn line(self, line: LogLine) { post(:logged(line)) }
  fn record(self, record: LogRecord) { post(:logged(record.text())) }
  fn is_enabled(self, _level: LogLevel) -> Bool { true }
}

// Writes the alerts that `body` posts, and returns once they've all been written.
pub fn write_during<R: Copy + Owned, E: Copy>(body: concurrent fn() -> R fails E) -> R fails E {
  with Writer = cores.Crew<()>.new(1) {
    cores.with_threads(
      Writer,
      () => {
        has_thread = Writer.start(())
        result = body()
        queue.close(ask_queue)
        if not has_thread { write_all() }
        result
      },
      _ => write_all(),
    )
  }
}

// Like `io.report`, but other tasks go on while nobody reads the line.
pub fn report(code: u8, reason: LogLine) -> u8 {
  with Alerts = Queue<Alert>.new(1) { write_during(() => post(:fatal(reason))) }
  code
}

fn write_all() {
  while queue.pop(ask_queue) is :ok(alert) {
    match alert {
      :failed(string, fault) => Log.line("flash: string {string} {fault.message}")
      :back(string) => Log.line("flash: string {string} is back")
      :given_up(string) => Log.line("flash: string {string} is given up")
      :overloaded => Log.line("flash: overloaded, so some time goes unobserved")
      :logged(line) | :fatal(line) => Log.line(line)
    }
  }
}
