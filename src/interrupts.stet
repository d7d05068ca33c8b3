// SIGINT, SIGTERM and SIGHUP. The first only asks the run to end. A further one kills it once the
// watching is over, which gets out of waiting for a disk that has hung.
import sockets { SignalQueue }
import tasks
import unix { SignalKind }

// Closing a terminal sends SIGHUP from both the shell and the kernel, within this time.
const one_hangup = 50ms

pub shared port Interrupts = Tally { kills, has_come, set_watching }

data Arrival { signal: SignalKind, at: MonotonicTime }

pub type Tally { first: Arrival? = none, is_watching: Bool = false }

pub fn Tally.new() -> Tally { Tally {} }

// Notes a signal, and returns whether it should kill the run.
fn Tally.kills(edit self, signal: SignalKind, at: MonotonicTime) -> Bool {
  claim @has_come()
  claim if result { old @has_come() and not @is_watching }

  first = @first else {
    @first = Arrival { signal, at }
    return false
  }

  is_repeat = first.signal is :hup and signal is :hup and at - first.at < one_hangup
  not @is_watching and not is_repeat
}

fn Tally.has_come(self) -> Bool { @first is not none }
fn Tally.set_watching(edit self, is_watching: Bool) { @is_watching = is_watching }

// Runs `body`, and exits with its code while the signals are still caught. It mustn't block the
// thread, or a further signal couldn't kill it.
pub fn exit_after(body: fn(SignalQueue) -> u8) -> u8 {
  sockets.receive_signals([:int, :term, :hup], signals => {
    tasks.quit(tasks.cancel_when(() => body(signals), () => receive(signals, wait: forever)))
  })
}

// No signal that comes during `watch` kills the run.
pub fn while_watching<R, E>(signals: SignalQueue, watch: fn() -> R fails E) -> R fails E {
  Interrupts.set_watching(true)
  result = watch() catch e {
    Interrupts.set_watching(false)
    fail e
  }

  receive(signals, wait: 0s)
  Interrupts.set_watching(false)
  result
}

pub fn has_come(signals: SignalQueue) -> Bool {
  receive(signals, wait: 0s)
  Interrupts.has_come()
}

fn receive(signals: SignalQueue, wait: Duration) {
  while signals.next(wait) is some(signal) {
    if Interrupts.kills(signal, Clock.monotonic()) {
      Signals.exit_with_signal(signal)
      tasks.quit(signal.exit_code())
    }
  }
}
