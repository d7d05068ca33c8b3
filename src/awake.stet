// Measures time without the watcher's own pauses, as when it's stopped or the machine sleeps.
import unix
import ./timeline { Micros }

// A round waits a few milliseconds at most, so any more time in which it did no work was a pause.
const longest_idle = 20_000

// `now` and `worked` are the last readings of the run's clock and of this thread's processor time.
pub type AwakeClock { now: Micros = 0, worked: Micros }

pub fn AwakeClock.start() -> AwakeClock { AwakeClock { worked: time_worked() } }

// Call it in every round. Returns how much of the time since the last the watcher was awake for.
pub fn AwakeClock.advance_to(edit self, now: Micros) -> Micros {
  before = replace(edit self, AwakeClock { now, worked: time_worked() })
  awake_time(passed: now - before.now, worked: @worked - before.worked)
}

fn awake_time(passed: Micros, worked: Micros) -> Micros { min(passed, worked + longest_idle) }

fn time_worked() -> Micros { Process.read_clock(:thread) / 1000 }
