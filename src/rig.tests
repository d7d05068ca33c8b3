// Helpers for tests that run the real loops as tasks of a simulated machine.
import sim
import sockets
import server/scenarios
import ./station { Pipes }

pub fn on_a_machine(test_body: concurrent fn()) {
  sim.set_max_delay(0ms)
  scenarios.run(
    () => {
      test_body()
      0
    },
    autostart: false,
    () => { expect scenarios.start_command("").wait_for_exit(1h) == 0 },
  )
}

// Returns the watcher's ends, and then the string's.
pub fn connect() -> (Pipes, Pipes) {
  :ok(requests, far_requests) = Sockets.pair() else panic("no sockets")
  :ok(notices, far_notices) = Sockets.pair() else panic("no sockets")
  :ok(replies, far_replies) = Sockets.pair() else panic("no sockets")
  (
    Pipes { requests: requests.into_id(), notices: notices.into_id(), replies: replies.into_id() },
    Pipes {
      requests: far_requests.into_id(),
      notices: far_notices.into_id(),
      replies: far_replies.into_id(),
    },
  )
}
