import sim

test "every alert is written once and in order, however the threads take turns" {
  with Alerts = new_queue(3) {
    result = simulate(() => write_during(() => {
      post(:failed(2, :ended))
      post(:overloaded)
      post(:failed(0, :garbled_notice))
      post(:failed(1, :garbled_reply))
      post(:back(2))
      post(:failed(2, :hung))
      post(:failed(2, :cannot_start))
      post(:given_up(2))
      "done"
    }))

    expect result == "done"
  }

  expect Log.line.calls.map(call => "{call.args.s}") == [
    "flash: string 2 has ended",
    "flash: overloaded, so some time goes unobserved",
    "flash: string 0 sent a garbled notice",
    "flash: string 1 sent a garbled reply",
    "flash: string 2 is back",
    "flash: string 2 has hung",
    "flash: string 2 can't be started",
    "flash: string 2 is given up",
  ]
}

test "while nobody reads, other lines are dropped but the overload isn't" {
  with Alerts = new_queue(1) {
    for _ in 0..each(0, 100) { post(:failed(0, :ended)) }
    post(:overloaded)
    for _ in 0..100 { post(:back(0)) }
    with Log = Relay {} {
      for _ in 0..100 { Log.line("waiting for a lock") }
    }

    kept = queue.drain(ask_queue)
    expect kept.size == 32 and kept.has(:overloaded)
  }
}
