import sim

test "every alert is written once and in order, however the threads take turns" {
  with Alerts = new_queue(3) {
    result = simulate(() => write_during(() => {
      post(:failed(2, :ended))
      post(:overloaded)
      post(:failed(0, :garbled_notice))
      post(:failed(1, :garbled_reply))
      "done"
    }))

    expect result == "done"
  }

  expect Log.line.calls.map(call => "{call.args.s}") == [
    "flash: string 2 has ended",
    "flash: overloaded, so some time goes unobserved",
    "flash: string 0 sent a garbled notice",
    "flash: string 1 sent a garbled reply",
  ]
}
