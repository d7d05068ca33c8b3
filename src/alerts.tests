import sim

test "every alert is written once and in order, however the threads take turns" {
  with Alerts = new_queue(3) {
    result = simulate(() => write_during(() => {
      post(2, :ended)
      post(0, :garbled_notice)
      post(1, :garbled_reply)
      "done"
    }))

    expect result == "done"
  }

  expect Log.line.calls.map(call => "{call.args.s}") == [
    "flash: string 2 has ended",
    "flash: string 0 sent a garbled notice",
    "flash: string 1 sent a garbled reply",
  ]
}
