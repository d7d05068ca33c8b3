test "short waits and long rounds of work count, but a pause doesn't" {
  expect awake_time(passed: 5000, worked: 100) == 5000
  expect awake_time(passed: 500_000, worked: 495_000) == 500_000
  expect awake_time(passed: 4_000_000, worked: 100) == 20_100
}
