// Fails string 1 at `time`, and returns when its try began, or none if it's given up.
fn Roster.fail_and_try(edit self, time: Micros, fault: Fault = :ended) -> Micros? {
  @note_failure(1, fault, time)
  :waiting(until) = @state(1) else return none
  expect @begin_try(until - 1) is none and @begin_try(until) == 1 and @begin_try(until) is none
  until
}

test "the wait doubles from 100 ms to a minute, for as many tries as are allowed" {
  var roster = Roster.new(2, max_tries: 1000), now = 0, waits = List<Int>()
  while roster.fail_and_try(now, :cannot_start) is some(began) {
    waits.push((began - now) / 1000)
    now = began
  }

  expect waits[..10] == [100, 200, 400, 800, 1600, 3200, 6400, 12_800, 25_600, 51_200]
  expect waits[10..] == List.filled(990, 60_000)
  expect roster.begin_try(now * 2) is none and roster.restarts() == [0, 0]
}

test "a string begins afresh only once it has been back for 10 s" {
  var roster = Roster.new(2, max_tries: 1)
  expect roster.fail_and_try(1_000_000) == 1_100_000
  roster.note_back(1, 2_000_000)
  expect roster.fail_and_try(12_000_000) == 12_100_000
  roster.note_back(1, 13_000_000)
  expect roster.fail_and_try(22_999_999) is none and roster.restarts() == [0, 2]
}

test "time in which a new process never came back doesn't count toward that" {
  var roster = Roster.new(2, max_tries: 1)
  _ = roster.fail_and_try(0)
  expect roster.fail_and_try(80_000_000, :hung) is none
}

test "each change is handed over once, and the last string to be given up ends the run" {
  var roster = Roster.new(2, max_tries: 0)
  roster.note_failure(1, each(Fault.garbled_notice, :garbled_reply), 7)
  expect roster.take_changes() == [
    Change { time: 7, string: 1, what: :garbled },
    Change { time: 7, string: 1, what: :given_up },
  ]
  expect roster.take_changes().is_empty()
  expect roster.down_strings() == 1 and not roster.has_given_up_all()
  roster.note_failure(0, :ended, 9)
  expect roster.down_strings() == 2 and roster.has_given_up_all()
}
