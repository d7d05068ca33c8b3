test "a further signal kills only once the watching is over" {
  (first, further) = (each(SignalKind.int, :term, :hup), each(SignalKind.int, :term, :hup))
  var tally = Tally { is_watching: each(true, false) }
  start = Clock.monotonic()
  expect not tally.has_come() and not tally.kills(first, start)
  tally.set_watching(true)
  expect not tally.kills(further, start + 1s)
  tally.set_watching(false)
  expect tally.kills(further, start + 1s)
}

test "only the two signals of a closing terminal count as one" {
  (first, further) = (each(SignalKind.int, :term, :hup), each(SignalKind.int, :term, :hup))
  var tally = Tally.new()
  start = Clock.monotonic()
  expect not tally.kills(first, start)
  expect tally.kills(further, start + 49ms) == ((first, further) != (:hup, :hup))
  expect tally.kills(further, start + 50ms)
}
