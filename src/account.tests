fn loss_of(string: Size, cause: Cause, start: Int, end: Int) -> Loss {
  Loss { string, cause, span: Span { start, end } }
}

test "overlapping losses make one period, and are counted once" {
  var account = Account.new(spare_strings: 1)
  account.add(loss_of(1, :unheard, 20, 50))
  account.add(loss_of(0, :unheard, 10, 30))
  account.add(loss_of(0, :overwritten, 25, 35))
  period = Period {
    span: Span { start: 10, end: 50 },
    strings: Set.of([0, 1]),
    causes: Set.of([Cause.unheard, Cause.overwritten]),
  }

  expect account.settle(100) == [period]
  expect account.totals == Totals {
    lost: 40,
    blind: 10,
    by_string: Map.of_pairs([(0, 25), (1, 30)]),
    by_cause: Map.of_pairs([(Cause.unheard, 40), (Cause.overwritten, 10)]),
  }
}

test "a string that stays out takes no more room as time passes" {
  var account = Account.new(spare_strings: 0)
  for time in 0..1000 { account.add(loss_of(0, :ended, time, time + 1)) }
  expect account.unsettled == [loss_of(0, :ended, 0, 1000)]
}

type Few = Int where 0 <= it <= 2
type Gap = Int where 0 <= it <= 6
type Step = lose(string: Few, cause: Cause, after: Gap, longer_by: Gap) | settle(Gap)

test "the account agrees with a look at each microsecond" (steps: List<Step>, spare: Few) {
  var account = Account.new(spare), losses = List<Loss>(), periods = List<Period>(), now = 0
  for step in steps + [Step.settle(6)] {
    match step {
      :lose(string, cause, after, longer_by) => {
        loss = loss_of(string, cause, now + after, now + after + longer_by + 1)
        losses.push(loss)
        account.add(loss)
      }
      :settle(gap) => {
        now += gap
        periods.append(account.settle(now))
      }
    }
  }

  if account.finish() is some(period) { periods.push(period) }

  var totals = Totals {}, expected = List<Period>()
  for time in 0..now {
    current = losses.filter(loss => loss.span.start <= time < loss.span.end)
    if current.is_empty() { continue }
    if expected.last()?.span.end != time {
      expected.push(Period {
        span: Span { start: time, end: time + 1 },
        strings: Set(),
        causes: Set(),
      })
    }

    edit period = expected[expected.size - 1]
    period.span.end = time + 1
    totals.lost += 1
    var unheard = 0
    for string in 0..=2 {
      causes = current.filter(loss => loss.string == string).map(loss => loss.cause)
      if causes.has(:unheard) or causes.has(:ended) or causes.has(:overloaded) { unheard += 1 }
      if causes.is_empty() { continue }
      totals.by_string.increment(string)
      period.strings.add(string)
    }

    for cause in Cause.all {
      if not current.any(loss => loss.cause == cause) { continue }
      totals.by_cause.increment(cause)
      period.causes.add(cause)
    }

    if unheard > spare { totals.blind += 1 }
  }

  expect account.totals == totals and periods == expected
}
