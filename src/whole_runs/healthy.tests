// Runs in which nothing goes wrong.
import cli
import io
import json
import tasks
import server/scenarios
import ../options { Options }
import ../rig
import ../summary { Summary }
import ../timeline { Span }
import ./trial { observe, one_second, plan_with, serve }

test "a healthy run finds every event, and loses no time" with scenarios {
  rig.on_a_machine(() => {
    written = observe(one_second)
    expect written.outcome.summary.until == 1_000_000
    written.expect_everything(one_second)
  })
}

test "in a healthy run, a tail changes no event's number, start or coincidence" with scenarios {
  rig.on_a_machine(() => {
    without = observe(one_second)
    io.remove_tree("run")

    // The longest tail that's allowed is more than the usual time between events.
    tail: Size = each(300, 49_895)
    plan = plan_with(tail: tail)
    written = observe(plan)
    written.expect_everything(plan)
    expect written.events.map(found => (found.number, found.span.start, found.coincidence))
      == without.events.map(found => (found.number, found.span.start, found.coincidence))
  })
}

test "a tail of nearly a quarter of the memory is fetched in time" with scenarios {
  rig.on_a_machine(() => {
    arguments = "--for 3s --flashes 1 --seed 20 --samples 1 --tail 240ms"
    plan = cli.parse<Options>("flash", arguments.words().list()).plan()
    written = observe(plan)
    [found] = written.events else panic("there's one flash")
    expect found.span == Span { start: 536_506, end: 776_533 } and found.complete
    expect found.hits.size == 950 and found.readings.size == 950
    expect written.outcome.summary.lost == 0
  })
}

test "a run that's asked to stop finishes the events it has" with scenarios {
  rig.on_a_machine(() => {
    plan = plan_with(length: none)
    written = observe(plan, stop_after: 500ms)
    expect 490_000 < written.outcome.summary.until < 510_000
    written.expect_everything(plan)
  })
}

test "a watcher that's held up as a signal comes doesn't end the run before it" with scenarios {
  rig.on_a_machine(() => {
    written = observe(one_second, stop_after: 500ms, pause_at_stop: 100ms)
    expect 600_000 < written.outcome.summary.until < 610_000
    written.expect_everything(one_second)
  })
}

test "the account is saved every second" with scenarios {
  rig.on_a_machine(() => {
    _ = observe(plan_with(length: 3_000_000), play: (string, pipes) => {
      _ = tasks.all(
        () => serve(string, pipes),
        () => for second in 1..=2 {
          _ = tasks.sleep(1100ms)
          saved = json.decode<Summary>(io.read("run/account.json"))
          expect (saved.until - second * 1_000_000).abs() < 50_000 and not saved.finished
        },
      )
    })
  })
}
