// Runs that fill their buffer, and so drop readings or go blind.
import io
import server/scenarios
import ../alerts { Alert }
import ../rig
import ../station { Pipes }
import ../timeline { Micros }
import ../watch { Plan }
import ./trial { Few, Scale, observe, plan_with, serve }
import ./written { Written }

// Each hit is an event, for which all 30 strings are asked.
fn wide_plan(buffer: Int, memory: Micros = 200_000, length: Micros = 1_000_000) -> Plan {
  plan_with(
    strings: 30,
    threshold: 1,
    window: 0,
    margin: 0,
    memory: memory,
    flashes: 0,
    samples: 1,
    length: length,
    buffer: buffer,
  )
}

// With the widest margins an event never ends, or the hits that are kept for one fill the buffer.
fn expect_an_overload_accounted_for(
  threshold: Few,
  margin: Scale,
  buffer: Scale,
  disk_stall: Scale,
  has_tail: Bool,
) -> Written {
  tail: Size = if has_tail { 30_000 } else { 0 }
  plan = plan_with(
    threshold: threshold,
    margin: 100 << margin,
    tail: tail,
    samples: 1,
    buffer: 3000 + 1000 * buffer,
  )

  written = observe(plan, disk_stall: 100ms * disk_stall)
  summary = written.outcome.summary
  expect summary.until == 1_000_000 and summary.blind == written.skipped_time()
  expect written.alerts == if summary.lost > 0 { [Alert.overloaded] } else { [] }
  if summary.lost_by_cause["no_room"] == 0 {
    written.expect_all_but_the_lost(plan)
    expect summary.lost == written.skipped_time()
  } else {
    written.expect_only_readings_crowded_out(plan)
  }

  // While the disk works, it's never blind for long after the tail of an event that's too large.
  for period in written.periods.filter(period => period.causes.has(:overloaded)) {
    expect period.span.end < max(period.span.start, 100_000 * disk_stall) + tail + 60_000
  }

  written
}

test "a stalled disk costs readings once the buffer is full, but never a notice" with scenarios {
  rig.on_a_machine(() => {
    plan = plan_with(samples: 4096, buffer: 38_400)
    written = observe(plan, disk_stall: 600ms)
    summary = written.outcome.summary
    expect summary.lost > 0 and summary.lost_by_cause["no_room"] == summary.lost
    expect written.events[0].complete
    expect written.events.any(found => found.complete and found.span.start > 700_000)
  })
}

test "readings that wait for a silent string's reply count against the buffer" with scenarios {
  rig.on_a_machine(() => {
    // The first event is waited for until after the end, so none is on its way to the disk.
    plan = plan_with(flashes: 400, samples: 4096, length: 100_000, buffer: 38_400)
    written = observe(plan, play: (string, pipes) => if string != 2 { serve(string, pipes) })
    expect written.outcome.summary.lost_by_cause["no_room"] > 0
    expect written.events.sum(found => found.held().sample_bytes) < 2 * plan.buffer
  })
}

test "a hung disk blinds the run once its hits outgrow the buffer, and they're written"
    with scenarios {
  rig.on_a_machine(() => {
    plan = plan_with(samples: 1, buffer: 30 * 128)
    stop_after = each(forever, 800ms)
    written = observe(plan, stop_after, disk_stall: 2s)
    end = written.outcome.summary.until
    expect (end == 1_000_000) == (stop_after == forever) and written.alerts == [Alert.overloaded]
    expect written.periods.map(period => period.span.end) == [end]
    written.expect_all_but_the_lost(plan)
  })
}

test "a disk that hangs for a while doesn't end the run" with scenarios {
  rig.on_a_machine(() => {
    plan = plan_with(samples: 1, buffer: 10 * 128)
    written = observe(plan, disk_stall: 600ms)
    expect written.outcome.summary.until == 1_000_000
    expect written.events.any(found => found.complete and found.span.start > 700_000)
  })
}

test "whatever overloads a run, it costs only the time that the account gives as lost" (
  threshold: Few,
  margin: Scale,
  buffer: Scale,
  disk_stall: Scale,
  has_tail: Bool,
) with scenarios {
  rig.on_a_machine(() => {
    _ = expect_an_overload_accounted_for(threshold, margin, buffer, disk_stall, has_tail)
  })
}

test "the readings of skipped time that don't fit are missing as no_room" with scenarios {
  rig.on_a_machine(() => {
    written =
      expect_an_overload_accounted_for(1, margin: 5, buffer: 0, disk_stall: 0, has_tail: true)
    expect written.outcome.summary.lost_by_cause["no_room"] > 0
  })
}

// Readings come without their hits when their time is skipped, or their string's notices go astray.
test "however many readings lack their hits, an event keeps no more of them than fit the buffer" (
  tail: Scale,
  buffer: Scale,
  heard: Few,
) with scenarios {
  rig.on_a_machine(() => {
    plan = plan_with(
      threshold: 1,
      margin: 20_000,
      tail: 100_000 * tail,
      noise: 1000,
      samples: 1,
      buffer: 20_000 + 5000 * buffer,
    )

    written = observe(plan, play: (string, pipes) => {
      notices = if string < heard { pipes.notices } else { rig.connect().1.notices }
      serve(string, Pipes { ..pipes, notices })
    })

    // The last pieces that are let in have about 25 readings from each string.
    for found in written.events {
      expect found.readings.size - found.hits.size < plan.buffer / 128 + 150
      expect found.missing.all(loss => loss.cause is :no_room)
      written.expect_all_readings_but_the_missing(found, plan)
    }
  })
}

test "events that mostly list missing replies can outgrow the buffer" with scenarios {
  rig.on_a_machine(() => {
    plan = wide_plan(buffer: 100_000)
    written = observe(plan, disk_stall: 2s, play: (string, pipes) => if string == 0 {
      serve(string, pipes)
    } else {
      Net.close(pipes.notices)
    })

    expect written.skipped_time() > 0
  })
}

test "what piles up behind a hung disk is about the buffer's size, whatever it's made of"
    with scenarios {
  rig.on_a_machine(() => {
    (healthy, are_others_dead) = (each(1, 3, 30), each(true, false))
    plan = wide_plan(buffer: 400_000, length: 5_000_000)
    written = observe(plan, disk_stall: 6s, play: (string, pipes) => if string < healthy {
      serve(string, pipes)
    } else if are_others_dead {
      Net.close(pipes.notices)
    })

    expect plan.buffer / 2 < io.read("run/events.jsonl").size < 2 * plan.buffer
    expect written.skipped_time() > 0
  })
}

test "a run that outgrows the buffer doesn't take on the hits that are still waiting"
    with scenarios {
  rig.on_a_machine(() => {
    // The silent string keeps a second of hits waiting, which would fill the buffer many times.
    plan = wide_plan(buffer: 50_000, memory: 4_000_000)
    written = observe(plan, play: (string, pipes) => if string > 0 { serve(string, pipes) })
    expect written.skipped_time() > 500_000
      and written.events.all(found => found.span.end < 500_000)
  })
}

test "hits that outgrow the buffer only after the run's end cost no time" with scenarios {
  rig.on_a_machine(() => {
    // The events wait for the silent string until after the end, and then reach the disk together.
    plan = plan_with(flashes: 2000, samples: 1, length: 100_000, buffer: 150 * 128)
    written = observe(plan, disk_stall: 2s, play: (string, pipes) => if string != 2 {
      serve(string, pipes)
    })

    expect written.events.sum(found => found.hits.size) > 150
    expect written.outcome.summary.until == 100_000 and written.skipped_time() == 0
  })
}

test "an event that would never end is cut short each time that it outgrows the buffer"
    with scenarios {
  rig.on_a_machine(() => {
    plan = plan_with(threshold: 1, margin: 40_000, samples: 1, length: 4_000_000, buffer: 128_000)
    written = observe(plan)
    expect written.events.size == 3 and written.periods.size == 2
    expect written.alerts == [Alert.overloaded]
    written.expect_all_but_the_lost(plan)
  })
}
