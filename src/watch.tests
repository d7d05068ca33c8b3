// These run the real loops of the watcher, the strings and the output together, in simulated time.
import cli
import io
import json
import queue
import sim
import unix
import server/scenarios
import ./alerts { Alert, Alerts }
import ./event { Event, Waveform }
import ./launcher { Desk, Launch }
import ./light { Light }
import ./model
import ./options { Options }
import ./output { Tray }
import ./readout { Reading }
import ./rig
import ./roster { Change, What }
import ./summary { LostLine }
import ./timeline { Hit, Span }
import ./trigger { Rule }

// A second of bright light on three strings, but for the settings that are given.
fn plan_with(
  strings: Size = 3,
  threshold: Size = 2,
  window: Size = 5,
  margin: Size = 100,
  tail: Size = 0,
  memory: Micros = 200_000,
  noise: Size = 200,
  flashes: Size = 40,
  samples: Size = 32,
  length: Micros? = 1_000_000,
  buffer: Int = 1 << 20,
  restarts: Size = 0,
) -> Plan {
  Plan {
    settings: Settings { strings, rule: Rule { threshold, window, margin, tail }, memory },
    design: Design { light: Light { seed: 3, strings, noise, flashes }, memory, samples },
    length,
    buffer,
    hung_after: 400_000,
    restarts,
  }
}

const one_second = plan_with()

data Written {
  outcome: Outcome,
  events: List<Event>,
  periods: List<LostLine>,
  changes: List<Change>,
  alerts: List<Alert>,
  tries: Size,
}

// What a process does that replaces another. One that fails does so after serving that long.
type Life =
  | serves
  | dies(Duration)
  | garbles(Duration)
  | hangs(Duration)
  | cannot_start
  | starts_in(Duration)

fn live(life: Life, string: StringNumber, pipes: Pipes) {
  match life {
    :dies(time) => {
      if time > 0s { serve_for(time, string, pipes) }
      Net.close(pipes.notices)
    }
    :garbles(time) => {
      if time > 0s { serve_for(time, string, pipes) }
      _ = Net.write(pipes.replies, [0, 0, 0, 1, 255])
    }
    :hangs(time) => if time > 0s { serve_for(time, string, pipes) }
    else => serve(string, pipes)
  }
}

// Runs a process until it's killed or the run is over, and closes the watcher's ends of its pipes.
fn run_process(string: StringNumber, near: Pipes, process: concurrent fn()) {
  _ = tasks.all(() => {
    expect launcher.next_order(string) is not :ok(:start)
    for pipe in [near.requests, near.notices, near.replies] { Net.close(pipe) }
  }, process)
}

// Stands in for `processes.keep`, once a string's first process has been killed.
fn replace_processes(string: StringNumber, lives: [Life]) {
  var tries = 0
  while launcher.next_order(string) is :ok(order) {
    expect order is :start
    life = lives.get(tries) else Life.serves
    tries += 1
    if life is :starts_in(time) { _ = tasks.sleep(time) }
    if life is :cannot_start {
      Launcher.report(Launch { string, pipes: none })
      expect launcher.next_order(string) is not :ok(:start)
    } else {
      (near, far) = rig.connect()
      Launcher.report(Launch { string, pipes: near })
      run_process(string, near, () => live(life, string, far))
    }
  }
}

// `play` is each string's first process, and `lives` are its next ones, after which they serve. The
// disk hangs for the first `disk_stall`, and a call that meets it then doesn't return. The watcher
// is held up for `pause_at_stop` just before it's told to stop.
fn observe(
  plan: Plan,
  stop_after: Duration = forever,
  pause_at_stop: Duration = 0s,
  disk_stall: Duration = 0s,
  lives: [Life] = [],
  play: concurrent fn(StringNumber, Pipes) = serve,
) -> Written {
  ends = List.filled_by(plan.settings.strings, _ => rig.connect())
  folder = output.create("run")
  start = Clock.monotonic()
  if disk_stall > 0s { scenarios.set_disk_fault(:stalled("run")) }
  with Outbox = Tray.new(), Alerts = alerts.new_queue(ends.size), Launcher = Desk.new(ends.size) {
    (outcome, _, _) = tasks.all(
      () => tasks.cancel_when(
        () => {
          var told_at: Duration? = none
          result = run(plan, ends.map(pair => pair.0), () => {
            if told_at is none and Clock.monotonic() - start >= stop_after {
              if pause_at_stop > 0s { _ = tasks.sleep(pause_at_stop) }
              told_at = Clock.monotonic() - start
            }

            told_at is not none
          })

          if told_at is some(time) { expect result.summary.until == time.micros() + 1 }
          result
        },
        () => tasks.each_index(ends.size, at => {
          string = Size(at)
          run_process(string, ends[at].0, () => play(string, ends[at].1))
          replace_processes(string, lives)
        }),
      ),
      () => output.write_until_finished(folder),
      () => {
        _ = tasks.sleep(disk_stall)
        scenarios.set_disk_fault(:ok)
      },
    )

    events = io.read_text("run/events.jsonl").lines().map(line => json.decode<Event>(line))
    periods = io.read_text("run/lost.jsonl").lines().map(line => json.decode<LostLine>(line))
    changes = io.read_text("run/strings.jsonl").lines().map(line => json.decode<Change>(line))
    saved = json.decode<Summary>(io.read("run/account.json"))
    expect saved == outcome.summary and saved.finished and saved.events == events.size
    tries = Launcher.order.calls.count(call => call.args.order is :start)
    Written { outcome, events, periods, changes, tries, alerts: queue.drain(alerts.ask_queue) }
  }
}

// Plays a healthy string.
fn serve(string: StringNumber, pipes: Pipes) {
  station.serve(string, pipes) catch _ { panic("the watcher sent a garbled request") }
}

fn serve_for(time: Duration, string: StringNumber, pipes: Pipes) {
  _ = tasks.within(time, () => serve(string, pipes))
}

// The simulated light in a span, in order of string and then of time.
fn pulses_in(plan: Plan, span: Span) -> List<Hit> {
  var hits = List<Hit>()
  for string in 0..plan.settings.strings {
    for frame in span.start / light.frame_length..=span.end / light.frame_length {
      for pulse in plan.design.light.pulses(string, frame) {
        if span.has(pulse.time) { hits.push(Hit { string, time: pulse.time }) }
      }
    }
  }

  hits
}

// The events should be just what the simulated light outside the lost periods calls for, each with
// all its readings.
fn Written.expect_all_but_the_lost(self, plan: Plan) {
  end = @outcome.summary.until
  var hits = pulses_in(plan, Span { start: 0, end }).filter(pulse => @has_observed(pulse.time))
  hits.sort_by_int(hit => hit.time)
  expect @events.size > 0
  expect @events.map(found => (found.span, found.hits))
    == model.events(hits, plan.settings.rule, end)
  for found in @events {
    read = found.readings
      .filter(reading => @has_observed(reading.time))
      .map(reading => Hit { string: reading.string, time: reading.time })
    expect found.complete and read.sorted_by(hit => hit.time) == found.hits
    expect found.readings.all(reading => reading.samples.size == plan.design.samples)
  }
}

// The event should have a reading of each pulse in its span, unless it lists that time as missing.
// What it lists should be in the account.
fn Written.expect_all_readings_but_the_missing(self, found: Event, plan: Plan) {
  expected = pulses_in(plan, found.span).filter(pulse => {
    not found.missing.any(loss => loss.string == pulse.string and loss.span.has(pulse.time))
  })

  expect found.readings.map(one => Hit { string: one.string, time: one.time }) == expected
  for loss in found.missing {
    expect @periods.any(period => {
      period.span.has(loss.span.start)
        and period.span.has(loss.span.end - 1)
        and period.strings.has(loss.string)
        and period.causes.has(loss.cause)
    })
  }
}

fn Written.has_observed(self, time: Micros) -> Bool {
  time < @outcome.summary.until and not @periods.any(period => period.span.has(time))
}

fn Written.expect_everything(self, plan: Plan) {
  @expect_all_but_the_lost(plan)
  expect @outcome.summary.lost == 0 and @outcome.failed_strings == 0 and @alerts.is_empty()
  expect @changes.is_empty()
}

fn Written.story(self, string: StringNumber) -> List<What> {
  @changes.filter(change => change.string == string).map(change => change.what)
}

fn Written.skipped_time(self) -> Micros { @outcome.summary.lost_by_cause["overloaded"] }

test "a healthy run finds every event, and loses no time" with scenarios {
  rig.on_a_machine(() => {
    written = observe(one_second)
    expect written.outcome.summary.until == 1_000_000
    written.expect_everything(one_second)
  })
}

test "in a healthy run, a tail changes no event's number, start or coincidence" with scenarios {
  rig.on_a_machine(() => {
    without = observe(one_second)
    io.remove_tree("run")

    // The longest tail that's allowed is more than the usual time between events.
    tail: Size = each(300, 49_895)
    plan = plan_with(tail: tail)
    written = observe(plan)
    written.expect_everything(plan)
    expect written.events.map(found => (found.number, found.span.start, found.coincidence))
      == without.events.map(found => (found.number, found.span.start, found.coincidence))
  })
}

test "a tail of nearly a quarter of the memory is fetched in time" with scenarios {
  rig.on_a_machine(() => {
    arguments = "--for 3s --flashes 1 --seed 20 --samples 1 --tail 240ms"
    plan = cli.parse<Options>("flash", arguments.words().list()).plan()
    written = observe(plan)
    [found] = written.events else panic("there's one flash")
    expect found.span == Span { start: 536_506, end: 776_533 } and found.complete
    expect found.hits.size == 950 and found.readings.size == 950
    expect written.outcome.summary.lost == 0
  })
}

test "a run that's asked to stop finishes the events it has" with scenarios {
  rig.on_a_machine(() => {
    plan = plan_with(length: none)
    written = observe(plan, stop_after: 500ms)
    expect 490_000 < written.outcome.summary.until < 510_000
    written.expect_everything(plan)
  })
}

test "a watcher that's held up as a signal comes doesn't end the run before it" with scenarios {
  rig.on_a_machine(() => {
    written = observe(one_second, stop_after: 500ms, pause_at_stop: 100ms)
    expect 600_000 < written.outcome.summary.until < 610_000
    written.expect_everything(one_second)
  })
}

test "a string that dies or talks nonsense is lost from then on" with scenarios {
  rig.on_a_machine(() => {
    fault = each("dies", "closes its replies", "garbles a notice", "garbles a reply", "prints")
    written = observe(one_second, play: (string, pipes) => {
      if string != 1 { return serve(string, pipes) }
      serve_for(402ms, string, pipes)
      match fault {
        "dies" => Net.close(pipes.notices)
        "closes its replies" => Net.close(pipes.replies)
        "garbles a notice" => _ = Net.write(pipes.notices, [0, 0, 0, 1, 255])
        "prints" => _ = Net.write(pipes.notices, "warning: too hot\n")
        else => _ = Net.write(pipes.replies, [0, 0, 0, 1, 255])
      }

      // It's killed at once, which closes its pipes.
      _ = tasks.sleep(20ms)
      expect not Receiver.new(pipes.requests).fill()
    })

    summary = written.outcome.summary
    expect written.outcome.failed_strings == 1 and summary.lost_by_cause["ended"] == 600_000
    expect summary.lost_by_string == [0, summary.lost, 0] and summary.blind == 0
    expect summary.incomplete_events > 0

    reported: Fault = match fault {
      "dies" | "closes its replies" => :ended
      "garbles a reply" => :garbled_reply
      else => :garbled_notice
    }

    expect written.alerts == [Alert.failed(1, reported), Alert.given_up(1)]
    expect written.story(1) == [reported.what, What.given_up]
    expect written.changes.all(change => 402_000 <= change.time < 415_000)
    expect written.events.all(found => found.complete == (found.span.end < 400_000))
  })
}

const forgiving = plan_with(restarts: 3)

// Plays string 1 until it dies at 102 ms, and the others to the end.
fn one_dies(string: StringNumber, pipes: Pipes) {
  live(if string == 1 { :dies(102ms) } else { :serves }, string, pipes)
}

// From each failure of a string that was up until it's back, or until the end of the run.
fn Written.down_times(self, string: StringNumber) -> List<Span> {
  var spans = List<Span>(), since: Micros? = none
  for change in @changes.filter(change => change.string == string) {
    if change.what is :back {
      spans.push(Span { start: since.take() else panic("it was down"), end: change.time })
    } else if since is none {
      since = change.time
    }
  }

  end = @outcome.summary.until
  if since is some(start) and start < end { spans.push(Span { start, end }) }
  spans
}

fn Written.expect_no_hidden_gap(self) {
  for string, restarts in @outcome.summary.restarts_by_string {
    expect restarts == @story(string).count(what => what is :back)
    for down in @down_times(string) {
      expect @periods.any(period => {
        period.span.has(down.start)
          and period.span.has(down.end - 1)
          and period.strings.has(string)
          and period.causes.has(:ended)
      })

      for found in @events {
        expect not found.hits.any(hit => hit.string == string and down.has(hit.time))
        expect not found.readings.any(one => one.string == string and down.has(one.time))
        overlap = min(found.span.end, down.end) - max(found.span.start, down.start)
        missing = found.missing.filter(loss => loss.string == string and loss.cause is :unanswered)
        expect max(overlap, 0) == missing.sum(loss => {
          max(min(loss.span.end, down.end) - max(loss.span.start, down.start), 0)
        })
      }
    }
  }
}

// This leaves out their numbers, since an event may have been lost before them.
fn Written.events_from(self, time: Micros) -> List<(Span, Bool, List<Hit>, List<Waveform>)> {
  @events
    .filter(found => found.span.start >= time)
    .map(found => (found.span, found.complete, found.hits, found.readings))
}

test "a string that died comes back, and the events are then those of an undisturbed run"
    with scenarios {
  rig.on_a_machine(() => {
    undisturbed = observe(forgiving)
    io.remove_tree("run")
    written = observe(forgiving, play: one_dies)
    written.expect_no_hidden_gap()
    expect written.alerts == [Alert.failed(1, :ended), Alert.back(1)]

    [ended, back] = written.changes else panic("two changes")
    summary = written.outcome.summary
    expect 100_000 <= back.time - ended.time < 130_000 and written.outcome.failed_strings == 0
    expect summary.lost_by_cause["ended"] == back.time - 100_000
    expect summary.lost_by_string == [0, summary.lost, 0] and summary.blind == 0

    after = written.events_from(back.time)
    expect after.size > 10 and after == undisturbed.events_from(back.time)
  })
}

test "a string that keeps failing waits longer each time, and is then given up" with scenarios {
  rig.on_a_machine(() => {
    lives: List<Life> = [:cannot_start, :dies(0s), :garbles(50ms)]
    written = observe(forgiving, lives: lives, play: one_dies)
    written.expect_no_hidden_gap()
    expect written.story(1) == [What.ended, :cannot_start, :ended, :back, :garbled, :given_up]
    for at, wait in [100_000, 200_000, 400_000] {
      expect wait <= written.changes[at + 1].time - written.changes[at].time < wait + 30_000
    }

    summary = written.outcome.summary
    expect summary.lost_by_string == [0, summary.lost, 0] and written.outcome.failed_strings == 1
  })
}

test "a run outlives the failure of all its strings, even while the disk hangs" with scenarios {
  rig.on_a_machine(() => {
    written = observe(
      forgiving,
      disk_stall: each(0s, 2s),
      play: (string, pipes) => live(:dies(102ms), string, pipes),
    )

    summary = written.outcome.summary
    expect summary.until == 1_000_000 and summary.restarts_by_string == [1, 1, 1]
    expect 100_000 < summary.blind < 150_000 and written.outcome.failed_strings == 0
  })
}

test "no try begins or succeeds once the watching is over, and none delays the end" with scenarios {
  rig.on_a_machine(() => {
    // The silent string keeps the run waiting for replies until well after the try is due.
    (stop_after, start) = (each(190ms, 240ms), Clock.monotonic())
    written = observe(
      forgiving,
      stop_after,
      lives: [:starts_in(each(50ms, 1m))],
      play: (string, pipes) => if string != 2 { one_dies(string, pipes) },
    )

    expect 280ms < Clock.monotonic() - start < 600ms
    expect written.story(1) == [What.ended] and written.outcome.failed_strings == 1
    expect written.tries == if stop_after == 190ms { 0 } else { 1 }
  })
}

test "a string that fails after the run's last microsecond gets its line and no try"
    with scenarios {
  rig.on_a_machine(() => {
    // The silent string keeps the run waiting for replies until well after a try would be due.
    start = Clock.monotonic()
    written = observe(
      Plan { ..forgiving, length: 100_000 },
      play: (string, pipes) => if string != 2 { one_dies(string, pipes) },
    )

    expect Clock.monotonic() - start > 220ms and written.tries == 0
    expect written.story(1) == [What.ended] and written.outcome.failed_strings == 1
    expect written.changes[0].time > written.outcome.summary.until
  })
}

test "a hung string is replaced, and its silence before that stays unheard" with scenarios {
  rig.on_a_machine(() => {
    // The first new process hangs too, before it's back.
    written = observe(
      Plan { ..forgiving, length: 2_000_000 },
      lives: [:hangs(0s)],
      play: (string, pipes) => live(
        if string == 1 { :hangs(102ms) } else { :serves },
        string,
        pipes,
      ),
    )

    written.expect_no_hidden_gap()
    expect written.alerts == [Alert.failed(1, :hung), Alert.failed(1, :hung), Alert.back(1)]
    [hung, again, back] = written.changes else panic("three changes")
    expect 500_000 <= hung.time < 515_000 and 500_000 <= again.time - hung.time < 520_000

    summary = written.outcome.summary
    expect summary.lost_by_cause["unheard"] == hung.time - 100_000
    expect summary.lost_by_cause["ended"] == back.time - hung.time
    expect summary.lost_by_string == [0, summary.lost, 0] and written.outcome.failed_strings == 0
  })
}

test "a string that sends on either pipe is never replaced, however late it is" with scenarios {
  rig.on_a_machine(() => {
    sends_notices = each(true, false)
    written = observe(Plan { ..forgiving, length: 2_000_000 }, play: (string, pipes) => {
      if string != 1 { return serve(string, pipes) }
      var sender = Sender.new(if sends_notices { pipes.notices } else { pipes.replies })
      for time in 0..6 {
        _ = tasks.sleep(380ms)
        if sends_notices {
          sender.send(Notice { span: Span { start: time, end: time + 1 }, times: [] })
        } else {
          sender.send(Reply.reading(Reading { time, samples: [7] }))
        }

        _ = sender.flush()
      }
    })

    expect written.changes.is_empty() and written.outcome.summary.lost == 2_000_000
  })
}

type Delay = Int where 0 <= it <= 9
type Fate = dies(Delay) | garbles(Delay) | hangs(Delay) | cannot_start | starts_late(Delay)

fn Fate.life(self) -> Life {
  match self {
    :dies(at) => :dies(17ms * at)
    :garbles(at) => :garbles(17ms * at)
    :hangs(at) => :hangs(17ms * at)
    :cannot_start => :cannot_start
    :starts_late(at) => :starts_in(17ms * at)
  }
}

// With the widest margins, one event lasts through every restart.
test "however two strings fail, no gap is hidden and the third loses nothing" (
  first: (Fate, Fate),
  later: List<Fate>,
  threshold: Few,
  margin: Scale,
  has_tail: Bool,
) with scenarios {
  rig.on_a_machine(() => {
    tail: Size = if has_tail { 30_000 } else { 0 }
    plan =
      plan_with(threshold: threshold, margin: 100 << margin, tail: tail, samples: 1, restarts: 3)
    written = observe(
      plan,
      lives: later.map(fate => fate.life()),
      play: (string, pipes) => live(
        [Life.serves, first.0.life(), first.1.life()][string],
        string,
        pipes,
      ),
    )

    written.expect_no_hidden_gap()
    expect written.story(0).is_empty() and written.outcome.summary.lost_by_string[0] == 0
    expect written.outcome.summary.until == 1_000_000
  })
}

const one_string = plan_with(strings: 1, threshold: 1)

// Plays a string that has one hit, and answers the request for it.
fn answer_once(pipes: Pipes) {
  var notices = Sender.new(pipes.notices), replies = Sender.new(pipes.replies)
  notices.send(Notice { span: Span { start: 0, end: 5000 }, times: [1000] })
  expect notices.flush()
  _ = tasks.sleep(22ms)
  replies.send(Reply.reading(Reading { time: 1000, samples: [7] }))
  replies.send(Reply.done(Span { start: 895, end: 1101 }))
  expect replies.flush()
}

test "an event is complete if a string answered just before it died" with scenarios {
  rig.on_a_machine(() => {
    written = observe(one_string, play: (_, pipes) => {
      answer_once(pipes)
      for pipe in [pipes.notices, pipes.replies, pipes.requests] { Net.close(pipe) }
    })

    expect written.outcome.failed_strings == 1 and written.events[0].complete
  })
}

test "all that a string sent counts, whenever it ends and whichever pipe shows it" with scenarios {
  rig.on_a_machine(() => {
    (pause, closed) = (1ms * each(0..6), each("notices", "replies", "all"))
    written = observe(one_string, play: (_, pipes) => {
      answer_once(pipes)
      if pause > 0s { _ = tasks.sleep(pause) }
      var notices = Sender.new(pipes.notices)
      notices.send(Notice { span: Span { start: 5000, end: 10_000 }, times: [] })
      expect notices.flush()
      if closed != "replies" { Net.close(pipes.notices) }
      if closed != "notices" { Net.close(pipes.replies) }
      if closed == "all" { Net.close(pipes.requests) }
    })

    summary = written.outcome.summary
    expect written.events.map(found => (found.complete, found.held().sample_bytes)) == [(true, 1)]
    expect summary.lost == summary.until - 10_000 and written.outcome.failed_strings == 1
  })
}

test "two strings that are out together lose their time once" with scenarios {
  rig.on_a_machine(() => {
    written = observe(one_second, play: (string, pipes) => {
      if string == 0 { _ = tasks.sleep(300ms) }
      serve_for(if string == 1 { 102ms } else { forever }, string, pipes)
    })

    summary = written.outcome.summary
    expect summary.lost == 1_000_000 and summary.lost_by_cause["unheard"] == 1_000_000
    expect 140_000 <= summary.blind <= 160_000
  })
}

test "the run ends when no string is left" with scenarios {
  rig.on_a_machine(() => {
    written = observe(plan_with(length: none), play: (string, pipes) => {
      serve_for(102ms, string, pipes)
      Net.close(pipes.notices)
    })

    expect written.outcome.failed_strings == 3 and written.outcome.summary.until < 120_000
  })
}

test "a stalled disk costs readings once the buffer is full, but never a notice" with scenarios {
  rig.on_a_machine(() => {
    plan = plan_with(samples: 4096, buffer: 38_400)
    written = observe(plan, disk_stall: 600ms)
    summary = written.outcome.summary
    expect summary.lost > 0 and summary.lost_by_cause["no_room"] == summary.lost
    expect written.events[0].complete
    expect written.events.any(found => found.complete and found.span.start > 700_000)
  })
}

test "readings that wait for a silent string's reply count against the buffer" with scenarios {
  rig.on_a_machine(() => {
    // The first event is waited for until after the end, so none is on its way to the disk.
    plan = plan_with(flashes: 400, samples: 4096, length: 100_000, buffer: 38_400)
    written = observe(plan, play: (string, pipes) => if string != 2 { serve(string, pipes) })
    expect written.outcome.summary.lost_by_cause["no_room"] > 0
    expect written.events.sum(found => found.held().sample_bytes) < 2 * plan.buffer
  })
}

test "the account is saved every second" with scenarios {
  rig.on_a_machine(() => {
    _ = observe(plan_with(length: 3_000_000), play: (string, pipes) => {
      _ = tasks.all(
        () => serve(string, pipes),
        () => for second in 1..=2 {
          _ = tasks.sleep(1100ms)
          saved = json.decode<Summary>(io.read("run/account.json"))
          expect (saved.until - second * 1_000_000).abs() < 50_000 and not saved.finished
        },
      )
    })
  })
}

test "a hung disk blinds the run once its hits outgrow the buffer, and they're written"
    with scenarios {
  rig.on_a_machine(() => {
    plan = plan_with(samples: 1, buffer: 30 * 128)
    stop_after = each(forever, 800ms)
    written = observe(plan, stop_after, disk_stall: 2s)
    end = written.outcome.summary.until
    expect (end == 1_000_000) == (stop_after == forever) and written.alerts == [Alert.overloaded]
    expect written.periods.map(period => period.span.end) == [end]
    written.expect_all_but_the_lost(plan)
  })
}

test "a disk that hangs for a while doesn't end the run" with scenarios {
  rig.on_a_machine(() => {
    plan = plan_with(samples: 1, buffer: 10 * 128)
    written = observe(plan, disk_stall: 600ms)
    expect written.outcome.summary.until == 1_000_000
    expect written.events.any(found => found.complete and found.span.start > 700_000)
  })
}

type Few = Int where 1 <= it <= 3
type Scale = Int where 0 <= it <= 7

// With the widest margins an event never ends, or the hits that are kept for one fill the buffer.
fn expect_an_overload_accounted_for(
  threshold: Few,
  margin: Scale,
  buffer: Scale,
  disk_stall: Scale,
  has_tail: Bool,
) -> Written {
  tail: Size = if has_tail { 30_000 } else { 0 }
  plan = plan_with(
    threshold: threshold,
    margin: 100 << margin,
    tail: tail,
    samples: 1,
    buffer: 3000 + 1000 * buffer,
  )

  written = observe(plan, disk_stall: 100ms * disk_stall)
  summary = written.outcome.summary
  expect summary.until == 1_000_000 and summary.blind == written.skipped_time()
  expect written.alerts == if summary.lost > 0 { [Alert.overloaded] } else { [] }
  if summary.lost_by_cause["no_room"] == 0 {
    written.expect_all_but_the_lost(plan)
    expect summary.lost == written.skipped_time()
  } else {
    written.expect_only_readings_crowded_out(plan)
  }

  // While the disk works, it's never blind for long after the tail of an event that's too large.
  for period in written.periods.filter(period => period.causes.has(:overloaded)) {
    expect period.span.end < max(period.span.start, 100_000 * disk_stall) + tail + 60_000
  }

  written
}

// The readings of skipped time should have filled the buffer, and cost no hit that was observed.
fn Written.expect_only_readings_crowded_out(self, plan: Plan) {
  end = @outcome.summary.until
  (pulses, hits) = (pulses_in(plan, Span { start: 0, end }), @events.flat_map(found => found.hits))
  in_events = pulses.count(pulse => @events.any(found => found.span.has(pulse.time)))
  expect in_events + (in_events - hits.size) * 128 >= plan.buffer

  observed = pulses.filter(pulse => @has_observed(pulse.time) or hits.has(pulse))
  expect @events.map(found => (found.span, found.hits))
    == model.events(observed.sorted_by(hit => hit.time), plan.settings.rule, end)
  expect @periods.all(period => period.causes.all(cause => cause is :overloaded | :no_room))
  for found in @events { @expect_all_readings_but_the_missing(found, plan) }
}

test "whatever overloads a run, it costs only the time that the account gives as lost" (
  threshold: Few,
  margin: Scale,
  buffer: Scale,
  disk_stall: Scale,
  has_tail: Bool,
) with scenarios {
  rig.on_a_machine(() => {
    _ = expect_an_overload_accounted_for(threshold, margin, buffer, disk_stall, has_tail)
  })
}

test "the readings of skipped time that don't fit are missing as no_room" with scenarios {
  rig.on_a_machine(() => {
    written =
      expect_an_overload_accounted_for(1, margin: 5, buffer: 0, disk_stall: 0, has_tail: true)
    expect written.outcome.summary.lost_by_cause["no_room"] > 0
  })
}

// Readings come without their hits when their time is skipped, or their string's notices go astray.
test "however many readings lack their hits, an event keeps no more of them than fit the buffer" (
  tail: Scale,
  buffer: Scale,
  heard: Few,
) with scenarios {
  rig.on_a_machine(() => {
    plan = plan_with(
      threshold: 1,
      margin: 20_000,
      tail: 100_000 * tail,
      noise: 1000,
      samples: 1,
      buffer: 20_000 + 5000 * buffer,
    )

    written = observe(plan, play: (string, pipes) => {
      notices = if string < heard { pipes.notices } else { rig.connect().1.notices }
      serve(string, Pipes { ..pipes, notices })
    })

    // The last pieces that are let in have about 25 readings from each string.
    for found in written.events {
      expect found.readings.size - found.hits.size < plan.buffer / 128 + 150
      expect found.missing.all(loss => loss.cause is :no_room)
      written.expect_all_readings_but_the_missing(found, plan)
    }
  })
}

// Each hit is an event, for which all 30 strings are asked.
fn wide_plan(buffer: Int, memory: Micros = 200_000, length: Micros = 1_000_000) -> Plan {
  plan_with(
    strings: 30,
    threshold: 1,
    window: 0,
    margin: 0,
    memory: memory,
    flashes: 0,
    samples: 1,
    length: length,
    buffer: buffer,
  )
}

test "events that mostly list missing replies can outgrow the buffer" with scenarios {
  rig.on_a_machine(() => {
    plan = wide_plan(buffer: 100_000)
    written = observe(plan, disk_stall: 2s, play: (string, pipes) => if string == 0 {
      serve(string, pipes)
    } else {
      Net.close(pipes.notices)
    })

    expect written.skipped_time() > 0
  })
}

test "what piles up behind a hung disk is about the buffer's size, whatever it's made of"
    with scenarios {
  rig.on_a_machine(() => {
    (healthy, are_others_dead) = (each(1, 3, 30), each(true, false))
    plan = wide_plan(buffer: 400_000, length: 5_000_000)
    written = observe(plan, disk_stall: 6s, play: (string, pipes) => if string < healthy {
      serve(string, pipes)
    } else if are_others_dead {
      Net.close(pipes.notices)
    })

    expect plan.buffer / 2 < io.read("run/events.jsonl").size < 2 * plan.buffer
    expect written.skipped_time() > 0
  })
}

test "a run that outgrows the buffer doesn't take on the hits that are still waiting"
    with scenarios {
  rig.on_a_machine(() => {
    // The silent string keeps a second of hits waiting, which would fill the buffer many times.
    plan = wide_plan(buffer: 50_000, memory: 4_000_000)
    written = observe(plan, play: (string, pipes) => if string > 0 { serve(string, pipes) })
    expect written.skipped_time() > 500_000
      and written.events.all(found => found.span.end < 500_000)
  })
}

test "hits that outgrow the buffer only after the run's end cost no time" with scenarios {
  rig.on_a_machine(() => {
    // The events wait for the silent string until after the end, and then reach the disk together.
    plan = plan_with(flashes: 2000, samples: 1, length: 100_000, buffer: 150 * 128)
    written = observe(plan, disk_stall: 2s, play: (string, pipes) => if string != 2 {
      serve(string, pipes)
    })

    expect written.events.sum(found => found.hits.size) > 150
    expect written.outcome.summary.until == 100_000 and written.skipped_time() == 0
  })
}

test "an event that would never end is cut short each time that it outgrows the buffer"
    with scenarios {
  rig.on_a_machine(() => {
    plan = plan_with(threshold: 1, margin: 40_000, samples: 1, length: 4_000_000, buffer: 128_000)
    written = observe(plan)
    expect written.events.size == 3 and written.periods.size == 2
    expect written.alerts == [Alert.overloaded]
    written.expect_all_but_the_lost(plan)
  })
}

// Holds up the watcher for 80 ms whenever it's about to read the clock. That's longer than it waits
// for a notice. Meanwhile a punctual string sends its notice of that time.
type HeldUp { notices: Sender, reads: Int = 0, is_silent: Bool = false }

HeldUp is Process {
  forward pid, user, group, identity, groups, is_alive, resource_limit, priority, host_name
  forward program_name, program_path, system, uname, cpu_count, cpus, resource_usage

  fn read_clock(edit self, which: unix.SystemClock) -> Int {
    if which is :thread { return 0 }
    now = @reads * 80_000
    @reads += 1
    if now > 0 {
      span = Span { start: now - 80_000, end: now }
      if not @is_silent { @notices.send(Notice { span, times: [] }) }
      expect @notices.flush()
      Sim.delay(80)
    }

    now * 1000
  }
}

test "no string is blamed for the watcher's own delay" with scenarios {
  rig.on_a_machine(() => {
    (near, far) = rig.connect()
    with Outbox = Tray.new(),
        Alerts = alerts.new_queue(1),
        Launcher = Desk.new(1),
        Process = HeldUp { notices: Sender.new(far.notices) } {
      summary = run(one_string, [near], () => false).summary
      expect summary.until == 1_000_000 and summary.lost == 0
    }
  })
}

test "a string that's paused along with the watcher hasn't hung" with scenarios {
  rig.on_a_machine(() => {
    (near, far) = rig.connect()
    with Outbox = Tray.new(),
        Alerts = alerts.new_queue(1),
        Launcher = Desk.new(1),
        Process = HeldUp { notices: Sender.new(far.notices), is_silent: true } {
      outcome = run(Plan { ..one_string, restarts: 1 }, [near], () => false)
      expect outcome.summary.lost_by_cause["unheard"] == 1_000_000 and outcome.failed_strings == 0
    }
  })
}

test "other tasks get a turn even if a reply is always waiting" with scenarios {
  rig.on_a_machine(() => {
    (near, far) = rig.connect()
    expect Net.write(far.replies, [0]) is :sent
    _ = tasks.sleep(5ms)
    start = Clock.monotonic()
    _ = tasks.all(
      () => {
        for _ in 0..100 { wait_for_replies([Link.new(near)]) }
        expect Clock.monotonic() == start and Net.close called
      },
      () => {
        for _ in 0..10 { _ = tasks.yield_now() }
        Net.close(far.notices)
      },
    )
  })
}
