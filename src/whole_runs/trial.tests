// The tests in this folder run the real loops of the watcher, the strings and the output together,
// in simulated time. This file has their plans and makes their runs, and written.tests checks them.
import io
import json
import queue
import tasks
import server/scenarios
import ../alerts { Alerts }
import ../event { Event }
import ../launcher { Desk, Launch, Launcher }
import ../light { Light }
import ../observatory { Settings }
import ../output { Outbox, Tray }
import ../rig
import ../roster { Change }
import ../sensors { Design }
import ../station { Pipes }
import ../summary { LostLine, Summary }
import ../timeline { Micros, StringNumber }
import ../trigger { Rule }
import ../watch { Plan }
import ./written { Written }

// A second of bright light on three strings, but for the settings that are given.
pub fn plan_with(
  strings: Size = 3,
  threshold: Size = 2,
  window: Size = 5,
  margin: Size = 100,
  tail: Size = 0,
  memory: Micros = 200_000,
  noise: Size = 200,
  flashes: Size = 40,
  samples: Size = 32,
  length: Micros? = 1_000_000,
  buffer: Int = 1 << 20,
  restarts: Size = 0,
) -> Plan {
  Plan {
    settings: Settings { strings, rule: Rule { threshold, window, margin, tail }, memory },
    design: Design { light: Light { seed: 3, strings, noise, flashes }, memory, samples },
    length,
    buffer,
    hung_after: 400_000,
    restarts,
  }
}

pub const one_second = plan_with()
pub const one_string = plan_with(strings: 1, threshold: 1)
pub type Few = Int where 1 <= it <= 3
pub type Scale = Int where 0 <= it <= 7

// `play` is each string's first process, and `lives` are its next ones, after which they serve. The
// disk hangs for the first `disk_stall`, and a call that meets it then doesn't return. The watcher
// is held up for `pause_at_stop` just before it's told to stop.
pub fn observe(
  plan: Plan,
  stop_after: Duration = forever,
  pause_at_stop: Duration = 0s,
  disk_stall: Duration = 0s,
  lives: [Life] = [],
  play: concurrent fn(StringNumber, Pipes) = serve,
) -> Written {
  ends = List.filled_by(plan.settings.strings, _ => rig.connect())
  folder = output.create("run")
  start = Clock.monotonic()
  if disk_stall > 0s { scenarios.set_disk_fault(:stalled("run")) }
  with Outbox = Tray.new(), Alerts = alerts.new_queue(ends.size), Launcher = Desk.new(ends.size) {
    (outcome, _, _) = tasks.all(
      () => tasks.cancel_when(
        () => {
          var told_at: Duration? = none
          result = watch.run(plan, ends.map(pair => pair.0), () => {
            if told_at is none and Clock.monotonic() - start >= stop_after {
              if pause_at_stop > 0s { _ = tasks.sleep(pause_at_stop) }
              told_at = Clock.monotonic() - start
            }

            told_at is not none
          })

          if told_at is some(time) { expect result.summary.until == time.micros() + 1 }
          result
        },
        () => tasks.each_index(ends.size, at => {
          string = Size(at)
          run_process(string, ends[at].0, () => play(string, ends[at].1))
          replace_processes(string, lives)
        }),
      ),
      () => output.write_until_finished(folder),
      () => {
        _ = tasks.sleep(disk_stall)
        scenarios.set_disk_fault(:ok)
      },
    )

    events = io.read_text("run/events.jsonl").lines().map(line => json.decode<Event>(line))
    periods = io.read_text("run/lost.jsonl").lines().map(line => json.decode<LostLine>(line))
    changes = io.read_text("run/strings.jsonl").lines().map(line => json.decode<Change>(line))
    saved = json.decode<Summary>(io.read("run/account.json"))
    expect saved == outcome.summary and saved.finished and saved.events == events.size
    tries = Launcher.order.calls.count(call => call.args.order is :start)
    Written { outcome, events, periods, changes, tries, alerts: queue.drain(alerts.ask_queue) }
  }
}

// Plays a healthy string.
pub fn serve(string: StringNumber, pipes: Pipes) {
  station.serve(string, pipes) catch _ { panic("the watcher sent a garbled request") }
}

pub fn serve_for(time: Duration, string: StringNumber, pipes: Pipes) {
  _ = tasks.within(time, () => serve(string, pipes))
}

// What a process does that replaces another. One that fails does so after serving that long.
pub type Life =
  | serves
  | dies(Duration)
  | garbles(Duration)
  | hangs(Duration)
  | cannot_start
  | starts_in(Duration)

pub fn live(life: Life, string: StringNumber, pipes: Pipes) {
  match life {
    :dies(time) => {
      if time > 0s { serve_for(time, string, pipes) }
      Net.close(pipes.notices)
    }
    :garbles(time) => {
      if time > 0s { serve_for(time, string, pipes) }
      _ = Net.write(pipes.replies, [0, 0, 0, 1, 255])
    }
    :hangs(time) => if time > 0s { serve_for(time, string, pipes) }
    else => serve(string, pipes)
  }
}

// Runs a process until it's killed or the run is over, and closes the watcher's ends of its pipes.
fn run_process(string: StringNumber, near: Pipes, process: concurrent fn()) {
  _ = tasks.all(() => {
    expect launcher.next_order(string) is not :ok(:start)
    for pipe in [near.requests, near.notices, near.replies] { Net.close(pipe) }
  }, process)
}

// Stands in for `processes.keep`, once a string's first process has been killed.
fn replace_processes(string: StringNumber, lives: [Life]) {
  var tries = 0
  while launcher.next_order(string) is :ok(order) {
    expect order is :start
    life = lives.get(tries) else Life.serves
    tries += 1
    if life is :starts_in(time) { _ = tasks.sleep(time) }
    if life is :cannot_start {
      Launcher.report(Launch { string, pipes: none })
      expect launcher.next_order(string) is not :ok(:start)
    } else {
      (near, far) = rig.connect()
      Launcher.report(Launch { string, pipes: near })
      run_process(string, near, () => live(life, string, far))
    }
  }
}
