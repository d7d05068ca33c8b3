import sim
import system { FakeDisk }
import ./account { Period }
import ./backlog { Buffer }
import ./launcher { Desk, Launch }
import ./notices { Notice }
import ./observatory { Observatory, Settings }
import ./readout { Reading }
import ./roster { Roster }
import ./timeline { Span }
import ./trigger { Rule }

with Outbox = Tray.new(),
  Alerts = alerts.new_queue(1),
  Launcher = Desk.new(1),
  Fs, Disk, FileInfo, FileControl = FakeDisk.new()

const buffer = Buffer { size: 1 << 20 }

fn post_step(edit observatory: Observatory, edit roster: Roster) {
  findings = observatory.step(100, buffer)
  Outbox.post(findings, roster.take_changes(), Summary.of(observatory, roster, Moment.epoch()))
}

// Two strings see a flash, and then the second ends without replying and comes back.
fn post_a_short_run() {
  rule = Rule { threshold: 2, window: 2, margin: 1 }
  var observatory = Observatory.new(Settings { strings: 2, rule, memory: 1000 })
  var roster = Roster.new(2, max_tries: 1)
  observatory.stop_at(100)
  observatory.hear_notice(0, Notice { span: Span { start: 0, end: 100 }, times: [10] })
  observatory.hear_notice(1, Notice { span: Span { start: 0, end: 60 }, times: [11] })
  post_step(edit observatory, edit roster)

  span = observatory.next_request(0, 100) else panic("there's an event")
  observatory.hear_reply(0, :reading(Reading { time: 10, samples: [1, 2, 3] }), 100, has_room: true)
  observatory.hear_reply(0, :done(span), 100, has_room: true)
  roster.note_failure(1, :ended, observatory.note_down(1, 100))
  expect roster.begin_try(100_100) == 1
  roster.note_back(1, 100_100)
  post_step(edit observatory, edit roster)
}

test "a run's four files" {
  folder = create("run")
  post_a_short_run()
  expect Outbox.held() == Held { readings: 1, sample_bytes: 3, hits: 2, lacking_replies: 1 }
  write_until_finished(folder)
  expect Outbox.held() == Held {}

  hits = `[{"string":0,"time":10},{"string":1,"time":11}]`
  expect io.read_text("run/events.jsonl")
    == `{"number":1,"span":{"start":8,"end":13},"complete":false,`
      + `"missing":[{"string":1,"cause":"unanswered","span":{"start":8,"end":13}}],`
      + `"coincidence":`
      + hits
      + `,"hits":`
      + hits
      + `,"readings":[{"string":0,"time":10,"samples":"AQID"}]}`
      + "\n"
  expect io.read_text("run/lost.jsonl").lines() == [
    `{"span":{"start":8,"end":13},"strings":[1],"causes":["unanswered"]}`,
    `{"span":{"start":60,"end":100},"strings":[1],"causes":["ended"]}`,
  ]

  expect io.read_text("run/strings.jsonl").lines()
    == [`{"time":100,"string":1,"what":"ended"}`, `{"time":100100,"string":1,"what":"back"}`]

  account = io.read_text("run/account.json")
  expect account.words().list().join("")
    == `{"began":"1970-01-01T00:00:00.000Z","until":100,"finished":true,"events":1,`
      + `"incomplete_events":1,"lost":45,"blind":40,"lost_by_cause":{"unheard":0,"ended":40,`
      + `"overwritten":0,"unanswered":5,"no_room":0,"overloaded":0},"lost_by_string":[0,45],`
      + `"restarts_by_string":[0,1],`
      + `"settings":{"strings":2,"rule":{"threshold":2,"window":2,"margin":1,"tail":0},`
      + `"memory":1000}}`
  expect json.decode<Summary>(account).headline()
    == "1 event (1 incomplete) in 0.1ms; lost 0.045ms, blind for 0.04ms"

  // An older build's account has no restarts.
  older = account.words().list().join("").replace(`"restarts_by_string":[0,1],`, "")
  expect json.decode<Summary>(older).restarts_by_string.is_empty()

  // Nor has it a tail.
  expect json.decode<Summary>(older.replace(`,"tail":0`, "")).settings.rule
    == Rule { threshold: 2, window: 2, margin: 1, tail: 0 }
}

test "nothing that's posted while the disk is behind is dropped" {
  summary = Summary.of(
    Observatory.new(Settings {
      strings: 1,
      rule: Rule { threshold: 1, window: 0, margin: 0 },
      memory: 8,
    }),
    Roster.new(1, max_tries: 0),
    Moment.epoch(),
  )
  periods = [1, 5].map(start => Period {
    span: Span { start, end: start + 1 },
    strings: Set(),
    causes: Set(),
  })

  changes = [1, 5].map(time => Change { time, string: 0, what: :ended })
  Outbox.post(Findings {}, [], summary)
  for period in periods { Outbox.post(Findings { periods: [period] }, [], none) }
  for change in changes { Outbox.post(Findings {}, [change], none) }

  batch = Outbox.take_batch() else panic("something was posted")
  expect batch.findings.periods == periods and batch.changes == changes and batch.summary == summary
}

// Five events, each with three quarters of a portion of samples.
fn post_bulky_events() {
  rule = Rule { threshold: 1, window: 0, margin: 0 }
  var observatory = Observatory.new(Settings { strings: 1, rule, memory: 1000 })
  observatory.stop_at(100)
  observatory.hear_notice(0, Notice { span: Span { start: 0, end: 100 }, times: [1, 2, 3, 4, 5] })
  _ = observatory.step(100, buffer)
  while observatory.next_request(0, 100) is some(span) {
    reading = Reading { time: span.start, samples: List.filled(portion_bytes * 3 / 4, u8(0)) }
    observatory.hear_reply(0, :reading(reading), 100, has_room: true)
    observatory.hear_reply(0, :done(span), 100, has_room: true)
  }

  var roster = Roster.new(1, max_tries: 0)
  post_step(edit observatory, edit roster)
}

test "a change that has no descriptor is made again, but only if a start may have taken them" {
  folder = create("run")
  post_a_short_run()
  is_under_way = each(true, false)
  Launcher.order(0, :start)
  if not is_under_way { Launcher.report(Launch { string: 0, pipes: none }) }
  for _ in 0..3 { Disk.open.answer_next(:failed(:too_many)) }

  if is_under_way {
    write_until_finished(folder)
    expect io.read_text("run/strings.jsonl").count("\n") == 2 and io.exists("run/account.json")
  } else {
    expect write_until_finished(folder) fails io.Error { reason: :too_many, .. }
  }
}

test "a backlog is written in portions, each of which then stops counting" {
  folder = create("run")
  post_bulky_events()
  write_until_finished(folder)
  expect Outbox.mark_written.calls.map(call => call.args.events.size) == [2, 2, 1]
  lines = io.read_text("run/events.jsonl")
  expect lines.lines().map(line => json.decode<Event>(line).number) == [1, 2, 3, 4, 5]
}

test "long lines are added just as short ones are, or not at all" {
  folder = create("run")
  (earlier, is_full) = (each("", "one\n", "one\ntw"), each(false, true))
  for log in ["short", "long"] { folder.save(log, earlier) }
  if is_full {
    Fs.free_bytes = 3
    expect append_long(folder, "long", "three\n") fails io.Error { reason: :full, .. }
  } else {
    folder.append_lines("short", "three\n")
    append_long(folder, "long", "three\n")
  }

  Disk.restart(each(0..10))
  expect io.read("run/long") == io.read("run/short")
}

test "an earlier run's folder isn't used again" {
  _ = create("run")
  io.append_lines("run/events.jsonl", "precious\n")
  expect create("run") fails io.Error { reason: :exists, .. }
  expect io.read_text("run/events.jsonl") == "precious\n"
}

test "a run whose logs were compressed keeps its account" {
  io.make_folders("run")
  for name in ["events.jsonl.gz", "lost.jsonl.gz", "account.json"] { io.save("run/{name}", "old") }
  expect create("run") fails io.Error { reason: :exists, .. }
}

fn contents() -> List<(Text, Text)> {
  io.list_names("run").map(name => (name, io.read_text("run/{name}")))
}

test "a folder with any part of an earlier run is refused, and left as it was" {
  folder = create("run")
  post_a_short_run()
  write_until_finished(folder)
  for name in io.list_names("run") {
    if each(true, false) { io.remove("run/{name}") }
  }

  earlier = contents()
  if earlier.is_empty() {
    _ = create("run")
    return
  }

  expect create("run") fails io.Error { reason: :exists, .. }
  expect contents() == earlier
}

test "whatever fails, the account counts nothing that isn't on the disk" {
  folder = create("run")
  post_a_short_run()
  simulate(() => sim.with_crashes(() => {
    _ = tasks.within(1m, () => write_until_finished(folder) catch _ {})
  }))

  Disk.restart(Sim.below(9))
  if io.exists("run/account.json") {
    expect json.decode<Summary>(io.read("run/account.json")).events == 1
    expect io.read_text("run/events.jsonl").count("\n") == 1
    expect io.read_text("run/lost.jsonl").count("\n") == 2
    expect io.read_text("run/strings.jsonl").count("\n") == 2
  }
}
