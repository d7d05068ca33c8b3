// Writes the run's folder. That's a task of its own, whose encoding and file calls are made by
// other threads, so that neither a large event nor a slow disk holds up the notices.
import cores
import io
import json
import tasks
import ./observatory { Findings }
import ./summary { LostLine, Summary }

const posted = tasks.Notify.new()

// `summary` counts nothing that isn't in these findings or in earlier ones.
data Batch { findings: Findings = Findings {}, summary: Summary? = none }

pub shared port Outbox = Tray {
  post,
  take_batch,
  mark_written,
  held_bytes,
  held_hits,
  missing_replies,
}

// What's waiting to be written. The counts of sample bytes, hits and missing replies include the
// batch that's being written.
pub type Tray { waiting: Batch? = none, bytes: Int = 0, hits: Int = 0, missing: Int = 0 }

pub fn Tray.new() -> Tray { Tray {} }

fn Tray.post(edit self, take findings: Findings, take summary: Summary?) {
  if findings.events.is_empty() and findings.periods.is_empty() and summary is none { return }

  var batch = @waiting.take() else Batch {}
  @bytes += sample_bytes(findings)
  @hits += hit_count(findings)
  @missing += missing_count(findings)
  batch.findings.events.append(take findings.events)
  batch.findings.periods.append(take findings.periods)
  if summary is not none { batch.summary = summary }
  @waiting = batch
  posted.wake_all()
}

fn Tray.take_batch(edit self) -> Batch? { @waiting.take() }
fn Tray.held_bytes(self) -> Int { @bytes }
fn Tray.held_hits(self) -> Int { @hits }
fn Tray.missing_replies(self) -> Int { @missing }

fn Tray.mark_written(edit self, findings: Findings) {
  @bytes -= sample_bytes(findings)
  @hits -= hit_count(findings)
  @missing -= missing_count(findings)
}

fn sample_bytes(findings: Findings) -> Int { findings.events.sum(event => event.sample_bytes()) }
fn hit_count(findings: Findings) -> Int { findings.events.sum(event => event.hits.size) }
fn missing_count(findings: Findings) -> Int { findings.events.sum(event => event.missing.size) }

// Makes the folder and its empty logs. Fails with `exists`, and changes nothing, if it has any file
// of another run.
pub fn create(folder: Path) {
  for name in ["events.jsonl", "lost.jsonl", "account.json"] {
    if io.exists("{folder}/{name}") { fail io.error("{folder}/{name}", :exists) }
  }

  io.make_folders(folder)

  // Of two runs that get this far together, only one can save this.
  io.save_new("{folder}/events.jsonl", "")
  io.save_new("{folder}/lost.jsonl", "")
}

// Writes what's posted until the summary of the finished run is saved, or the task is canceled.
pub fn write_until_finished(folder: Path) {
  while posted.wait_for_item(() => Outbox.take_batch()) is :ok(batch) {
    events = cores.compute(() => Frozen.of(json_lines(batch.findings.events))) else return
    periods = json_lines(batch.findings.periods.map(period => LostLine.of(period)))
    cores.without_blocking(
      () => save(folder, events, periods, batch.summary)
    ) catch cores.Interrupted(_) {
      return
    }

    Outbox.mark_written(batch.findings)
    if batch.summary?.finished == true { return }
  }
}

// The summary goes last, so that even after a power cut it counts no event that isn't on the disk.
fn save(folder: Path, events: Str, periods: Str, summary: Summary?) {
  if not events.is_empty() { io.append_lines("{folder}/events.jsonl", events) }
  if not periods.is_empty() { io.append_lines("{folder}/lost.jsonl", periods) }
  if summary is some(totals) {
    io.save("{folder}/account.json", json.pretty(json.encode(totals)) + "\n")
  }
}

fn json_lines<T: json.Json>(items: [T]) -> Text {
  var lines = ""
  for item in items {
    json.encode_to(item, edit lines)
    lines.push('\n')
  }

  lines
}
