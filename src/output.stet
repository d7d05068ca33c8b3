// Writes the run's folder. That's a task of its own, but it shares the watcher's thread. So it has
// other threads encode the logs and make its file calls, and neither a large event nor a slow disk
// holds up the notices.
import cores
import io
import json
import tasks
import ./alerts { Alerts, Relay }
import ./backlog { Held }
import ./event { Event }
import ./launcher { Launcher }
import ./observatory { Findings }
import ./roster { Change }
import ./summary { LostLine, Summary }

// The files to which a run adds lines. Its only other file is the account, which it saves whole.
table LogFile | file_name: Str {
  events      | "events.jsonl"
  lost        | "lost.jsonl"
  strings     | "strings.jsonl"
}

const account_file = "account.json"

const posted = tasks.Notify.new()

// How much of a backlog is encoded and written at a time. All of it at once would take several
// times its size, and none of it would stop counting until the last was written.
const portion_bytes = 4 << 20

// Copying this much holds up the notices for a few milliseconds.
const longest_copy = 16 << 20

// About how long it takes to start a string.
const wait_for_room = 2ms

// `summary` counts nothing that isn't in this batch or in earlier ones.
data Batch {
  findings: Findings = Findings {},
  changes: List<Change> = [],
  summary: Summary? = none,
}

pub shared port Outbox = Tray { post, take_batch, mark_written, held }

// What's waiting to be written. `counts` includes the events that are being written.
pub type Tray { waiting: Batch? = none, counts: Held = Held {} }

pub fn Tray.new() -> Tray { Tray {} }

fn Tray.post(
  edit self,
  take findings: Findings,
  take changes: List<Change>,
  take summary: Summary?,
) {
  has_lines = findings.events.size + findings.periods.size + changes.size > 0
  if not has_lines and summary is none { return }

  var batch = @waiting.take() else Batch {}
  for found in findings.events { @counts = @counts.plus(found.held()) }
  batch.findings.events.append(take findings.events)
  batch.findings.periods.append(take findings.periods)
  batch.changes.append(changes)
  if summary is not none { batch.summary = summary }
  @waiting = batch
  posted.wake_all()
}

fn Tray.take_batch(edit self) -> Batch? { @waiting.take() }
fn Tray.held(self) -> Held { @counts }

fn Tray.mark_written(edit self, events: [Event]) {
  for found in events { @counts = @counts.minus(found.held()) }
}

// Makes the folder and its empty logs. Fails with `exists`, and changes nothing, if it has any file
// of another run. The result stays the same folder, whatever happens to its name.
pub fn create(path: Path) -> io.Folder {
  folder = io.Folder.open_or_create(path)
  for name in LogFile.all.map(log => log.file_name) + [account_file] {
    if folder.exists(name) { fail folder.error(name, :exists) }
  }

  // Of two runs that get this far together, only one can save the first of these.
  for log in LogFile.all { folder.save_new(log.file_name, "") }
  folder
}

// Writes what's posted until the summary of the finished run is saved, or the task is canceled.
pub fn write_until_finished(folder: io.Folder) {
  while take posted.wait_for_item(() => Outbox.take_batch()) is :ok(batch) {
    is_last = batch.summary?.finished == true
    write(folder, batch) catch cores.Interrupted(_) { return }
    if is_last { return }
  }
}

// The summary goes last, so that even after a power cut it counts nothing that isn't on the disk.
fn write(folder: io.Folder, take batch: Batch) {
  changes = take batch.changes
  if not changes.is_empty() { add_lines(folder, :strings, () => json_lines(changes)) }

  var events = Deque.of(take batch.findings.events)
  while not events.is_empty() {
    portion = take_portion(edit events)
    add_lines(folder, :events, () => json_lines(portion))
    Outbox.mark_written(portion)
  }

  periods = take batch.findings.periods
  if not periods.is_empty() {
    add_lines(folder, :lost, () => json_lines(periods.map(period => LostLine.of(period))))
  }

  if batch.summary is some(totals) {
    // The summary is small, and comes once a second, so this thread can encode it.
    account = json.pretty(json.encode(totals)) + "\n"
    change_with_retries(() => folder.save(account_file, account))
  }
}

// Has other threads encode some lines and add them to a log, since there can be any number.
fn add_lines(folder: io.Folder, log: LogFile, encode: pure fn() -> Text) {
  lines = cores.compute(() => Frozen.of(encode()))
    else fail cores.Interrupted { may_have_changed: false }
  change_with_retries(() => append(folder, log.file_name, lines))
}

// Has other threads make one change, which has to leave nothing behind if it fails. While a string
// is being started it takes extra descriptors, so a change that ran out of them then is made again.
fn change_with_retries(change: concurrent fn() fails io.Error) {
  loop {
    earlier_starts = Launcher.starts().reported
    return cores.without_blocking(change) catch io.Error(e) {
      if e.reason is not :too_many or Launcher.starts().ordered == earlier_starts { fail e }
      _ = tasks.sleep(wait_for_room)
      continue
    }
  }
}

fn take_portion(edit events: Deque<Event>) -> List<Event> {
  var portion = List<Event>(), bytes = 0
  while bytes < portion_bytes and events.pop_front() is some(next) {
    held = next.held()
    bytes += held.sample_bytes + held.event_bytes()
    portion.push(next)
  }

  portion
}

// The library logs a long wait for the file's lock. The list of ports keeps that from reaching the
// real Log, which waits for standard error.
fn append(folder: io.Folder, log: Str, lines: Str)
    uses files, Clock, Random, Timer, Alerts, Log.implement {
  with Log = Relay {} {
    if lines.size <= longest_copy {
      folder.append_lines(log, lines)
    } else {
      append_long(folder, log, lines)
    }
  }
}

// Like `append_lines`, which would first copy all the lines on the watcher's thread. It takes a
// turn only for the lock, since an Appender's own writes fail if the log is rotated meanwhile.
fn append_long(folder: io.Folder, log: Str, lines: Str) {
  turn = folder.open_appender(log)
  file = folder.open_to_write(log, create: false)
  {
    is_torn = file.read_exact(turn.size - 1, 1) is some([last]) and last != '\n'
    if is_torn { file.add("\n") }
    file.add(lines)
    file.sync()
  } catch e {
    file.resize(turn.size)
    file.sync()
    fail e
  }
}

fn json_lines<T: json.Json>(items: [T]) -> Text {
  var lines = ""
  for item in items {
    json.encode_to(item, edit lines)
    lines.push('\n')
  }

  lines
}
