// Which strings are up, and when each of the others is tried again. It uses no ports.
import json { Json }
import ./timeline { Micros, StringNumber }

const first_wait = 100_000
const longest_wait = 60_000_000

// A string that has been back for this long is forgiven its earlier failures.
const fresh_after = 10_000_000

pub type What = ended | garbled | hung | cannot_start | back | given_up

// A line of strings.jsonl.
pub data Change { time: Micros, string: StringNumber, what: What }

pub Change is Json { is_saved = true }

pub table Fault  | what: What    | message: LogLine {
  ended          | :ended        | "has ended"
  garbled_notice | :garbled      | "sent a garbled notice"
  garbled_reply  | :garbled      | "sent a garbled reply"
  hung           | :hung         | "has hung"
  cannot_start   | :cannot_start | "can't be started"
}

// A try lasts from when a new process is asked for until it fails, or the string is back.
pub type State = up(since: Micros) | waiting(until: Micros) | being_tried | given_up

// `tries` counts those in a row.
data Entry { state: State = :up(0), tries: Size = 0, restarts: Int = 0 }

pub type Roster {
  // How many tries in a row each string gets.
  max_tries: Size,
  entries: List<Entry>,
  changes: List<Change> = [],
}
  // No string gets more tries in a row than that.
  claim every entry in @entries {
    entry.tries <= @max_tries and if entry.state is :waiting(_) { entry.tries < @max_tries }
  }

pub fn Roster.new(strings: Size, max_tries: Size) -> Roster {
  Roster { max_tries, entries: List.filled(strings, Entry {}) }
}

pub fn Roster.state(self, string: StringNumber) -> State { @entries[string].state }
pub fn Roster.down_strings(self) -> Size { @entries.count(entry => entry.state is not :up(_)) }
pub fn Roster.has_given_up_all(self) -> Bool { @entries.all(entry => entry.state is :given_up) }
pub fn Roster.restarts(self) -> List<Int> { @entries.map(entry => entry.restarts) }

// Removes and returns the changes since the last call.
pub fn Roster.take_changes(edit self) -> List<Change> { replace(edit @changes, []) }

// How long a string waits that has had this many tries in a row. Ten doublings are over a minute.
fn wait_after(tries: Size) -> Micros {
  if tries < 10 { first_wait << tries } else { longest_wait }
}

pub fn Roster.note_failure(edit self, string: StringNumber, fault: Fault, time: Micros) {
  require @state(string) is :up(_) | :being_tried
  spec is_fresh = old @state(string) is :up(since) and time - since >= 10_000_000
  spec tries = if is_fresh { 0 } else { old @entries[string].tries }

  claim @entries[string].tries == tries

  // It's given up just when it has had its tries, and otherwise waits from 100 ms to a minute.
  claim if tries >= @max_tries {
    @state(string) is :given_up
  } else {
    @state(string) is :waiting(until) and 100_000 <= until - time <= 60_000_000
  }

  edit entry = @entries[string]
  if entry.state is :up(since) and time - since >= fresh_after { entry.tries = 0 }
  @changes.push(Change { time, string, what: fault.what })
  if entry.tries < @max_tries {
    entry.state = :waiting(time + wait_after(entry.tries))
  } else {
    entry.state = :given_up
    @changes.push(Change { time, string, what: :given_up })
  }
}

// Begins the try of a string whose wait is over, if there is one.
pub fn Roster.begin_try(edit self, now: Micros) -> StringNumber? {
  claim match result {
    some(tried) => (old self).state(tried) is :waiting(until)
      and until <= now
      and @entries[tried].tries == (old @entries)[tried].tries + 1
    none => every entry in @entries { entry.state is not :waiting(until) or now < until }
  }

  string = try @entries.find_where(entry => entry.state is :waiting(until) and until <= now)
  @entries[string].state = :being_tried
  @entries[string].tries += 1
  string
}

pub fn Roster.note_back(edit self, string: StringNumber, time: Micros) {
  require @state(string) is :being_tried
  claim @state(string) == :up(time) and @entries[string].tries == old @entries[string].tries

  @entries[string].state = :up(time)
  @entries[string].restarts += 1
  @changes.push(Change { time, string, what: :back })
}
