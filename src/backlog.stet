// How all that isn't written yet is counted against `--buffer`. There are two measures, and each
// may take the whole buffer:
// - `event_bytes` counts hits and lacking replies. When they outgrow it, the run goes blind.
// - `reading_bytes` counts readings. While they fill it, further ones are missing as `no_room`.
// The other modules only say what they hold.

// About how much memory a hit takes by the time that it's written, and how much a reply does that's
// awaited or missing.
const hit_bytes = 128
const reply_bytes = 64

// What some part of the watcher holds.
pub data Held {
  hits: Int = 0,
  readings: Int = 0,
  // The size of those readings' samples.
  sample_bytes: Int = 0,
  // The replies that are awaited or missing.
  lacking_replies: Int = 0,
}

pub fn Held.plus(self, other: Held) -> Held {
  Held {
    hits: @hits + other.hits,
    readings: @readings + other.readings,
    sample_bytes: @sample_bytes + other.sample_bytes,
    lacking_replies: @lacking_replies + other.lacking_replies,
  }
}

pub fn Held.minus(self, other: Held) -> Held {
  Held {
    hits: @hits - other.hits,
    readings: @readings - other.readings,
    sample_bytes: @sample_bytes - other.sample_bytes,
    lacking_replies: @lacking_replies - other.lacking_replies,
  }
}

pub fn Held.event_bytes(self) -> Int { @hits * hit_bytes + @lacking_replies * reply_bytes }

// The size of `--buffer`, and the events in it that have been handed to the output.
pub data Buffer { size: Size, at_output: Held = Held {} }

// All that's waiting, by how far it has got.
pub data Backlog {
  // The hits that may yet be part of an event that isn't over.
  growing_hits: Int,
  // The hits of the events that are over and wait for replies, and the replies of those and of the
  // growing one.
  fetching: Held,
  at_output: Held,
}

// What decides whether the run goes blind. It leaves out the hits that wait for replies, so that
// those which wait for one stalled string don't blind the whole run.
pub fn Backlog.event_bytes(self) -> Int {
  Held { ..@fetching, hits: @growing_hits }.event_bytes() + @at_output.event_bytes()
}

// What decides whether there's room for more readings. A hit's size allows for its reading, apart
// from the samples. Those of skipped or unheard time have no hit, so they count as one themselves.
pub fn Backlog.reading_bytes(self) -> Int {
  held = @fetching.plus(@at_output)
  without_hits = held.readings - held.hits - @growing_hits
  held.sample_bytes + max(without_hits, 0) * hit_bytes
}
