// How the events that aren't written yet are counted against `--buffer`.

// About how much memory a hit takes by the time that it's written, and how much a reply does that's
// awaited or missing.
const hit_bytes = 128
const reply_bytes = 64

// What decides whether the run goes blind.
pub fn bytes(hits: Int, replies: Int) -> Int { hits * hit_bytes + replies * reply_bytes }

// Readings that have come, the size of their samples, and the hits that are kept with them or for
// readings that are still to come.
pub data Held { readings: Int = 0, sample_bytes: Int = 0, hits: Int = 0 }

// What decides whether there's room for more readings. A hit's size allows for its reading, apart
// from the samples. Those of skipped or unheard time have no hit, so they count as one themselves.
pub fn reading_bytes(fetching: Held, at_output: Held) -> Int {
  without_hits = fetching.readings + at_output.readings - fetching.hits - at_output.hits
  fetching.sample_bytes + at_output.sample_bytes + max(without_hits, 0) * hit_bytes
}

// `at_output` is how much of it is taken by the events that have been handed to the output.
pub data Buffer { size: Size, at_output: Int }
