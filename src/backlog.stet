// How the events that aren't written yet are counted against `--buffer`, apart from their samples.

// About how much memory a hit takes by the time that it's written, and how much a reply does that's
// awaited or missing.
const hit_bytes = 128
const reply_bytes = 64

pub fn bytes(hits: Int, replies: Int) -> Int { hits * hit_bytes + replies * reply_bytes }

// `at_output` is how much of it is taken by the events that have been handed to the output.
pub data Buffer { size: Size, at_output: Int }
