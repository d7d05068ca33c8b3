const some_of_each = Held { hits: 1, readings: 5, sample_bytes: 1000, lacking_replies: 3 }
const both_stages = Backlog { growing_hits: 2, fetching: some_of_each, at_output: some_of_each }

test "toward going blind, every lacking reply counts, and every hit but those being fetched" {
  expect both_stages.event_bytes() == (2 + 1) * 128 + (3 + 3) * 64
}

test "toward no_room, every sample counts, and each reading beyond the number of hits" {
  expect both_stages.reading_bytes() == 2000 + (10 - 4) * 128
  expect Backlog { ..both_stages, growing_hits: 100 }.reading_bytes() == 2000
}
