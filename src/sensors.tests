const noisy = Light { seed: 7, strings: 2, noise: 2000, flashes: 0 }

fn new_string(from: Micros = 0) -> Sensors {
  Sensors.new(Design { light: noisy, memory: 20_000, samples: 16 }, 0, from)
}

fn Sensors.notices(edit self, now: Int) -> List<Notice> {
  var notices = List<Notice>()
  while @observe(now) is some(notice) { notices.push(notice) }
  notices
}

fn Sensors.replies(edit self) -> List<Reply> {
  var replies = List<Reply>()
  while @next_reply() is some(reply) { replies.push(reply) }
  replies
}

test "a reply has a reading for each hit that was noticed in its span" {
  var string = new_string()
  expect string.notices(4999).is_empty()
  times = string.notices(10_000).flat_map(notice => notice.times)
  span = Span { start: times[2], end: times[5] }
  string.request(span)
  [:reading(a), :reading(b), :reading(c), last] = string.replies() else panic("three readings")
  expect [a.time, b.time, c.time] == times[2..5] and a.samples.size == 16
  expect last == :done(span) and not string.has_reply()
}

test "a reading is kept for exactly the length of the memory" {
  var string = new_string()
  _ = string.notices(20_101)
  (gone, kept) = (Span { start: 100, end: 101 }, Span { start: 101, end: 102 })
  string.request(gone)
  string.request(kept)
  expect string.replies() == [Reply.overwritten(gone), Reply.done(kept)]
}

test "a reply that has begun gets as long again, and those behind it don't" {
  var string = new_string()
  _ = string.notices(10_000)
  (first, second) = (Span { start: 0, end: 5000 }, Span { start: 5000, end: 10_000 })
  string.request(first)
  string.request(second)
  expect string.next_reply() is some(:reading(_))
  _ = string.notices(40_000)
  expect string.next_reply() is some(:reading(_))
  _ = string.notices(40_001)
  expect string.replies() == [Reply.overwritten(first), Reply.overwritten(second)]
}

test "a long stall is skipped, and doesn't change the hits after it" {
  var stalled = new_string(), steady = new_string(), notices = List<Notice>()
  for now in 0..=1_000_000 by 5000 { notices.append(steady.notices(now)) }
  expect notices.size == 200 and stalled.notices(1_000_000) == notices[196..]
}

test "a process that replaces another remembers nothing, and sees the same light" {
  var first = new_string(), second = new_string(from: 12_000)
  expect second.notices(20_000) == first.notices(20_000)[2..]
  span = Span { start: 11_999, end: 15_000 }
  second.request(span)
  expect second.replies() == [Reply.overwritten(span)]
}
