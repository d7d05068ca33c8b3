const frames_per_second = 1_000_000 / frame_length

fn times_in_a_second(light: Light, string: Size) -> List<Int> {
  var times = List<Int>()
  for frame in 0..frames_per_second {
    times.extend(light.pulses(string, frame).map(pulse => pulse.time))
  }

  times
}

test "noise comes at about its rate, and differs from string to string" {
  light = Light { seed: 1, strings: 2, noise: 2000, flashes: 0 }
  (first, second) = (times_in_a_second(light, 0), times_in_a_second(light, 1))
  expect 1800 < first.size < 2200 and 1800 < second.size < 2200
  expect Set.of(first).intersection(Set.of(second)).size < 20
}

test "a flash reaches several strings at nearly the same time" {
  light = Light { seed: 1, strings: 2, noise: 0, flashes: 200 }
  (first, second) = (times_in_a_second(light, 0), times_in_a_second(light, 1))

  // Half of the flashes light both strings.
  expect 70 < first.count(a => second.any(b => (a - b).abs() <= 4)) < 130
}

test "pulses are in their frame, with one to a microsecond" (seed: Int, frame: u32, rate: u16) {
  times = Light { seed, strings: 3, noise: rate, flashes: rate }.pulses(1, frame).map(p => p.time)
  expect times.all(time => frame_span(frame).has(time))
  expect times.is_sorted() and Set.of(times).size == times.size
}

test "a waveform peaks at its pulse's height above the baseline" {
  sample_count = each(1, 7, 8, 65_536)
  samples = Pulse { time: 5, height: 230 }.waveform(sample_count)
  expect samples.size == sample_count and samples.max() is some(238..=241)
}
