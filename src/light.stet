// Simulates the light that reaches the strings. Each string works out the same flashes from the
// seed, so they needn't talk to each other, and a seed always gives the same hits.
import random { Rng }
import ./timeline { Micros, Span, StringNumber }

// Time is simulated in frames, each from a random stream of its own, so that any can be skipped.
pub const frame_length = 5000

// A flash's light arrives at most this long after it.
const flash_spread = 4

// `noise` is how many stray hits each string has in a second, and `flashes` how many flashes the
// whole detector has.
pub data Light { seed: Int, strings: Size, noise: Size, flashes: Size } where strings > 0

// A hit, with the height of its waveform.
pub data Pulse { time: Micros, height: Int }

pub fn frame_span(frame: Int) -> Span {
  Span { start: frame * frame_length, end: (frame + 1) * frame_length }
}

// The pulses of one string in one frame, in order of time.
pub fn Light.pulses(self, string: StringNumber, frame: Int) -> List<Pulse> {
  span = frame_span(frame)
  var flash_rng = @stream(frame, @strings), own_rng = @stream(frame, string)
  var pulses = List<Pulse>()

  // A flash lights some neighboring strings, and may be too small to make an event.
  for time in arrivals(edit flash_rng, @flashes, span.start, span.end - flash_spread) {
    (first, lit_count) = (flash_rng.below(@strings), flash_rng.between(1, @strings))
    if (string - first).floor_mod(@strings) < lit_count {
      delay = own_rng.between(0, flash_spread)
      pulses.push(Pulse { time: time + delay, height: own_rng.between(80, 230) })
    }
  }

  for time in arrivals(edit own_rng, @noise, span.start, span.end) {
    pulses.push(Pulse { time, height: own_rng.between(20, 50) })
  }

  pulses.sort_by_int(pulse => pulse.time)
  pulses.dedup_by(pulse => pulse.time)
  pulses
}

fn Light.stream(self, frame: Int, source: Size) -> Rng {
  random.stream(@seed, frame * (@strings + 1) + source)
}

// The times of things that happen at random, `rate` times a second on average.
fn arrivals(edit rng: Rng, rate: Size, start: Micros, end: Micros) -> List<Micros> {
  var times = List<Micros>(), offset = 0.0
  while rate > 0 {
    offset -= (1.0 - rng.float()).ln() * 1e6 / F64(rate)
    if offset >= F64(end - start) { break }
    times.push(start + (offset.floor().to_int() else panic("the offset is inside the frame")))
  }

  times
}

// What a digitizer would record: a jittery baseline, a quick rise and a slower fall.
pub fn Pulse.waveform(self, sample_count: Size) -> List<u8> {
  var rng = random.stream(@time, @height)
  rise = sample_count / 8
  List.filled_by(sample_count, at => {
    remaining = sample_count - at
    fall = sample_count - rise
    level = if at < rise {
      @height * at / rise
    } else {
      @height * remaining * remaining / (fall * fall)
    }

    u8(8 + rng.below(4) + level)
  })
}
