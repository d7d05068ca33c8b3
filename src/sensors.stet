// One simulated string: it notices its pulses, keeps them for a short while and answers requests.
import ./light { Light, Pulse }
import ./notices { Notice }
import ./readout { Reading, Reply }
import ./timeline { Micros, Span, StringNumber }

// `memory` is how long a reading is kept, and `samples` is the size of each one in bytes.
pub data Design { light: Light, memory: Micros, samples: Size }

// A request that's being answered, with the pulses that are still to be sent.
data Job { span: Span, pulses: Deque<Pulse>, has_begun: Bool = false }

pub type Sensors {
  design: Design,
  string: StringNumber,
  next_frame: Int = 0,
  // What came before this time has been overwritten.
  kept_from: Micros = 0,
  // The pulses that haven't been requested.
  kept: Deque<Pulse> = Deque(),
  jobs: Deque<Job> = Deque(),
}

// It has no readings from before the time `from`.
pub fn Sensors.new(design: Design, string: StringNumber, from: Micros) -> Sensors {
  Sensors { design, string, kept_from: from }
}

// Waking for every frame costs more than all the rest, so a longer memory lets a few go by.
pub fn Sensors.next_notice_due(self) -> Micros {
  extra_frames = min(@design.memory / 250_000, 4)
  light.frame_span(@next_frame + extra_frames).end
}

// Lets time pass, and returns the notice of the next frame that has ended. Call it until there's
// none. After a long stall, the frames that would be overwritten already are skipped.
pub fn Sensors.observe(edit self, now: Micros) -> Notice? {
  @kept_from = max(@kept_from, now - @design.memory)
  while @kept.first() is some(pulse) and pulse.time < @kept_from { @kept.pop_front() }

  @next_frame = max(@next_frame, @kept_from / light.frame_length)
  span = light.frame_span(@next_frame)
  if span.end > now { return none }

  pulses = @design.light.pulses(@string, @next_frame)
  for pulse in pulses { @kept.push_back(pulse) }
  @next_frame += 1
  Notice { span, times: pulses.map(pulse => pulse.time) }
}

// Requests have to come in order of time, since the pulses before each one are dropped.
pub fn Sensors.request(edit self, span: Span) {
  require span.end <= @next_frame * light.frame_length

  var pulses = Deque<Pulse>()
  while @kept.first() is some(pulse) and pulse.time < span.end {
    if pulse.time >= span.start { pulses.push_back(pulse) }
    @kept.pop_front()
  }

  @jobs.push_back(Job { span, pulses })
}

pub fn Sensors.has_reply(self) -> Bool { not @jobs.is_empty() }

// Returns the next piece of the oldest reply. No piece is larger than one reading.
pub fn Sensors.next_reply(edit self) -> Reply? {
  edit job = try @jobs.first()

  // A reply that has begun gets as long again to finish. With no more time, every reply would be
  // cut off under overload. With no limit, one huge reply would cost all the events after it.
  grace = if job.has_begun { @design.memory } else { 0 }
  is_overwritten = job.span.start + grace < @kept_from
  if not is_overwritten and job.pulses.pop_front() is some(pulse) {
    job.has_begun = true
    return :reading(Reading { time: pulse.time, samples: pulse.waveform(@design.samples) })
  }

  ending: Reply = if is_overwritten { :overwritten(job.span) } else { :done(job.span) }
  @jobs.pop_front()
  ending
}
