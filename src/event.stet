// Puts a candidate and the strings' replies together.
import json { Json }
import ./account { Loss }
import ./backlog { Held }
import ./readout { Part }
import ./timeline { Hit, Micros, Span, StringNumber }
import ./trigger { Candidate }

pub data Waveform { string: StringNumber, time: Micros, samples: List<u8> }

pub type Event {
  pub readonly number: Int,
  pub readonly span: Span,
  pub readonly complete: Bool,
  pub readonly missing: List<Loss>,
  pub readonly coincidence: List<Hit>,
  pub readonly hits: List<Hit>,
  pub readonly readings: List<Waveform>,
}
  claim @complete == @missing.is_empty()
  claim every hit in @hits { @span.has(hit.time) }
  claim every reading in @readings { @span.has(reading.time) }

pub Event is Json { is_saved = true }

pub spec fn Event.lacks(self, string: Int, time: Int) -> Bool {
  any loss in @missing {
    loss.string == string and loss.span.start <= time < loss.span.end
  }
}

pub spec fn Event.misses_only_its_own(self) -> Bool {
  every loss in @missing {
    @span.start <= loss.span.start and loss.span.end <= @span.end
  }
}

// Whether the parts make up the whole of the span, and no more.
fn covers(parts: [Part], span: Span) -> Bool {
  parts.first()?.span.start == span.start
    and parts.last()?.span.end == span.end
    and parts.all(part => span.start <= part.span.start and part.span.end <= span.end)
    and every i in 1..parts.size { parts[i - 1].span.end == parts[i].span.start }
}

// `replies` has each string's parts.
pub fn assemble(number: Int, candidate: Candidate, take replies: List<List<Part>>) -> Event {
  require replies.all(parts => covers(parts, candidate.span))

  claim result.complete == every parts in old replies {
    every part in parts { part.answer is :readings(_) }
  }

  // At each moment of the span, each string either has a reply or is listed as missing.
  claim every string, parts in old replies {
    every time in candidate.span.start..candidate.span.end {
      result.lacks(string, time)
        or any part in parts { part.span.has(time) and part.answer is :readings(_) }
    }
  }

  claim result.span == candidate.span and result.hits == candidate.hits
  claim result.coincidence == candidate.coincidence
  claim result.misses_only_its_own()

  prove every parts in replies { leaves_no_gap(parts, candidate.span) }

  var missing = List<Loss>(), readings = List<Waveform>()
  for string, parts in take replies {
    for part in take parts {
      invariant every loss in missing {
        candidate.span.start <= loss.span.start and loss.span.end <= candidate.span.end
      }

      invariant every done in 0..string { are_listed((old replies)[done], done, missing) }

      span = copy part.span
      match part.into_answer() {
        :missing(cause) => missing.push(Loss { string, cause, span })
        :readings(received) => for reading in take received {
          readings.push(Waveform { string, time: reading.time, samples: take reading.samples })
        }
      }
    }
  }

  Candidate { span, coincidence, hits } = candidate
  Event { number, span, complete: missing.is_empty(), missing, coincidence, hits, readings }
}

pub fn Event.held(self) -> Held {
  Held {
    hits: @hits.size,
    readings: @readings.size,
    sample_bytes: @readings.sum(reading => reading.samples.size),
    lacking_replies: @missing.size,
  }
}

// Whether each of a string's parts that has no readings is among the `missing`.
spec fn are_listed(parts: [Part], string: Int, missing: [Loss]) -> Bool {
  every part in parts {
    part.answer is :readings(_)
      or any loss in missing { loss.string == string and loss.span == part.span }
  }
}

spec fn leaves_no_gap(parts: [Part], span: Span) -> Bool {
  every time in span.start..span.end {
    any part in parts { part.span.has(time) }
  }
}
