// For proofs only: what the strings' notices have said, as far as they came in time. The claims
// about events and lost time are stated against this, and none of it is stored.
import ./notices { Notice }
import ./timeline { Hit, StringNumber }

pub spec data Watched { string: Int, start: Int, end: Int }
pub spec data Heard { hits: List<Hit> = [], watched: List<Watched> = [] }

// Whether a notice of this time came from this string.
pub spec fn Heard.covers(self, string: Int, time: Int) -> Bool {
  any seen in @watched { seen.string == string and seen.start <= time < seen.end }
}

// Adds a notice, of which only the part from the time `from` on was still awaited.
pub spec fn Heard.with_notice(self, string: StringNumber, notice: Notice, from: Int) -> Heard {
  in_time = notice.times.filter(time => time >= from)
  Heard {
    hits: @hits + in_time.map(time => Hit { string, time }),
    watched: @watched
      + [Watched { string, start: max(notice.span.start, from), end: notice.span.end }],
  }
}
