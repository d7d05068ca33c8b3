// For proofs only: what the strings' notices have said, as far as they came in time, and when the
// strings were down. The claims about events and lost time are stated against this, and none of it
// is stored.
import ./notices { Notice }
import ./timeline { Hit, StringNumber }

pub spec data Watched { string: Int, start: Int, end: Int }
pub spec data Heard { hits: List<Hit> = [], watched: List<Watched> = [] }

// Whether a notice of this time came from this string.
pub spec fn Heard.covers(self, string: Int, time: Int) -> Bool {
  any seen in @watched { seen.string == string and seen.start <= time < seen.end }
}

// Adds a notice, of which only the part from the time `from` on was still awaited.
pub spec fn Heard.with_notice(self, string: StringNumber, notice: Notice, from: Int) -> Heard {
  in_time = notice.times.filter(time => time >= from)
  Heard {
    hits: @hits + in_time.map(time => Hit { string, time }),
    watched: @watched
      + [Watched { string, start: max(notice.span.start, from), end: notice.span.end }],
  }
}

// A time for which a string was down. It has no end while the string still is.
pub spec data Outage { string: Int, start: Int, end: Int? }

pub spec fn Outage.has(self, time: Int) -> Bool {
  @start <= time and (@end is not some(end) or time < end)
}

pub spec fn was_down(outages: [Outage], string: Int, time: Int) -> Bool {
  any outage in outages { outage.string == string and outage.has(time) }
}

pub spec fn Outage.after_return(self, string: Int, back_at: Int) -> Outage {
  if @string == string and @end is none { Outage { ..self, end: back_at } } else { self }
}
