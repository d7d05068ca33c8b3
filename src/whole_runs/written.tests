// What a whole run wrote, and the checks that compare it with the simulated light.
import ../alerts { Alert }
import ../event { Event, Waveform }
import ../light
import ../model
import ../roster { Change, What }
import ../summary { LostLine }
import ../timeline { Hit, Micros, Span, StringNumber }
import ../watch { Outcome, Plan }

pub data Written {
  outcome: Outcome,
  events: List<Event>,
  periods: List<LostLine>,
  changes: List<Change>,
  alerts: List<Alert>,
  tries: Size,
}

pub fn Written.story(self, string: StringNumber) -> List<What> {
  @changes.filter(change => change.string == string).map(change => change.what)
}

pub fn Written.skipped_time(self) -> Micros { @outcome.summary.lost_by_cause["overloaded"] }

// This leaves out their numbers, since an event may have been lost before them.
pub fn Written.events_from(self, time: Micros) -> List<(Span, Bool, List<Hit>, List<Waveform>)> {
  @events
    .filter(found => found.span.start >= time)
    .map(found => (found.span, found.complete, found.hits, found.readings))
}

pub fn Written.expect_everything(self, plan: Plan) {
  @expect_all_but_the_lost(plan)
  expect @outcome.summary.lost == 0 and @outcome.failed_strings == 0 and @alerts.is_empty()
  expect @changes.is_empty()
}

// The events should be just what the simulated light outside the lost periods calls for, each with
// all its readings.
pub fn Written.expect_all_but_the_lost(self, plan: Plan) {
  end = @outcome.summary.until
  var hits = pulses_in(plan, Span { start: 0, end }).filter(pulse => @has_observed(pulse.time))
  hits.sort_by_int(hit => hit.time)
  expect @events.size > 0
  expect @events.map(found => (found.span, found.hits))
    == model.events(hits, plan.settings.rule, end)
  for found in @events {
    read = found.readings
      .filter(reading => @has_observed(reading.time))
      .map(reading => Hit { string: reading.string, time: reading.time })
    expect found.complete and read.sorted_by(hit => hit.time) == found.hits
    expect found.readings.all(reading => reading.samples.size == plan.design.samples)
  }
}

// The event should have a reading of each pulse in its span, unless it lists that time as missing.
// What it lists should be in the account.
pub fn Written.expect_all_readings_but_the_missing(self, found: Event, plan: Plan) {
  expected = pulses_in(plan, found.span).filter(pulse => {
    not found.missing.any(loss => loss.string == pulse.string and loss.span.has(pulse.time))
  })

  expect found.readings.map(one => Hit { string: one.string, time: one.time }) == expected
  for loss in found.missing {
    expect @periods.any(period => {
      period.span.has(loss.span.start)
        and period.span.has(loss.span.end - 1)
        and period.strings.has(loss.string)
        and period.causes.has(loss.cause)
    })
  }
}

// The readings of skipped time should have filled the buffer, and cost no hit that was observed.
pub fn Written.expect_only_readings_crowded_out(self, plan: Plan) {
  end = @outcome.summary.until
  (pulses, hits) = (pulses_in(plan, Span { start: 0, end }), @events.flat_map(found => found.hits))
  in_events = pulses.count(pulse => @events.any(found => found.span.has(pulse.time)))
  expect in_events + (in_events - hits.size) * 128 >= plan.buffer

  observed = pulses.filter(pulse => @has_observed(pulse.time) or hits.has(pulse))
  expect @events.map(found => (found.span, found.hits))
    == model.events(observed.sorted_by(hit => hit.time), plan.settings.rule, end)
  expect @periods.all(period => period.causes.all(cause => cause is :overloaded | :no_room))
  for found in @events { @expect_all_readings_but_the_missing(found, plan) }
}

pub fn Written.expect_no_hidden_gap(self) {
  for string, restarts in @outcome.summary.restarts_by_string {
    expect restarts == @story(string).count(what => what is :back)
    for down in @down_times(string) {
      expect @periods.any(period => {
        period.span.has(down.start)
          and period.span.has(down.end - 1)
          and period.strings.has(string)
          and period.causes.has(:ended)
      })

      for found in @events {
        expect not found.hits.any(hit => hit.string == string and down.has(hit.time))
        expect not found.readings.any(one => one.string == string and down.has(one.time))
        overlap = min(found.span.end, down.end) - max(found.span.start, down.start)
        missing = found.missing.filter(loss => loss.string == string and loss.cause is :unanswered)
        expect max(overlap, 0) == missing.sum(loss => {
          max(min(loss.span.end, down.end) - max(loss.span.start, down.start), 0)
        })
      }
    }
  }
}

// From each failure of a string that was up until it's back, or until the end of the run.
fn Written.down_times(self, string: StringNumber) -> List<Span> {
  var spans = List<Span>(), since: Micros? = none
  for change in @changes.filter(change => change.string == string) {
    if change.what is :back {
      spans.push(Span { start: since.take() else panic("it was down"), end: change.time })
    } else if since is none {
      since = change.time
    }
  }

  end = @outcome.summary.until
  if since is some(start) and start < end { spans.push(Span { start, end }) }
  spans
}

fn Written.has_observed(self, time: Micros) -> Bool {
  time < @outcome.summary.until and not @periods.any(period => period.span.has(time))
}

// The simulated light in a span, in order of string and then of time.
fn pulses_in(plan: Plan, span: Span) -> List<Hit> {
  var hits = List<Hit>()
  for string in 0..plan.settings.strings {
    for frame in span.start / light.frame_length..=span.end / light.frame_length {
      for pulse in plan.design.light.pulses(string, frame) {
        if span.has(pulse.time) { hits.push(Hit { string, time: pulse.time }) }
      }
    }
  }

  hits
}
