// The account of lost observation. Losses may overlap and come in any order. They're kept until the
// time that they cover is settled, and then only their totals are.
import ./timeline { Micros, Span, StringNumber }

pub table Cause | loses_notices: Bool {
  unheard       | true   // The string's notices were dropped, or came too late.
  ended         | true   // The string's process had ended.
  overwritten   | false  // The readings were gone before they could be asked for.
  unanswered    | false  // The string didn't finish its reply.
  no_room       | false  // Too many readings were already waiting to be written.
  overloaded    | true   // Too many events were waiting, so no coincidences were looked for.
}

pub data Loss { string: StringNumber, cause: Cause, span: Span }

// An unbroken period of lost observation, with all the strings and causes that had a part in it.
pub data Period { span: Span, strings: Set<StringNumber>, causes: Set<Cause> }

// How much of the settled time was lost. `blind` is the part with too few strings for any event.
pub data Totals {
  lost: Micros = 0,
  blind: Micros = 0,
  by_string: Map<StringNumber, Micros> = Map(),
  by_cause: Map<Cause, Micros> = Map(),
}

pub type Account {
  // How many strings can be unheard before no event can be seen.
  spare_strings: Size,
  pub readonly settled_until: Micros = 0,
  pub readonly totals: Totals = Totals {},
  pub readonly unsettled: List<Loss> = [],
  // The period that reaches `settled_until`, and so may go on.
  pub readonly ongoing: Period? = none,
}
  claim 0 <= @totals.lost <= @settled_until
  claim if @ongoing is some(period) { period.span.end == @settled_until }

pub spec fn is_listed(periods: [Period], ongoing: Period?, time: Micros) -> Bool {
  (ongoing is some(last) and last.span.has(time)) or any period in periods { period.span.has(time) }
}

pub spec fn is_lost(losses: [Loss], time: Micros) -> Bool {
  any loss in losses { loss.span.has(time) }
}

// How many microseconds from `start` to `end` are in at least one of the losses.
pub spec fn lost_time(losses: [Loss], start: Micros, end: Micros) -> Int {
  range_list(start, end).count(time => is_lost(losses, time))
}

pub fn Account.new(spare_strings: Size) -> Account { Account { spare_strings } }

pub fn Account.add(edit self, loss: Loss) {
  require loss.span.start >= @settled_until
  claim @totals.lost == old @totals.lost and @settled_until == old @settled_until
  claim every time: Micros {
    is_lost(@unsettled, time) == (is_lost(old @unsettled, time) or loss.span.has(time))
  }

  // A string that's out reports a little more lost time in every round. Its missing replies come
  // one after another, and an overload makes millions, so they're only compared with the last loss.
  from = if loss.cause.loses_notices { 0 } else { max(@unsettled.size - 1, 0) }
  continued = @unsettled[from..].find_last_where(earlier => {
    earlier.string == loss.string
      and earlier.cause == loss.cause
      and earlier.span.end == loss.span.start
  })

  if continued is some(at) {
    @unsettled[from + at].span = Span {
      start: @unsettled[from + at].span.start,
      end: loss.span.end,
    }
  } else {
    @unsettled.push(loss)
  }
}

pub fn Account.add_all(edit self, losses: [Loss]) {
  claim @totals.lost == old @totals.lost and @settled_until == old @settled_until
  claim every time: Micros {
    is_lost(@unsettled, time) == (is_lost(old @unsettled, time) or is_lost(losses, time))
  }

  for loss in losses { @add(loss) }
}

// Counts the time up to `end`, for which every loss must have been added. Returns the periods that
// are now over.
pub fn Account.settle(edit self, end: Micros) -> List<Period> {
  require end >= @settled_until

  // Each lost microsecond is counted once, however many losses cover it.
  claim @totals.lost == old @totals.lost + lost_time(old @unsettled, old @settled_until, end)
  claim @settled_until == end

  // The periods, with the one that's still going on, gain exactly the time that was lost.
  claim every time: Micros {
    is_listed(result, @ongoing, time)
      == (is_listed([], old @ongoing, time)
        or (old @settled_until <= time < end and is_lost(old @unsettled, time)))
  }

  // No later loss is forgotten.
  claim every time: Micros {
    if time >= end { is_lost(@unsettled, time) == is_lost(old @unsettled, time) }
  }

  var periods = List<Period>(), start = @settled_until
  while start < end {
    invariant old @settled_until <= start <= end
    invariant @totals.lost == old @totals.lost + lost_time(@unsettled, old @settled_until, start)
    invariant if @ongoing is some(period) { period.span.end == start }
    invariant every time: Micros {
      is_listed(periods, @ongoing, time)
        == (is_listed([], old @ongoing, time)
          or (old @settled_until <= time < start and is_lost(@unsettled, time)))
    }

    span = Span { start, end: next_change(@unsettled, start, end) }
    losses = @unsettled.filter(loss => loss.span.has(start))
    proof steady_stretch(@unsettled, old @settled_until, span)
    if losses.is_empty() {
      if @ongoing.take() is some(period) { periods.push(period) }
    } else {
      stretch = Period {
        span,
        strings: Set.of(losses.map(loss => loss.string)),
        causes: Set.of(losses.map(loss => loss.cause)),
      }

      @totals.count(stretch, is_blind: count_unheard(losses) > @spare_strings)
      if edit @ongoing is some(period) { period.extend(stretch) } else { @ongoing = stretch }
    }

    start = span.end
  }

  @unsettled.retain(loss => loss.span.end > end)
  @settled_until = end
  periods
}

// Returns the period that was still going on at the end of the run, if there is one.
pub fn Account.finish(edit self) -> Period? { @ongoing.take() }

// The first time after `start` at which a loss begins or ends, or `limit` if that's sooner.
fn next_change(losses: [Loss], start: Micros, limit: Micros) -> Micros {
  require start < limit
  claim start < result <= limit
  claim every loss in losses {
    not (start < loss.span.start < result) and not (start < loss.span.end < result)
  }

  var change = limit
  for loss in losses {
    if start < loss.span.start < change { change = loss.span.start }
    if start < loss.span.end < change { change = loss.span.end }
  }

  change
}

// Where no loss begins or ends inside a span, either all of it is lost or none is.
proof fn steady_stretch(losses: [Loss], from: Micros, span: Span) {
  require from <= span.start
  require every loss in losses {
    not (span.start < loss.span.start < span.end) and not (span.start < loss.span.end < span.end)
  }

  claim lost_time(losses, from, span.end)
    == lost_time(losses, from, span.start)
      + if is_lost(losses, span.start) { span.end - span.start } else { 0 }

  claim every time in span.start..span.end { is_lost(losses, time) == is_lost(losses, span.start) }
}

fn count_unheard(losses: [Loss]) -> Size {
  Set.of(losses.filter(loss => loss.cause.loses_notices).map(loss => loss.string)).size
}

fn Totals.count(edit self, stretch: Period, is_blind: Bool) {
  length = stretch.span.end - stretch.span.start
  @lost += length
  if is_blind { @blind += length }
  for string in stretch.strings { @by_string.get_or_insert(string, 0) += length }
  for cause in stretch.causes { @by_cause.get_or_insert(cause, 0) += length }
}

fn Period.extend(edit self, next: Period) {
  @span = Span { start: @span.start, end: next.span.end }
  @strings.add_all(next.strings)
  @causes.add_all(next.causes)
}
