// The account of lost observation. Losses may overlap and come in any order. They're kept until the
// time that they cover is settled, and then only their totals are.
import ./timeline { Micros, Span, StringNumber }

pub table Cause | loses_notices: Bool {
  unheard       | true   // The string's notices were dropped, or came too late.
  ended         | true   // The string was down: it had died, hung or sent something garbled.
  overwritten   | false  // The readings were gone before they could be asked for.
  unanswered    | false  // The string didn't finish its reply.
  no_room       | false  // Too many readings were already waiting to be written.
  overloaded    | true   // Too many events were waiting, so no coincidences were looked for.
}

pub data Loss { string: StringNumber, cause: Cause, span: Span }

// An unbroken period of lost observation, with all the strings and causes that had a part in it.
pub data Period { span: Span, strings: Set<StringNumber>, causes: Set<Cause> }

// How much of the settled time was lost. `blind` is the part with too few strings for any event.
pub data Totals {
  lost: Micros = 0,
  blind: Micros = 0,
  by_string: Map<StringNumber, Micros> = Map(),
  by_cause: Map<Cause, Micros> = Map(),
}

pub type Account {
  // How many strings can be unheard before no event can be seen.
  spare_strings: Size,
  pub readonly settled_until: Micros = 0,
  pub readonly totals: Totals = Totals {},
  pub readonly unsettled: List<Loss> = [],
  // Where the last of those is for each string and cause.
  latest: Map<(StringNumber, Cause), Size> = Map(),
  // The period that reaches `settled_until`, and so may go on.
  pub readonly ongoing: Period? = none,
}
  claim 0 <= @totals.lost <= @settled_until
  claim if @ongoing is some(period) { period.span.end == @settled_until }

pub spec fn is_listed(periods: [Period], ongoing: Period?, time: Micros) -> Bool {
  (ongoing is some(last) and last.span.has(time)) or any period in periods { period.span.has(time) }
}

pub spec fn is_lost(losses: [Loss], time: Micros) -> Bool {
  any loss in losses { loss.span.has(time) }
}

// How many microseconds from `start` to `end` are in at least one of the losses.
pub spec fn lost_time(losses: [Loss], start: Micros, end: Micros) -> Int {
  range_list(start, end).count(time => is_lost(losses, time))
}

pub fn Account.new(spare_strings: Size) -> Account { Account { spare_strings } }

pub fn Account.add(edit self, loss: Loss) {
  require loss.span.start >= @settled_until
  claim @totals.lost == old @totals.lost and @settled_until == old @settled_until
  claim every time: Micros {
    is_lost(@unsettled, time) == (is_lost(old @unsettled, time) or loss.span.has(time))
  }

  // A string that's out reports a little more lost time in every round.
  if @latest.get((loss.string, loss.cause)) is some(at)
      and @unsettled[at].span.end == loss.span.start {
    @unsettled[at].span = Span { start: @unsettled[at].span.start, end: loss.span.end }
  } else {
    @latest[(loss.string, loss.cause)] = @unsettled.size
    @unsettled.push(loss)
  }
}

pub fn Account.add_all(edit self, losses: [Loss]) {
  claim @totals.lost == old @totals.lost and @settled_until == old @settled_until
  claim every time: Micros {
    is_lost(@unsettled, time) == (is_lost(old @unsettled, time) or is_lost(losses, time))
  }

  for loss in losses { @add(loss) }
}

// Counts the time up to `end`, for which every loss must have been added. Returns the periods that
// are now over.
pub fn Account.settle(edit self, end: Micros) -> List<Period> {
  require end >= @settled_until

  // Each lost microsecond is counted once, however many losses cover it.
  claim @totals.lost == old @totals.lost + lost_time(old @unsettled, old @settled_until, end)
  claim @settled_until == end

  // The periods, with the one that's still going on, gain exactly the time that was lost.
  claim every time: Micros {
    is_listed(result, @ongoing, time)
      == (is_listed([], old @ongoing, time)
        or (old @settled_until <= time < end and is_lost(old @unsettled, time)))
  }

  // No later loss is forgotten.
  claim every time: Micros {
    if time >= end { is_lost(@unsettled, time) == is_lost(old @unsettled, time) }
  }

  // This is called in every round, however many losses wait for the end of a long event.
  if end == @settled_until { return [] }

  due = losses_in(@unsettled, Span { start: @settled_until, end })
  var periods = List<Period>(), reached = @settled_until
  for at, loss in due {
    invariant @settled_until <= reached <= end

    // All the lost time before `reached` has been counted, and no earlier loss goes beyond it.
    invariant every earlier in due[..at] { earlier.span.end <= reached }
    invariant @totals.lost == old @totals.lost + lost_time(due, @settled_until, reached)
    invariant if @ongoing is some(period) {
      period.span.end == reached
    } else {
      reached == @settled_until
    }

    invariant every time: Micros {
      is_listed(periods, @ongoing, time)
        == (is_listed([], old @ongoing, time)
          or (@settled_until <= time < reached and is_lost(due, time)))
    }

    proof reaches_on(due, at, @settled_until, reached)
    if loss.span.start > reached and @ongoing.take() is some(period) { periods.push(period) }
    if @ongoing is none {
      @ongoing = Period { span: loss.span, strings: Set(), causes: Set() }
    }

    if edit @ongoing is some(period) { period.extend(loss) }
    @totals.lost += newly_covered(edit reached, loss.span)
  }

  proof steady_stretch(due, @settled_until, reached, end, is_all_lost: false)
  if reached < end and @ongoing.take() is some(period) { periods.push(period) }
  @totals.count_shares(due)
  @totals.blind += blind_time(due, @spare_strings)

  @unsettled.retain(loss => loss.span.end > end)
  @latest = Map()
  for at, loss in @unsettled { @latest[(loss.string, loss.cause)] = at }
  @settled_until = end
  periods
}

// Returns the period that was still going on at the end of the run, if there is one.
pub fn Account.finish(edit self) -> Period? { @ongoing.take() }

// The parts of the losses that lie in a span, in order of their starts.
fn losses_in(losses: [Loss], span: Span) -> List<Loss> {
  claim every loss in result { span.start <= loss.span.start and loss.span.end <= span.end }
  claim every time: Micros {
    is_lost(result, time) == (span.has(time) and is_lost(losses, time))
  }

  claim every j in 0..result.size {
    every i in 0..j { result[i].span.start <= result[j].span.start }
  }

  var parts = List<Loss>()
  for loss in losses {
    (start, end) = (max(loss.span.start, span.start), min(loss.span.end, span.end))
    if start < end { parts.push(Loss { ..loss, span: Span { start, end } }) }
  }

  parts.sort_by_int(loss => loss.span.start)
  parts
}

// Given spans in order of their starts, returns how much of each no earlier one has covered.
// `reached` is the latest end so far.
fn newly_covered(edit reached: Micros, span: Span) -> Micros {
  from = max(span.start, reached)
  reached = max(span.end, reached)
  reached - from
}

proof fn steady_stretch(
  losses: [Loss],
  from: Micros,
  start: Micros,
  end: Micros,
  is_all_lost: Bool,
) {
  require from <= start <= end
  require every time in start..end { is_lost(losses, time) == is_all_lost }
  claim lost_time(losses, from, end)
    == lost_time(losses, from, start) + if is_all_lost { end - start } else { 0 }
}

// With the losses in order, nothing is lost from the end of the earlier ones to the next one's
// start.
proof fn reaches_on(losses: [Loss], at: Int, from: Micros, reached: Micros) {
  require 0 <= at < losses.size and from <= reached
  require every j in 0..losses.size {
    every i in 0..j { losses[i].span.start <= losses[j].span.start }
  }

  require every earlier in losses[..at] { earlier.span.end <= reached }

  spec start = max(losses[at].span.start, reached)
  spec end = max(losses[at].span.end, reached)

  claim every time in reached..end { is_lost(losses, time) == (time >= start) }
  claim lost_time(losses, from, end) == lost_time(losses, from, reached) + end - start

  // First comes the gap, and then the loss.
  steady_stretch(losses, from, reached, start, is_all_lost: false)
  steady_stretch(losses, from, start, end, is_all_lost: true)
}

// Adds the time of each string and each cause. The losses are in order of their starts.
fn Totals.count_shares(edit self, losses: [Loss]) {
  var strings_reached = Map<StringNumber, Micros>(), causes_reached = Map<Cause, Micros>()
  for loss in losses {
    @by_string.get_or_insert(loss.string, 0) += newly_covered(
      edit strings_reached.get_or_insert(loss.string, 0),
      loss.span,
    )
    @by_cause.get_or_insert(loss.cause, 0) += newly_covered(
      edit causes_reached.get_or_insert(loss.cause, 0),
      loss.span,
    )
  }
}

// How long more than `spare_strings` were unheard. The losses are in order of their starts.
fn blind_time(losses: [Loss], spare_strings: Size) -> Micros {
  // Each time at which a string stops or starts being heard, with the change in how many aren't.
  var changes = List<(Micros, Int)>(), strings_reached = Map<StringNumber, Micros>()
  for loss in losses {
    if not loss.cause.loses_notices { continue }
    length = newly_covered(edit strings_reached.get_or_insert(loss.string, 0), loss.span)
    changes.extend([(loss.span.end - length, 1), (loss.span.end, -1)])
  }

  changes.sort_by_int(change => change.0)
  var blind = 0, unheard = 0, since = 0
  for (time, change) in changes {
    if unheard > spare_strings { blind += time - since }
    (unheard, since) = (unheard + change, time)
  }

  blind
}

fn Period.extend(edit self, loss: Loss) {
  @span = Span { start: @span.start, end: max(@span.end, loss.span.end) }
  @strings.add(loss.string)
  @causes.add(loss.cause)
}
