// The watcher's loop, which carries messages between the strings' pipes and the observatory. Each
// round reads the notices first and then at most a chunk of each reply, and nothing in it waits for
// a string or for the disk.
import tasks
import unix
import ./alerts
import ./awake { AwakeClock }
import ./backlog { Buffer }
import ./launcher { Launcher }
import ./notices { Notice }
import ./observatory { Observatory, Settings }
import ./output { Outbox }
import ./readout { Reply }
import ./roster { Fault, Roster }
import ./sensors { Design }
import ./station { Pipes, Request, RunClock, Setup }
import ./summary { Summary }
import ./timeline { Micros, StringNumber }
import ./wire { Receiver, Sender }

// How often notices are read while no reply is coming.
const idle_round = 5ms

// How often the account is saved while the run goes on.
const summary_interval = 1_000_000

// Each start takes this thread a moment, so a thousand at once would hold up the notices.
const tries_per_round = 8

// With no `length`, the run goes on until it's asked to stop. `buffer` is in bytes, and
// src/backlog.stet says what counts against it. A string that fails gets `restarts` tries in a row.
// If it gets any, then a silence of `hung_after` is a failure.
pub data Plan {
  settings: Settings,
  design: Design,
  length: Micros?,
  buffer: Int,
  hung_after: Micros,
  restarts: Size,
}

// `failed_strings` counts those that were down at the end.
pub data Outcome { summary: Summary, failed_strings: Size }

// The pipes to a string's latest process.
type Link {
  string: StringNumber,
  requests: Sender,
  notices: Receiver,
  replies: Receiver,
  // One of its pipes has closed, but the others may still hold what it sent before that.
  has_lost_a_pipe: Bool = false,
  is_open: Bool = true,
  // How long nothing has come from it, while the watcher was awake.
  silence: Micros = 0,
}

// Watches the strings at the other ends of `pipes`, and posts what it finds to the Outbox. The
// Launcher replaces those that fail. Fails if the task is canceled.
pub fn run(plan: Plan, pipes: [Pipes], should_stop: fn() -> Bool) -> Outcome {
  require pipes.size == plan.settings.strings

  // It never uses the disk, a standard stream or a call that waits for one string.
  claim never uses files except [should_stop]
  claim never uses Log
  claim never uses Console
  claim never uses Stdout
  claim never uses unix.Stderr
  claim never uses Net except [Net.read_some, Net.write_some, Net.wait_for_any]

  // Replies are never read more often than notices.
  claim before Link.hear_replies(_) { Link.hear_replies.calls.size < Link.hear_notices.calls.size }

  // The output's task is given a turn between any two steps.
  claim before Observatory.step(_) { wait_for_replies.calls.size == Observatory.step.calls.size }

  // No string is blamed for the watcher's own delay. Each round reads the clock once, before any
  // pipe, and judges the strings by that time.
  claim before Receiver.fill(_) { RunClock.now.calls.size == Observatory.step.calls.size + 1 }
  claim before Observatory.step(_, judged_at) {
    RunClock.now.calls.size == Observatory.step.calls.size + 1
      and last RunClock.now returned now
      and judged_at == now
  }

  // All that each step finds is posted, and it returns only once the whole run has been settled.
  claim before Observatory.step(_) { Outbox.post.calls.size == Observatory.step.calls.size }
  claim before Outbox.post(posted, _, _) {
    Outbox.post.calls.size + 1 == Observatory.step.calls.size
      and last Observatory.step returned found
      and identical(found, posted)
  }

  claim if succeeds {
    Outbox.post.calls.size == Observatory.step.calls.size and result.summary.finished
  }

  (clock, began) = (RunClock.start(), Clock.now())
  var links = List.filled_by(pipes.size, string => Link.new(string, pipes[string]))
  for edit link in links { link.requests.send(Setup { design: plan.design, clock }) }

  var observatory = Observatory.new(plan.settings), next_summary = 0, has_warned = false
  var roster = Roster.new(pipes.size, plan.restarts), awake = AwakeClock.start()
  if plan.length is some(length) { observatory.stop_at(length) }

  loop {
    invariant RunClock.now.calls.size == Observatory.step.calls.size
    invariant Outbox.post.calls.size == Observatory.step.calls.size
    invariant wait_for_replies.calls.size == Observatory.step.calls.size
    invariant Link.hear_replies.calls.size == Link.hear_notices.calls.size

    // This comes before the clock is read, so that the run never ends earlier than its signal.
    is_told_to_stop = should_stop()
    now = clock.now()
    for at, edit link in links {
      invariant Link.hear_notices.calls.size == Link.hear_replies.calls.size + at

      link.hear_notices(edit observatory, edit roster, now)
    }

    has_room = observatory.has_room(buffer_now(plan))
    for at, edit link in links {
      invariant Link.hear_notices.calls.size == Link.hear_replies.calls.size + links.size - at

      link.hear_replies(edit observatory, edit roster, now, has_room)
    }

    passed = awake.advance_to(now)
    for edit link in links {
      if link.has_hung(plan, passed) { link.close(edit observatory, edit roster, now, :hung) }
    }

    if is_told_to_stop or roster.has_given_up_all() { observatory.stop_at(now + 1) }

    if observatory.goes_on_after(now + 1) { begin_tries(edit roster, now) }
    while Launcher.take_launch() is some(launch) {
      edit link = links[launch.string]
      if launch.pipes is some(new_pipes) {
        link = Link.new(launch.string, new_pipes)
        link.requests.send(Setup { design: plan.design, clock, from: now })
      } else {
        link.close(edit observatory, edit roster, now, :cannot_start)
      }
    }

    findings = observatory.step(now, buffer_now(plan))
    for edit link in links { link.send_requests(edit observatory, now) }

    if observatory.has_skipped and not has_warned {
      alerts.post(:overloaded)
      has_warned = true
    }

    changes = roster.take_changes()
    if observatory.is_done() {
      summary = Summary.of(observatory, roster, began)
      Outbox.post(findings, changes, summary)
      return Outcome { summary, failed_strings: roster.down_strings() }
    }

    if now < next_summary {
      Outbox.post(findings, changes, none)
    } else {
      Outbox.post(findings, changes, Summary.of(observatory, roster, began))
      next_summary = now + summary_interval
    }

    wait_for_replies(links)
  }
}

fn buffer_now(plan: Plan) -> Buffer { Buffer { size: plan.buffer, at_output: Outbox.held() } }

fn begin_tries(edit roster: Roster, now: Micros) {
  for _ in 0..tries_per_round { Launcher.order(roster.begin_try(now) else return, :start) }
}

fn wait_for_replies(links: [Link]) {
  pipes = links.filter_map(link => if link.is_open { link.replies.pipe } else { none })
  _ = tasks.limit_waits(idle_round, () => Net.wait_for_any(pipes, []))

  // While replies pour in, that doesn't wait, and the output's task would never get a turn.
  _ = tasks.yield_now()
  if tasks.cancel_reason() is some(reason) { fail reason }
}

fn Link.new(string: StringNumber, pipes: Pipes) -> Link {
  Link {
    string,
    requests: Sender.new(pipes.requests),
    notices: Receiver.new(pipes.notices),
    replies: Receiver.new(pipes.replies),
  }
}

fn Link.hear_notices(edit self, edit observatory: Observatory, edit roster: Roster, now: Micros) {
  if not @is_open { return }

  has_more = @notices.fill()
  {
    while @notices.next<Notice>() is some(notice) {
      if roster.state(@string) is :being_tried and observatory.goes_on_after(now) {
        roster.note_back(@string, observatory.note_back(@string, now))
        alerts.post(:back(@string))
      }

      observatory.hear_notice(@string, notice)
    }
  } catch wire.Garbled(_) {
    return @close(edit observatory, edit roster, now, :garbled_notice)
  }

  if not has_more { @has_lost_a_pipe = true }
}

fn Link.hear_replies(
  edit self,
  edit observatory: Observatory,
  edit roster: Roster,
  now: Micros,
  has_room: Bool,
) {
  claim Receiver.fill.calls.size <= 1

  if not @is_open { return }

  has_more = @replies.fill()
  {
    while take @replies.next<Reply>() is some(reply) {
      observatory.hear_reply(@string, reply, now, has_room)
    }
  } catch _ {
    return @close(edit observatory, edit roster, now, :garbled_reply)
  }

  // A string is closed only when both its pipes have been read since its end was first seen.
  if @has_lost_a_pipe { @close(edit observatory, edit roster, now, :ended) }
  if not has_more { @has_lost_a_pipe = true }
}

// Call it once the pipes have been read, with how long the watcher was awake since the last round.
fn Link.has_hung(edit self, plan: Plan, passed: Micros) -> Bool {
  @silence = if @notices.was_silent and @replies.was_silent { @silence + passed } else { 0 }
  @is_open and not @has_lost_a_pipe and plan.restarts > 0 and @silence >= plan.hung_after
}

fn Link.send_requests(edit self, edit observatory: Observatory, now: Micros) {
  // No request that could be sent is left for the next round.
  claim if old @is_open { last Observatory.next_request returned none }

  if not @is_open { return }

  while observatory.next_request(@string, now) is some(span) { @requests.send(Request { span }) }
  if not @requests.flush() { @has_lost_a_pipe = true }
}

// The run goes on without this string until a new process is back.
fn Link.close(
  edit self,
  edit observatory: Observatory,
  edit roster: Roster,
  now: Micros,
  fault: Fault,
) {
  alerts.post(:failed(@string, fault))
  Launcher.order(@string, :kill)
  @is_open = false
  failed_at = observatory.note_down(@string, now, if fault is :hung { :unheard } else { :ended })
  roster.note_failure(@string, fault, failed_at)
  if roster.state(@string) is :given_up { alerts.post(:given_up(@string)) }
}
