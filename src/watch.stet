// The watcher's loop, which carries messages between the strings' pipes and the observatory. Each
// round reads the notices first and then at most a chunk of each reply, and nothing in it waits for
// a string or for the disk.
import tasks
import unix
import ./alerts
import ./awake { AwakeClock }
import ./backlog { Buffer }
import ./launcher { Launcher }
import ./notices { Notice }
import ./observatory { Observatory, Settings }
import ./output { Outbox }
import ./readout { Reply }
import ./roster { Fault, Roster }
import ./sensors { Design }
import ./station { Pipes, Request, RunClock, Setup }
import ./summary { Summary }
import ./timeline { Micros, StringNumber }
import ./wire { Receiver, Sender }

// How often notices are read while no reply is coming.
const idle_round = 5ms

// How often the account is saved while the run goes on.
const summary_interval = 1_000_000

// Each start takes this thread a moment, so a thousand at once would hold up the notices.
const tries_per_round = 8

// With no `length`, the run goes on until it's asked to stop. `buffer` is in bytes, and
// src/backlog.stet says what counts against it. A string that fails gets `restarts` tries in a row.
// If it gets any, then a silence of `hung_after` is a failure.
pub data Plan {
  settings: Settings,
  design: Design,
  length: Micros?,
  buffer: Int,
  hung_after: Micros,
  restarts: Size,
}

// `failed_strings` counts those that were down at the end.
pub data Outcome { summary: Summary, failed_strings: Size }

// All that the loop keeps from one round to the next.
type Watcher {
  plan: Plan,
  clock: RunClock,
  began: Moment,
  links: List<Link>,
  observatory: Observatory,
  roster: Roster,
  awake: AwakeClock,
  // When this round began. All that happens in a round is judged by that time.
  now: Micros = 0,
  next_summary: Micros = 0,
  has_warned: Bool = false,
}

// The pipes to a string's latest process.
type Link {
  requests: Sender,
  notices: Receiver,
  replies: Receiver,
  // One of its pipes has closed, but the others may still hold what it sent before that.
  has_lost_a_pipe: Bool = false,
  is_open: Bool = true,
  // How long nothing has come from it, while the watcher was awake.
  silence: Micros = 0,
}

fn Link.new(pipes: Pipes) -> Link {
  Link {
    requests: Sender.new(pipes.requests),
    notices: Receiver.new(pipes.notices),
    replies: Receiver.new(pipes.replies),
  }
}

// Watches the strings at the other ends of `pipes`, and posts what it finds to the Outbox. The
// Launcher replaces those that fail. Fails if the task is canceled.
pub fn run(plan: Plan, pipes: [Pipes], should_stop: fn() -> Bool) -> Outcome {
  require pipes.size == plan.settings.strings

  // It never uses the disk, a standard stream or a call that waits for one string.
  claim never uses files except [should_stop]
  claim never uses Log
  claim never uses Console
  claim never uses Stdout
  claim never uses unix.Stderr
  claim never uses Net except [Net.read_some, Net.write_some, Net.wait_for_any]

  // Replies are never read more often than notices.
  claim before Watcher.hear_replies(_) {
    Watcher.hear_replies.calls.size < Watcher.hear_notices.calls.size
  }

  // The output's task is given a turn between any two steps.
  claim before Observatory.step(_) { wait_for_replies.calls.size == Observatory.step.calls.size }

  // No string is blamed for the watcher's own delay. Each round reads the clock once, before any
  // pipe, and judges the strings by that time.
  claim before Receiver.fill(_) { RunClock.now.calls.size == Observatory.step.calls.size + 1 }
  claim before Observatory.step(_, judged_at) {
    RunClock.now.calls.size == Observatory.step.calls.size + 1
      and last RunClock.now returned now
      and judged_at == now
  }

  // All that each step finds is posted, and it returns only once the whole run has been settled.
  claim before Observatory.step(_) { Outbox.post.calls.size == Observatory.step.calls.size }
  claim before Outbox.post(posted, _, _) {
    Outbox.post.calls.size + 1 == Observatory.step.calls.size
      and last Observatory.step returned found
      and identical(found, posted)
  }

  claim if succeeds {
    Outbox.post.calls.size == Observatory.step.calls.size and result.summary.finished
  }

  var watcher = Watcher.new(plan, pipes)
  loop {
    invariant RunClock.now.calls.size == Observatory.step.calls.size
    invariant Outbox.post.calls.size == Observatory.step.calls.size
    invariant wait_for_replies.calls.size == Observatory.step.calls.size
    invariant Watcher.hear_replies.calls.size == Watcher.hear_notices.calls.size

    // This comes before the clock is read, so that the run never ends earlier than its signal.
    is_told_to_stop = should_stop()
    watcher.now = watcher.clock.now()
    watcher.hear_strings()
    watcher.close_hung_links()
    if is_told_to_stop or watcher.roster.has_given_up_all() { watcher.stop() }
    watcher.begin_tries()
    watcher.take_launches()

    findings = watcher.observatory.step(watcher.now, watcher.buffer())
    for string in 0..watcher.links.size { watcher.send_requests(string) }
    watcher.warn_of_overload()

    summary = watcher.summary_if_due()
    Outbox.post(findings, watcher.roster.take_changes(), summary)
    if summary is some(totals) and totals.finished {
      return Outcome { summary: totals, failed_strings: watcher.roster.down_strings() }
    }

    wait_for_replies(watcher.links)
  }
}

fn Watcher.new(plan: Plan, pipes: [Pipes]) -> Watcher {
  (clock, began) = (RunClock.start(), Clock.now())
  var links = pipes.map(ends => Link.new(ends))
  for edit link in links { link.requests.send(Setup { design: plan.design, clock }) }

  var observatory = Observatory.new(plan.settings)
  if plan.length is some(length) { observatory.stop_at(length) }
  roster = Roster.new(pipes.size, plan.restarts)
  Watcher { plan, clock, began, links, observatory, roster, awake: AwakeClock.start() }
}

fn Watcher.buffer(self) -> Buffer { Buffer { size: @plan.buffer, at_output: Outbox.held() } }

// Reads every string's notices, and only then the replies.
fn Watcher.hear_strings(edit self) {
  strings = @links.size
  for string in 0..strings {
    invariant Watcher.hear_notices.calls.size == Watcher.hear_replies.calls.size + string

    @hear_notices(string)
  }

  has_room = @observatory.has_room(@buffer())
  for string in 0..strings {
    invariant Watcher.hear_notices.calls.size == Watcher.hear_replies.calls.size + strings - string

    @hear_replies(string, has_room)
  }
}

fn Watcher.hear_notices(edit self, string: StringNumber) {
  edit link = @links[string]
  if not link.is_open { return }

  has_more = link.notices.fill()
  {
    while link.notices.next<Notice>() is some(notice) {
      if @roster.state(string) is :being_tried and @observatory.goes_on_after(@now) {
        @roster.note_back(string, @observatory.note_back(string, @now))
        alerts.post(:back(string))
      }

      @observatory.hear_notice(string, notice)
    }
  } catch wire.Garbled(_) {
    return @close(string, :garbled_notice)
  }

  if not has_more { link.has_lost_a_pipe = true }
}

fn Watcher.hear_replies(edit self, string: StringNumber, has_room: Bool) {
  claim Receiver.fill.calls.size <= 1

  edit link = @links[string]
  if not link.is_open { return }

  has_more = link.replies.fill()
  {
    while take link.replies.next<Reply>() is some(reply) {
      @observatory.hear_reply(string, reply, @now, has_room)
    }
  } catch _ {
    return @close(string, :garbled_reply)
  }

  // A link is closed only when both its pipes have been read since it was first seen to lose one.
  if link.has_lost_a_pipe { return @close(string, :ended) }
  if not has_more { link.has_lost_a_pipe = true }
}

// Call it once the pipes have been read.
fn Watcher.close_hung_links(edit self) {
  passed = @awake.advance_to(@now)
  for string in 0..@links.size {
    edit link = @links[string]
    was_silent = link.notices.was_silent and link.replies.was_silent
    link.silence = if was_silent { link.silence + passed } else { 0 }
    if link.has_hung(@plan) { @close(string, :hung) }
  }
}

fn Link.has_hung(self, plan: Plan) -> Bool {
  @is_open and not @has_lost_a_pipe and plan.restarts > 0 and @silence >= plan.hung_after
}

// The run goes on without this string until a new process is back.
fn Watcher.close(edit self, string: StringNumber, fault: Fault) {
  alerts.post(:failed(string, fault))
  Launcher.order(string, :kill)
  @links[string].is_open = false
  failed_at = @observatory.note_down(string, @now, if fault is :hung { :unheard } else { :ended })
  @roster.note_failure(string, fault, failed_at)
  if @roster.state(string) is :given_up { alerts.post(:given_up(string)) }
}

// Makes this microsecond the run's last, unless it's to end sooner.
fn Watcher.stop(edit self) { @observatory.stop_at(@now + 1) }

// Orders new processes for the strings whose wait is over, unless the run's end has come.
fn Watcher.begin_tries(edit self) {
  if not @observatory.goes_on_after(@now + 1) { return }
  for _ in 0..tries_per_round { Launcher.order(@roster.begin_try(@now) else return, :start) }
}

// Links up the processes that have been started. A string is back only once its notices come.
fn Watcher.take_launches(edit self) {
  while Launcher.take_launch() is some(launch) {
    if launch.pipes is some(pipes) {
      edit link = @links[launch.string]
      link = Link.new(pipes)
      link.requests.send(Setup { design: @plan.design, clock: @clock, from: @now })
    } else {
      @close(launch.string, :cannot_start)
    }
  }
}

fn Watcher.send_requests(edit self, string: StringNumber) {
  // No request that could be sent is left for the next round.
  claim if old @links[string].is_open { last Observatory.next_request returned none }

  edit link = @links[string]
  if not link.is_open { return }

  while @observatory.next_request(string, @now) is some(span) {
    link.requests.send(Request { span })
  }

  if not link.requests.flush() { link.has_lost_a_pipe = true }
}

// Says so the first time that any time is skipped.
fn Watcher.warn_of_overload(edit self) {
  if @observatory.has_skipped and not @has_warned {
    alerts.post(:overloaded)
    @has_warned = true
  }
}

// One is due in the first round, at each interval after that, and when the run is finished.
fn Watcher.summary_if_due(edit self) -> Summary? {
  if @now < @next_summary and not @observatory.is_done() { return none }
  @next_summary = @now + summary_interval
  Summary.of(@observatory, @roster, @began)
}

fn wait_for_replies(links: [Link]) {
  pipes = links.filter_map(link => if link.is_open { link.replies.pipe } else { none })
  _ = tasks.limit_waits(idle_round, () => Net.wait_for_any(pipes, []))

  // While replies pour in, that doesn't wait, and the output's task would never get a turn.
  _ = tasks.yield_now()
  if tasks.cancel_reason() is some(reason) { fail reason }
}
