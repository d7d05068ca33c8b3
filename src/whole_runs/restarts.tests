// Runs whose strings fail and are restarted.
import io
import tasks
import server/scenarios
import ../alerts { Alert }
import ../notices { Notice }
import ../readout { Reading, Reply }
import ../rig
import ../roster { What }
import ../station { Pipes }
import ../timeline { Span, StringNumber }
import ../watch { Plan }
import ../wire { Sender }
import ./trial { Few, Life, Scale, live, observe, plan_with, serve }

const forgiving = plan_with(restarts: 3)

// Plays string 1 until it dies at 102 ms, and the others to the end.
fn one_dies(string: StringNumber, pipes: Pipes) {
  live(if string == 1 { :dies(102ms) } else { :serves }, string, pipes)
}

test "a string that died comes back, and the events are then those of an undisturbed run"
    with scenarios {
  rig.on_a_machine(() => {
    undisturbed = observe(forgiving)
    io.remove_tree("run")
    written = observe(forgiving, play: one_dies)
    written.expect_no_hidden_gap()
    expect written.alerts == [Alert.failed(1, :ended), Alert.back(1)]

    [ended, back] = written.changes else panic("two changes")
    summary = written.outcome.summary
    expect 100_000 <= back.time - ended.time < 130_000 and written.outcome.failed_strings == 0
    expect summary.lost_by_cause["ended"] == back.time - 100_000
    expect summary.lost_by_string == [0, summary.lost, 0] and summary.blind == 0

    after = written.events_from(back.time)
    expect after.size > 10 and after == undisturbed.events_from(back.time)
  })
}

test "a string that keeps failing waits longer each time, and is then given up" with scenarios {
  rig.on_a_machine(() => {
    lives: List<Life> = [:cannot_start, :dies(0s), :garbles(50ms)]
    written = observe(forgiving, lives: lives, play: one_dies)
    written.expect_no_hidden_gap()
    expect written.story(1) == [What.ended, :cannot_start, :ended, :back, :garbled, :given_up]
    for at, wait in [100_000, 200_000, 400_000] {
      expect wait <= written.changes[at + 1].time - written.changes[at].time < wait + 30_000
    }

    summary = written.outcome.summary
    expect summary.lost_by_string == [0, summary.lost, 0] and written.outcome.failed_strings == 1
  })
}

test "a run outlives the failure of all its strings, even while the disk hangs" with scenarios {
  rig.on_a_machine(() => {
    written = observe(
      forgiving,
      disk_stall: each(0s, 2s),
      play: (string, pipes) => live(:dies(102ms), string, pipes),
    )

    summary = written.outcome.summary
    expect summary.until == 1_000_000 and summary.restarts_by_string == [1, 1, 1]
    expect 100_000 < summary.blind < 150_000 and written.outcome.failed_strings == 0
  })
}

test "no try begins or succeeds once the watching is over, and none delays the end" with scenarios {
  rig.on_a_machine(() => {
    // The silent string keeps the run waiting for replies until well after the try is due.
    (stop_after, start) = (each(190ms, 240ms), Clock.monotonic())
    written = observe(
      forgiving,
      stop_after,
      lives: [:starts_in(each(50ms, 1m))],
      play: (string, pipes) => if string != 2 { one_dies(string, pipes) },
    )

    expect 280ms < Clock.monotonic() - start < 600ms
    expect written.story(1) == [What.ended] and written.outcome.failed_strings == 1
    expect written.tries == if stop_after == 190ms { 0 } else { 1 }
  })
}

test "a string that fails after the run's last microsecond gets its line and no try"
    with scenarios {
  rig.on_a_machine(() => {
    // The silent string keeps the run waiting for replies until well after a try would be due.
    start = Clock.monotonic()
    written = observe(
      Plan { ..forgiving, length: 100_000 },
      play: (string, pipes) => if string != 2 { one_dies(string, pipes) },
    )

    expect Clock.monotonic() - start > 220ms and written.tries == 0
    expect written.story(1) == [What.ended] and written.outcome.failed_strings == 1
    expect written.changes[0].time > written.outcome.summary.until
  })
}

test "a hung string is replaced, and its silence before that stays unheard" with scenarios {
  rig.on_a_machine(() => {
    // The first new process hangs too, before it's back.
    written = observe(
      Plan { ..forgiving, length: 2_000_000 },
      lives: [:hangs(0s)],
      play: (string, pipes) => live(
        if string == 1 { :hangs(102ms) } else { :serves },
        string,
        pipes,
      ),
    )

    written.expect_no_hidden_gap()
    expect written.alerts == [Alert.failed(1, :hung), Alert.failed(1, :hung), Alert.back(1)]
    [hung, again, back] = written.changes else panic("three changes")
    expect 500_000 <= hung.time < 515_000 and 500_000 <= again.time - hung.time < 520_000

    summary = written.outcome.summary
    expect summary.lost_by_cause["unheard"] == hung.time - 100_000
    expect summary.lost_by_cause["ended"] == back.time - hung.time
    expect summary.lost_by_string == [0, summary.lost, 0] and written.outcome.failed_strings == 0
  })
}

test "a string that sends on either pipe is never replaced, however late it is" with scenarios {
  rig.on_a_machine(() => {
    sends_notices = each(true, false)
    written = observe(Plan { ..forgiving, length: 2_000_000 }, play: (string, pipes) => {
      if string != 1 { return serve(string, pipes) }
      var sender = Sender.new(if sends_notices { pipes.notices } else { pipes.replies })
      for time in 0..6 {
        _ = tasks.sleep(380ms)
        if sends_notices {
          sender.send(Notice { span: Span { start: time, end: time + 1 }, times: [] })
        } else {
          sender.send(Reply.reading(Reading { time, samples: [7] }))
        }

        _ = sender.flush()
      }
    })

    expect written.changes.is_empty() and written.outcome.summary.lost == 2_000_000
  })
}

type Delay = Int where 0 <= it <= 9
type Fate = dies(Delay) | garbles(Delay) | hangs(Delay) | cannot_start | starts_late(Delay)

fn Fate.life(self) -> Life {
  match self {
    :dies(at) => :dies(17ms * at)
    :garbles(at) => :garbles(17ms * at)
    :hangs(at) => :hangs(17ms * at)
    :cannot_start => :cannot_start
    :starts_late(at) => :starts_in(17ms * at)
  }
}

// With the widest margins, one event lasts through every restart.
test "however two strings fail, no gap is hidden and the third loses nothing" (
  first: (Fate, Fate),
  later: List<Fate>,
  threshold: Few,
  margin: Scale,
  has_tail: Bool,
) with scenarios {
  rig.on_a_machine(() => {
    tail: Size = if has_tail { 30_000 } else { 0 }
    plan =
      plan_with(threshold: threshold, margin: 100 << margin, tail: tail, samples: 1, restarts: 3)
    written = observe(
      plan,
      lives: later.map(fate => fate.life()),
      play: (string, pipes) => live(
        [Life.serves, first.0.life(), first.1.life()][string],
        string,
        pipes,
      ),
    )

    written.expect_no_hidden_gap()
    expect written.story(0).is_empty() and written.outcome.summary.lost_by_string[0] == 0
    expect written.outcome.summary.until == 1_000_000
  })
}
