// How the loop keeps time and takes turns. The tests of whole runs are in whole_runs/.
import sim
import unix
import server/scenarios
import ./alerts { Alerts }
import ./launcher { Desk }
import ./output { Tray }
import ./rig
import ./timeline { Span }
import ./whole_runs/trial { one_string }

// Holds up the watcher for 80 ms whenever it's about to read the clock. That's longer than it waits
// for a notice. Meanwhile a punctual string sends its notice of that time.
type HeldUp { notices: Sender, reads: Int = 0, is_silent: Bool = false }

HeldUp is Process {
  forward pid, user, group, identity, groups, is_alive, resource_limit, priority, host_name
  forward program_name, program_path, system, uname, cpu_count, cpus, resource_usage

  fn read_clock(edit self, which: unix.SystemClock) -> Int {
    if which is :thread { return 0 }
    now = @reads * 80_000
    @reads += 1
    if now > 0 {
      span = Span { start: now - 80_000, end: now }
      if not @is_silent { @notices.send(Notice { span, times: [] }) }
      expect @notices.flush()
      Sim.delay(80)
    }

    now * 1000
  }
}

test "no string is blamed for the watcher's own delay" with scenarios {
  rig.on_a_machine(() => {
    (near, far) = rig.connect()
    with Outbox = Tray.new(),
        Alerts = alerts.new_queue(1),
        Launcher = Desk.new(1),
        Process = HeldUp { notices: Sender.new(far.notices) } {
      summary = run(one_string, [near], () => false).summary
      expect summary.until == 1_000_000 and summary.lost == 0
    }
  })
}

test "a string that's paused along with the watcher hasn't hung" with scenarios {
  rig.on_a_machine(() => {
    (near, far) = rig.connect()
    with Outbox = Tray.new(),
        Alerts = alerts.new_queue(1),
        Launcher = Desk.new(1),
        Process = HeldUp { notices: Sender.new(far.notices), is_silent: true } {
      outcome = run(Plan { ..one_string, restarts: 1 }, [near], () => false)
      expect outcome.summary.lost_by_cause["unheard"] == 1_000_000 and outcome.failed_strings == 0
    }
  })
}

test "other tasks get a turn even if a reply is always waiting" with scenarios {
  rig.on_a_machine(() => {
    (near, far) = rig.connect()
    expect Net.write(far.replies, [0]) is :sent
    _ = tasks.sleep(5ms)
    start = Clock.monotonic()
    _ = tasks.all(
      () => {
        for _ in 0..100 { wait_for_replies([Link.new(near)]) }
        expect Clock.monotonic() == start and Net.close called
      },
      () => {
        for _ in 0..10 { _ = tasks.yield_now() }
        Net.close(far.notices)
      },
    )
  })
}
