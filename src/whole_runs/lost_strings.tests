// Runs whose strings fail or are late, and aren't restarted.
import tasks
import server/scenarios
import ../alerts { Alert }
import ../notices { Notice }
import ../readout { Reading, Reply }
import ../rig
import ../roster { Fault, What }
import ../station { Pipes }
import ../timeline { Span }
import ../wire { Receiver, Sender }
import ./trial { observe, one_second, one_string, plan_with, serve, serve_for }

// Plays a string that has one hit, and answers the request for it.
fn answer_once(pipes: Pipes) {
  var notices = Sender.new(pipes.notices), replies = Sender.new(pipes.replies)
  notices.send(Notice { span: Span { start: 0, end: 5000 }, times: [1000] })
  expect notices.flush()
  _ = tasks.sleep(22ms)
  replies.send(Reply.reading(Reading { time: 1000, samples: [7] }))
  replies.send(Reply.done(Span { start: 895, end: 1101 }))
  expect replies.flush()
}

test "a string that dies or talks nonsense is lost from then on" with scenarios {
  rig.on_a_machine(() => {
    fault = each("dies", "closes its replies", "garbles a notice", "garbles a reply", "prints")
    written = observe(one_second, play: (string, pipes) => {
      if string != 1 { return serve(string, pipes) }
      serve_for(402ms, string, pipes)
      match fault {
        "dies" => Net.close(pipes.notices)
        "closes its replies" => Net.close(pipes.replies)
        "garbles a notice" => _ = Net.write(pipes.notices, [0, 0, 0, 1, 255])
        "prints" => _ = Net.write(pipes.notices, "warning: too hot\n")
        else => _ = Net.write(pipes.replies, [0, 0, 0, 1, 255])
      }

      // It's killed at once, which closes its pipes.
      _ = tasks.sleep(20ms)
      expect not Receiver.new(pipes.requests).fill()
    })

    summary = written.outcome.summary
    expect written.outcome.failed_strings == 1 and summary.lost_by_cause["ended"] == 600_000
    expect summary.lost_by_string == [0, summary.lost, 0] and summary.blind == 0
    expect summary.incomplete_events > 0

    reported: Fault = match fault {
      "dies" | "closes its replies" => :ended
      "garbles a reply" => :garbled_reply
      else => :garbled_notice
    }

    expect written.alerts == [Alert.failed(1, reported), Alert.given_up(1)]
    expect written.story(1) == [reported.what, What.given_up]
    expect written.changes.all(change => 402_000 <= change.time < 415_000)
    expect written.events.all(found => found.complete == (found.span.end < 400_000))
  })
}

test "an event is complete if a string answered just before it died" with scenarios {
  rig.on_a_machine(() => {
    written = observe(one_string, play: (_, pipes) => {
      answer_once(pipes)
      for pipe in [pipes.notices, pipes.replies, pipes.requests] { Net.close(pipe) }
    })

    expect written.outcome.failed_strings == 1 and written.events[0].complete
  })
}

test "all that a string sent counts, whenever it ends and whichever pipe shows it" with scenarios {
  rig.on_a_machine(() => {
    (pause, closed) = (1ms * each(0..6), each("notices", "replies", "all"))
    written = observe(one_string, play: (_, pipes) => {
      answer_once(pipes)
      if pause > 0s { _ = tasks.sleep(pause) }
      var notices = Sender.new(pipes.notices)
      notices.send(Notice { span: Span { start: 5000, end: 10_000 }, times: [] })
      expect notices.flush()
      if closed != "replies" { Net.close(pipes.notices) }
      if closed != "notices" { Net.close(pipes.replies) }
      if closed == "all" { Net.close(pipes.requests) }
    })

    summary = written.outcome.summary
    expect written.events.map(found => (found.complete, found.held().sample_bytes)) == [(true, 1)]
    expect summary.lost == summary.until - 10_000 and written.outcome.failed_strings == 1
  })
}

test "two strings that are out together lose their time once" with scenarios {
  rig.on_a_machine(() => {
    written = observe(one_second, play: (string, pipes) => {
      if string == 0 { _ = tasks.sleep(300ms) }
      serve_for(if string == 1 { 102ms } else { forever }, string, pipes)
    })

    summary = written.outcome.summary
    expect summary.lost == 1_000_000 and summary.lost_by_cause["unheard"] == 1_000_000
    expect 140_000 <= summary.blind <= 160_000
  })
}

test "the run ends when no string is left" with scenarios {
  rig.on_a_machine(() => {
    written = observe(plan_with(length: none), play: (string, pipes) => {
      serve_for(102ms, string, pipes)
      Net.close(pipes.notices)
    })

    expect written.outcome.failed_strings == 3 and written.outcome.summary.until < 120_000
  })
}
