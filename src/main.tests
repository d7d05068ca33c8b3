// A simulated machine can't hand pipes to a child, so whole runs are in whole_runs/ and in test/.
import server/scenarios { CommandResult, read_file, run_command }

fn expect_refused(arguments: Str, message: Str) {
  result = run_command(arguments)
  expect result.exit_code == 2 and result.stderr.contains(message)
  expect read_file("out/events.jsonl") is none
}

test "settings that couldn't work are refused" with scenarios {
  scenarios.run(main, autostart: false, () => {
    expect_refused("run out --strings 2", "--threshold is above --strings")
    expect_refused("run out --threshold 0", "--threshold")
    expect_refused("run out --window 200ms --margin 51ms", "over a quarter of --memory")
    expect_refused("run out --window 2000000000h --margin 2000000000h", "--")
    expect_refused("run out --tail 249986us", "--tail")
    expect_refused("run out --tail=-1us", "--tail")
    expect_refused("run out --tail 2000000000h", "--tail")
    expect_refused("run out --memory 49ms", "from 50ms to 1m")
    expect_refused("run out --for 0s", "more than 0s")
    expect_refused("run out --samples 65537", "--samples")
    expect_refused("run out --strings 1000 --noise 10000", "too many to simulate")
    expect_refused("run out --restarts 1001", "--restarts")
    expect_refused("run out --hung-after 1999ms", "less than twice --memory")
    expect_refused("string 0", "can only be started by")
  })
}

test "the help lists the tail" with scenarios {
  scenarios.run(main, autostart: false, () => {
    expect run_command("run --help").stdout.contains("--tail TIME")
  })
}
