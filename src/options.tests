fn plan_of(arguments: Str) -> Plan { cli.parse<Options>("flash", arguments.words().list()).plan() }

test "each option reaches the plan, in the plan's units" {
  arguments =
    "--for 2s --strings 7 --threshold 4 --window 11us --margin 3ms --tail 2ms --memory 90ms "
      + "--noise 600 --flashes 13 --samples 50 --buffer 5 --hung-after 180ms --restarts 0 --seed 42"
  rule = Rule { threshold: 4, window: 11, margin: 3000, tail: 2000 }
  light = Light { seed: 42, strings: 7, noise: 600, flashes: 13 }
  expect plan_of(arguments) == Plan {
    settings: Settings { strings: 7, rule, memory: 90_000 },
    design: Design { light, memory: 90_000, samples: 50 },
    length: 2_000_000,
    buffer: 5 * 1024 * 1024,
    hung_after: 180_000,
    restarts: 0,
  }
}

test "a run with no options goes on until it's stopped, with the usual settings" {
  rule = Rule { threshold: 3, window: 5, margin: 10, tail: 0 }
  light = Light { seed: 1, strings: 8, noise: 500, flashes: 5 }
  expect plan_of("") == Plan {
    settings: Settings { strings: 8, rule, memory: 1_000_000 },
    design: Design { light, memory: 1_000_000, samples: 1024 },
    length: none,
    buffer: 256 * 1024 * 1024,
    hung_after: 5_000_000,
    restarts: 10,
  }
}

test "the window, the margin and the tail may add up to just a quarter of the memory" {
  expect plan_of("--tail 249985us").settings.rule.tail == 249_985
}

test "with a long memory, a string may be silent for twice that" {
  expect plan_of("--memory 3s").hung_after == 6_000_000
}
