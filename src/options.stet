// The command line.
import cli
import ./light { Light }
import ./observatory { Settings }
import ./sensors { Design }
import ./timeline { StringNumber }
import ./trigger { Rule }
import ./watch { Plan }

// Finds coincident flashes on simulated strings of light sensors, and gathers their readings.
pub type Command =
  | run(folder: cli.File, Options)  // observe, and write the events and the account to a folder
  | string(number: StringNumber)    // play one string (run starts these itself)

pub data Options {
  length: Length?,          // how long to observe, if not until Ctrl-C
  strings: Strings = 8,     // how many strings there are
  threshold: Strings = 3,   // how many different strings an event needs
  window: Width = 5us,      // how close together their hits have to be
  margin: Width = 10us,     // how much to read out on either side of the window
  tail: Width = 0s,         // how much longer an event goes on, unless the next starts sooner
  memory: Memory = 1s,      // how long a string keeps its readings
  noise: Rate = 500,        // stray hits per second on each string
  flashes: Rate = 5,        // flashes per second in the whole detector
  samples: Samples = 1024,  // the size of one hit's reading, in bytes
  buffer: Mebibytes = 256,  // how many MiB of readings may wait to be written
  hung_after: Duration?,    // how long a string may be silent, if not 5s or twice --memory
  restarts: Tries = 10,     // how many tries in a row a string gets after it fails
  seed: Int = 1,            // the same seed gives the same light
}
  where threshold <= strings, "--threshold is above --strings, so there could be no event",
    window + margin + tail <= memory / 4,
    "--window, --margin and --tail add up to over a quarter of --memory, leaving too little time",
    hung_after is not some(time) or time >= memory * 2,
    "--hung-after is less than twice --memory, which is how long a reply may take",
    strings * (noise + flashes) <= 10_000_000,
    "--strings times --noise and --flashes is over 10 million hits a second, too many to simulate"

pub Command is cli.Cli

pub Options is cli.Cli {
  length as "--for DURATION", hung_after as "--hung-after TIME"
}

type Length = Duration where it > 0s, "has to be more than 0s"
type Width = Duration where it >= 0s, "can't be negative"
type Strings = Int where 1 <= it <= 1000
type Rate = Int where 0 <= it <= 100_000
type Tries = Int where 0 <= it <= 1000
type Mebibytes = Int where 1 <= it <= 1 << 20

// A quarter of it is allowed for a notice to come, and that has to be over two frames.
type Memory = Duration where 50ms <= it <= 1m, "has to be from 50ms to 1m"

// A reading is sent in one piece, so it mustn't be larger than a chunk.
type Samples = Int where 1 <= it <= 65_536

pub fn Options.plan(self) -> Plan {
  memory = @memory.micros()
  rule = Rule {
    threshold: @threshold,
    window: @window.micros(),
    margin: @margin.micros(),
    tail: @tail.micros(),
  }

  light = Light { seed: @seed, strings: @strings, noise: @noise, flashes: @flashes }
  Plan {
    settings: Settings { strings: @strings, rule, memory },
    design: Design { light, memory, samples: @samples },
    length: @length?.micros(),
    buffer: @buffer << 20,
    hung_after: (@hung_after else max(5s, @memory * 2)).micros(),
    restarts: @restarts,
  }
}
