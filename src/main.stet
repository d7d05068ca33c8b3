// flash run FOLDER [OPTIONS]
//
// Starts a process for each string, watches them, and writes what it finds to FOLDER.
import cli
import cores
import exec
import io
import sockets { SignalQueue }
import tasks
import unix
import ./alerts { Alerts }
import ./interrupts { Interrupts, Tally }
import ./launcher { Desk, Launcher }
import ./options { Command }
import ./output { Outbox, Tray }
import ./processes { StringProcess }
import ./station { Pipes }
import ./timeline { StringNumber }
import ./watch { Outcome, Plan }

// A run looks its folder up once, and reaches files only through that open folder, whose calls
// can't leave it and follow no link. The only other file that it uses is its own program.
claim before io.Folder.open_or_create(_) { not io.Folder.open_or_create called }

claim never uses files except [
  io.Folder.open_or_create,
  io.Folder.exists,
  io.Folder.save_new,
  io.Folder.append_lines,
  io.Folder.save,
  io.Folder.open_appender,
  io.Folder.open_to_write,
  io.File.read_exact,
  io.File.add,
  io.File.sync,
  io.File.resize,
  exec.start,
]

fn main() -> u8 {
  match cli.read<Command>("flash") catch e { return cli.report(e) } {
    :run(folder, options) => start_run(folder.path(), options.plan())
    :string(number) => play_string(number)
  }
}

// Starts the strings, so that a run which can't have them all makes no folder. It catches signals
// from then until the exit.
fn start_run(path: Path, plan: Plan) -> u8 {
  var strings = List<StringProcess?>()
  for number in 0..plan.settings.strings {
    strings.push(processes.start(number) catch e {
      return io.report(2, "flash: can't start {e.reason}")
    })
  }

  with Interrupts = Tally.new() {
    interrupts.exit_after(signals => {
      code = run_in_folder(path, plan, edit strings, signals)
      strings.clear()
      code
    })
  }
}

// Makes the folder, replaces the strings that fail while they're watched, and says how the run
// went. Returns the exit code.
fn run_in_folder(
  path: Path,
  plan: Plan,
  edit strings: List<StringProcess?>,
  signals: SignalQueue,
) -> u8 {
  // All of a run's tasks share a thread, so none may make a write that waits for a reader.
  claim never uses Log except [alerts.write_all, output.append]
  claim never uses unix.Stderr except [alerts.write_all]
  claim never uses Stdout except [print_outcome]

  folder = cores.without_blocking(() => output.create(path)) catch e {
    return alerts.report(2, "flash: {e}")
  }

  pipes = strings.filter_map(process => process?.pipes)
  with Launcher = Desk.new(pipes.size) {
    outcome = tasks.cancel_when_with(
      edit strings,
      () => watch_and_write(folder, plan, pipes, signals),
      kept => tasks.each(edit kept, (at, process) => processes.keep(Size(at), edit process)),
    ) catch e {
      return alerts.report(3, "flash: output was lost: {e}")
    }

    print_outcome(outcome)
  }
}

// Runs the watcher's loop beside the output and the alerts, until all that it found is written.
fn watch_and_write(folder: io.Folder, plan: Plan, pipes: [Pipes], signals: SignalQueue) -> Outcome {
  with Outbox = Tray.new(), Alerts = alerts.new_queue(pipes.size) {
    (outcome, _) = alerts.write_during(
      () => tasks.all(
        () => interrupts.while_watching(
          signals,
          () => watch.run(plan, pipes, () => interrupts.has_come(signals)),
        ),
        () => output.write_until_finished(folder),
      )
    )

    outcome
  }
}

// Prints the run's last line, and returns its exit code.
fn print_outcome(outcome: Outcome) -> u8 {
  // The reader may have gone with the signal that ended the run, which is no failure. A terminal
  // that has been closed gives `other`.
  io.write_stdout("{outcome.summary.headline()}\n") catch e {
    if e.reason is not :closed | :other { return alerts.report(3, "flash: output was lost: {e}") }
  }

  if outcome.failed_strings > 0 { 1 } else { 0 }
}

fn play_string(number: StringNumber) -> u8 {
  pipes = processes.inherited_pipes()
    else return io.report(2, "flash: a string can only be started by `flash run`")

  station.serve(number, pipes) catch _ {
    return io.report(1, "flash: string {number} was sent a garbled request")
  }

  0
}
