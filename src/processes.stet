// Starts each string as another copy of this program. It reads requests on its standard input, and
// writes notices to its standard output and replies to descriptor 3.
import cores
import exec
import net
import unix
import ./launcher { Launch, Launcher }
import ./station { Pipes }
import ./timeline { StringNumber }

pub data CannotStart { reason: LogLine }

// Dropping it kills the process and closes its pipes, without waiting. The end of this program
// kills it too, however that comes.
pub type StringProcess { child: exec.Child, replies: net.Conn, pub readonly pipes: Pipes }

pub fn start(string: StringNumber) -> StringProcess {
  // The string alone has the end of the pipe that it writes replies to.
  claim if succeeds {
    last Exec.pipe returned :ok(_, written_to) and Net.close(written_to) called
  }

  (replies, far_replies) = match Exec.pipe() {
    :ok(read_end, write_end) => (read_end, write_end)
    :failed(cause) => fail CannotStart { reason: "string {string}: {cause}" }
  }

  // Hundreds of busy strings would leave the watcher almost no processor time. So they stay off one
  // processor, or if there's only one, they have the lowest priority.
  spare_cpus = copy Process.cpus()[1..]
  options = exec.Start {
    cpus: if spare_cpus.is_empty() { none } else { spare_cpus },
    priority: if spare_cpus.is_empty() { 19 } else { none },
    input: :pipe,
    output: :pipe,
    error: :inherit,
    extra_fds: [far_replies.id()],
    // It mustn't get the terminal's Ctrl-C, since the last events still need their readings.
    group: :new_group,
    argv0: "flash",
    input_permit: exec.any_input(),
  }

  child = match exec.start("/proc/self/exe string {string}", options) {
    :started(started) => started
    :not_runnable => fail CannotStart { reason: "string {string}: this program can't be run" }
    :failed(cause) => fail CannotStart { reason: "string {string}: {cause}" }
  }

  // The child has its own copy, and while ours is open its death wouldn't end the pipe.
  Net.close(far_replies)

  requests = Exec.stream(child, :input) else panic("the input is a pipe")
  notices = Exec.stream(child, :output) else panic("the output is a pipe")
  pipes = Pipes { requests, notices, replies: replies.id() }
  StringProcess { child, replies, pipes }
}

// Kills and replaces a string's process as the Launcher orders, until the task is canceled.
pub fn keep(string: StringNumber, edit process: StringProcess?) {
  while launcher.next_order(string) is :ok(order) {
    match order {
      :kill => process = none
      :start => {
        process = cores.without_blocking(() => start(string)) catch _ { none }
        Launcher.report(Launch { string, pipes: process?.pipes })
      }
    }
  }
}

// In a string's process, returns its ends of the pipes, or none if it wasn't started by `start`.
pub fn inherited_pipes() -> Pipes? {
  :ok(replies) = Exec.inherited("3") else return none
  :ok(requests) = Exec.standard_stream(:input) else return none
  :ok(notices) = Exec.standard_stream(:output) else return none
  Pipes { requests, notices, replies: replies.into_id() }
}
