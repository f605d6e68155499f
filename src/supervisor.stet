// Starts the command, and stays with it until it ends.
import exec
import system
import ./relay { Relay }

pub data Job { program: Setting, arguments: List<Text> }

pub type Ending = exited(u8) | killed(signal: Int)

pub data Outcome { ending: Ending, loss: relay.Loss? }

pub type NotStarted = missing | not_runnable | refused(system.FsError)

pub fn run(job: Job) -> Outcome {
  child = start(job, relay.wiring())
  var output = Relay.new(child)
  while not Exec.has_ended(child) {
    output.wait(child, forever)
    _ = output.pass_on()
  }

  output.drain()
  Outcome { ending: collect(child), loss: output.loss }
}

// The command stays in lull's process group, so the terminal treats it as it would without lull: it
// can ask for a password, and it gets Ctrl-C and Ctrl-Z.
fn start(job: Job, wiring: relay.Wiring) -> exec.Child {
  options = exec.Start {
    input: :inherit,
    output: wiring.output,
    error: wiring.error,
    group: :inherit,
    passes_inherited_fds: true,
  }

  match exec.start(exec.any_program(job.program, job.arguments), options) {
    :started(child) => child
    :not_runnable => fail NotStarted.not_runnable
    :failed(:missing) => fail NotStarted.missing
    :failed(cause) => fail NotStarted.refused(cause)
  }
}

fn collect(child: exec.Child) -> Ending {
  match exec.wait_for_end(child) {
    :exited(code) => :exited(u8(code))
    :killed(signal) => :killed(signal)
    :gone | :timed_out => panic("the command has ended, and only this waits for it")
  }
}
