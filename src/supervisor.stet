// Starts the command, and stays with it until it ends or has to be stopped.
import exec
import sockets
import system
import tasks
import ./family { Family }
import ./pty { Pty }
import ./relay { Relay }
import ./signals
import ./stopwatch { Stopwatch, tick }
import ./watch { Watch }

pub data Job {
  program: Setting,
  arguments: List<Text>,
  has_pty: Bool,
  // If this is false, the command's pauses are only measured.
  may_stop: Bool,
  // The time between SIGTERM and SIGKILL.
  grace: Duration,
}

pub type Ending = exited(u8) | killed(signal: Int) | stopped(has_survivors: Bool)

pub data Outcome { ending: Ending, loss: relay.Loss?, was_interrupted: Bool, was_held_up: Bool }

// A command that's interrupted, or whose output is cut off, may exit with 0 without doing its work.
pub fn Outcome.is_success(self) -> Bool {
  @ending is :exited(0) and @loss is none and not @was_interrupted
}

pub type NotStarted = missing | not_runnable | refused(system.FsError) | no_pty(system.FsError)

type Run { child: exec.ChildId, processes: Family, terminal: Pty?, output: Relay, timer: Stopwatch }

pub fn run(job: Job, edit silences: Watch) -> Outcome {
  // Every stop goes through the check in `follow`.
  claim never uses Family.stop except [Run.stop]
  claim never uses Run.stop except [Run.follow]

  claim before Stopwatch.new(began) { Clock.monotonic returned began }

  // A hold-up at any point in the run is reported.
  claim if succeeds {
    every Stopwatch.lap(timer, _) returned _ { result.was_held_up or not timer.was_held_up }
  }

  sockets.receive_signals(signals.forwarded, queue => {
    processes = Family.begin()
    var terminal: Pty? = none
    if job.has_pty {
      terminal = Pty.open() catch cause { fail NotStarted.no_pty(cause) }
    }

    child = start(job, relay.wiring(terminal))
    var current = Run {
      child: child.id(),
      processes,
      terminal,
      output: Relay.new(child, terminal),
      timer: Stopwatch.new(Clock.monotonic()),
    }

    // Signals have a task of their own, so that they get through while a write waits for its
    // reader.
    (stopped, was_interrupted) =
      tasks.race(() => current.follow(job, edit silences), () => signals.forward(queue, child))
    if stopped is none { current.output.hand_over() }
    Outcome {
      ending: stopped else collect(child),
      loss: current.output.loss,
      was_interrupted: was_interrupted or signals.has_unread_interruption(queue),
      was_held_up: current.timer.was_held_up,
    }
  })
}

// Returns none if the command ended without being stopped.
fn Run.follow(edit self, job: Job, edit silences: Watch) -> Ending? {
  // The command is only stopped for a silence that's overdue, and never under --learn.
  claim before Run.stop(_, _) { job.may_stop and last Watch.is_overdue returned true }

  // The stopwatch goes by the clock, and only what it measures is counted.
  claim before Stopwatch.lap(_, now) { last Clock.monotonic returned now }
  claim before Watch.pass_time(_, time) { last Stopwatch.lap returned time }
  claim before Run.stop(run, _) {
    run.timer.last_look == old @timer.last_look or Clock.monotonic returned run.timer.last_look
  }

  // The overdue silence is no longer than the time since the start, or since any look that
  // found output.
  claim before Run.stop(run, _) {
    last Watch.is_overdue(judged) returned _
      and judged.silence <= old silences.silence + (run.timer.last_look - old @timer.last_look)
      and every Run.look(then, _) returned size {
        size == 0 or judged.silence <= run.timer.last_look - then.timer.last_look
      }
  }

  while not Exec.has_ended(@child) {
    invariant silences.silence <= old silences.silence + (@timer.last_look - old @timer.last_look)
    invariant every Run.look(then, _) returned size {
      size == 0 or silences.silence <= @timer.last_look - then.timer.last_look
    }

    if job.may_stop and silences.is_overdue() { return @stop(job.grace) }
    @output.wait(@child, tick)
    _ = @look(edit silences)
    family.reap_orphans()
    if edit @terminal is some(terminal) { terminal.follow_size(@child) }
  }

  @output.drain((stream, chunk) => silences.hear(stream, chunk))
  silences.pass_time(@timer.lap(Clock.monotonic()))
  none
}

// Counts the time since the last look, and then passes on any output. Returns how many bytes came.
fn Run.look(edit self, edit silences: Watch) -> Int {
  // Output ends the silence. With none, the whole lap is added to it.
  claim last Stopwatch.lap returned lap
    and silences.silence == if result == 0 { old silences.silence + lap } else { 0s }

  silences.pass_time(@timer.lap(Clock.monotonic()))
  @output.pass_on((stream, chunk) => silences.hear(stream, chunk))
}

// What the processes write as they clean up is still passed on. That's done in another task than
// the stopping, so a reader that has stalled can't put off the kill.
fn Run.stop(edit self, grace: Duration) -> Ending {
  end_of_grace = Clock.monotonic() + grace
  (_, have_ended) = tasks.all(
    () => {
      while @processes.is_running(@child) and Clock.monotonic() < end_of_grace {
        @output.wait(none, family.poll_interval)
        _ = @output.pass_on((_, _) => {})
      }
    },
    () => @processes.stop(@child, grace),
  )

  @output.drain((_, _) => {})
  @output.end_line()
  :stopped(not have_ended)
}

// The command stays in lull's process group, so the terminal treats it as it would without lull: it
// can ask for a password, and it gets Ctrl-C and Ctrl-Z.
fn start(job: Job, wiring: relay.Wiring) -> exec.Child {
  options = exec.Start {
    input: :inherit,
    output: wiring.output,
    error: wiring.error,
    group: :inherit,
    passes_inherited_fds: true,
  }

  match exec.start(exec.any_program(job.program, job.arguments), options) {
    :started(child) => child
    :not_runnable => fail NotStarted.not_runnable
    :failed(:missing) => fail NotStarted.missing
    :failed(cause) => fail NotStarted.refused(cause)
  }
}

fn collect(child: exec.Child) -> Ending {
  match exec.wait_for_end(child) {
    :exited(code) => :exited(u8(code))
    :killed(signal) => :killed(signal)
    :gone | :timed_out => panic("the command has ended, and only this waits for it")
  }
}
