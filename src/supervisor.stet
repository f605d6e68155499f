// Starts the command, and stays with it until it ends or has to be stopped.
import exec
import io
import sockets
import system
import tasks
import ./family { Family }
import ./history { Pause }
import ./pty { Pty }
import ./relay { Relay }
import ./scripts
import ./signals { StopState, Stopping }
import ./stopwatch { Stopwatch, tick }
import ./watch { Watch }

pub data Job {
  program: Setting,
  arguments: List<Text>,
  has_pty: Bool,
  // If this is false, the command's pauses are only measured.
  may_stop: Bool,
  // The time between SIGTERM and SIGKILL.
  grace: Duration,
}

pub type Ending = exited(u8) | killed(signal: Int) | stopped(has_survivors: Bool)

pub data Outcome { ending: Ending, loss: relay.Loss?, was_interrupted: Bool, was_held_up: Bool }

// A command that's interrupted, or whose output is cut off, may exit with 0 without doing its work.
pub fn Outcome.is_success(self) -> Bool {
  @ending is :exited(0) and @loss is none and not @was_interrupted
}

pub type NotStarted = missing | not_runnable | refused(system.FsError) | no_pty(system.FsError)

type Run { child: exec.ChildId, processes: Family, terminal: Pty?, output: Relay, timer: Stopwatch }

pub fn run(job: Job, edit watch: Watch) -> Outcome {
  // It only fails if the system won't start the command, or give it a terminal.
  claim exec.start called or Pty.open failed _
  claim succeeds == (exec.start returned :started(_))

  // Every stop goes through the check in `follow`.
  claim never uses Family.stop except [Run.stop]
  claim never uses Run.stop except [Run.follow]

  // That gets this job and this watch, and a stopwatch that was started by the clock.
  claim before Run.follow(current, its_job, its_watch) {
    its_job.may_stop == job.may_stop
      and identical(its_watch, old watch)
      and Clock.monotonic returned current.timer.last_look
  }

  // Apart from a stop, the command only gets forwarded signals, news of a terminal's size, and the
  // SIGPIPE that a terminal doesn't send.
  claim never uses Exec.signal except [Family.stop, signals.forward, Pty.follow_size]
  claim never uses ProcessControl.signal_exact except [Family.stop, Family.break_pipe]
  claim never uses Family.break_pipe except [Relay.pass_on]

  // A stop is reported as one, and nothing else is.
  claim if succeeds { (result.ending is :stopped(_)) == (Family.stop called) }

  // An exit code that's reported is the command's own.
  claim if succeeds and result.ending is :exited(code) {
    any exec.wait_for_end(_) returned :exited(own_code) { code == own_code }
  }

  // An interruption is reported if any was read, and the queue is read to its end for one.
  claim if succeeds {
    result.was_interrupted
        == (signals.forward returned true or signals.has_unread_interruption returned true)
      and (result.was_interrupted or signals.has_unread_interruption called)
  }

  claim never uses sockets.SignalQueue.next except [
    signals.forward,
    signals.has_unread_interruption,
  ]

  // Standard output gets just the bytes that were read for it, even during a stop, or else the
  // outcome says that some were lost.
  claim if succeeds and result.loss is none { io.printed() == relay.received(:output) }

  // A loss on either stream is reported.
  claim if succeeds and result.loss is none { Relay.write never returned false }

  // If the command ended by itself, whatever is still open is handed over.
  claim if succeeds and result.ending is not :stopped(_) { Relay.hand_over called }

  // The watch is left with every pause that was counted.
  claim has_every_pause(watch)

  // A hold-up at any point in the run is reported.
  claim if succeeds {
    every Stopwatch.lap(timer, _, _, _) returned _ { result.was_held_up or not timer.was_held_up }
  }

  signals.outlive_user_signals()
  sockets.receive_signals(signals.forwarded, queue => {
    processes = Family.begin()
    var terminal: Pty? = none
    if job.has_pty {
      terminal = Pty.open() catch cause { fail NotStarted.no_pty(cause) }
    }

    child = start(job, relay.wiring(terminal))
    var current = Run {
      child: child.id(),
      processes,
      terminal,
      output: Relay.new(child, processes, terminal),
      timer: Stopwatch.new(Clock.monotonic()),
    }

    // Signals have a task of their own, so that they get through while a write waits for its
    // reader.
    (stopped, was_interrupted) = with Stopping = StopState {} {
      tasks.race(() => current.follow(job, edit watch), () => signals.forward(queue, child))
    }

    if stopped is none { current.output.hand_over() }
    Outcome {
      ending: stopped else collect(child),
      loss: current.output.loss,
      was_interrupted: was_interrupted or signals.has_unread_interruption(queue),
      was_held_up: current.timer.was_held_up,
    }
  })
}

// Whether it has each pause that the calls so far have counted.
spec fn has_every_pause(watch: Watch) -> Bool {
  every Watch.pass_time(then, _) returned _ { watch.keeps_pauses_of(then) }
}

// Whether it knows of each hold-up that the calls so far have found.
spec fn has_every_holdup(timer: Stopwatch) -> Bool {
  timer.was_held_up or every Stopwatch.lap(then, _, _, _) returned _ { not then.was_held_up }
}

// Returns none if the command ended without being stopped.
fn Run.follow(edit self, job: Job, edit watch: Watch) -> Ending? {
  // The command is only stopped for a silence that's overdue, and never under --learn.
  claim before Run.stop(_, _) { job.may_stop and last Watch.should_stop returned true }

  // The watch is judged as the latest look left it, and is then kept as it is for the report.
  claim before Watch.should_stop(judged) {
    if Run.look called {
      last Run.look(_, latest) returned _ and identical(judged, latest)
    } else {
      identical(judged, old watch)
    }
  }

  claim if result is not none {
    last Watch.should_stop(judged) returned _ and identical(watch, judged)
  }

  // The history and the user's choices are those that the watch came with.
  claim before Watch.should_stop(judged) {
    identical(judged.history, old watch.history) and judged.policy == old watch.policy
  }

  // The silence is checked between any two looks, no wait for output is longer than a quarter of a
  // second, and a silence that's overdue is never let go.
  claim before Run.look(_, _) {
    not job.may_stop or after Run.look(_, _) returned _ { Watch.should_stop called }
  }

  claim before Run.look(_, _) { not Watch.should_stop returned true }
  claim before Relay.wait(_, _, limit) { limit <= 250ms }
  claim not Watch.should_stop returned true or Family.stop called

  // The stopwatch goes by the clock, and only what it measures is counted.
  claim before Stopwatch.lap(_, now, waited, _) {
    last Clock.monotonic returned now and last Relay.take_wait returned waited
  }

  claim before Watch.pass_time(_, lap) { last Stopwatch.lap returned lap }

  // It allows for noise just if there's a noise rule.
  claim before Stopwatch.lap(_, _, _, expects_noise) {
    expects_noise == (old watch).policy.rules.has_noise()
  }

  claim before Run.stop(run, _) {
    run.timer.last_look == old @timer.last_look or Clock.monotonic returned run.timer.last_look
  }

  // The overdue silence is no longer than the time since the start, or with no noise rules, since
  // any look that found output.
  claim before Run.stop(run, _) {
    last Watch.should_stop(judged) returned _
      and judged.longest_silence()
        <= (old watch).longest_silence() + (run.timer.last_look - old @timer.last_look)
      and every Run.look(then, _) returned size {
        size == 0
          or judged.policy.rules.has_noise()
          or judged.longest_silence() <= run.timer.last_look - then.timer.last_look
      }
  }

  claim has_every_pause(watch)
  claim @output.is_faithful(old @output)
  claim has_every_holdup(@timer)

  while not Exec.has_ended(@child) {
    invariant @output.is_faithful(old @output)
    invariant watch.longest_silence()
      <= (old watch).longest_silence() + (@timer.last_look - old @timer.last_look)
    invariant every Run.look(then, _) returned size {
      size == 0
        or watch.policy.rules.has_noise()
        or watch.longest_silence() <= @timer.last_look - then.timer.last_look
    }

    if job.may_stop and watch.should_stop() { return @stop(job.grace) }
    watch.note_idle(@output.wait(@child, tick))
    _ = @look(edit watch)
    family.reap_orphans()
    if edit @terminal is some(terminal) { terminal.follow_size(@child) }
  }

  @hear_out(edit watch)
  none
}

// Counts the time since the last look, and then passes on any output. Returns how many bytes came.
fn Run.look(edit self, edit watch: Watch) -> Int {
  // Output ends the silence, unless it may be noise. With none, the whole lap is added to it.
  claim last Stopwatch.lap returned lap
    and lap.length <= @timer.last_look - old @timer.last_look
    and watch.longest_silence() <= (old watch).longest_silence() + lap.length
    and if result == 0 {
      watch.longest_silence() == (old watch).longest_silence() + lap.length
    } else {
      watch.policy.rules.has_noise() or watch.longest_silence() == 0s
    }

  claim any Clock.monotonic returned now { now == @timer.last_look }
  claim watch.keeps_pauses_of(old watch) and has_every_pause(watch)
  claim has_every_holdup(@timer) and if old @timer.was_held_up { @timer.was_held_up }
  claim @output.is_faithful(old @output)

  @count_lap(edit watch)
  spec counted = watch
  @output.pass_on((stream, chunk) => {
    invariant watch.keeps_pauses_of(counted)

    watch.hear(stream, chunk)
  })
}

// Passes on what the command left when it ended, and counts the time since the last look.
fn Run.hear_out(edit self, edit watch: Watch) {
  claim before drain_into(_, _) {
    not (old watch).policy.rules.has_noise() or Watch.pass_time called
  }

  claim drain_into called and last Stopwatch.lap returned lap and Watch.pass_time(_, lap) called
  claim watch.keeps_pauses_of(old watch) and has_every_pause(watch)
  claim has_every_holdup(@timer) and if old @timer.was_held_up { @timer.was_held_up }
  claim @output.is_faithful(old @output)

  // A pause may have run on through noise while lull was writing, until a line that's still unread.
  if watch.policy.rules.expects_noise() { @count_lap(edit watch) }
  drain_into(edit watch, edit @output)
  @count_lap(edit watch)
}

// Tells the watch of the time since the last look.
fn Run.count_lap(edit self, edit watch: Watch) {
  claim last Stopwatch.lap returned lap and Watch.pass_time(_, lap) called
  claim watch.keeps_pauses_of(old watch) and has_every_pause(watch)
  claim has_every_holdup(@timer) and if old @timer.was_held_up { @timer.was_held_up }
  claim @output.is_faithful(old @output)

  waited = @output.take_wait()
  watch.pass_time(@timer.lap(Clock.monotonic(), waited, watch.policy.rules.expects_noise()))
}

// This is apart from `hear_out` so that the proof can use what `drain` claims of the output.
fn drain_into(edit watch: Watch, edit output: Relay) {
  claim watch.keeps_pauses_of(old watch)
  claim output.is_faithful(old output)

  output.drain((stream, chunk) => watch.hear(stream, chunk))
}

// What the processes write as they clean up is still passed on. That's done in another task than
// the stopping, so a reader that has stalled can't put off the kill.
fn Run.stop(edit self, grace: Duration) -> Ending {
  claim @output.is_faithful(old @output)

  end_of_grace = Clock.monotonic() + grace
  (_, have_ended) = tasks.all(
    () => relay_until(end_of_grace, edit @output, @processes, @child),
    () => {
      Stopping.begin()
      are_gone = @processes.stop(@child, grace)
      Stopping.end()
      are_gone
    },
  )

  @output.drain((_, _) => {})
  @output.end_line()
  :stopped(not have_ended)
}

// Passes on the processes' output until the deadline, or until they've all ended.
fn relay_until(
  deadline: MonotonicTime,
  edit output: Relay,
  processes: Family,
  child: exec.ChildId,
) {
  claim output.is_faithful(old output)

  while processes.is_running(child) and Clock.monotonic() < deadline {
    invariant output.is_faithful(old output)

    _ = output.wait(none, family.poll_interval)
    _ = output.pass_on((_, _) => {})
  }
}

// The command stays in lull's process group, so the terminal treats it as it would without lull: it
// can ask for a password, and it gets Ctrl-C and Ctrl-Z.
fn start(job: Job, wiring: relay.Wiring) -> exec.Child {
  options = exec.Start {
    input: :inherit,
    output: wiring.output,
    error: wiring.error,
    group: :inherit,
    passes_inherited_fds: true,
  }

  var attempt = exec.start(exec.any_program(job.program, job.arguments), options)
  if attempt is :not_runnable and scripts.find(job.program) is some(script) {
    words = [exec.path_argument(script)] + job.arguments
    attempt = exec.start(exec.any_program("/bin/sh", words), options)
  }

  match take attempt {
    :started(child) => child
    :not_runnable => fail NotStarted.not_runnable
    :failed(:missing) => fail NotStarted.missing
    :failed(cause) => fail NotStarted.refused(cause)
  }
}

fn collect(child: exec.Child) -> Ending {
  match exec.wait_for_end(child) {
    :exited(code) => :exited(u8(code))
    :killed(signal) => :killed(signal)
    :gone | :timed_out => panic("the command has ended, and only this waits for it")
  }
}
