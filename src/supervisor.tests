// These tests run the supervisor with a reader of standard output that takes its time, which the
// simulated machine of main.tests doesn't have.
import exec { FakeExec, FakeStreams, Script, ScriptStep, Scripts }
import fake_net
import sim
import sockets { FakeSignals }
import system { Disks, FakeDisk }
import unix { FakeMachine, FakeProcess, FakeStderr, FakeTerminal }
import ./history { History, Policy }
import ./rules

// Takes this long over each write.
data Reader { delay: Duration }

Reader is Stdout {
  fn write(self, _data: [u8]) { panic("the relay doesn't buffer") }
  fn flush(self) -> Stdout.flush { :done }

  fn write_unbuffered(self, _data: [u8], _more_ms: Int) -> Stdout.write_unbuffered {
    if tasks.sleep(@delay) is :woke { :done } else { :canceled }
  }
}

fn disk_with_proc() -> FakeDisk {
  var disk = FakeDisk.new()
  disk.files["/proc/version"] = []
  disk
}

with fake_net
with Fs, Disk, Disks, FileInfo, FileControl = disk_with_proc(), Terminal = FakeTerminal.new()
with Exec, Scripts = FakeExec.new(), Net = FakeStreams.new(), Signals = FakeSignals.new()

with Process, ProcessControl = FakeProcess.new(),
  Machine = FakeMachine.new(),
  Stderr = FakeStderr.new()

const policy = Policy { default: 1m, min_runs: 1, slack: 5s }

fn supervise(
  script: Script,
  reader_delay: Duration,
  known: History = History.new(),
  given: Str = "",
) -> (Outcome, Watch) {
  Exec.register_once("build", script)
  job = Job { program: "build", arguments: [], has_pty: false, may_stop: true, grace: 10s }
  var watch = Watch.new(known, Policy { ..policy, rules: rules.parse(given) })
  with Stdout = Reader { delay: reader_delay } {
    outcome = run(job, edit watch)
    (outcome, watch)
  }
}

test "a reader that was slow for a moment doesn't get the link step stopped" {
  steps: List<ScriptStep> = [
    :stdout("compiling 1\n"),
    :sleep(100ms),
    :stdout("compiling 2\n"),
    :sleep(100ms),
    :stderr("linking\n"),
    :sleep(30s),
  ]

  var known = History.new()
  known.learn(supervise(Script { steps }, 0s).1.finish())
  expect supervise(Script { steps }, 1s, known).0.ending is :exited(0)
}

// Lines that "noise waiting*" matches, of 10 KB each. Thirty of them fill five reads.
fn noise_lines(count: Int) -> Text { "waiting{".".repeat(9992)}\n".repeat(count) }

// Supervises this much noise, which the start's allowance of about 5 s has to cover.
fn flood(megabytes: Int, reader_delay: Duration, pause: Duration) -> (Outcome, Watch) {
  var known = History.new()
  known.learn(Watch.new(History.new(), policy).finish())
  steps: List<ScriptStep> = [:stdout(noise_lines(100 * megabytes)), :sleep(pause)]
  supervise(Script { steps }, reader_delay, known, "noise waiting*")
}

test "a reader that's slow to take the noise doesn't get the command stopped, or hide a hang" {
  delay = each(200ms, 2s)
  (outcome, watch) = flood(3, delay, 1s)
  expect outcome.ending is :exited(0) and watch.finish().longest[""] > 8s
  expect flood(3, delay, 30s).0.ending is :stopped(_)
}

// How long a reader takes over each write, up to well past a hold-up.
type Micros = Int where 0 <= it <= 2_000_000

test "no wait for the reader to take noise counts toward a stop, and a hang after it does" (
  delay: Micros,
  ends_in_noise: Bool,
) {
  sim.set_max_delay(0ms)
  given = "noise waiting*\nallow 1us start"
  text = "start\n{noise_lines(30)}{if ends_in_noise { "" } else { "start\n" }}"
  (outcome, _) = supervise(Script { steps: [:stdout(text)] }, 1us * delay, given: given)
  expect outcome.ending is :exited(0)

  began = Clock.monotonic()
  (hung, _) = supervise(Script { steps: [:stdout(text), :sleep(1h)] }, 1us * delay, given: given)
  expect hung.ending is :stopped(_)
  expect 5us * delay + 1us < Clock.monotonic() - began < 5us * delay + 300ms
}

test "a flood of noise into a device is stopped on time, unless that's a terminal" {
  Fs.files["/dev/stdout"] = []
  Terminal.attached = each(false, true)
  steps: List<ScriptStep> = [:stdout("start\n{noise_lines(300)}")]
  began = Clock.monotonic()
  (outcome, _) = supervise(Script { steps }, 100ms, given: "noise waiting*\nallow 1s start")
  if Terminal.attached {
    expect outcome.ending is :exited(0)
  } else {
    expect outcome.ending is :stopped(_) and Clock.monotonic() - began < 1.5s
  }
}

test "noise that was learned through a slow reader isn't stopped without one" {
  var steps: List<ScriptStep> = [:stdout("start\n")]
  for _ in 0..80 { steps.append([:stdout("waiting\n"), :sleep(500ms)]) }
  steps.append([:stdout("done\n"), :sleep(3s)])
  (outcome, watch) = supervise(Script { steps }, 1s, given: "noise waiting*")
  expect outcome.is_success() and not outcome.was_held_up

  var known = History.new()
  known.learn(watch.finish())
  expect supervise(Script { steps }, 0s, known, "noise waiting*").0.ending is :exited(0)
}

table Wait | length: Duration {
  no       | 0s
  brief    | 10ms
  short    | 100ms
  long     | 2s
}

// A bulky write takes more than one read.
data Write { after: Wait, is_error: Bool, is_bulky: Bool }
type Writes = List<Write> where 1 <= it.size <= 5

test "the line that was written last is a last line, however slow the reader is" (
  writes: Writes,
  reader: Wait,
) {
  var steps = List<ScriptStep>()
  for number, write in writes {
    bulk = if write.is_bulky { "x".repeat(150_000) } else { "" }
    text = "{bulk}\nline {number}\n"
    steps.append([
      :sleep(write.after.length),
      if write.is_error { :stderr(text) } else { :stdout(text) },
    ])
  }

  steps.push(:sleep(30s))
  last_lines = supervise(Script { steps }, reader.length).1.timeline.last_lines
  expect last_lines.any(line => line.text == "line {writes.size - 1}".bytes)

  // If the reader keeps up, there's no doubt about a line that comes well after the others.
  if reader is :no and writes[writes.size - 1].after is :short | :long {
    expect last_lines.size == 1
  }
}

// Each line is cut in two, and the command may end at once, while lull is still writing.
test "a noisy pause is taught in full however slow the reader is, or the run is held up" (
  writes: List<(Wait, Bool)>,
  delay: Micros,
) {
  sim.set_max_delay(0ms)
  var steps: List<ScriptStep> = [:stdout("start\n")], pause = 0s
  for (wait, is_error) in writes.first_items(10) + [(Wait.short, false)] {
    for piece in ["wait", "ing\n"] {
      steps.append([:sleep(wait.length), if is_error { :stderr(piece) } else { :stdout(piece) }])
      pause += wait.length
    }
  }

  steps.push(:stdout("done\n"))
  (outcome, watch) = supervise(Script { steps }, 1us * delay, given: "noise waiting*")
  expect outcome.is_success()

  // A look comes up to a quarter of a second after a write.
  if delay <= 1_000_000 { expect not outcome.was_held_up }
  if delay > 1_250_000 { expect outcome.was_held_up }
  if not outcome.was_held_up {
    expect pause <= watch.finish().longest["start"] <= pause + 1us * delay
  }
}

table Sent | kind: unix.SignalKind {
  int      | :int
  term     | :term
  hup      | :hup
  usr1     | :usr1
}

// Plays a process that the command has started and left to lull, and that only SIGKILL ends.
fn play_orphan(pid: Int) {
  _ = tasks.sleep(1s)
  Exec.orphans.push(exec.Orphan { pid, is_running: true })
  Process.live_pids.push(pid)
  Fs.files["/proc/{pid}/stat"] = []
  Machine.processes[pid] = unix.ProcessInfo {
    name: "cc",
    parent: Process.pid(),
    memory: none,
    start_time: 1,
  }

  for _ in 0..1000 {
    _ = tasks.sleep(100ms)
    if Process.sent_signals.any(sent => sent.pid == pid and sent.what is :kill) {
      Exec.orphans.clear()
      return
    }
  }
}

type Second = Int where 0 <= it <= 12

test "a stop gives its whole grace and then kills everything, whatever signals come during it" (
  sent: List<(Second, Sent)>,
  ignores_signals: Bool,
) {
  began = Clock.monotonic()
  for (second, signal) in sent.first_items(3) { Signals.after(61s + 1s * second, signal.kind) }
  ((outcome, _), _) = tasks.all(
    () => supervise(Script { steps: [:sleep(1h)], ignores_signals }, 0s),
    () => play_orphan(77),
  )
  expect outcome.ending == :stopped(false) and outcome.loss is none
  expect Exec.orphans.is_empty()
  expect 70s <= Clock.monotonic() - began < 71s
}

test "a SIGHUP that the command lived through doesn't cost a slow reader its output later" {
  Signals.after(1s, :hup)
  script = Script { steps: [:sleep(30s), :stdout("the results\n")], ignores_signals: true }
  (outcome, _) = supervise(script, 10s)
  expect outcome.ending is :exited(0) and outcome.loss is none
}

// A command that lives through signals runs for 20 s, so at least 8 s past the last of them.
test "a stalled reader is only given up on just after a signal has ended the command" (
  sent: List<(Second, Sent)>,
  ignores_signals: Bool,
) {
  began = Clock.monotonic()
  var first: Duration? = none
  for (second, signal) in sent.first_items(3) {
    at = 100ms + 1s * second
    Signals.after(at, signal.kind)
    if signal is not :usr1 { first = min(at, first else at) }
  }

  steps: List<ScriptStep> = [:stdout("a\n"), :sleep(20s), :stdout("b\n")]
  (outcome, _) = supervise(Script { steps, ignores_signals }, 1h)
  if first is some(at) and not ignores_signals {
    expect Clock.monotonic() - began < at + 3s
  } else {
    expect outcome.loss is none
  }
}
