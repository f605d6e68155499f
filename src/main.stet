// lull [OPTIONS] COMMAND [ARGUMENT...]
import cli
import exec
import io
import settings
import sockets
import unix
import ./history { History, Pause, Policy, RunCount }
import ./messages { say }
import ./relay
import ./report
import ./rules { Rules }
import ./store { Location }
import ./supervisor { Job, NotStarted, Outcome }
import ./watch { Watch }

// The exit codes are those of timeout(1).
const stopped_code: u8 = 124
const own_failure_code: u8 = 125
const not_runnable_code: u8 = 126
const missing_code: u8 = 127

// Only successful runs teach, and only if lull wasn't suspended or kept waiting.
claim before store.teach(_, _) {
  last supervisor.run returned outcome
    and outcome.ending is :exited(0)
    and outcome.loss is none
    and not outcome.was_interrupted
    and not outcome.was_held_up
}

// What it teaches is every pause that its watch saw.
claim before store.teach(_, lesson) {
  any supervisor.run(_, watch) returned _ {
    every template: Text, pause: Duration {
      if watch.has_seen(template, pause) { lesson.covers(template, pause) }
    }
  }
}

// Once the command has started, SIGUSR1 and SIGUSR2 stay caught, since only `receive_signals` lets
// any signals go again, and just its own.
claim before supervisor.start(_, _) {
  any Signals.open_queue(kinds) returned _ { kinds == [:usr1, :usr2] }
}

claim never uses Signals.release except [sockets.receive_signals]

// lull itself changes a file in no other way, apart from --forget.
claim never uses files except [
  files.read,
  store.teach,
  store.forget,
  exec.start,
  exec.start_detached,
]

// The command's output has one way through, and nothing else goes to standard output but --help and
// --show.
claim never uses Net.read except [relay.Channel.read]
claim never uses relay.Channel.read except [relay.Relay.pass_on]
claim never uses Stdout except [relay.Relay.pass_on, cli.read, cli.report, show]
claim never uses Net.write except [relay.Relay.pass_on, relay.Relay.end_line]

// Runs a command, and stops it when it goes quiet for longer than it usually does at that point.
data Options {
  default: Allowance = 15m,  // the silence allowed after a line with too little history
  min_runs: RunCount = 3,  // how many good runs a kind of line needs, to be learned
  slack: Pause = 5s,  // a learned allowance is twice the longest pause, plus this
  ceiling: Allowance?,  // lower a learned allowance to this, but not below its longest pause
  grace: Pause = 5s,  // the time between SIGTERM and SIGKILL
  learn: Bool,  // never stop this run, so that its pauses can be learned
  pty: Bool,  // give the command a terminal for its output, so that it doesn't buffer it
  rules: cli.File?,  // read the command's lines by the rules in this file
  name: Text?,  // use the history of this name, whatever the command and folder
  state: cli.File?,  // keep the histories in this folder
  show: Bool,  // print what has been learned, and run nothing
  forget: Bool,  // erase what has been learned, and run nothing
  program: cli.Setting,
  arguments: cli.Rest,
} where not (show and forget), "--show and --forget can't go together"

Options is cli.Cli {
  default as "-d --default TIME",
  slack as "--slack TIME",
  ceiling as "--ceiling TIME",
  grace as "--grace TIME",
  rules as "--rules FILE",
  name as "-n --name NAME",
  state as "--state FOLDER",
  program as "COMMAND",
  arguments as "ARGUMENT"
}

type Allowance = Duration where it > 0s, "has to be more than 0s"

fn main() -> u8 {
  // Nothing is run or erased unless the rules could be read.
  claim before dispatch(_, given) { read_rules returned given }
  claim if read_rules failed _ { result == 125 }

  options = cli.read<Options>("lull") catch e {
    return if cli.report(e) == 0 { 0 } else { own_failure_code }
  }

  dispatch(options, read_rules(options.rules)) catch e { complain(own_failure_code, "{e}") }
}

data BadRules { file: Text, line: rules.BadLine }

BadRules is Shown {
  fn text(self) -> LogLine { "{@file}: line {@line.number}: {@line.problem.message}" }
}

fn read_rules(option: cli.File?) -> Rules {
  file = option else return Rules {}
  contents = io.read(file.path())
  rules.parse(contents) catch line { fail BadRules { file: file.text(), line } }
}

fn dispatch(options: Options, given: Rules) -> u8 {
  // Whatever becomes of the history, the command is run, once, and keeps its exit code.
  claim if not options.show and not options.forget { succeeds and supervisor.run.calls.size == 1 }
  claim every supervisor.run(_, _) returned outcome {
    if outcome.ending is :exited(code) and outcome.loss is none | some(:reader_left) {
      succeeds and result == code
    }
  }

  // Lost output never passes for success, unless standard output's reader just left.
  claim every supervisor.run(_, _) returned outcome {
    outcome.loss is none | some(:reader_left) or (succeeds and result != 0)
  }

  // A stop is always explained, and never passes for success.
  claim after supervisor.run(_, _) returned outcome {
    if outcome.ending is :stopped(_) {
      report.stall called
        and succeeds
        and (result == 124 or result == 125 and outcome.loss is some(:failed(_)))
    }
  }

  // The run is judged by the user's own choices, and by the history that was read.
  claim before supervisor.run(job, watch) {
    job.may_stop == not options.learn
      and watch.policy.default == options.default
      and watch.policy.min_runs == options.min_runs
      and watch.policy.slack == options.slack
      and watch.policy.ceiling == options.ceiling
      and watch.policy.rules == given
      and watch.longest_silence() == 0s
      and every store.load(_) returned known { identical(watch.history, known) }
      and (store.load returned _ or watch.history.templates.is_empty())
  }

  claim before show(_, _) { options.show and supervisor.run never called }
  claim before store.forget(_) { options.forget }

  policy = Policy {
    default: options.default,
    min_runs: options.min_runs,
    slack: options.slack,
    ceiling: options.ceiling,
    rules: given,
  }

  if options.show {
    show(locate(options, given), policy)
    return 0
  }

  if options.forget {
    store.forget(locate(options, given))
    return 0
  }

  job = Job {
    program: options.program.setting(),
    arguments: options.arguments.texts(),
    has_pty: options.pty,
    may_stop: not options.learn,
    grace: options.grace,
  }

  // Trouble with the history is no reason to fail the user's command.
  location: Location? = locate(options, given) catch e {
    say("can't find the history, so every line gets the default and nothing is learned: {e}")
    none
  }

  run(job, policy, location) catch reason { report_not_started(job.program, reason) }
}

fn show(location: Location, policy: Policy) {
  io.write_stdout(report.overview(store.load(location), policy))
}

fn run(job: Job, policy: Policy, location: Location?) -> u8 {
  var watch = Watch.new(recall(location), policy)
  outcome = supervisor.run(job, edit watch)
  code = conclude(outcome, watch)
  if outcome.is_success() and location is some(found) {
    if outcome.was_held_up {
      say("this run's pauses weren't learned, since it was suspended or its output had to wait")
    } else {
      store.teach(found, watch.finish()) catch e { say("can't remember this run's pauses: {e}") }
    }
  }

  code
}

fn recall(location: Location?) -> History {
  found = location else return History.new()
  store.load(found) catch e {
    say("can't read the history, so every line gets the default: {e}")
    History.new()
  }
}

// This fails if there's no home folder, or the working folder has been deleted.
fn locate(options: Options, given: Rules) -> Location {
  Location {
    folder: state_folder(options),
    name: store.file_name(subject(options), options.pty, given),
  }
}

fn state_folder(options: Options) -> Path {
  options.state?.path()
    else settings.path("XDG_STATE_HOME/lull")
    else settings.path("HOME/.local/state/lull")
    else fail settings.invalid("HOME", "it isn't set, so use --state")
}

fn subject(options: Options) -> store.Subject {
  if options.name is some(name) { return :named(name) }
  var words: List<Text> = [options.program.text()]
  words.append(options.arguments.texts())
  :command(io.real_path("."), words)
}

// Says what went wrong, if anything did, and returns the exit code.
fn conclude(outcome: Outcome, watch: Watch) -> u8 {
  code = match outcome.ending {
    :exited(own_code) => own_code
    :killed(signal) => end_like_command(signal)
    :stopped(has_survivors) => {
      say(report.stall(watch))
      if has_survivors { say("some of its processes couldn't be killed") }
      stopped_code
    }
  }

  match outcome.loss {
    some(:failed(cause)) => complain(own_failure_code, "output was lost: {cause}")
    some(:on_standard_error) => if code == 0 { own_failure_code } else { code }
    some(:reader_left) | none => code
  }
}

// A shell only breaks out of a loop at Ctrl-C if its command died of the signal.
fn end_like_command(signal: Int) -> u8 {
  if unix.SignalKind.of_number(signal) is some(kind) and kind is :int | :term | :hup {
    Signals.exit_with_signal(kind)
  }

  u8(128 + signal)
}

fn report_not_started(program: Str, reason: NotStarted) -> u8 {
  match reason {
    :missing => complain(missing_code, "{program}: command not found")
    :not_runnable =>
      complain(not_runnable_code, "{program}: not a program that this machine can run")
    :refused(cause) => complain(not_runnable_code, "{program}: {cause}")
    :no_pty(cause) => complain(own_failure_code, "can't open a pseudo-terminal: {cause}")
  }
}

fn complain(code: u8, message: Str) -> u8 {
  say(message)
  code
}
