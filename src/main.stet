// lull [OPTIONS] COMMAND [ARGUMENT...]
import cli
import ./history { History, Pause, Policy }
import ./messages { say }
import ./report
import ./supervisor { Job, NotStarted, Outcome }
import ./watch { Watch }

// The exit codes are those of timeout(1).
const stopped_code: u8 = 124
const own_failure_code: u8 = 125
const not_runnable_code: u8 = 126
const missing_code: u8 = 127

// Runs a command, and stops it when it goes quiet for longer than it usually does at that point.
data Options {
  default: Allowance = 15m,  // the silence allowed after a line with too little history
  grace: Pause = 5s,         // the time between SIGTERM and SIGKILL
  program: cli.Setting,
  arguments: cli.Rest,
}

Options is cli.Cli {
  default as "-d --default TIME",
  grace as "--grace TIME",
  program as "COMMAND",
  arguments as "ARGUMENT"
}

type Allowance = Duration where it > 0s, "has to be more than 0s"

fn main() -> u8 {
  options = cli.read<Options>("lull") catch e {
    return if cli.report(e) == 0 { 0 } else { own_failure_code }
  }

  run(options) catch reason { report_not_started(options.program.text(), reason) }
}

fn run(options: Options) -> u8 {
  job = Job {
    program: options.program.setting(),
    arguments: options.arguments.texts(),
    grace: options.grace,
  }

  var run_watch =
    Watch.new(History.new(), Policy { default: options.default, min_runs: 3, slack: 5s })
  outcome = supervisor.run(job, edit run_watch)
  conclude(outcome, run_watch)
}

// Says what went wrong, if anything did, and returns the exit code.
fn conclude(outcome: Outcome, run_watch: Watch) -> u8 {
  code = match outcome.ending {
    :exited(own_code) => own_code
    :killed(signal) => u8(128 + signal)
    :stopped(has_survivors) => {
      say(report.stall(run_watch))
      if has_survivors { say("some of its processes couldn't be killed") }
      stopped_code
    }
  }

  if outcome.loss is some(:failed(cause)) {
    return complain(own_failure_code, "output was lost: {cause}")
  }

  code
}

fn report_not_started(program: Str, reason: NotStarted) -> u8 {
  match reason {
    :missing => complain(missing_code, "{program}: command not found")
    :not_runnable => complain(not_runnable_code, "{program}: not a binary, and has no #! line")
    :refused(cause) => complain(not_runnable_code, "{program}: {cause}")
  }
}

fn complain(code: u8, message: Str) -> u8 {
  say(message)
  code
}
