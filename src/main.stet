// lull [OPTIONS] COMMAND [ARGUMENT...]
import cli
import ./messages { say }
import ./supervisor { Job, NotStarted, Outcome }

// The exit codes are those of timeout(1).
const own_failure_code: u8 = 125
const not_runnable_code: u8 = 126
const missing_code: u8 = 127

// Runs a command, and stops it when it goes quiet for longer than it usually does at that point.
data Options { program: cli.Setting, arguments: cli.Rest }

Options is cli.Cli { program as "COMMAND", arguments as "ARGUMENT" }

fn main() -> u8 {
  options = cli.read<Options>("lull") catch e {
    return if cli.report(e) == 0 { 0 } else { own_failure_code }
  }

  run(options) catch reason { report_not_started(options.program.text(), reason) }
}

fn run(options: Options) -> u8 {
  job = Job { program: options.program.setting(), arguments: options.arguments.texts() }
  exit_code(supervisor.run(job))
}

fn exit_code(outcome: Outcome) -> u8 {
  if outcome.loss is some(:failed(cause)) {
    return complain(own_failure_code, "output was lost: {cause}")
  }

  match outcome.ending {
    :exited(code) => code
    :killed(signal) => u8(128 + signal)
  }
}

fn report_not_started(program: Str, reason: NotStarted) -> u8 {
  match reason {
    :missing => complain(missing_code, "{program}: command not found")
    :not_runnable => complain(not_runnable_code, "{program}: not a binary, and has no #! line")
    :refused(cause) => complain(not_runnable_code, "{program}: {cause}")
  }
}

fn complain(code: u8, message: Str) -> u8 {
  say(message)
  code
}
