// These tests run the real main on a simulated machine, with scripted commands and simulated time.
// This file has the tests of running and stopping a command, and the helpers that it shares with
// the other subjects, in end_to_end/. The scripts in test/ use real processes.
import bytes
import exec { Script, ScriptStep }
import server/scenarios { CommandResult, read_file_bytes, run_command }

with scenarios

pub fn with_lull(settings: [Str] = ["HOME=/home/ann"], scene: fn()) {
  scenarios.run(main, autostart: false, settings: settings, files: [("/proc/version", "")], scene)
}

// Runs lull on a command named build, which takes these steps.
pub fn run_build(steps: [ScriptStep], options: Str = "", code: Int = 0) -> CommandResult {
  Exec.register_once("build", Script { steps, code })
  run_command("{options} build")
}

// A build that pauses for this long in its checks, and then while it links.
pub fn build(checking: Duration, linking: Duration) -> List<ScriptStep> {
  [:stdout("check 1 of 9\n"), :sleep(checking), :stdout("linking out/app\n"), :sleep(linking)]
}

// Three good runs, which are enough to learn the build.
pub fn train(options: Str = "") {
  for checking in [1s, 2s, 1s] {
    expect run_build(build(checking, 1s), options).exit_code == 0
  }
}

// Whether a hang in the checks is caught long before the default.
pub fn has_learned(options: Str = "") -> Bool {
  run_build(build(20s, 0s), options, code: 1).exit_code == 124
}

// A run of the build, with the history that `remembered_run_count` reads.
pub const one_run = "--state state --name ci build"

// How many runs the history has, or none if it can't be read.
pub fn remembered_run_count() -> Int? {
  saved = try read_file_bytes("state/{store.file_name(:named("ci"))}")
  (try bytes.try_decode<History>(saved)).pauses_after("linking *").size
}

test "each stream's output and the exit code pass through" (writes: List<(Bool, Text)>, code: u8) {
  var steps = List<ScriptStep>(), expected = CommandResult { exit_code: code }
  for (is_error, text) in writes {
    steps.push(if is_error { :stderr(text) } else { :stdout(text) })
    if is_error { expected.stderr.add(text) } else { expected.stdout.add(text) }
  }

  with_lull(() => { expect run_build(steps, code: code) == expected })
}

test "what follows the command's name is the command's" {
  with_lull(() => {
    Exec.register("build", Script {})
    expect run_command("build --help -- 'a b'") == CommandResult {}
    expect Exec.calls.last() == ["build", "--help", "--", "a b"]
  })
}

test "lull's own failures have codes of their own" {
  with_lull(() => {
    Exec.only_scripts = true
    Exec.register("notes", Script { runnable: false })
    expect run_command("nothing")
      == CommandResult { exit_code: 127, stderr: "lull: nothing: command not found\n" }
    expect run_command("notes").exit_code == 126
    expect run_command("").exit_code == 125
    expect run_command("--nonsense build").exit_code == 125
    expect run_command("--help").exit_code == 0
  })
}

test "a silence past the default stops the command, and shows its last line" {
  with_lull(() => {
    began = Clock.monotonic()
    expect run_build([:stdout("check 1\n"), :sleep(1h)], "-d 10s") == CommandResult {
      exit_code: 124,
      stdout: "check 1\n",
      stderr: """
        lull: stopped the command after 10s of silence
          last line:    check 1
          usual pauses: none remembered
          allowance:    10s (the default, until it's been in 3 good runs)

        """,
    }

    expect 10s < Clock.monotonic() - began < 11s
    expect not Exec.signals.has(:kill)
  })
}

test "the allowance is for each silence, and not for the whole run" {
  with_lull(() => {
    steps: List<ScriptStep> = [:sleep(9s), :stdout("a"), :sleep(9s), :stderr("b"), :sleep(9s)]
    expect run_build(steps, "-d 10s") == CommandResult { stdout: "a", stderr: "b" }
    expect run_build([:sleep(11s)], "-d 10s").stderr.contains("(no output yet)")
    expect run_command("-d 0s build").exit_code == 125
  })
}

test "a report shows each stream's own line, if the two came together" {
  with_lull(() => {
    steps: List<ScriptStep> = [:stdout("linking"), :sleep(10ms), :stderr("warning\n"), :sleep(1h)]
    last_lines =
      run_build(steps, "-d 10s").stderr.lines().filter(line => line.contains("last line"))
    expect last_lines == ["  last line:    linking", "  last line:    warning"]
  })
}

test "a command that ignores SIGTERM is heard out for the grace period, and then killed" {
  with_lull(() => {
    steps: List<ScriptStep> = [:stdout("a\n"), :sleep(12s), :stderr("tidying"), :sleep(1h)]
    Exec.register("build", Script { steps, ignores_signals: true })
    began = Clock.monotonic()
    result = run_command("-d 10s --grace 3s build")
    expect result.exit_code == 124 and Exec.signals.has(:kill)
    expect result.stderr.starts_with("tidying\nlull: stopped")
    expect result.stderr.contains("last line:    a\n")
    expect 13s < Clock.monotonic() - began < 14s
  })
}
