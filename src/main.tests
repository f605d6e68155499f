// These tests run the real main on a simulated machine, with scripted commands and simulated time.
// This file has the tests of running and stopping a command, and the helpers that it shares with
// the other subjects, in end_to_end/. The scripts in test/ use real processes.
import bytes
import exec { Script, ScriptStep }
import server/scenarios {
  CommandResult, read_file_bytes, run_command, start_command, wait, write_file,
}

with scenarios

pub fn with_lull(settings: [Str] = ["HOME=/home/ann"], scene: fn()) {
  scenarios.run(main, autostart: false, settings: settings, files: [("/proc/version", "")], scene)
}

// Runs lull on a command named build, which takes these steps.
pub fn run_build(steps: [ScriptStep], options: Str = "", code: Int = 0) -> CommandResult {
  Exec.register_once("build", Script { steps, code })
  run_command("{options} build")
}

// A build that pauses for this long in its checks, and then while it links.
pub fn build(checking: Duration, linking: Duration) -> List<ScriptStep> {
  [:stdout("check 1 of 9\n"), :sleep(checking), :stdout("linking out/app\n"), :sleep(linking)]
}

// Three good runs, which are enough to learn the build.
pub fn train(options: Str = "") {
  for checking in [1s, 2s, 1s] {
    expect run_build(build(checking, 1s), options).exit_code == 0
  }
}

// Whether a hang in the checks is caught long before the default.
pub fn has_learned(options: Str = "") -> Bool {
  run_build(build(20s, 0s), options, code: 1).exit_code == 124
}

// A run of the build, with the history that `remembered_run_count` reads.
pub const one_run = "--state state --name ci build"

// How many runs the history has, or none if it can't be read.
pub fn remembered_run_count() -> Int? {
  saved = try read_file_bytes("state/{store.file_name(:named("ci"))}")
  (try bytes.try_decode<History>(saved)).pauses_after("linking *").size
}

test "each stream's output and the exit code pass through" (writes: List<(Bool, Text)>, code: u8) {
  var steps = List<ScriptStep>(), expected = CommandResult { exit_code: code }
  for (is_error, text) in writes {
    steps.push(if is_error { :stderr(text) } else { :stdout(text) })
    if is_error { expected.stderr.add(text) } else { expected.stdout.add(text) }
  }

  with_lull(() => { expect run_build(steps, code: code) == expected })
}

test "what follows the command's name is the command's" {
  with_lull(() => {
    Exec.register("build", Script {})
    expect run_command("build --help -- 'a b'") == CommandResult {}
    expect Exec.calls.last() == ["build", "--help", "--", "a b"]
  })
}

test "lull's own failures have codes of their own" {
  with_lull(() => {
    Exec.only_scripts = true
    Exec.register("notes", Script { runnable: false })
    expect run_command("nothing")
      == CommandResult { exit_code: 127, stderr: "lull: nothing: command not found\n" }
    expect run_command("notes").exit_code == 126
    expect run_command("").exit_code == 125
    expect run_command("--nonsense build").exit_code == 125
    expect run_command("--help").exit_code == 0
  })
}

test "a silence past the default stops the command, and shows its last line" {
  with_lull(() => {
    began = Clock.monotonic()
    expect run_build([:stdout("check 1\n"), :sleep(1h)], "-d 10s") == CommandResult {
      exit_code: 124,
      stdout: "check 1\n",
      stderr: """
        lull: stopped the command after 10s of silence
          last line:    check 1
          usual pauses: none remembered
          allowance:    10s (the default, until it's been in 3 good runs)

        """,
    }

    expect 10s < Clock.monotonic() - began < 11s
    expect not Exec.signals.has(:kill)
  })
}

test "the allowance is for each silence, and not for the whole run" {
  with_lull(() => {
    steps: List<ScriptStep> = [:sleep(9s), :stdout("a"), :sleep(9s), :stderr("b"), :sleep(9s)]
    expect run_build(steps, "-d 10s") == CommandResult { stdout: "a", stderr: "b" }
    expect run_build([:sleep(11s)], "-d 10s").stderr.contains("(no output yet)")
    expect run_command("-d 0s build").exit_code == 125
  })
}

test "a report shows each stream's own line, if the two came together" {
  with_lull(() => {
    steps: List<ScriptStep> = [:stdout("linking"), :sleep(10ms), :stderr("warning\n"), :sleep(1h)]
    last_lines =
      run_build(steps, "-d 10s").stderr.lines().filter(line => line.contains("last line"))
    expect last_lines == ["  last line:    linking", "  last line:    warning"]
  })
}

test "a command that ignores SIGTERM is heard out for the grace period, and then killed" {
  with_lull(() => {
    steps: List<ScriptStep> = [:stdout("a\n"), :sleep(12s), :stderr("tidying"), :sleep(1h)]
    Exec.register("build", Script { steps, ignores_signals: true })
    began = Clock.monotonic()
    result = run_command("-d 10s --grace 3s build")
    expect result.exit_code == 124 and Exec.signals.has(:kill)
    expect result.stderr.starts_with("tidying\nlull: stopped")
    expect result.stderr.contains("last line:    a\n")
    expect 13s < Clock.monotonic() - began < 14s
  })
}

test "ten silent minutes are fine while linking, and ten seconds aren't during the checks" {
  with_lull(() => {
    for checking in [1s, 2s, 1s] { expect run_build(build(checking, 10m)).exit_code == 0 }
    expect run_build(build(10s, 10m)) == CommandResult {
      exit_code: 124,
      stdout: "check 1 of 9\n",
      stderr: """
        lull: stopped the command after 9s of silence
          last line:    check 1 of 9
          usual pauses: 1s to 2s, typically 1s, in 3 good runs
          allowance:    9s (learned)

        """,
    }

    expect run_build(build(1s, 10m), "-d 10s").exit_code == 0
  })
}

test "steps that end in an ellipsis are told apart" {
  with_lull(() => {
    linking: List<ScriptStep> = [:stdout("Linking…\n"), :sleep(10m)]
    for _ in 0..3 {
      expect run_build([:stdout("Checking…\n"), :sleep(1s)] + linking).exit_code == 0
    }

    expect run_build([:stdout("Checking…\n"), :sleep(10s)] + linking).exit_code == 124
  })
}

test "steps in Chinese are told apart, whatever their numbers" {
  with_lull(() => {
    for _ in 0..3 {
      expect run_build([:stdout("正在检查第3个文件\n")]).exit_code == 0
    }

    expect run_build([:stdout("正在链接12个目标\n"), :sleep(2s)], "--slack 500ms")
      == CommandResult { stdout: "正在链接12个目标\n" }

    hung =
      run_build([:stdout("正在检查第47个文件\n"), :sleep(3s), :stdout("late\n")], "--slack 500ms")
    expect hung.exit_code == 124 and hung.stdout == "正在检查第47个文件\n"
    expect hung.stderr.contains("(learned)")
  })
}

// The pauses are whole seconds apart from every allowance, so the tick can't decide a case.
type Phase = check | compile | link

table Length | seconds: Int {
  brief      | 1
  middling   | 8
  long       | 30
}

data Trial { phases: Phases, is_good: Bool }
type Phases = List<(Phase, Length)> where it.size <= 4
type Trials = List<Trial> where it.size <= 8

// The spec, in whole seconds, for `-d 20s --min-runs 2 --slack 3s`.
fn model_allowance(phase: Phase, good_runs: [Trial]) -> Int {
  var runs = 0, longest = 0
  for trial in good_runs {
    if trial.phases.any(((each, _)) => each == phase) { runs += 1 }
    for (each, length) in trial.phases {
      if each == phase { longest = max(longest, length.seconds) }
    }
  }

  if runs < 2 { 20 } else { 2 * longest + 3 }
}

test "a series of runs is stopped just where a plain model says" (trials: Trials) {
  with_lull(() => {
    var good_runs = List<Trial>()
    for number, trial in trials {
      var steps = List<ScriptStep>(), printed = "", stalled_at: Text? = none
      for (phase, length) in trial.phases {
        line = "{phase.name} {number}"
        steps.append([:stdout("{line}\n"), :sleep(1s * length.seconds)])
        if stalled_at is none {
          printed.add("{line}\n")
          if length.seconds > model_allowance(phase, good_runs) { stalled_at = line }
        }
      }

      code = if trial.is_good { 0 } else { 1 }
      result = run_build(steps, "-d 20s --min-runs 2 --slack 3s", code)
      if stalled_at is some(line) {
        expect result.exit_code == 124 and result.stdout == printed
        expect result.stderr.contains("last line:    {line}\n")
      } else {
        expect result == CommandResult { exit_code: code, stdout: printed }
        if trial.is_good { good_runs.push(trial) }
      }
    }
  })
}

test "runs that fail or are stopped teach nothing" {
  with_lull(() => {
    for _ in 0..3 {
      expect run_build(build(1s, 1s), code: 1).exit_code == 1
      expect run_build(build(1s, 1m), "-d 5s").exit_code == 124
    }

    expect not has_learned("--min-runs 1")
    train()
    expect has_learned()
    expect not has_learned("--min-runs 4")
    expect not has_learned("--slack 20s")
  })
}

test "--learn lets a step that has become slower finish, and be learned" {
  with_lull(() => {
    train()
    expect run_build(build(1m, 1s)).exit_code == 124
    expect run_build(build(1m, 1s), "--learn -d 1s").exit_code == 0
    expect run_build(build(1m, 1s)).exit_code == 0
  })
}

test "a run whose reader left teaches nothing" {
  with_lull(() => {
    Exec.register_once("build", Script { steps: build(2s, 0s), ignores_signals: true })
    process = start_command("build")
    wait(1s)
    process.close_output()
    expect process.wait_for_exit(1m) == 0
    expect not has_learned("--min-runs 1")
  })
}

// Runs a build that's silent for this long after "linking", and is learned from one good run.
fn link(pause: Duration, options: Str = "", code: Int = 0) -> CommandResult {
  steps: List<ScriptStep> = [:stdout("linking\n"), :sleep(pause), :stdout("done\n")]
  run_build(steps, "-n build --min-runs 1 {options}", code)
}

test "a ceiling is only for its own run, and shares the history" {
  with_lull(() => {
    expect link(200ms) == CommandResult { stdout: "linking\ndone\n" }

    hung = link(6s, "--slack 30s --ceiling 2s")
    expect hung.exit_code == 124 and hung.stdout == "linking\n"
    expect hung.stderr.contains("after 2s of silence") and hung.stderr.contains("2s (ceiling)")
    expect run_command("-n build --min-runs 1 --slack 30s --ceiling 2s --show x").stdout
      .lines()
      .any(line => line.starts_with("2s (ceiling)") and line.ends_with("linking"))
    expect link(3s, "--slack 30s", code: 3)
      == CommandResult { exit_code: 3, stdout: "linking\ndone\n" }

    within = link(6s, "--slack 1s --ceiling 1h")
    expect within.exit_code == 124 and within.stdout == "linking\n"
    expect within.stderr.contains("allowance:    1.4s (learned)")

    // What a run with a ceiling teaches is kept, for the runs without one too.
    expect link(1.5s, "--slack 30s --ceiling 2s").exit_code == 0
    expect link(3s, "--slack 1s").exit_code == 0
  })
}

test "a ceiling leaves the default and --learn alone" {
  with_lull(() => {
    expect link(200ms).exit_code == 0
    fetch: List<ScriptStep> = [:stdout("fetching\n"), :sleep(2s), :stdout("fetched\n")]
    expect run_build(fetch, "-n build --min-runs 1 --slack 30s --ceiling 1s -d 6s")
      == CommandResult { stdout: "fetching\nfetched\n" }
    expect link(2s, "--slack 30s --ceiling 1s --learn")
      == CommandResult { stdout: "linking\ndone\n" }
  })
}

test "a ceiling never stops a remembered pause, or one that a rule allows" {
  with_lull(() => {
    expect link(10s).exit_code == 0
    expect link(10s, "--ceiling 2s").exit_code == 0
    expect link(11s, "--ceiling 2s").stderr.contains("allowance:    10s (learned)")

    write_file("rules", "allow 15s linking\n")
    expect link(10s, "--rules rules --ceiling 2s").exit_code == 0
    expect link(16s, "--rules rules --ceiling 2s").stderr.contains("allowance:    15s (rule)")
    expect link(14s, "--rules rules --ceiling 2s").exit_code == 0
  })
}

test "a bad ceiling gives 125, and nothing is run or erased" {
  time = each("0s", "0", "-5s", "soon", "12", "''")
  with_lull(() => {
    train()
    for action in ["", "--show", "--forget"] {
      result = run_command("--ceiling {time} {action} build")
      expect result.exit_code == 125 and result.stdout == ""
      expect result.stderr.lines()[0].contains("--ceiling")
    }

    expect Exec.calls.size == 3 and has_learned()
    expect run_command("--help").stdout.contains("--ceiling TIME")
  })
}

test "a hang in a ten-minute link is stopped at a ceiling of twelve, and the report says so" {
  with_lull(() => {
    expect link(10m).exit_code == 0
    expect link(1h, "--ceiling 12m") == CommandResult {
      exit_code: 124,
      stdout: "linking\n",
      stderr: """
        lull: stopped the command after 12m00s of silence
          last line:    linking
          usual pauses: 10m00s, in 1 good run
          allowance:    12m00s (ceiling)

        """,
    }
  })
}

test "--show marks just the allowances that were lowered to the ceiling" {
  with_lull(() => {
    write_file("rules", "allow 9s less\nallow 20s same\nallow 20s idle\nallow 25s more")
    var steps = List<ScriptStep>()
    for (line, pause) in [
      ("quick", 1s),
      ("lowered", 10s),
      ("slow", 30s),
      ("less", 10s),
      ("same", 10s),
      ("idle", 1s),
      ("more", 15s),
    ] {
      steps.append([:stdout("{line}\n"), :sleep(pause)])
    }

    expect run_build(steps, "--rules rules --learn").exit_code == 0
    expect run_command("--rules rules --min-runs 1 --ceiling 20s --show build").stdout == """
      ALLOWANCE      USUAL PAUSES        AFTER
      5s             2ms, in 1 good run  (the start)
      7s             1s, in 1 good run   quick
      20s (ceiling)  10s, in 1 good run  lowered
      30s            30s, in 1 good run  slow
      20s (ceiling)  10s, in 1 good run  rule: less
      20s (ceiling)  10s, in 1 good run  rule: same
      20s (rule)     1s, in 1 good run   rule: idle
      25s (rule)     15s, in 1 good run  rule: more

      """

    // With too little history nothing is lowered, even if the default is the ceiling.
    for ceiling in ["1s", "20s"] {
      expect run_command("--rules rules -d 20s --ceiling {ceiling} --show build")
        == run_command("--rules rules -d 20s --show build")
    }
  })
}

test "a slow step keeps its allowance when its counter's padding changes" {
  with_lull(() => {
    options = "-n build --min-runs 1 --slack 1s"
    for counter in ["[10/12]", "[ 9/12]"] {
      steps: List<ScriptStep> = [
        :stdout("[ 1/12] cc a.c\n{counter} cc big.c\n"),
        :sleep(2s),
        :stdout("[100%] Built (10)\n"),
      ]

      expect run_build(steps, options).exit_code == 0
    }

    hung = run_build([:stdout("[ 98%] Built (9 )\n"), :sleep(4s), :stdout("late\n")], options)
    expect hung.exit_code == 124 and hung.stdout == "[ 98%] Built (9 )\n"
    expect hung.stderr.contains("(learned)")
  })
}
