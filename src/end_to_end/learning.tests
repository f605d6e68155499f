// Which runs teach, and how what they taught decides a stop.
import exec { Script, ScriptStep }
import server/scenarios { CommandResult, run_command, start_command, wait }
import ../main { build, has_learned, run_build, train, with_lull }

with scenarios

// The pauses are whole seconds apart from every allowance, so the tick can't decide a case.
type Phase = check | compile | link

table Length | seconds: Int {
  brief      | 1
  middling   | 8
  long       | 30
}

data Trial { phases: Phases, is_good: Bool }
type Phases = List<(Phase, Length)> where it.size <= 4
type Trials = List<Trial> where it.size <= 8

// The spec, in whole seconds, for `-d 20s --min-runs 2 --slack 3s`.
fn model_allowance(phase: Phase, good_runs: [Trial]) -> Int {
  var runs = 0, longest = 0
  for trial in good_runs {
    if trial.phases.any(((each, _)) => each == phase) { runs += 1 }
    for (each, length) in trial.phases {
      if each == phase { longest = max(longest, length.seconds) }
    }
  }

  if runs < 2 { 20 } else { 2 * longest + 3 }
}

test "ten silent minutes are fine while linking, and ten seconds aren't during the checks" {
  with_lull(() => {
    for checking in [1s, 2s, 1s] { expect run_build(build(checking, 10m)).exit_code == 0 }
    expect run_build(build(10s, 10m)) == CommandResult {
      exit_code: 124,
      stdout: "check 1 of 9\n",
      stderr: """
        lull: stopped the command after 9s of silence
          last line:    check 1 of 9
          usual pauses: 1s to 2s, typically 1s, in 3 good runs
          allowance:    9s (learned)

        """,
    }

    expect run_build(build(1s, 10m), "-d 10s").exit_code == 0
  })
}

test "a series of runs is stopped just where a plain model says" (trials: Trials) {
  with_lull(() => {
    var good_runs = List<Trial>()
    for number, trial in trials {
      var steps = List<ScriptStep>(), printed = "", stalled_at: Text? = none
      for (phase, length) in trial.phases {
        line = "{phase.name} {number}"
        steps.append([:stdout("{line}\n"), :sleep(1s * length.seconds)])
        if stalled_at is none {
          printed.add("{line}\n")
          if length.seconds > model_allowance(phase, good_runs) { stalled_at = line }
        }
      }

      code = if trial.is_good { 0 } else { 1 }
      result = run_build(steps, "-d 20s --min-runs 2 --slack 3s", code)
      if stalled_at is some(line) {
        expect result.exit_code == 124 and result.stdout == printed
        expect result.stderr.contains("last line:    {line}\n")
      } else {
        expect result == CommandResult { exit_code: code, stdout: printed }
        if trial.is_good { good_runs.push(trial) }
      }
    }
  })
}

test "runs that fail or are stopped teach nothing" {
  with_lull(() => {
    for _ in 0..3 {
      expect run_build(build(1s, 1s), code: 1).exit_code == 1
      expect run_build(build(1s, 1m), "-d 5s").exit_code == 124
    }

    expect not has_learned("--min-runs 1")
    train()
    expect has_learned()
    expect not has_learned("--min-runs 4")
    expect not has_learned("--slack 20s")
  })
}

test "a command that fails or isn't found leaves no history" {
  with_lull(() => {
    Exec.only_scripts = true
    expect run_build([:stdout("checking\n")], "-n bad", code: 3)
      == CommandResult { exit_code: 3, stdout: "checking\n" }
    expect run_command("-n bad ./nothing").exit_code == 127
    expect run_command("-n bad --show x").stdout == "Nothing has been learned about this command.\n"
  })
}

test "a run whose reader left teaches nothing" {
  with_lull(() => {
    Exec.register_once("build", Script { steps: build(2s, 0s), ignores_signals: true })
    process = start_command("build")
    wait(1s)
    process.close_output()
    expect process.wait_for_exit(1m) == 0
    expect not has_learned("--min-runs 1")
  })
}

test "--learn lets a step that has become slower finish, and be learned" {
  with_lull(() => {
    train()
    expect run_build(build(1m, 1s)).exit_code == 124
    expect run_build(build(1m, 1s), "--learn -d 1s").exit_code == 0
    expect run_build(build(1m, 1s)).exit_code == 0
  })
}

test "steps that end in an ellipsis are told apart" {
  with_lull(() => {
    linking: List<ScriptStep> = [:stdout("Linking…\n"), :sleep(10m)]
    for _ in 0..3 {
      expect run_build([:stdout("Checking…\n"), :sleep(1s)] + linking).exit_code == 0
    }

    expect run_build([:stdout("Checking…\n"), :sleep(10s)] + linking).exit_code == 124
  })
}

test "steps in Chinese are told apart, whatever their numbers" {
  with_lull(() => {
    for _ in 0..3 {
      expect run_build([:stdout("正在检查第3个文件\n")]).exit_code == 0
    }

    expect run_build([:stdout("正在链接12个目标\n"), :sleep(2s)], "--slack 500ms")
      == CommandResult { stdout: "正在链接12个目标\n" }

    hung =
      run_build([:stdout("正在检查第47个文件\n"), :sleep(3s), :stdout("late\n")], "--slack 500ms")
    expect hung.exit_code == 124 and hung.stdout == "正在检查第47个文件\n"
    expect hung.stderr.contains("(learned)")
  })
}

test "a slow step keeps its allowance when its counter's padding changes" {
  with_lull(() => {
    options = "-n build --min-runs 1 --slack 1s"
    for counter in ["[10/12]", "[ 9/12]"] {
      steps: List<ScriptStep> = [
        :stdout("[ 1/12] cc a.c\n{counter} cc big.c\n"),
        :sleep(2s),
        :stdout("[100%] Built (10)\n"),
      ]

      expect run_build(steps, options).exit_code == 0
    }

    hung = run_build([:stdout("[ 98%] Built (9 )\n"), :sleep(4s), :stdout("late\n")], options)
    expect hung.exit_code == 124 and hung.stdout == "[ 98%] Built (9 )\n"
    expect hung.stderr.contains("(learned)")
  })
}

test "lines that differ in padding are learned as one, unless it's in an open row of masks" {
  with_lull(() => {
    lines = """
      [9 /12] ld a.o b.o
      [10/12] ld c.o d.o
      step 9 /12
      step 10/12
      rows 1- 9
      rows 1-10
      第 9 个，进度： 9%
      第10个，进度：10%
      [ ok ] done

      """

    expect run_build([:stdout(lines)]).exit_code == 0
    listed = run_command("--show build").stdout
    expect listed.lines().filter_map(row => row.cut_text("in 1 good run").1?.trim()) == [
      "(the start)", "[*] ld * *", "step * *", "step *", "rows *", "第*个，进度*%", "[ ok ] done",
    ]
  })
}
