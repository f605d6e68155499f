// Runs and listings under --ceiling.
import exec { ScriptStep }
import server/scenarios { CommandResult, run_command, write_file }
import ../main { has_learned, run_build, train, with_lull }

with scenarios

// Runs a build that's silent for this long after "linking", and is learned from one good run.
fn link(pause: Duration, options: Str = "", code: Int = 0) -> CommandResult {
  steps: List<ScriptStep> = [:stdout("linking\n"), :sleep(pause), :stdout("done\n")]
  run_build(steps, "-n build --min-runs 1 {options}", code)
}

test "a ceiling is only for its own run, and shares the history" {
  with_lull(() => {
    expect link(200ms) == CommandResult { stdout: "linking\ndone\n" }

    hung = link(6s, "--slack 30s --ceiling 2s")
    expect hung.exit_code == 124 and hung.stdout == "linking\n"
    expect hung.stderr.contains("after 2s of silence") and hung.stderr.contains("2s (ceiling)")
    expect run_command("-n build --min-runs 1 --slack 30s --ceiling 2s --show x").stdout
      .lines()
      .any(line => line.starts_with("2s (ceiling)") and line.ends_with("linking"))
    expect link(3s, "--slack 30s", code: 3)
      == CommandResult { exit_code: 3, stdout: "linking\ndone\n" }

    within = link(6s, "--slack 1s --ceiling 1h")
    expect within.exit_code == 124 and within.stdout == "linking\n"
    expect within.stderr.contains("allowance:    1.4s (learned)")

    // What a run with a ceiling teaches is kept, for the runs without one too.
    expect link(1.5s, "--slack 30s --ceiling 2s").exit_code == 0
    expect link(3s, "--slack 1s").exit_code == 0
  })
}

test "a ceiling leaves the default and --learn alone" {
  with_lull(() => {
    expect link(200ms).exit_code == 0
    fetch: List<ScriptStep> = [:stdout("fetching\n"), :sleep(2s), :stdout("fetched\n")]
    expect run_build(fetch, "-n build --min-runs 1 --slack 30s --ceiling 1s -d 6s")
      == CommandResult { stdout: "fetching\nfetched\n" }
    expect link(2s, "--slack 30s --ceiling 1s --learn")
      == CommandResult { stdout: "linking\ndone\n" }
  })
}

test "a ceiling never stops a remembered pause, or one that a rule allows" {
  with_lull(() => {
    expect link(10s).exit_code == 0
    expect link(10s, "--ceiling 2s").exit_code == 0
    expect link(11s, "--ceiling 2s").stderr.contains("allowance:    10s (learned)")

    write_file("rules", "allow 15s linking\n")
    expect link(10s, "--rules rules --ceiling 2s").exit_code == 0
    expect link(16s, "--rules rules --ceiling 2s").stderr.contains("allowance:    15s (rule)")
    expect link(14s, "--rules rules --ceiling 2s").exit_code == 0
  })
}

test "a hang in a ten-minute link is stopped at a ceiling of twelve, and the report says so" {
  with_lull(() => {
    expect link(10m).exit_code == 0
    expect link(1h, "--ceiling 12m") == CommandResult {
      exit_code: 124,
      stdout: "linking\n",
      stderr: """
        lull: stopped the command after 12m00s of silence
          last line:    linking
          usual pauses: 10m00s, in 1 good run
          allowance:    12m00s (ceiling)

        """,
    }
  })
}

test "--show marks just the allowances that were lowered to the ceiling" {
  with_lull(() => {
    write_file("rules", "allow 9s less\nallow 20s same\nallow 20s idle\nallow 25s more")
    var steps = List<ScriptStep>()
    for (line, pause) in [
      ("quick", 1s),
      ("lowered", 10s),
      ("slow", 30s),
      ("less", 10s),
      ("same", 10s),
      ("idle", 1s),
      ("more", 15s),
    ] {
      steps.append([:stdout("{line}\n"), :sleep(pause)])
    }

    expect run_build(steps, "--rules rules --learn").exit_code == 0
    expect run_command("--rules rules --min-runs 1 --ceiling 20s --show build").stdout == """
      ALLOWANCE      USUAL PAUSES        AFTER
      5s             2ms, in 1 good run  (the start)
      7s             1s, in 1 good run   quick
      20s (ceiling)  10s, in 1 good run  lowered
      30s            30s, in 1 good run  slow
      20s (ceiling)  10s, in 1 good run  rule: less
      20s (ceiling)  10s, in 1 good run  rule: same
      20s (rule)     1s, in 1 good run   rule: idle
      25s (rule)     15s, in 1 good run  rule: more

      """

    // With too little history nothing is lowered, even if the default is the ceiling.
    for ceiling in ["1s", "20s"] {
      expect run_command("--rules rules -d 20s --ceiling {ceiling} --show build")
        == run_command("--rules rules -d 20s --show build")
    }
  })
}

test "a bad ceiling gives 125, and nothing is run or erased" {
  time = each("0s", "0", "-5s", "soon", "12", "''")
  with_lull(() => {
    train()
    for action in ["", "--show", "--forget"] {
      result = run_command("--ceiling {time} {action} build")
      expect result.exit_code == 125 and result.stdout == ""
      expect result.stderr.lines()[0].contains("--ceiling")
    }

    expect Exec.calls.size == 3 and has_learned()
    expect run_command("--help").stdout.contains("--ceiling TIME")
  })
}
