// Runs under a `noise` rule.
import exec { ScriptStep }
import server/scenarios { CommandResult, run_command, write_file }
import ../main { run_build, with_lull }

with scenarios

// Runs a check whose first try takes this long, and proves to be noise.
fn check_db(first_try: Duration) -> CommandResult {
  steps: List<ScriptStep> = [
    :stdout("start\nChecking db... "),
    :sleep(first_try),
    :stdout("not ready\nChecking db... "),
    :sleep(100ms),
    :stdout("ready\n"),
  ]

  write_file("rules", "noise Checking db... not ready\n")
  run_build(steps, "-n db --min-runs 1 --slack 500ms --rules rules")
}

test "noise passes through without ending a silence, and the report shows the latest" {
  with_lull(() => {
    write_file("rules", "noise waiting for db*")
    var steps: List<ScriptStep> = [:stdout("Connecting\n")]
    for attempt in 1..=9 {
      steps.append([:sleep(4s), :stdout("waiting for db ({attempt})\n")])
    }

    expect run_build(steps, "--rules rules -d 10s") == CommandResult {
      exit_code: 124,
      stdout: "Connecting\nwaiting for db (1)\nwaiting for db (2)\n",
      stderr: """
        lull: stopped the command after 10.3s of silence
          last line:    Connecting
          usual pauses: none remembered
          allowance:    10s (the default, until it's been in 3 good runs)
          last noise:   waiting for db (2)

        """,
    }

    expect run_build(steps, "--rules rules -d 10s --learn").exit_code == 0
    expect run_command("--rules rules --show build").stdout.lines()[2..]
      == ["15m00s (default)  36s, in 1 good run  Connecting"]

    // Noise from an earlier silence isn't reported.
    later = run_build(steps + [:stdout("Connected\n"), :sleep(1h)], "--rules rules -d 1m")
    expect later.exit_code == 124 and not later.stderr.contains("noise")
  })
}

test "noise that's written in pieces doesn't keep the command alive" {
  with_lull(() => {
    write_file("rules", "noise waiting for db*\n")
    var steps: List<ScriptStep> = [:stdout("Connecting\nwaiting for db\n")]
    between_lines = each(100ms, 0s)
    for attempt in 0..25 {
      rest = "ing for db (attempt {attempt})\r\n\n"
      steps.append([:stderr("wait"), :sleep(100ms), :stderr(rest), :sleep(between_lines)])
    }

    result = run_build(steps + [:stdout("late\n")], "--rules rules -d 1s")
    expect result.exit_code == 124 and result.stdout == "Connecting\nwaiting for db\n"
    expect result.stderr.contains("last line:    Connecting\n")
    expect result.stderr.contains("last noise:   waiting for db (attempt ")
  })
}

test "a pause inside a line of noise gets the allowance of the line before it" {
  with_lull(() => {
    for _ in 0..2 {
      expect check_db(2s)
        == CommandResult { stdout: "start\nChecking db... not ready\nChecking db... ready\n" }
    }

    hung = check_db(8s)
    expect hung.exit_code == 124 and hung.stdout == "start\nChecking db... "
    expect hung.stderr.contains("after 4.5s of silence\n  last line:    Checking db...\n")
  })
}

test "a line that's only noise between two of its writes keeps its own allowance" {
  with_lull(() => {
    write_file("rules", "noise Checking db... not ready\n")
    whole: List<ScriptStep> = [:stdout("not ready, so skipped\n")]
    cut: List<ScriptStep> = [:stdout("not ready"), :sleep(10ms), :stdout(", so skipped\n")]
    for rest in [whole, cut] {
      steps: List<ScriptStep> = [:stdout("start\nChecking db... "), :sleep(8s)]
      expect run_build(steps + rest, "--min-runs 1 --rules rules").exit_code == 0
    }
  })
}

test "with an unfinished line on each stream, the longest allowance among them applies" {
  with_lull(() => {
    write_file("rules", "noise *!\nallow 1s start\nallow 3s up*\nallow 1s on*\n")
    steps: List<ScriptStep> = [
      :stdout("start\n"),
      :sleep(200ms),
      :stdout("up"),
      :sleep(200ms),
      :stderr("on"),
    ]

    expect run_build(steps + [:sleep(2s), :stdout(" done\n")], "--rules rules")
      == CommandResult { stdout: "start\nup done\n", stderr: "on" }

    hung = run_build(steps + [:sleep(7s), :stdout(" done\n")], "--rules rules")
    expect hung.exit_code == 124 and hung.stdout == "start\nup" and hung.stderr.contains("(rule)")
  })
}
