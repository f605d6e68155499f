// Files of rules, and their `step` and `allow` rules.
import exec { ScriptStep }
import server/scenarios { CommandResult, run_command, write_file }
import ../main { has_learned, run_build, train, with_lull }

with scenarios

fn deploy(branch: Str, pause: Duration, options: Str) -> CommandResult {
  steps: List<ScriptStep> = [:stdout("Deploying branch {branch}\n"), :sleep(pause)]
  run_build(steps, "-n deploy --min-runs 1 --slack 1s {options}")
}

test "bad rules give 125, and nothing is run or erased" {
  action = each("", "--show", "--forget")
  with_lull(() => {
    train()
    write_file("rules", "# deploy\nstep Deploying *\nallow soon Uploading *\nnoise\n")
    expect run_command("--rules rules {action} build") == CommandResult {
      exit_code: 125,
      stderr: "lull: \"rules\": line 3: "
        + "allow needs a length of time, such as 250ms, 30s or 1h30m\n",
    }

    expect run_command("--rules lost {action} build")
      == CommandResult { exit_code: 125, stderr: "lull: \"lost\": no such file or folder\n" }
    expect Exec.calls.size == 3 and has_learned()
  })
}

test "each list of rules has its own history" {
  (text, is_same) = each(
    ("# retimed\nallow\t1s  a *\r\n\r\n  step b\r\n", true),
    ("step a *\nallow 1h b", true),
    ("step b\nallow 4s a *", false),
    ("allow 4s a *\nnoise b", false),
    ("allow 4s a*\nstep b", false),
    ("allow 4s a *\nstep b\nstep c", false),
    ("allow 4s a *step b", false),
    ("", false),
  )

  name = each("", "--name ci")
  with_lull(() => {
    write_file("first", "allow 4s a *\nstep b\n")
    write_file("second", text)
    train("{name} --rules first")
    expect has_learned("{name} --rules second") == is_same
    expect run_command("{name} --rules second --show build").stdout.contains("check *") == is_same
    expect run_command("{name} --rules second --forget build") == CommandResult {}
    expect has_learned("{name} --rules first") == not is_same
  })
}

test "a file with no rules uses the history of runs without one" {
  with_lull(() => {
    write_file("rules", "# none yet\n\n")
    train()
    expect has_learned("--rules rules")
  })
}

test "a step is learned whatever its words, and an allow rule keeps its time" {
  with_lull(() => {
    write_file("first", "# deploy\nallow 4s Deploying branch main\nstep Deploying branch *\n")
    write_file("retimed", "allow\t1s  Deploying branch main \r\n\r\n  step Deploying branch *\r\n")
    expect deploy("alice", 0s, "--rules first")
      == CommandResult { stdout: "Deploying branch alice\n" }

    hung = deploy("bob", 4s, "--rules first")
    expect hung.exit_code == 124 and hung.stderr.contains("allowance:    1s (learned)")
    expect deploy("main", 2s, "--rules first -d 1s").exit_code == 0
    expect deploy("main", 3s, "--rules retimed -d 1s").exit_code == 0
  })
}

test "an allow rule's time takes the default's place, even if it's shorter" {
  with_lull(() => {
    write_file("rules", "allow 1s running tests/unit.py\n")
    steps: List<ScriptStep> = [
      :stdout("running tests/unit.py again\n"),
      :sleep(2s),
      :stdout("running tests/unit.py\n"),
      :sleep(4s),
    ]

    expect run_build(steps, "--rules rules") == CommandResult {
      exit_code: 124,
      stdout: "running tests/unit.py again\nrunning tests/unit.py\n",
      stderr: """
        lull: stopped the command after 1s of silence
          last line:    running tests/unit.py
          usual pauses: none remembered
          allowance:    1s (rule)

        """,
    }
  })
}

test "--show lists each step apart from the templates, and marks a rule's time" {
  with_lull(() => {
    write_file("rules", "step job 1\nallow 1h job 1\nallow 20m Up*\nallow 1s link\nstep unseen")
    steps: List<ScriptStep> = [
      :stdout("job 1\njob 2\n"),
      :sleep(1s),
      :stderr("  \u{1b}[1mUploading\u{1b}[0m\r\n"),
      :sleep(2s),
      :stdout("link\n"),
      :sleep(3s),
    ]

    expect run_build(steps, "--rules rules --learn").exit_code == 0
    expect run_command("--rules rules --min-runs 1 --show build").stdout == """
      ALLOWANCE      USUAL PAUSES        AFTER
      5s             2ms, in 1 good run  (the start)
      5s             0ms, in 1 good run  rule: job 1
      7s             1s, in 1 good run   job *
      20m00s (rule)  2s, in 1 good run   rule: Up*
      11s            3s, in 1 good run   rule: link

      """
  })
}
