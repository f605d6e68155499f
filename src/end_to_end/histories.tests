// Which history a run uses, and what becomes of its file.
import codec
import exec { Script }
import tasks
import server/scenarios {
  CommandResult, check_concurrent, power_loss, read_file, run_command, set_disk_fault, write_file,
}
import ../main { build, has_learned, one_run, remembered_run_count, run_build, train, with_lull }
import ../rules
import ../store

with scenarios

// A history in version 1 of the format, whose templates kept their padding. It has three quick runs
// of "[ *] cc *", one of 8 s after "[*] cc *", and one of 2 s after the step "Up * : *".
const padded_history =
  "gpouYmIDaECCw6fR1+kDMQXWAxMDA0lbICpdIGNjICqCw6fR10MAZV8DSFsqXSBjYyAqgsOn0dfq"
    + "AdkYegABSQpVcCAqIDogKoLDp9HX6gGgix4AAQ=="

// Another in version 1, with steps of two `allow` rules, and templates with too few runs.
const ruled_history =
  "gpouYmIDbkCCw6fR1+kDowHYAUgCA0lbICpdIGNjICqCw6fR10IAhANEClVwKoLDp9HX6gLYRg8A30cPAAJG"
    + "ClBhY2sqgsOn0dfqAiSKHgAfih4AAkdsaW5raW5ngsOn0dfqAvMXegBSGHoAAkhjaGVja2luZ4LDp9HX6gHM"
    + "SA8AAUhbKl0gY2MgKoLDp9HX6gFryy0AAg=="

test "each command line, name and state folder has its own history" {
  with_lull(() => {
    train()
    expect not has_learned("--name ci") and not has_learned("--state other")
    Exec.register("build", Script { steps: build(20s, 0s) }, ["all"])
    expect run_command("build all").exit_code == 0

    train("--name ci")
    expect run_command("--name ci build all").exit_code == 124
  })
}

test "--show prints what has been learned, and --forget erases it" {
  with_lull(() => {
    train()
    expect run_build([:stdout("\tnew 'step'\n"), :sleep(3s)]).exit_code == 0
    expect run_command("--show build") == CommandResult {
      stdout: """
        ALLOWANCE         USUAL PAUSES                               AFTER
        5s                2ms to 2ms, typically 2ms, in 4 good runs  (the start)
        9s                1s to 2s, typically 1s, in 3 good runs     check * of *
        7s                1s to 1s, typically 1s, in 3 good runs     linking *
        15m00s (default)  3s, in 1 good run                          new *

        """,
    }

    for _ in 0..2 { expect run_command("--forget build") == CommandResult {} }
    expect run_command("--show build").stdout == "Nothing has been learned about this command.\n"
    expect Exec.calls.size == 4
    expect run_command("--show --forget build").exit_code == 125
  })
}

test "runs at the same time all count" {
  with_lull(() => {
    Exec.register("build", Script { steps: build(1s, 1s) })
    expect tasks.map_index(3, _ => run_command("build").exit_code) == [0, 0, 0]
    Exec.scripts.clear()
    expect has_learned()
  })
}

test "two runs both count, wherever one comes in the other's saving" {
  with_lull(() => {
    Exec.register("build", Script { steps: build(1s, 1s) })
    if each(false, true) { expect run_command(one_run).exit_code == 0 }
    check_concurrent(one_run, one_run, reads: ["--state state --name ci --show build"])
  })
}

test "after a crash or a disk fault, the history is the old one or the new one" {
  with_lull(() => {
    Exec.register("build", Script { steps: build(0s, 0s) })
    expect run_command(one_run).exit_code == 0
    simulate(() => { _ = run_command(one_run) })
    count = remembered_run_count() else panic("the history is damaged")
    expect count is 1 | 2
    expect run_command(one_run).exit_code == 0
    expect remembered_run_count() == count + 1
  })
}

test "a lesson that was saved outlasts a power loss" {
  with_lull(() => {
    Exec.register("build", Script { steps: build(0s, 0s) })
    for count in 1..=2 {
      expect run_command(one_run) == CommandResult { stdout: "check 1 of 9\nlinking out/app\n" }
      power_loss()
      expect remembered_run_count() == count
    }
  })
}

test "a full disk costs the lesson, and not the run or the history" {
  with_lull(() => {
    train()
    set_disk_fault(:full)
    result = run_build(build(1s, 1s))
    expect result.exit_code == 0 and result.stderr.contains("can't remember")
    set_disk_fault(:ok)
    expect has_learned()
  })
}

test "a damaged history is reported and left alone, and the command still runs" {
  with_lull(() => {
    file = "state/{store.file_name(:named("ci"))}"
    write_file(file, "nonsense")
    result = run_build([:stdout("a\n")], "--state state --name ci")
    expect result.exit_code == 0 and result.stdout == "a\n"
    expect result.stderr.contains("can't read the history")
    expect result.stderr.contains("can't remember this run's pauses")
    expect read_file(file) == "nonsense"

    expect run_command("--state state --name ci --show build").exit_code == 125
    expect run_command("--state state --name ci --forget build") == CommandResult {}
    expect run_build([], "--state state --name ci") == CommandResult {}
  })
}

test "with no home folder, the command still runs, is watched and keeps its exit code" {
  with_lull(settings: [], () => {
    for code in [0, 3] {
      expect run_build([:stdout("hi\n")], code: code) == CommandResult {
        exit_code: u8(code),
        stdout: "hi\n",
        stderr: "lull: can't find the history, so every line gets the default and nothing is "
          + "learned: HOME: it isn't set, so use --state\n",
      }
    }

    expect run_build([:sleep(11s)], "-d 10s").exit_code == 124
    expect run_build([], "--state state") == CommandResult {}

    // These are about nothing but the history.
    expect run_command("--show build").exit_code == 125
    expect run_command("--forget build").exit_code == 125
  })
}

test "a history that was saved with its padding keeps what it has learned" {
  with_lull(() => {
    step = "step Up * : *"
    write_file("rules", step)
    write_file(
      "state/{store.file_name(:named("ci"), given: rules.parse(step))}",
      codec.from_base64(padded_history) else panic("it's base64"),
    )

    options = "--state state --name ci --rules rules"
    expect run_command("{options} --show build").stdout.lines()[2..] == [
      "21s               0ms to 8s, typically 0ms, in 3 good runs   [*] cc *",
      "15m00s (default)  2s, in 1 good run                          rule: Up * : *",
    ]

    expect run_build([:stdout("[ 9/12] cc big.c\n"), :sleep(8s)], options).exit_code == 0
    expect run_command("{options} --show build").stdout.contains("in 4 good runs    [*] cc *")
  })
}

test "a history in version 1 is found under its name, and is shown, judged by and forgotten" {
  with_lull(() => {
    write_file("rules", "allow 20m Up*\nallow 1s Pack*\n")
    write_file(
      "old/9868e34d1dc10b60ada22aeb9a569382-165b8cfcf568c28cc920205f2c6100fc",
      codec.from_base64(ruled_history) else panic("it's base64"),
    )

    options = "--state old -n ci --rules rules --min-runs 2"
    expect run_command("{options} --ceiling 15s --show x").stdout == """
      ALLOWANCE         USUAL PAUSES                               AFTER
      5s                0ms to 0ms, typically 0ms, in 3 good runs  (the start)
      11s               0ms to 3s, typically 3s, in 2 good runs    [*] cc *
      20m00s (rule)     1s to 1s, typically 1s, in 2 good runs     rule: Up*
      9s                2s to 2s, typically 2s, in 2 good runs     rule: Pack*
      15s (ceiling)     8s to 8s, typically 8s, in 2 good runs     linking
      15m00s (default)  1s, in 1 good run                          checking

      """

    hung = run_build([:stdout("checking\n"), :sleep(6s)], "{options} -d 1s")
    expect hung.exit_code == 124 and hung.stdout == "checking\n"
    expect hung.stderr.lines()[1..] == [
      "  last line:    checking",
      "  usual pauses: 1s, in 1 good run",
      "  allowance:    1s (the default, until it's been in 2 good runs)",
    ]

    expect run_command("{options} --forget x") == CommandResult {}
    expect run_command("{options} --show x").stdout
      == "Nothing has been learned about this command.\n"
  })
}
