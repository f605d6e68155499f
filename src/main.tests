// These tests run the real main on a simulated machine, with scripted commands and simulated time.
// The scripts in test/ use real processes.
import exec { Script, ScriptStep }
import server/scenarios { CommandResult, run_command }

with scenarios

fn with_lull(scene: fn()) { scenarios.run(main, autostart: false, scene) }

// Runs lull on a command named build, which takes these steps.
fn run_build(steps: [ScriptStep], options: Str = "", code: Int = 0) -> CommandResult {
  Exec.register_once("build", Script { steps, code })
  run_command("{options} build")
}

test "each stream's output and the exit code pass through" (writes: List<(Bool, Text)>, code: u8) {
  var steps = List<ScriptStep>(), expected = CommandResult { exit_code: code }
  for (is_error, text) in writes {
    steps.push(if is_error { :stderr(text) } else { :stdout(text) })
    if is_error { expected.stderr.add(text) } else { expected.stdout.add(text) }
  }

  with_lull(() => { expect run_build(steps, code: code) == expected })
}

test "what follows the command's name is the command's" {
  with_lull(() => {
    Exec.register("build", Script {})
    expect run_command("build --help -- 'a b'") == CommandResult {}
    expect Exec.calls.last() == ["build", "--help", "--", "a b"]
  })
}

test "lull's own failures have codes of their own" {
  with_lull(() => {
    Exec.only_scripts = true
    Exec.register("notes", Script { runnable: false })
    expect run_command("nothing")
      == CommandResult { exit_code: 127, stderr: "lull: nothing: command not found\n" }
    expect run_command("notes").exit_code == 126
    expect run_command("").exit_code == 125
    expect run_command("--nonsense build").exit_code == 125
    expect run_command("--help").exit_code == 0
  })
}
