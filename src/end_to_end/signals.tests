// Signals that are sent to lull while it runs a command.
import exec { Script }
import unix
import server/scenarios { start_command, wait }
import ../main { build, has_learned, one_run, remembered_run_count, with_lull }

with scenarios

test "a signal reaches the command, and the run teaches nothing even if it exits with 0" {
  with_lull(() => {
    for ignores_signals in [false, true] {
      Exec.register_once("build", Script { steps: build(2s, 1s), ignores_signals })
      process = start_command("build")
      wait(1s)
      process.signal(:term)
      expect process.wait_for_exit(1m) == if ignores_signals { 0 } else { 143 }
    }

    expect Exec.signals == [:term, :term]
    expect not has_learned("--min-runs 1")
  })
}

test "all six signals are forwarded, and only SIGUSR1 and SIGUSR2 leave a lesson" {
  kind: unix.SignalKind = each(:int, :quit, :term, :hup, :usr1, :usr2)
  with_lull(() => {
    Exec.register_once("build", Script { steps: build(2s, 1s), ignores_signals: true })
    process = start_command("build")
    wait(1s)
    process.signal(kind)
    expect process.wait_for_exit(1m) == 0
    expect Exec.signals == [kind]
    expect has_learned("--min-runs 1") == (kind is :usr1 | :usr2)
  })
}

// The simulated machine takes 2 ms to read a signal, so these come as fast as it can keep up with.
test "SIGUSR1 and SIGUSR2 change nothing, at any moment after the command has started" {
  kind: unix.SignalKind = each(:usr1, :usr2)
  (linking, code, expected) = each((10ms, 0, 0), (10ms, 3, 3), (1h, 0, 124))
  with_lull(() => {
    Exec.register_once("build", Script { steps: build(0s, linking), code, ignores_signals: true })
    process = start_command("-d 100ms --grace 50ms {one_run}")
    while process.stdout().is_empty() { wait(1ms) }
    while process.exit_code() is none {
      process.signal(kind)
      wait(3ms)
    }

    expect process.exit_code() == expected
    expect remembered_run_count() == if expected == 0 { 1 } else { none }
  })
}

test "a command that dies of SIGUSR1 or SIGUSR2 is reported by its code" {
  kind: unix.SignalKind = each(:usr1, :usr2)
  with_lull(() => {
    Exec.register_once("build", Script { steps: build(2s, 0s) })
    process = start_command(one_run)
    wait(1s)
    process.signal(kind)
    expect process.wait_for_exit(1m) == 128 + kind.number and remembered_run_count() is none
  })
}
