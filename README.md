# lull

Runs a command on Linux, and stops it when it goes quiet for longer than it usually does at that
point. A build may be silent for ten minutes while it links, yet ten silent seconds in its opening
checks mean trouble.

To build it, run `stet release -o out/lull`, and put `out/lull` on your PATH. Then put `lull` in front
of a command, as in `lull make all`. Its output, input and exit code pass through.

## Try it
This build's checks take as long as `$CHECKS` says. Three good runs teach lull, and the fourth hangs.

    build='echo "checking job $$"; sleep ${CHECKS:-1}; echo "linking out/app"; sleep 10'
    for run in 1 2 3; do lull sh -c "$build"; done
    CHECKS=600 lull sh -c "$build"

After seven seconds, it ends with something like this:

    checking job 4711
    lull: stopped the command after 7s of silence
      last line:    checking job 4711
      usual pauses: 1s to 1s, typically 1s, in 3 good runs
      allowance:    7s (learned)

`lull --show sh -c "$build"` lists what it knows, and `lull --forget sh -c "$build"` erases that.

## How it decides
Each line becomes a *template*, with its numbers, paths, file names, hashes and quotations masked, so
`checking job 4711` is `checking job *`. A successful run remembers the longest pause after each
template, and a template keeps those of its last 50 runs. Once it has three, its allowance is twice
the longest plus five seconds. Until then it gets the default.

When an allowance runs out, the command and everything that it started get SIGTERM, and then SIGKILL.

| Option | What it does |
|-|-|
| `-d`, `--default 15m` | The allowance of a template with too little history |
| `--min-runs 3` | How many successful runs a template needs |
| `--slack 5s` | What's added to twice the longest pause |
| `--grace 5s` | The time between SIGTERM and SIGKILL |
| `--learn` | Never stops this run. Use it when a step has become slower for a good reason |
| `--pty` | Gives the command a terminal for its output. Use it if lines come late and in bursts, as Python's do in a pipe. It isn't for pagers or full-screen programs |
| `-n`, `--name NAME` | Uses the history of this name. Otherwise each command line in each folder has its own |
| `--state FOLDER` | Keeps histories there, and not in `$XDG_STATE_HOME/lull` or `~/.local/state/lull` |
| `--show`, `--forget` | Prints or erases the history that the same options and command would use |

The exit code is the command's, or 124 if it was stopped, 125 if lull itself failed, 126 if the
command can't be run, and 127 if it wasn't found. NOTES.md has the finer rules.

## What's proved
- A template with too little history gets exactly the default. A learned allowance is twice its
  longest remembered pause plus the slack, and so is never below that pause.
- The command is only stopped after the measured silence was found to be past the allowance of its
  last line's template.
- A lesson is only saved for a run that was reported as exiting with 0, with no interruption and no
  lost output. Adding it to a history keeps each of its pauses as that template's newest.

The rest is only tested: the options, masking, which line counts as the last, measuring time, noticing
how a run ended, which old pauses are forgotten, that output passes through byte for byte, that a stop
happens and reaches every process, signals, and that histories survive crashes and runs at the same
time. The tests in src/ use a simulated machine, and the scripts in test/ use real processes and
terminals.
