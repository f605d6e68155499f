# lull

Runs a command on Linux, and stops it when it goes quiet for longer than it usually does at that
point. A build may be silent for ten minutes while it links, yet ten silent seconds in its opening
checks mean trouble.

To build it, run `stet release -o out/lull`, and put `out/lull` on your PATH. Then put `lull` in front
of a command, as in `lull make all`. Its output, input and exit code pass through. A script with no
`#!` line is run by `/bin/sh`.

## Try it
This build's checks take as long as `$CHECKS` says. Three good runs teach lull, and the fourth hangs.

    build='echo "checking job $$"; sleep ${CHECKS:-1}; echo "linking out/app"; sleep 10'
    for run in 1 2 3; do lull sh -c "$build"; done
    CHECKS=600 lull sh -c "$build"

After seven seconds, it ends with something like this:

    checking job 4711
    lull: stopped the command after 7s of silence
      last line:    checking job 4711
      usual pauses: 1s to 1s, typically 1s, in 3 good runs
      allowance:    7s (learned)

`lull --show sh -c "$build"` lists what it knows, and `lull --forget sh -c "$build"` erases that.

## How it decides
Each line becomes a *template*, with its numbers, paths, file names, hashes and quotations masked, so
`checking job 4711` is `checking job *`. A successful run remembers the longest pause after each
template, and a template keeps those of its last 50 runs. Once it has three, its allowance is twice
the longest plus five seconds. Until then it gets the default.

Chinese and Japanese characters (U+3000 to U+9FFF) stay in a template, except within straight quotes or
backticks. What stands between them is masked or kept as if spaces surrounded it, so `正在检查第3个文件`
is `正在检查第*个文件`. The limit is that file names in those scripts aren't fully masked.

When an allowance runs out, the command and everything that it started get SIGTERM, and then SIGKILL.

| Option | What it does |
|-|-|
| `-d`, `--default 15m` | The allowance of a template with too little history |
| `--min-runs 3` | How many successful runs a template needs |
| `--slack 5s` | What's added to twice the longest pause |
| `--ceiling TIME` | Lowers any longer learned allowance to this time, as below |
| `--grace 5s` | The time between SIGTERM and SIGKILL |
| `--learn` | Never stops this run. Use it when a step has become slower for a good reason |
| `--pty` | Gives the command a terminal for its output. Use it if lines come late and in bursts, as Python's do in a pipe. It isn't for pagers or full-screen programs |
| `--rules FILE` | Reads the command's lines by your own rules, as below |
| `-n`, `--name NAME` | Uses the history of this name. Otherwise each command line in each folder has its own |
| `--state FOLDER` | Keeps histories there, and not in `$XDG_STATE_HOME/lull` or `~/.local/state/lull` |
| `--show`, `--forget` | Prints or erases the history that the same options and command would use |

The exit code is the command's, or 124 if it was stopped, 125 if lull itself failed, 126 if the
command can't be run, and 127 if it wasn't found. NOTES.md has the finer rules.

To end a run from elsewhere, send lull SIGTERM. `kill -INT` isn't forwarded while lull and the command
are in a terminal's foreground, since lull can't tell it from Ctrl-C.

## A ceiling
Doubling is wasteful for a long pause: a ten-minute link is allowed over twenty. With `--ceiling 12m`, a
learned allowance that would be longer is lowered to twelve minutes. A report marks it, and so does
`--show` with the same option:

      allowance:    12m00s (ceiling)

The ceiling isn't saved, and runs with and without it share one history. A line with too little history
still gets the default or its rule's time, even above the ceiling.

An allowance is never lowered below its longest remembered pause, or its `allow` rule's time. So
`--ceiling 5m` leaves that link its ten minutes, with no margin. Choose one above your slowest step.

## Your own rules
If lull misreads a command, put rules in a file, and run `lull --rules deploy.rules ./deploy`.

    # deploy
    step Deploying branch *
    step running tests/unit.py
    allow 20m Uploading *
    noise waiting for db*

| Rule | What it does |
|-|-|
| `step PATTERN` | The lines that match are one kind of line, which is learned as a template is |
| `allow TIME PATTERN` | A step that gets this time in place of the default. Once it's learned, it gets the larger of this time and its learned allowance |
| `noise PATTERN` | The lines pass through, but the pause after the last real line runs on, both for stopping and for learning |

A pattern has to match the whole line as a report shows it, on either stream. `*` stands for any text
or none, every other character stands for itself, and case matters. The first rule that matches wins,
and other lines keep their templates. In the file, blank lines and those that begin with `#` are
skipped. A mistake in it gives 125, and nothing is run or erased.

Each list of rules has its own history, so give `--show` and `--forget` the same `--rules`. Only the
patterns, their order and which of them are noise count, so you can change a time, or `step` to `allow`,
and keep what was learned. `--show` lists a step as `rule: PATTERN`. There and in a report, an allowance
that equals its rule's time is marked `(rule)`, unless it was lowered to the ceiling. A report also
shows the silence's latest noise.

An unfinished line counts as what it matches so far, and is forgotten if it proves to be noise. A flood
of noise is stopped late if your reader can't keep up with it, since that wait isn't the command's fault.

## When your reader leaves
In `lull ./poll | head -1`, the command gets SIGPIPE, as it would without lull. Under `--pty`, lull
can't tell who is writing. So when that terminal's output can't be passed on, each of the command's
processes whose standard output or error is then that terminal gets one SIGPIPE. That has two limits:
- A process that holds the terminal gets the signal even if it wasn't writing.
- One whose output is redirected just then, as `sh`'s can be while it runs `check >/dev/null`, only gets
  write errors. So does one that lull may not look into, as under sudo.

## What's proved
Each of these holds for every input, and is followed by where its proof stops.

**Allowances.** A template with too little history gets exactly its rule's time, or else the default. A
learned allowance is twice its longest remembered pause plus the slack, or the ceiling if that's less,
but is never below that pause or its rule's time. So a ceiling never makes an allowance longer. A run is
judged by the options and rules as they were parsed, and by the history that was read. Parsing, masking,
matching, finding a step's time, finding and reading the right file, that a ceiling has no say in which
file that is, and what `--show` lists are only tested.

**Stopping.** There's always a last line, or the start. The command is only stopped once its silence
is past the allowance of every last line, and never under `--learn`. Otherwise the silence is checked
between any two looks at the output, and if it's overdue, a stop begins, a report is made and the exit
code is 124, or 125 if output was lost. Which lines are the last, the report's words, and that a stop
runs to its end and reaches every process are only tested.

**Time.** The silence that stops a command is never longer than the clock has advanced since the start.
With no noise rule, any output that's read ends a silence, which is then no longer than the time since
that look began. A gap between two looks counts in full up to 0.3 s, and no further, though a stop
leaves out the wait for a reader to take noise. Measuring that wait, and that a suspension or a slow
reader shows up as such a gap, are only tested.

**Noise.** A piece of output that's read as noise never shortens a silence, and any other piece ends
it. Noise leaves the silence, the last lines and the lesson as they were, or as they are in the copy
that lull kept without that line's earlier pieces. That the copy follows the other stream rightly, when
a stop goes by such a copy, and that noise is stopped however it's cut up are only tested.

**Learning.** A lesson is only saved if the command exited with 0, no output was lost, lull read no
interrupting signal, and no gap between looks was over 1.25 s. The lesson has, for each template, a
pause at least as long as any that was counted after it, unless that hung on an unfinished line which
could still prove to be noise. Saving it adds each pause to that template's latest 49, leaves the other
templates as they were, and never replaces a damaged file. Past 10,000 templates, NOTES.md's exceptions
apply, and no others. That a good run is saved, that signals get to lull, and that the file survives
crashes and runs at the same time are only tested.

**Output.** Unless a loss is reported, what lull writes to standard output during a run is exactly what
it read from the command for that stream, in order. The same is proved of standard error for each
round of reading, and lull's own messages go there too. A loss never ends in exit code 0, unless
standard output's reader just left. That lull reads all that the command wrote, and waits for a slow
reader, is only tested. So are how the pipes are set up, that `--pty` changes no bytes, and the `cat`
that takes over from lull.

**SIGPIPE.** The signal for a terminal's holders is only sent when standard output couldn't be written,
and only to processes that were found to be the command's and to hold that terminal. Finding them, and
that each of them gets it just once, are only tested.

**The exit code.** Rules that can't be read or parsed give 125. Otherwise, whatever is wrong with the
history, lull tries to start the command. If that exits by itself and no output was lost, lull exits
with its code. The codes for a command that's killed or can't be started are only tested. So are
running a script with no `#!` line, and that your arguments and signals reach the command.

The proofs take the system's calls and Stet's libraries as they're documented. They don't show that
lull never panics or hangs: indexes, overflow and the clock's going forward are checked as it runs.
The tests in src/ use a simulated machine, and the scripts in test/ use real processes and terminals.
