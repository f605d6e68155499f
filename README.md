# lull

Runs a command on Linux, and stops it when it goes quiet for longer than it usually does at that
point. A build may be silent for ten minutes while it links, yet ten silent seconds in its opening
checks mean trouble.

To build it, run `stet release -o out/lull`, and put `out/lull` on your PATH. Then put `lull` in front
of a command, as in `lull make all`. Its output, input and exit code pass through. A script with no
`#!` line is run by `/bin/sh`.

## Try it
This build's checks take as long as `$CHECKS` says. Three good runs teach lull, and the fourth hangs.

    build='echo "checking job $$"; sleep ${CHECKS:-1}; echo "linking out/app"; sleep 10'
    for run in 1 2 3; do lull sh -c "$build"; done
    CHECKS=600 lull sh -c "$build"

After seven seconds, it ends with something like this:

    checking job 4711
    lull: stopped the command after 7s of silence
      last line:    checking job 4711
      usual pauses: 1s to 1s, typically 1s, in 3 good runs
      allowance:    7s (learned)

`lull --show sh -c "$build"` lists what it knows, and `lull --forget sh -c "$build"` erases that.

## How it decides
Each line becomes a *template*, with its numbers, paths, file names, hashes and quotations masked, so
`checking job 4711` is `checking job *`. A successful run remembers the longest pause after each
template, and a template keeps those of its last 50 runs. Once it has three, its allowance is twice
the longest plus five seconds. Until then it gets the default.

Chinese and Japanese characters (U+3000 to U+9FFF) stay in a template, except within straight quotes or
backticks. What stands between them is masked or kept as if spaces surrounded it, so `正在检查第3个文件`
is `正在检查第*个文件`. The limit is that file names in those scripts aren't fully masked.

Spaces between a masked part and punctuation, Chinese or Japanese are left out, so `[ 98%]` is like
`[100%]`, and `(9 )` like `(10)`. Several masked parts that are closed in at both ends count as one, so
`[9 /12]` is like `[10/12]`. The limit is that a number that gains a sign or a comma, or comes to touch a
word, can still change the template. That covers a word that it's joined to, as in `No. 9` and `No.10`,
and a masked one, as in `step 9 /12` and `step 10/12`. A history that was saved with those spaces keeps
what it has learned: templates that become one have the longest pause of any, and as many runs as the
one with the most.

When an allowance runs out, the command and everything that it started get SIGTERM, and then SIGKILL.

| Option | What it does |
|-|-|
| `-d`, `--default 15m` | The allowance of a template with too little history |
| `--min-runs 3` | How many successful runs a template needs |
| `--slack 5s` | What's added to twice the longest pause |
| `--ceiling TIME` | Lowers any longer learned allowance to this time, as below |
| `--grace 5s` | The time between SIGTERM and SIGKILL |
| `--learn` | Never stops this run. Use it when a step has become slower for a good reason |
| `--pty` | Gives the command a terminal for its output. Use it if lines come late and in bursts, as Python's do in a pipe. It isn't for pagers or full-screen programs |
| `--rules FILE` | Reads the command's lines by your own rules, as below |
| `-n`, `--name NAME` | Uses the history of this name. Otherwise each command line in each folder has its own |
| `--state FOLDER` | Keeps histories there, and not in `$XDG_STATE_HOME/lull` or `~/.local/state/lull` |
| `--show`, `--forget` | Prints or erases the history that the same options and command would use |

The exit code is the command's, or 124 if it was stopped, 125 if lull itself failed, 126 if the
command can't be run, and 127 if it wasn't found. NOTES.md has the finer rules.

To end a run from elsewhere, send lull SIGTERM. `kill -INT` isn't forwarded while lull and the command
are in a terminal's foreground, since lull can't tell it from Ctrl-C. SIGUSR1 and SIGUSR2 go to the command
while it runs, and do nothing once it has ended, so you can ask for progress in a loop.

## A ceiling
Doubling is wasteful for a long pause: a ten-minute link is allowed over twenty. With `--ceiling 12m`, a
learned allowance that would be longer is lowered to twelve minutes. A report marks it, and so does
`--show` with the same option:

      allowance:    12m00s (ceiling)

The ceiling isn't saved, and runs with and without it share one history. A line with too little history
still gets the default or its rule's time, even above the ceiling.

An allowance is never lowered below its longest remembered pause, or its `allow` rule's time. So
`--ceiling 5m` leaves that link its ten minutes, with no margin. Choose one above your slowest step.

## Your own rules
If lull misreads a command, put rules in a file, and run `lull --rules deploy.rules ./deploy`.

    # deploy
    step Deploying branch *
    step running tests/unit.py
    allow 20m Uploading *
    noise waiting for db*

| Rule | What it does |
|-|-|
| `step PATTERN` | The lines that match are one kind of line, which is learned as a template is |
| `allow TIME PATTERN` | A step that gets this time in place of the default. Once it's learned, it gets the larger of this time and its learned allowance |
| `noise PATTERN` | The lines pass through, but the pause after the last real line runs on, both for stopping and for learning |

A pattern has to match the whole line as a report shows it, on either stream. `*` stands for any text
or none, every other character stands for itself, and case matters. The first rule that matches wins,
and other lines keep their templates. In the file, blank lines and those that begin with `#` are
skipped. A mistake in it gives 125, and nothing is run or erased.

Each list of rules has its own history, so give `--show` and `--forget` the same `--rules`. Only the
patterns, their order and which of them are noise count, so you can change a time, or `step` to `allow`,
and keep what was learned. `--show` lists a step as `rule: PATTERN`. There and in a report, an allowance
that equals its rule's time is marked `(rule)`, unless it was lowered to the ceiling. A report also
shows the silence's latest noise.

An unfinished line counts as what it matches so far, and is forgotten if it proves to be noise. While it
still could, the command is only stopped once the silence is overdue both with that line and without it.
The exception is a line that begins when a silence with noise in it is already overdue.

A flood of noise is stopped late if your reader can't keep up with it, since that wait isn't the
command's fault. Into a file, it's stopped on time. What a good run teaches does include that wait.

## When your reader leaves
In `lull ./poll | head -1`, the command gets SIGPIPE, as it would without lull. Under `--pty`, lull
can't tell who is writing. So when that terminal's output can't be passed on, each of the command's
processes whose standard output or error is then that terminal gets one SIGPIPE. That has two limits:
- A process that holds the terminal gets the signal even if it wasn't writing.
- One whose output is redirected just then, as `sh`'s can be while it runs `check >/dev/null`, only gets
  write errors. So does one that lull may not look into, as under sudo.

## Limits
- Chinese or Japanese between two quotations is masked if the first quote follows a Latin letter, as in
  `Pod"web1"正在检查"app"`.
- Lines that differ only in quotations share a template, as JSON logs do. So a new `{"msg":"linking"}`
  gets the allowance that `{"msg":"checking"}` has learned, and not the default.
- A spinner that redraws itself with no carriage return is one endless line, so a noise rule can miss it,
  or go on matching after the work has begun. Under `2>&1`, noise with no line ending swallows the real
  line that follows it.
- Suspending the command alone, as with `pkill -STOP make`, counts as silence, and lull keeps a core busy
  meanwhile. Suspend the whole job, as Ctrl-Z does.
- A command that outlives its reader, as by ignoring SIGPIPE, can be stopped as silent.
- SIGTERM to lull only goes to the command itself, so it can leave the command's children running.
- A flood on one stream can keep the other stream's old line tied for last. A hang then gets the larger
  of the two allowances.
- An `allow` time can't have a space in it. Write `1h30m`, since `allow 1h 30m Up*` makes `30m` part of
  the pattern, with no warning.

## What's proved
Each of these holds for every input, and is followed by where its proof stops. All of them start from
the options, rules, history and lines as lull has read them. Parsing, finding and reading the right
history, splitting output into lines, masking, and finding a line's rule and its time are only tested.

**Allowances.** A template with too little history gets exactly its rule's time, or else the default. A
learned allowance is twice its longest remembered pause plus the slack, or the ceiling if that's less,
but is never below that pause or its rule's time. So a ceiling never makes an allowance longer. That
runs with and without a ceiling share a history, and what `--show` lists, are only tested.

**Stopping.** The command is only stopped once its silence is past its last line's allowance, or the
start's if there's no line yet. If two lines tie for last, it has to be past both. Under `--learn` it's
never stopped. Otherwise lull checks the silence between any two looks at the output. If it's overdue
however any unfinished lines turn out, and lull isn't giving one 50 ms to go on, a stop begins. The exit
code is then 124, though it may be 125 if writing the output failed. Which lines are the last, printing
the report, and that a stop runs to its end and reaches every process are only tested.

**Time.** lull never counts more silence than the time that has passed. With no noise rule, any output
that it reads starts the count again, and the time between two looks at the output counts in full up to
0.3 s, and no further. With a noise rule, that time is all added to the pause, unless it's over 1.25 s.
The wait that lull measured for your reader is then left out of what counts toward a stop, and the rest
counts up to 0.3 s. Measuring that wait, and telling a reader from a file, are only tested.

**Noise.** When lull takes a piece of output for noise, the silence runs on, and the last lines and the
run's pauses stay as they were. When it takes one for real output, the silence ends. That every piece
is checked against your rules, and that noise is stopped however it's cut up, are only tested. Taking
back an unfinished line that proves to be noise never shortens the silence. While lull holds that lines
could still prove to be noise, it only stops a silence that's overdue without them. Finding those lines,
keeping what the other stream wrote meanwhile, and which of them began too late to put off a stop are
only tested. So is that a repeat of a good run isn't stopped, however its noise is cut up.

**Learning.** A run is only learned from if the command exited with 0, no output was lost, lull saw no
interrupting signal, and it never went over 1.25 s between looks. For each template, the run teaches a
pause at least as long as any that lull counted after it, leaving aside those that depend on an
unfinished line which could still prove to be noise. A slow reader can make the counted pause shorter than
the real one, as NOTES.md's rule 14 says. Saving adds each pause to that template's latest 49,
leaves the other templates as they were, and never replaces a file that it can't read as a history.
Past 10,000 templates, NOTES.md's exceptions apply, and no others. That a good run is saved, that
signals get to lull, and that the file survives crashes and runs at the same time are only tested.

**Earlier histories.** When a saved template's padding is taken out, what it becomes has at least as
many runs, and no shorter a pause for each. That its lines now get that template, and that it gains no
other runs or pauses than those of the templates that it joins, are only tested.

**Output.** What lull writes to standard output during a run is exactly what it read from the command
for that stream, in order, or else it counts the output as lost. Lost output never ends in exit code 0,
unless standard output's reader just left. For standard error, where lull's own messages go too, the
bytes are proved to match for each round of reading, and not for the whole run. That lull reads all
that the command wrote, and waits for a slow reader, is only tested. So are how the pipes are set up,
that `--pty` changes no bytes, and the output of processes that outlive the command.

**SIGPIPE.** The signal for a terminal's holders is only sent when standard output couldn't be written,
and only to processes that were found to be the command's and to hold that terminal. Finding them, and
that each of them gets it just once, are only tested.

**The exit code.** Rules that can't be read or parsed give 125. Otherwise, whatever is wrong with the
history, lull tries to start the command. If lull finds that it exited by itself, and no output was
lost, lull exits with its code. Telling that from a command that was killed, and the codes for one
that's killed or can't be started, are only tested. So are running a script with no `#!` line, and that
your arguments and signals reach the command. lull asks to catch SIGUSR1 and SIGUSR2 before it starts the
command. That they then can't end it is only tested.

The proofs take the system's calls and Stet's libraries as they're documented. They don't show that
lull never panics or hangs: indexes, overflow and the clock's going forward are checked as it runs.
The tests in src/ use a simulated machine, and the scripts in test/ use real processes and terminals.
