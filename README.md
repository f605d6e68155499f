# lull

lull runs a command on Linux, and stops it when it goes quiet for longer than it usually does at that
point. It's for builds, deploys and other jobs that sometimes hang, where no one timeout fits. A build may
be silent for ten minutes while it links, yet ten silent seconds in its opening checks mean trouble. lull
learns the difference from the runs that succeed.

## Try it
Build lull, and put it on your PATH:

    stet release -o out/lull
    PATH=$PWD/out:$PATH

Then put `lull` in front of a command, as in `lull make all`. The command's input, output and exit code
pass through.

The made-up build below spends `$CHECKS` seconds on its checks, and ten on linking. Three good runs teach
lull its pauses, which takes about half a minute. The fourth run hangs in its checks.

    build='echo "checking job $$"; sleep ${CHECKS:-1}; echo "linking out/app"; sleep 10'
    for run in 1 2 3; do lull sh -c "$build"; done
    CHECKS=600 lull sh -c "$build"

After seven seconds, lull stops it, and shows something like this:

    checking job 4711
    lull: stopped the command after 7s of silence
      last line:    checking job 4711
      usual pauses: 1s to 1s, typically 1s, in 3 good runs
      allowance:    7s (learned)

`lull --show sh -c "$build"` lists what lull has learned, and `lull --forget sh -c "$build"` erases that.

## How it decides
lull turns each line of output into a *template*, by masking its numbers, paths, file names, hashes and
quotations. So `checking job 4711` becomes `checking job *`. After a successful run, lull saves the longest
pause that followed each template in the command's *history*. A template keeps those of its last 50 runs.

After each line, the command may be silent for that template's *allowance*. Once a template has three
pauses, its allowance is twice the longest plus five seconds. Until then it gets the default of 15 minutes.
Any output on either stream ends a silence, unless one of your rules calls it noise.

When an allowance runs out, the command and everything that it started get SIGTERM, and then SIGKILL.

## Options
Options go before the command, as in `lull --default 2m make all`.

| Option | What it does |
|-|-|
| `-d`, `--default 15m` | The allowance of a template with too little history |
| `--min-runs 3` | How many successful runs a template needs |
| `--slack 5s` | What's added to twice the longest pause |
| `--ceiling TIME` | Lowers any longer learned allowance to this time, as below |
| `--grace 5s` | The time between SIGTERM and SIGKILL |
| `--learn` | Never stops this run. Use it to teach a step that has become slower, which would otherwise be stopped each time |
| `--pty` | Gives the command a terminal for its output. Use it if lines come late and in bursts, as Python's do in a pipe. It isn't for pagers or full-screen programs |
| `--rules FILE` | Reads the command's lines by your own rules, as below |
| `-n`, `--name NAME` | Uses the history of this name. Otherwise each command line in each folder has its own |
| `--state FOLDER` | Keeps histories there, and not in `$XDG_STATE_HOME/lull` or `~/.local/state/lull` |
| `--show`, `--forget` | Prints or erases the history that the same options and command would use |

The exit code is the command's, or 124 if it was stopped, 125 if lull itself failed, 126 if the
command can't be run, and 127 if it wasn't found. A script with no `#!` line is run by `/bin/sh`.

## A ceiling
Doubling is wasteful for a long pause: a ten-minute link is allowed over twenty. With `--ceiling 12m`, a
learned allowance that would be longer is lowered to twelve minutes. A report marks it, and so does
`--show` with the same option:

      allowance:    12m00s (ceiling)

The ceiling isn't saved, and runs with and without it share one history. A line with too little history
still gets the default or its rule's time, even above the ceiling.

An allowance is never lowered below its longest remembered pause, or its `allow` rule's time. So
`--ceiling 5m` leaves that link its ten minutes, with no margin. Choose one above your slowest step.

## Your own rules
If lull misreads a command, put rules in a file, and run `lull --rules deploy.rules ./deploy`.

    # deploy
    step Deploying branch *
    step running tests/unit.py
    allow 20m Uploading *
    noise waiting for db*

| Rule | What it does |
|-|-|
| `step PATTERN` | The lines that match are one kind of line, which is learned as a template is |
| `allow TIME PATTERN` | A step that gets this time in place of the default. Once it's learned, it gets the larger of this time and its learned allowance |
| `noise PATTERN` | The lines pass through, but the pause after the last real line runs on, both for stopping and for learning |

A pattern has to match the whole line as a report shows it, on either stream. `*` stands for any text
or none, every other character stands for itself, and case matters. The first rule that matches wins,
and other lines keep their templates. In the file, blank lines and those that begin with `#` are
skipped. A mistake in it gives 125, and nothing is run or erased.

Each list of rules has its own history, so give `--show` and `--forget` the same `--rules`. Only the
patterns, their order and which of them are noise count, so you can change a time, or `step` to `allow`,
and keep what was learned. `--show` lists a step as `rule: PATTERN`. There and in a report, an allowance
that equals its rule's time is marked `(rule)`, unless it was lowered to the ceiling. A report also
shows the silence's latest noise.

An unfinished line counts as what it matches so far, and is forgotten if it proves to be noise. While it
still could, the command is only stopped once the silence is overdue both with that line and without it.
The exception is a line that begins when a silence with noise in it is already overdue.

Your *reader* is whatever takes lull's output, such as a terminal or the next command in a pipeline. A
flood of noise is stopped late if your reader can't keep up with it, since that wait isn't the command's
fault. Into a file, it's stopped on time. What a good run teaches does include that wait.

## Signals
To end a run from elsewhere, send lull SIGTERM. `kill -INT` isn't forwarded while lull and the command
are in a terminal's foreground, since lull can't tell it from Ctrl-C. SIGUSR1 and SIGUSR2 go to the command
while it runs, and do nothing once it has ended, so you can ask for progress in a loop.

## When your reader leaves
In `lull ./poll | head -1`, the command gets SIGPIPE, as it would without lull. Under `--pty`, lull
can't tell who is writing. So when that terminal's output can't be passed on, each of the command's
processes whose standard output or error is then that terminal gets one SIGPIPE. That has two limits:
- A process that holds the terminal gets the signal even if it wasn't writing.
- One whose output is redirected just then, as `sh`'s can be while it runs `check >/dev/null`, only gets
  write errors. So does one that lull may not look into, as under sudo.

## The fine points of masking
Chinese and Japanese characters (U+3000 to U+9FFF) stay in a template, except within straight quotes or
backticks. What stands between them is masked or kept as if spaces surrounded it, so `正在检查第3个文件`
is `正在检查第*个文件`. The limit is that file names in those scripts aren't fully masked.

*Padding* is the spaces between a masked part and punctuation, Chinese or Japanese. It's left out, so
`[ 98%]` is like `[100%]`, and `(9 )` like `(10)`. Several masked parts that are closed in at both ends
count as one, so `[9 /12]` is like `[10/12]`. The limit is that a number that gains a sign or a comma, or
comes to touch a word, can still change the template. That covers a word that it's joined to, as in
`No. 9` and `No.10`, and a masked one, as in `step 9 /12` and `step 10/12`.

A history that an earlier version of lull saved with its padding keeps what it has learned. Templates that
become one have the longest pause of any, and as many runs as the one with the most.

## Limits
- Chinese or Japanese between two quotations is masked if the first quote follows a Latin letter, as in
  `Pod"web1"正在检查"app"`.
- Lines that differ only in quotations share a template, as JSON logs do. So a new `{"msg":"linking"}`
  gets the allowance that `{"msg":"checking"}` has learned, and not the default.
- A spinner that redraws itself with no carriage return is one endless line, so a noise rule can miss it,
  or go on matching after the work has begun. Under `2>&1`, noise with no line ending swallows the real
  line that follows it.
- Suspending the command alone, as with `pkill -STOP make`, counts as silence, and lull keeps a core busy
  meanwhile. Suspend the whole job, as Ctrl-Z does.
- A command that outlives its reader, as by ignoring SIGPIPE, can be stopped as silent.
- SIGTERM to lull only goes to the command itself, so it can leave the command's children running.
- A flood on one stream can keep the other stream's old line tied for last. A hang then gets the larger
  of the two allowances.
- An `allow` time can't have a space in it. Write `1h30m`, since `allow 1h 30m Up*` makes `30m` part of
  the pattern, with no warning.

NOTES.md has the rules that must always hold, and the finer ones that this page leaves out.

## What's proved, and what's only tested
What's *proved* below holds for every input, and `stet prove` checks that. What's *only tested* has been
tried on examples and generated inputs, by `stet test --scripts`. The tests in src/ use a simulated
machine, and the scripts in test/ use real processes and terminals.

Every proof starts from the options, rules, history and lines as lull has read them. So these are only
tested: parsing the options and rules, finding and reading the right history, splitting output into lines,
masking, and finding a line's rule and its time. The proofs take the system's calls and Stet's libraries
as they're documented. They don't show that lull never panics or hangs: indexes, overflow and the clock's
going forward are checked as it runs.

### How long a silence may be
It's proved that:
- A template with too little history gets exactly its `allow` rule's time, or else the default.
- A learned allowance is twice its longest remembered pause plus the slack, or the ceiling if that's less.
  But it's never below that pause or its rule's time.
- A ceiling never makes an allowance longer.

It's only tested that runs with and without a ceiling share a history, and that `--show` lists it rightly.

### When the command is stopped
It's proved that:
- The command is only stopped once its silence is past its last line's allowance, or the start's if there's
  no line yet. If a line on each stream ties for last, the silence has to be past both allowances.
- Under `--learn`, it's never stopped.
- Otherwise lull checks the silence between any two of its looks for new output. A stop begins if the
  silence is overdue however any unfinished lines turn out, unless lull is waiting up to 50 ms for the
  rest of one.
- The exit code after a stop is 124, though it may be 125 if writing the output failed.

Working out which lines are the last is only tested. So are printing the report, and that a stop runs to
its end and reaches every process.

### How silence is timed
lull measures the time from each look for new output to the next. That's normally a quarter of a second at
most, but it's longer if the job is suspended or lull has to wait for your reader. It's proved that:
- lull never counts more silence than the time that has passed.
- With no noise rule, any output that lull reads starts the count again. The time between two looks counts
  in full up to 0.3 s, and no further.
- With a noise rule, all the time between two looks is added to the pause, whether or not that has noise in
  it, unless the looks are over 1.25 s apart. The wait that lull measured for your reader doesn't count
  toward a stop, and the rest counts up to 0.3 s.

Measuring that wait, and telling a reader from a file, are only tested.

### Noise
It's proved that:
- When lull takes a piece of output for noise, the silence runs on, and the last lines and the run's pauses
  stay as they were. When it takes one for real output, the silence ends.
- Forgetting an unfinished line that proves to be noise never shortens the silence.
- While lull holds that some unfinished lines could still prove to be noise, it only stops a silence that's
  overdue without them.

It's only tested that every piece of output is checked against your rules. So are finding those unfinished
lines, keeping what the other stream wrote meanwhile, and deciding which of them began too late to put off
a stop. It's also only tested that, however noise is cut up, it doesn't keep a command alive, and doesn't
get a repeat of a good run stopped.

### What a run teaches
It's proved that:
- A run is only learned from if the command exited with 0, no output was lost, lull saw no interrupting
  signal, and it never went over 1.25 s between looks.
- For each template, the run teaches a pause at least as long as any that lull counted after it. That
  leaves aside pauses that depend on an unfinished line which could still prove to be noise. The counted
  pause can be shorter than the real one if your reader is slow, as NOTES.md's rule 14 says.
- Saving adds each pause to that template's latest 49, and leaves the other templates as they were. It never
  replaces a file that it can't read as a history.
- Past 10,000 templates, NOTES.md's exceptions apply to what's taught and kept, and no others do.

It's only tested that a good run is saved, that signals get to lull, and that the file survives crashes and
runs at the same time.

### Histories from an earlier version
It's proved that when a saved template's padding is taken out, the template that it becomes has at least as
many runs, and no shorter a pause for each.

It's only tested that its lines now get that template, and that it gains no other runs or pauses than those
of the templates that it joins.

### The command's output
It's proved that:
- What lull writes to standard output during a run is exactly what it read from the command for that
  stream, in order, or else lull counts the output as lost.
- The same holds for standard error each time that lull reads and passes on some output. It isn't proved of
  the whole run there, since lull's own messages go to that stream too.
- Lost output never ends in exit code 0, unless standard output's reader just left.

It's only tested that lull reads all that the command wrote, and waits for a slow reader. So are how the
pipes are set up, that `--pty` changes no bytes, and the output of processes that outlive the command.

### SIGPIPE under `--pty`
It's proved that lull only sends that signal when standard output couldn't be written, and only to
processes that it found to be the command's and to hold its terminal.

Finding those processes, and that each of them gets the signal just once, are only tested.

### Running the command, and its exit code
It's proved that:
- Rules that can't be read or parsed give 125. Otherwise, whatever is wrong with the history, lull tries to
  start the command.
- If lull finds that the command exited by itself, and no output was lost, lull exits with its code.
- lull asks to catch SIGUSR1 and SIGUSR2 before it starts the command.

Telling a command that exited from one that was killed is only tested, and so are the codes for one that's
killed or can't be started. It's also only tested that a script with no `#!` line is run, that your
arguments and signals reach the command, and that SIGUSR1 and SIGUSR2 can't then end lull.
