# Reviews

## 2027-01-06, after `--ceiling`
Two bugs. Each stops a healthy command, and each needs a `noise` rule, a lot of noise and a slow reader.
I found none in `--ceiling` itself.

### Bugs
Both inputs begin with this, in bash. `slow N` reads 64 KB every N seconds.

    echo 'noise waiting*' >r
    slow() { python3 -c "import os, time
    while os.read(0, 65536): time.sleep($1)"; }

**1. A good run into a slow reader teaches too short a pause, with no warning.**

    c='echo start; while [ $SECONDS -lt 40 ]; do echo waiting for db; done; echo done'
    for i in 1 2 3; do lull --state st --rules r bash -c "$c" | slow 1; done
    lull --state st --rules r bash -c "$c" >/dev/null

- Right: the fourth run exits with 0, since it takes the same 40 s as the three good ones. By rule 10 of
  NOTES.md, a must-hold of the `--rules` ticket, the pause that a good run teaches includes the time
  spent in noise. So those runs should teach 40 s, or else say that they taught nothing.
- Seen: the three exit with 0, say nothing, and each teach 12.1 s. The fourth is stopped with 124, at
  `29.2s (learned)`. README.md's 0.3 s for a gap between looks agrees with this, but rule 10 doesn't.

**2. Waiting for a slow reader to take noise gets the command stopped.**

    c='echo start; yes waiting for db | head -n 4000000; echo done'
    for i in 1 2 3; do lull --state st --rules r sh -c "$c" >/dev/null; done
    lull --state st --rules r sh -c "$c" | slow 0.01

- Right: it exits with 0. The command needs 0.4 s, and the rest is the reader's. By rule 6, time spent
  not reading isn't held against it. README.md says that such a flood is stopped late, "since that wait
  isn't the command's fault". Without `--rules` it finishes into the same reader, even with `-d 1s`.
- Seen: it's stopped with 124 after 5.8 s, at `5.7s (learned)`, three times out of three. It's also
  stopped with `while read l; do :; done` as the reader, and under `--pty` with 200,000 lines read at
  4 KB every 10 ms. NOTES.md's 10 ms for a round of writing agrees with this, but rule 6 doesn't.

### For the owner to decide
These follow from gaps that README.md or NOTES.md names. I tried each, and each could hurt.
1. **A ceiling below a remembered pause leaves no margin** (NOTES.md's open question). With 2 s
   remembered, `--ceiling 1s` allows 2 s, where the ticket says 1 s, and stops a pause of 2.3 s. The
   report says `2s (learned)`, with no hint that the ceiling cut it from 9 s.
2. **A ceiling exposes pauses that were measured short,** even with no rules. A reader that starts 1.1 s
   late makes `seq 25000; echo link; sleep 3` teach 1.9 s, with no warning. `--ceiling 2s` then stops
   the same command.
3. **Lines that differ only in quotations share a template, as JSON logs do.** After three quick runs
   that print `{"msg":"checking"}`, a new `{"msg":"linking"}` is stopped after 5 s, and doesn't get the
   default. `1.Checking` and `2.Linking` share one too.
4. **A separator or a sign makes a new template.** `rows 999`, `rows 1,024` and `rows -5` are three, so
   a count that passes 999 goes back to the default. A user could read rule 9 as promising one.
5. **A spinner that redraws with `ESC[2K ESC[G`, and no carriage return, is one endless line.** With
   `noise waiting (attempt *)` and `-d 2s`, five seconds of such noise weren't stopped, though they were
   with carriage returns. With `noise waiting*`, a spinner that went from `waiting` to `copying 100`,
   `copying 101` and so on was stopped as it worked.
6. **SIGTERM to lull can leave the work running.** README.md gives it as the way to end a run. With
   `sh -c '(sleep 2; echo still >still); true'`, lull exits with 143, and the file is written later.

A small thing: if `--state` is a folder that others can read, every good run prints a warning that has
no `lull:` before it and ends "(said once an hour)".

### Tried, and right
- The 24 given cases. Bad, zero and huge times. Rules from a pipe, and with a byte-order mark.
- Arguments that are empty or look like options. Arguments, variables and folders that aren't UTF-8.
  Odd PATHs, scripts with no `#!`, `nohup`, ignored signals, inherited limits and closed streams.
- 100 MB of random bytes on each stream, under `--pty`, and through lull into lull. Sockets,
  non-blocking pipes, a full disk, a reader that stalls for 135 s, and leftover processes' output.
- Stopping 2,000 detached processes that ignore SIGTERM, ones with odd names, and ones whose main
  thread has exited.
- 200 runs at once on one history, and a full one (10,000 long templates, 50 runs, 16 MB). A history
  that's cut at each byte, deleted during a run, or in a linked folder. A history file that's itself a
  link out of its folder is refused with a message, and the command runs.

## 2027-01-06, a second look
Five more bugs, in the same code. The first three stop a healthy command. The numbers go on from the
review above, whose findings I didn't try again.

### Bugs
**3. A pause in the middle of a noise line stops a run that's just like the good ones.**

    echo 'noise Checking db... not ready' >r
    c='echo start; printf "Checking db... "; sleep 8; echo not ready
       printf "Checking db... "; sleep 0.1; echo ready'
    for i in 1 2 3 4; do lull --state st --rules r sh -c "$c"; done

- Right: all four exit with 0, as they do without `--rules`. SPEC.md stops a command "only when a
  silence is unusual for that point", and every good run had these 8 s at that point.
- Seen: the fourth is stopped with 124, at `5.2s (learned)`. The report gives the usual pauses after
  `Checking db...` as `100ms to 101ms`. `--learn` doesn't help: the run after it is stopped too.
  README.md's "is forgotten if it proves to be noise" agrees with this, but SPEC.md doesn't.

**4. A padded counter splits one kind of line in two, and the slow step gets the quick one's allowance.**

    c='printf "[%2d/12] cc a.c\n" 1; printf "[%2d/12] cc big.c\n" $N; sleep 8'
    for n in 10 10 10 9; do N=$n lull --state st sh -c "$c"; done

- Right: all four exit with 0, as they do with `%d`. Only the step's number has changed, so by rules 9
  and 1 the line keeps its remembered 8 s.
- Seen: the fourth is stopped with 124, at `5s (learned)`. `--show` lists both `[ *] cc *` and
  `[*] cc *`. Lines in CMake's style, with `[ 98%]` and `[100%]`, are split in the same way.

**5. Unquoted Chinese between two quotations is masked, if the first quote follows a Latin letter.**

    for i in 1 2 3; do lull --state st -n zh echo 'Pod"web1"正在检查"app"'; done
    lull --state st -n zh sh -c 'echo "$0"; sleep 8' 'Pod"web1"正在链接"app"'

- Right: it exits with 0, as it does with a space after `Pod`. The lines differ in unquoted Chinese
  words, so by rules 9 and 2 the new one gets the default.
- Seen: it's stopped with 124, at `5s (learned)`. Both lines are `Pod"*app"`. The Chinese verb is also
  lost from `b'v1' 正在链接 b'v2'`, and from GNU's style of quoting, ``目标 `a' 正在链接 `b'``.

**6. SIGUSR1 just after the command ends turns a good run into exit code 138.**

    seq 10000 | tr 0-9 g-p >many
    lull --state st sh -c 'trap "" USR1; cat many; sleep 1' >/dev/null & p=$!
    sleep 0.5; while kill -USR1 $p 2>/dev/null; do sleep 0.001; done; wait $p

- Right: 0, the command's own code, by rule 4. Such a loop is how people ask `dd` for its progress.
- Seen: lull dies of the signal. It's rare at a slower pace: with ten signals a second, it happened in 1
  of 100 runs with a small history, and in 13 of 100 with 10,000 templates of 84 bytes.

**7. lull keeps a whole core busy while the command alone is suspended,** as by `pkill -STOP make`.

    time lull --state st sh -c '(sleep 5; kill -CONT $$) & kill -STOP $$'

- Right: next to no processor time. `lull sleep 2` takes 7 ms of it.
- Seen: 5.0 s of it, in 5.0 s.

### For the owner to decide
7. **Suspending just the command is held against it.** With `-d 2s`, a command that prints every 0.3 s
   is ended 2 s after `kill -STOP` to its own id. One that's continued in time teaches the suspension as
   a pause. Rule 6 speaks of "the job", which a user could take to cover this.
8. **Noise with no line ending swallows real lines when both streams lead to one place.** A loop of
   `printf '\rwaiting %s ' $i >&2; sleep 0.5; echo copied $i`, with `noise waiting*`, passes three times
   with its streams apart. With `2>&1` it uses the same history, and is stopped after 6 s as it works.
9. **A command that outlives its reader is stopped as silent.** One that ignores SIGPIPE, and prints
   every 0.5 s for 8 s, is learned and then run into `head -1`. It's stopped "after 6s of silence", with
   its work unfinished.
10. **A flood keeps an old line on the other stream tied for last.** After a new warning on standard
    error and 3 s of `yes`, a hang gets the warning's default, and not its own line's learned 1 s.
11. **`allow 1h 30m Up*` is accepted, and doesn't match `Up`.** The `30m` becomes part of the pattern,
    so the step gets the default with no warning.

Two small things. Killing lull as it saves can leave a hidden `.saving~` file, which `--forget` doesn't
remove. And rules can be slow on 500,000 different lines, which take under 0.2 s with none: 1.5 s with
`noise *heartbeat*` under `--pty`, and 29 s with 1,000 rules like `step *word*`.

### Tried, and right
- At an interactive bash: Ctrl-Z and `fg`, and Ctrl-S and Ctrl-Q, with and without `--pty`. A background
  job that reads the terminal, `stty tostop`, and Ctrl-C in a loop and during the grace.
- 4,000 short runs that leave an orphan, 12 at a time and half under `--pty`. Each kept its exit code,
  and had all its output written when lull ended.
- 300 runs that were sent SIGKILL around the time of saving. The history was whole after each.
- The command's signal masks, limits and variables. Its death by eight signals, real-time ones included.
- A leftover process's output into a slow reader, on each stream. Standard error to a file that the
  shell writes too. SIGTERM during a flood on either stream. A stop by either of two nested lulls.
- Odd values of `--state`, `--name`, `--rules` and XDG_STATE_HOME. Patterns with a full-width space at
  either end. Control characters in a report.
