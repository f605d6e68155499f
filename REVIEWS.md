# Reviews

## 2027-01-06, after `--ceiling`
Two bugs. Each stops a healthy command, and each needs a `noise` rule, a lot of noise and a slow reader.
I found none in `--ceiling` itself.

### Bugs
Both inputs begin with this, in bash. `slow N` reads 64 KB every N seconds.

    echo 'noise waiting*' >r
    slow() { python3 -c "import os, time
    while os.read(0, 65536): time.sleep($1)"; }

**1. A good run into a slow reader teaches too short a pause, with no warning.**

    c='echo start; while [ $SECONDS -lt 40 ]; do echo waiting for db; done; echo done'
    for i in 1 2 3; do lull --state st --rules r bash -c "$c" | slow 1; done
    lull --state st --rules r bash -c "$c" >/dev/null

- Right: the fourth run exits with 0, since it takes the same 40 s as the three good ones. By rule 10 of
  NOTES.md, a must-hold of the `--rules` ticket, the pause that a good run teaches includes the time
  spent in noise. So those runs should teach 40 s, or else say that they taught nothing.
- Seen: the three exit with 0, say nothing, and each teach 12.1 s. The fourth is stopped with 124, at
  `29.2s (learned)`. README.md's 0.3 s for a gap between looks agrees with this, but rule 10 doesn't.

**2. Waiting for a slow reader to take noise gets the command stopped.**

    c='echo start; yes waiting for db | head -n 4000000; echo done'
    for i in 1 2 3; do lull --state st --rules r sh -c "$c" >/dev/null; done
    lull --state st --rules r sh -c "$c" | slow 0.01

- Right: it exits with 0. The command needs 0.4 s, and the rest is the reader's. By rule 6, time spent
  not reading isn't held against it. README.md says that such a flood is stopped late, "since that wait
  isn't the command's fault". Without `--rules` it finishes into the same reader, even with `-d 1s`.
- Seen: it's stopped with 124 after 5.8 s, at `5.7s (learned)`, three times out of three. It's also
  stopped with `while read l; do :; done` as the reader, and under `--pty` with 200,000 lines read at
  4 KB every 10 ms. NOTES.md's 10 ms for a round of writing agrees with this, but rule 6 doesn't.

### For the owner to decide
These follow from gaps that README.md or NOTES.md names. I tried each, and each could hurt.
1. **A ceiling below a remembered pause leaves no margin** (NOTES.md's open question). With 2 s
   remembered, `--ceiling 1s` allows 2 s, where the ticket says 1 s, and stops a pause of 2.3 s. The
   report says `2s (learned)`, with no hint that the ceiling cut it from 9 s.
2. **A ceiling exposes pauses that were measured short,** even with no rules. A reader that starts 1.1 s
   late makes `seq 25000; echo link; sleep 3` teach 1.9 s, with no warning. `--ceiling 2s` then stops
   the same command.
3. **Lines that differ only in quotations share a template, as JSON logs do.** After three quick runs
   that print `{"msg":"checking"}`, a new `{"msg":"linking"}` is stopped after 5 s, and doesn't get the
   default. `1.Checking` and `2.Linking` share one too.
4. **A separator or a sign makes a new template.** `rows 999`, `rows 1,024` and `rows -5` are three, so
   a count that passes 999 goes back to the default. A user could read rule 9 as promising one.
5. **A spinner that redraws with `ESC[2K ESC[G`, and no carriage return, is one endless line.** With
   `noise waiting (attempt *)` and `-d 2s`, five seconds of such noise weren't stopped, though they were
   with carriage returns. With `noise waiting*`, a spinner that went from `waiting` to `copying 100`,
   `copying 101` and so on was stopped as it worked.
6. **SIGTERM to lull can leave the work running.** README.md gives it as the way to end a run. With
   `sh -c '(sleep 2; echo still >still); true'`, lull exits with 143, and the file is written later.

A small thing: if `--state` is a folder that others can read, every good run prints a warning that has
no `lull:` before it and ends "(said once an hour)".

### Tried, and right
- The 24 given cases. Bad, zero and huge times. Rules from a pipe, and with a byte-order mark.
- Arguments that are empty or look like options. Arguments, variables and folders that aren't UTF-8.
  Odd PATHs, scripts with no `#!`, `nohup`, ignored signals, inherited limits and closed streams.
- 100 MB of random bytes on each stream, under `--pty`, and through lull into lull. Sockets,
  non-blocking pipes, a full disk, a reader that stalls for 135 s, and leftover processes' output.
- Stopping 2,000 detached processes that ignore SIGTERM, ones with odd names, and ones whose main
  thread has exited.
- 200 runs at once on one history, and a full one (10,000 long templates, 50 runs, 16 MB). A history
  that's cut at each byte, deleted during a run, or in a linked folder. A history file that's itself a
  link out of its folder is refused with a message, and the command runs.
