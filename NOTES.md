# Notes

## Rules that must always hold
1. Once a kind of line has been learned, my command is never stopped after it for a pause that's no
   longer than a remembered one, whatever my rules and my ceiling say.
2. A kind of line with too little history gets exactly my default, or its `allow` rule's time, even if
   one of its few pauses was longer.
3. A run that failed, was stopped or was interrupted teaches nothing.
4. My command gets exactly the arguments that I typed, and I get its output byte for byte and its exit
   code.
5. When a silence outlasts its allowance, the command and all that it started are stopped, and I'm
   shown the last line beside its usual pauses.
6. Time that I spend with the whole job suspended, or not reading its output, noise included, isn't held
   against it. Suspending the command alone counts as silence.
7. A crash, or two runs at once, never damages or loses what was learned.
8. When my reader leaves, a command that keeps writing gets SIGPIPE, with or without `--pty`, and a
   process that isn't the command's never gets it from lull.
9. Unless one of my rules matches them, lines whose first 512 bytes differ in unquoted Chinese or Japanese
   words never share a template, and lines that differ only in their numbers and those numbers' padding
   do. Both hold within README.md's limits: for one, Chinese between two quotations is masked if the
   first quote follows a Latin letter.
10. Noise never keeps my command alive, however fast it comes, though by rule 6 a flood into a slow reader
    may be stopped late. The pause that a good run teaches includes the time spent in noise, waits for
    my reader and all.
11. I'm never stopped within the time that I allowed for the last line, whatever my ceiling is.
12. A ceiling never makes an allowance longer than it would be without one.
13. A history from an earlier version of lull loses no line's longest remembered pause.
14. A run that repeats a remembered good run's output and pauses is never stopped by a learned allowance
    because of noise, however its lines are cut up or slowly read. But a line is timed from when lull
    reads it. So a slow reader can teach the pause after it too short, with noise or without, which a
    small slack or a low ceiling may not cover.
15. Once my command has started, neither SIGUSR1 nor SIGUSR2 ends lull itself. After the command has
    ended, they change neither the exit code nor what's learned.

## Other rules
Lines and pauses
- The start of a run is a template of its own, and the pause between the last line and the exit counts.
- Waiting for the user to type is silence.
- A line counts before it has ended, and a carriage return ends one. A blank line leaves the line
  before it in force.
- Templates and patterns see a line's first 512 bytes, with no colors, no spaces at either end and a space
  for each tab. So a pattern with a tab inside it matches nothing, and a number that grows by a digit
  moves the cut, which can change a longer line's template.
- A number is made of the digits 0 to 9, so `三` and the full-width `３` aren't numbers.
- Half-width katakana and the rare Chinese characters outside U+3000 to U+9FFF are masked with a number
  that they touch, as other letters are. Punctuation beyond ASCII and that range, such as the full-width
  `：`, is masked with a masked part that it's beside, even across spaces.
- If the two streams' latest lines came within 50 ms, they tie for last. The pause is remembered for
  both, and the report shows both. Time that lull spends passing output on isn't part of the 50 ms,
  since it can't tell in which order lines came meanwhile. But lines with over a quarter of a second of
  noise between them, apart from waits for a reader, never tie.
- A stop can come up to a quarter of a second after the allowance runs out.

Rules and the ceiling
- A rules file is read as UTF-8, without any byte-order mark. A byte that isn't UTF-8 stands for U+FFFD,
  there and in a line.
- A bad rules file, or a bad or zero ceiling, gives 125 under `--show` and `--forget` too.
- A step is learned apart from every template and other rule, and counts toward the 10,000 templates.
- Only an allowance that was longer and now equals the ceiling is marked `(ceiling)`. One that stays above
  the ceiling is marked as learned, or as its rule's.

Noise
- A noise line's ending, and blank lines straight after it on its stream, are noise. If only those came
  during a silence, the report shows the latest noise that had text.
- If an unfinished line on each stream could still become noise, a stop has to be overdue in all four
  ways that they can turn out. The report counts such lines, unless they began too late to put it off.
- If a line comes to match a noise rule before it has ended, a stop that wasn't due waits 50 ms for the
  rest of it. If it grows into a real line after all, it counts from then.
- With a noise rule, no time that lull spends writing to a pipe, a socket or a terminal counts toward a
  stop, whatever it's writing. A file or another device has no reader, so writing to it counts.

Learning
- A run teaches nothing if lull got SIGINT, SIGQUIT, SIGTERM or SIGHUP, even if the command exits with 0.
- If lull was suspended or kept waiting by its reader for over 1.25 s at a stretch, it says that the run
  taught nothing. Such a stretch counts as at most 0.3 s of silence.
- Runs with `--pty` have a separate history.
- Past 10,000 templates in a run, a new one is only remembered if a pause of 1 s or more follows it.
  A history with over 10,000 forgets those that weren't in the latest run, unless they have such a
  pause and were in one of the last 50.
- If a history can't be found, read or saved, lull says so, and the command runs and keeps its exit
  code. It can't be found with no home folder and no `--state`, or in a deleted working folder with no
  `--name`. `--show` and `--forget` then exit with 125.
- Where several of an earlier history's templates become one, their runs are paired off from the latest
  back, and each keeps the longest of its pauses. Once that's saved, the earlier lull can't read it.
- A damaged file is left alone until `--forget`. A history has no checksum, so a byte that's changed
  from outside may go unnoticed.
- A history holds the unmasked words of the output, so only its owner can read it.

The command
- If lull's standard output and error lead to one place, the command's share a pipe and keep their
  order. Otherwise `--pty` is only for standard output.
- If output can't be written, for whatever reason, the command gets a broken pipe. Under `--pty`, a
  process that lives through its one SIGPIPE gets write errors from then on. An orphan that holds the
  terminal moments later, up to about 0.1 s, may get the signal too, since lull can't tell it from one
  that was started just before.
- SIGINT, SIGQUIT, SIGTERM and SIGHUP are forwarded to the command itself. Like SIGINT, SIGQUIT isn't
  while both are in a terminal's foreground group, since the keyboard sends it to both. Any other
  forwarded signal that's sent to the whole process group can reach the command twice.
- If the command has ended within 5 s of one of those four, a stalled reader gets 2 s more. Otherwise
  lull waits for its reader, until the next such signal. A stop that has begun is finished first.
- If lull is killed, or gets another fatal signal, the command gets SIGKILL, and its children run on.
- A command that moves to its own process group, as `timeout` does, is in the background, as it would
  be in a script. It can't read the terminal, and Ctrl-Z doesn't suspend it.
- lull ends when the command does. Processes that it left running aren't stopped or watched, and a
  `cat` carries their output on. Under `--pty`, they get no SIGPIPE if that `cat`'s reader leaves.
- The children that lull had before the command aren't the command's, but what they orphan during the
  run is taken to be.
- A process that lull's user may not signal, as under sudo, survives a stop, and lull says so.
- The command doesn't get variables whose names begin with `STET_`, which the runtime holds back. Nor
  does it inherit an ignored SIGPIPE.
- A file that the kernel won't run goes to `/bin/sh`, unless it can't be read, begins with `#!` or as an
  ELF binary does, or has a NUL in its first line, within 256 bytes. Those give 126.
