# Notes

## Open questions
- The spec stops a command at an unusual silence, and learns only from successful runs. So a step
  that has become slower for a good reason would be stopped every time, and never be learned. The
  answer here is `--learn`, which runs once without stopping anything.
- The spec doesn't say whose history a run uses. Here it's that of the same command line in the same
  folder, unless the user gives a `--name`.
- A template with too little history gets the default even if one of its few pauses was longer, as
  can happen after `--learn`. That's what the spec says, though the larger of the two would be kinder.

## Rules that must always hold
1. Once a kind of line has been learned, my command is never stopped after it for a pause that's no
   longer than a remembered one.
2. A kind of line with too little history gets exactly my default.
3. A run that failed, was stopped or was interrupted teaches nothing.
4. My command's output arrives byte for byte, and I get its exit code.
5. When a silence outlasts its allowance, the command and all that it started are stopped, and I'm
   shown the last line beside its usual pauses.
6. Time that I spend with the job suspended, or not reading its output, isn't held against it.
7. A crash, or two runs at once, never damages or loses what was learned.
