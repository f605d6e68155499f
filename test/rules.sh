#!/bin/bash
# Rules with real processes: floods of noise, a slow reader, and a great deal of output.
set -euo pipefail
trap 'echo "failed at line $LINENO" >&2' ERR
export XDG_STATE_HOME=$PWD/state

# Prints a command's exit code. A flood is too large to keep, and never ends unless lull stops it.
code_discarding_output() { timeout 60 "$@" >/dev/null 2>err && echo 0 || echo $?; }

printf 'allow 20m Uploading *\nnoise waiting for db*\n' >rules

# Noise is stopped at full speed, and when every write ends in the middle of a line.
flood='echo Connecting; exec yes waiting for db 1'
halves='echo Connecting; printf wait; while :; do printf "ing for db 1\nwait"; sleep 0.05; done'
for command in "$flood" "$halves"; do
  for terminal in '' --pty; do
    [ "$(code_discarding_output "$PROGRAM" --rules rules -d 2s $terminal sh -c "$command")" = 124 ]
    grep -q 'last line: *Connecting' err
    grep -q 'last noise: *waiting for db' err
  done
done

# A reader that takes longer than the allowance over the noise doesn't get the command stopped.
seq -f 'waiting for db %g' 150000 >noise
"$PROGRAM" --rules rules -d 3s cat noise 2>err | python3 -c '
import os, time
while chunk := os.read(0, 65536):
    os.write(1, chunk)
    time.sleep(0.1)' >out
cmp noise out

# Nor does one that's only a little slow each time.
"$PROGRAM" --rules rules -d 2s sh -c 'yes waiting for db | head -c 30000000' | python3 -c '
import os, time
while os.read(0, 65536):
    time.sleep(0.007)'

# What a good run teaches includes its waits for the reader, or lull says that it taught nothing.
timed='echo start; timeout 4 yes waiting for db; echo'
"$PROGRAM" --rules rules sh -c "$timed" 2>err | {
  for _ in 1 2 3 4; do sleep 0.8; head -c 65536; done
  cat
} >/dev/null
"$PROGRAM" --rules rules --show sh -c "$timed" >out
grep -Eq ' (3\.[5-9]|[4-9](\.[0-9])?)s, in 1 good run +start' out || grep -q "weren't learned" err

# Every byte arrives, with thirty stars that never match and most of the rest as noise. The rules
# come through a pipe.
stars=$(printf '*a%.0s' $(seq 28))
head -c 10000000 /dev/urandom >a
head -c 10000000 /dev/zero | tr '\0' a | fold -w 500 >b
timeout 60 "$PROGRAM" --rules <(printf 'noise %s*b*\nnoise *x*\nstep *y*\n' "$stars") \
  sh -c 'cat a & cat b >&2; wait' >out 2>err
cmp a out
cmp b err

[ "$(code_discarding_output "$PROGRAM" --rules state touch ran)" = 125 ]
grep -q state err
[ ! -e ran ]
