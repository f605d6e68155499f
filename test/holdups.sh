#!/bin/bash
# Time that lull spends suspended, or waiting for its reader, is neither punished nor learned.
set -euo pipefail
trap 'echo "failed at line $LINENO" >&2' ERR
export XDG_STATE_HOME=$PWD/state

# The reader sleeps for longer than the allowance, while the command is blocked on its output.
"$PROGRAM" -d 2s seq 500000 2>err | (sleep 4; cat) >out
seq 500000 | cmp out
grep -q "weren't learned" err

# The same, when the command has already ended.
"$PROGRAM" -d 2s seq 17000 2>err | (sleep 3; cat) >out
seq 17000 | cmp out
grep -q "weren't learned" err

# The whole job is suspended for longer than the allowance, and is then silent for a little more.
set -m
"$PROGRAM" -d 3s sh -c 'touch started; until [ -e resumed ]; do sleep 0.1; done; sleep 0.5' 2>err &
job=$!
set +m
until [ -e started ]; do sleep 0.1; done
kill -STOP -- "-$job"
sleep 4
touch resumed
kill -CONT -- "-$job"
wait -f "$job"
grep -q "weren't learned" err

[ ! -e state ]
