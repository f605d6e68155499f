#!/bin/bash
# Whatever is wrong with the place for its history, the command runs and keeps its exit code.
set -Eeuo pipefail
trap 'echo "failed at line $LINENO" >&2' ERR
top=$PWD
export XDG_STATE_HOME=$top/state

# Runs a command that succeeds and one that fails, and expects this complaint from each run.
runs_despite() {
  local complaint=$1 expected code
  shift
  for expected in 0 7; do
    code=0
    "$@" sh -c "echo hi; exit $expected" >"$top/out" 2>"$top/err" || code=$?
    [ "$code" = "$expected" ]
    [ "$(cat "$top/out")" = hi ]
    grep -q "$complaint" "$top/err"
  done
}

runs_despite "can't find the history" env -u HOME -u XDG_STATE_HOME "$PROGRAM"
runs_despite "can't find the history" env HOME= XDG_STATE_HOME= "$PROGRAM"
runs_despite "can't read the history" env -u XDG_STATE_HOME HOME=/dev/null "$PROGRAM"
runs_despite "can't read the history" "$PROGRAM" --state /dev/null/state

mkdir gone
cd gone
rmdir ../gone
runs_despite "can't find the history" "$PROGRAM"
[ ! -e "$top/state" ]

# A named history doesn't need the working folder.
"$PROGRAM" --name ci echo hi >/dev/null
"$PROGRAM" --name ci --show echo >"$top/out"
grep -q 'in 1 good run' "$top/out"
