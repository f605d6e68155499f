#!/bin/bash
# Each working folder has its own history, unless there's a name, and so do runs with --pty.
set -euo pipefail
trap 'echo "failed at line $LINENO" >&2' ERR
export XDG_STATE_HOME=$PWD/state

# How many good runs of `true` the history has, from this folder and with these options.
runs() { (cd "$1" && "$PROGRAM" "${@:2}" --show true) | sed -n 's/.* in \([0-9]*\) good run.*/\1/p; s/^Nothing.*/0/p'; }

mkdir a b
(cd a && "$PROGRAM" true)
[ "$(runs a)" = 1 ]
[ "$(runs b)" = 0 ]
[ "$(runs a --pty)" = 0 ]

(cd a && "$PROGRAM" --pty true && "$PROGRAM" --pty true)
[ "$(runs a --pty)" = 2 ]
[ "$(runs a)" = 1 ]

(cd a && "$PROGRAM" --name ci true)
[ "$(runs b --name ci)" = 1 ]
[ "$(runs b --name ci --pty)" = 0 ]
