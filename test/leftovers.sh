#!/bin/bash
# lull ends when the command does, and a process that's left running keeps its output.
set -euo pipefail
trap 'echo "failed at line $LINENO" >&2' ERR
export XDG_STATE_HOME=$PWD/state

eventually() {
  for _ in $(seq 100); do
    if "$@"; then return; fi
    sleep 0.1
  done
  return 1
}

cat >leave <<'END'
(for i in $(seq 100); do [ -e go ] && break; sleep 0.1; done
  seq 100000; seq 100000 >&2) &
echo started
END
seq 100000 >expected_err
(echo started; seq 100000) >expected_out

for options in "" --pty; do
  rm -f go
  "$PROGRAM" $options sh leave >out 2>err
  sleep 0.5
  [ "$(cat out)" = started ]
  touch go
  eventually cmp -s expected_out out
  eventually cmp -s expected_err err
done

# Nor does one that never stops writing keep lull from ending.
timeout 20 "$PROGRAM" sh -c 'timeout 30 yes & echo $! >pid; sleep 0.2' >/dev/null
kill "$(cat pid)"
