#!/bin/bash
# A pipeline ends when its reader leaves, with or without --pty.
set -euo pipefail
trap 'echo "failed at line $LINENO" >&2' ERR
export XDG_STATE_HOME=$PWD/state

# Prints the exit code of a shell line whose output goes to `head -1`.
code_before_head() { timeout 20 bash -o pipefail -c "$1 | head -1" >out 2>err && echo 0 || echo $?; }

# This takes no notice of write errors.
echo 'for i in $(seq 25); do echo waiting; sleep 0.2; done' >poll
for options in "" --pty; do
  for errors in "" "2>&1"; do
    [ "$(code_before_head "\"\$PROGRAM\" $options -d 2s sh poll $errors")" = 141 ]
    [ "$(cat out)" = waiting ]
    [ ! -s err ]
  done
done

# A process whose output goes elsewhere runs on.
cat - poll >keep <<'END'
sh -c 'sleep 2; echo kept >kept' >/dev/null 2>&1 &
END
[ "$(code_before_head '"$PROGRAM" --pty sh keep')" = 141 ]
[ "$(cat out)" = waiting ]
timeout 20 sh -c 'until [ -s kept ]; do sleep 0.1; done'

# One that a script starts while lull is looking for the terminal's holders isn't missed.
cat >spawn <<'END'
echo waiting; sleep 1; echo unread
for i in $(seq 200); do (sleep 3; touch missed) & done
wait
END
[ "$(code_before_head '"$PROGRAM" --pty sh spawn')" = 141 ]
sleep 4
[ ! -e missed ]

# But one that it starts to tidy up after the signal is left alone.
cat - poll >tidy <<'END'
trap 'sleep 1 && exit 9' PIPE
END
[ "$(code_before_head '"$PROGRAM" --pty sh tidy')" = 9 ]

# A command that ignores the signal runs on until it notices the write errors, however many orphans
# it leaves meanwhile.
cat >deaf <<'END'
trap '' PIPE
while echo waiting; do (sleep 0.1 &); done
exit 5
END
[ "$(code_before_head '"$PROGRAM" --pty sh deaf')" = 5 ]
