#!/bin/bash
# A stop reaches all of the command's processes, and no others.
set -euo pipefail
trap 'echo "failed at line $LINENO" >&2' ERR
export XDG_STATE_HOME=$PWD/state
. "$(dirname "$0")/helpers.sh"

is_running() { [ -e "/proc/$1" ] && ! grep -q '^State:.Z' "/proc/$1/status"; }

# A child, a daemon in a session of its own, one that ignores SIGTERM, and one that's suspended.
cat >hang <<'END'
sleep 60 & echo $! >>pids
(setsid sleep 60 >/dev/null 2>&1 & echo $! >>pids)
sh -c 'trap "" TERM; exec sleep 60' & echo $! >>pids
sh -c 'trap "echo woke up to tidy; exit" TERM; kill -STOP $$' & echo $! >>pids
echo $$ >>pids
echo waiting for the database
wait
END
[ "$(code_of "$PROGRAM" -d 2s --grace 2s sh hang)" = 124 ]
grep -q 'last line: *waiting for the database' err
grep -q 'woke up to tidy' out
[ "$(wc -l <pids)" = 5 ]
for pid in $(cat pids); do
  if is_running "$pid"; then echo "$pid survived" >&2; exit 1; fi
done

# Its last words arrive, even if they're still in the pipe when it has ended.
cat >tidy <<'END'
trap 'head -c 80000 /dev/zero; sleep 0.5; echo last words; touch tidied; exit' TERM
sleep 60 & wait
END
slow_reader() { timeout 30 sh -c 'until [ -e tidied ]; do sleep 0.1; done'; sleep 0.5; cat; }
("$PROGRAM" -d 2s --grace 20s sh tidy 2>err && echo 0 >code || echo $? >code) | slow_reader >out
[ "$(cat code)" = 124 ]
(head -c 80000 /dev/zero; echo last words) | cmp out

# One that reads its input and then lives through SIGTERM is heard out, and killed after its grace.
stubborn='trap "echo tidying" TERM; cat; for i in $(seq 70); do sleep 0.1; done; echo late'
[ "$(code_of "$PROGRAM" -d 1s --grace 1s sh -c "$stubborn" <<<'from input')" = 124 ]
[ "$(cat out)" = $'from input\ntidying' ]
grep -q stopped err

# A signal that lull gets in the middle of a stop doesn't cut the stop short.
cat >linger <<'END'
sh -c 'trap "touch stopping; sleep 3; echo tidied; exec sleep 60" TERM; sleep 60 & wait' &
echo $! >lingerer
wait
END
"$PROGRAM" -d 2s --grace 6s sh linger >out 2>err &
lull=$!
timeout 30 sh -c 'until [ -e stopping ]; do sleep 0.1; done'
kill "$lull"
wait "$lull" && code=0 || code=$?
if is_running "$(cat lingerer)"; then kill -KILL "$(cat lingerer)"; echo "it survived" >&2; exit 1; fi
[ "$code" = 124 ]
[ "$(cat out)" = tidied ]

# Closing its output doesn't get a command out of being watched.
[ "$(code_of "$PROGRAM" -d 1s sh -c 'exec >&- 2>&-; sleep 60')" = 124 ]

# A child that lull inherited from the shell isn't the command's.
[ "$(code_of sh -c 'sleep 60 & echo $! >stranger; exec "$PROGRAM" -d 1s sleep 60')" = 124 ]
is_running "$(cat stranger)"
kill "$(cat stranger)"

# Orphans that end during the run don't linger as zombies, or pass for the command.
[ "$(code_of "$PROGRAM" sh -c '(sleep 0.1 & echo $! >orphan); sleep 2
  [ -e /proc/$(cat orphan) ] || exit 7')" = 7 ]
