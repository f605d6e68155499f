#!/bin/bash
# A real command behaves under lull as it does without it.
set -euo pipefail
trap 'echo "failed at line $LINENO" >&2' ERR
export XDG_STATE_HOME=$PWD/state
. "$(dirname "$0")/helpers.sh"

# Every byte arrives, on the stream that it was written to.
head -c 20000000 /dev/urandom >a
head -c 20000000 /dev/urandom >b
"$PROGRAM" sh -c 'cat a & cat b >&2; wait' >out 2>err
cmp a out
cmp b err

# Streams that lead to one place keep their order, and a file that's appended to keeps its start.
turns='for i in $(seq 500); do echo out $i; echo err $i >&2; done'
sh -c "$turns" >expected 2>&1
"$PROGRAM" sh -c "$turns" >out 2>&1
cmp expected out
echo before >err
"$PROGRAM" sh -c 'echo after >&2' 2>>err >out
[ "$(cat err)" = $'before\nafter' ]

# The command gets lull's input, its other descriptors and arguments that aren't UTF-8.
"$PROGRAM" cat <a | cmp a
"$PROGRAM" sh -c 'printf %s "$1" >&7' sh $'\xff' 7>out
printf '\xff' | cmp out

[ "$(code_of "$PROGRAM" sh -c 'exit 42')" = 42 ]
[ "$(code_of "$PROGRAM" sh -c 'kill -KILL $$')" = 137 ]
[ "$(code_of "$PROGRAM" ./a)" = 126 ]
[ "$(code_of "$PROGRAM" ./nothing)" = 127 ]

# A reader that leaves breaks the command's pipe, and a full disk is reported.
[ "$(code_of bash -o pipefail -c '"$PROGRAM" yes | head -1')" = 141 ]
[ "$(code_of sh -c '"$PROGRAM" echo hello >/dev/full')" = 125 ]
grep -q 'output was lost' err
[ "$(code_of sh -c '"$PROGRAM" sh -c "echo hello >&2" 2>/dev/full')" = 125 ]

# A pseudo-terminal changes no bytes either, and gets a program to stop buffering its lines.
"$PROGRAM" --pty sh -c 'cat a & cat b >&2; wait' >out 2>err
cmp a out
cmp b err
"$PROGRAM" --pty sh -c "$turns" >out 2>&1
cmp expected out
buffered='(echo linking; sleep 60) | grep linking'
[ "$(code_of "$PROGRAM" -d 1s sh -c "$buffered")" = 124 ]
grep -q 'no output yet' err
[ "$(code_of "$PROGRAM" -d 1s --pty sh -c "$buffered")" = 124 ]
grep -q 'last line: *linking' err
