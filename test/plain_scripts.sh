#!/bin/bash
# /bin/sh runs a script that has no #! line.
set -Eeuo pipefail
trap 'echo "failed at line $LINENO" >&2' ERR
export XDG_STATE_HOME=$PWD/state

code_of() { "$@" >out 2>err && echo 0 || echo $?; }

printf 'echo hello "$1"\nexit 3\n' >greet
[ "$(code_of "$PROGRAM" ./greet x)" = 126 ]
[ ! -s out ]
chmod +x greet
[ "$(code_of "$PROGRAM" ./greet 'a  $b; *')" = 3 ]
[ "$(cat out)" = 'hello a  $b; *' ]
