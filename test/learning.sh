#!/bin/bash
# The spec's story with real processes and a real clock, and then a command that prints a great deal.
set -euo pipefail
trap 'echo "failed at line $LINENO" >&2' ERR
export XDG_STATE_HOME=$PWD/state
. "$(dirname "$0")/helpers.sh"

cat >build <<'END'
echo "checking /tmp/work.$$"; sleep "$CHECKING"
printf 'linking %s objects...' $$; sleep "$LINKING"
echo ' done'
END

# Three runs at once, which all count.
runs=()
for _ in 1 2 3; do
  CHECKING=0 LINKING=5 "$PROGRAM" sh build >/dev/null &
  runs+=($!)
done
for run in "${runs[@]}"; do wait "$run"; done

[ "$(CHECKING=0 LINKING=5 code_of "$PROGRAM" -d 1s --slack 2s sh build)" = 0 ]
[ "$(CHECKING=5 LINKING=0 code_of "$PROGRAM" -d 1h --slack 2s sh build)" = 124 ]
grep -q 'last line: *checking /tmp/work' err
grep -q 'usual pauses: .* in 4 good runs' err

# A ceiling cuts a generous slack short, but not below the five seconds that linking is known to take.
[ "$(CHECKING=30 LINKING=0 code_of "$PROGRAM" --slack 1h --ceiling 2s sh build)" = 124 ]
grep -q 'allowance: .* (ceiling)' err
[ "$(CHECKING=0 LINKING=3 code_of "$PROGRAM" --slack 1h --ceiling 2s sh build)" = 0 ]

[ "$(stat -c %a state/lull/*)" = 600 ]

# Two million lines that all have different templates, and one line of 200 MB.
seq 2000000 | tr 0-9 g-p >names
head -c 200000000 /dev/zero | tr '\0' x >>names
"$PROGRAM" --state large cat names | cmp names
[ "$(du -sk large | cut -f1)" -lt 1000 ]
