#!/bin/bash
# /bin/sh runs a script that has no #! line.
set -Eeuo pipefail
trap 'echo "failed at line $LINENO" >&2' ERR
export XDG_STATE_HOME=$PWD/state
. "$(dirname "$0")/helpers.sh"

printf 'echo hello "$1"\nexit 3\n' >greet
[ "$(code_of "$PROGRAM" ./greet x)" = 126 ]
[ ! -s out ]
chmod +x greet
[ "$(code_of "$PROGRAM" ./greet 'a  $b; *')" = 3 ]
[ "$(cat out)" = 'hello a  $b; *' ]

# However such a script is named, it gets the same name, arguments and input as it does under env.
arguments=(-c '' 'a  b' '$x; *' "'\"" -- $'\xff\n')
runs_as_under_env() {
  local expected options
  expected=$(code_of env -- "$1" "${arguments[@]}" <greet)
  [ "$expected" = "$2" ]
  mv out expected_out
  mv err expected_err
  for options in "" --pty; do
    [ "$(code_of "$PROGRAM" $options -- "$1" "${arguments[@]}" <greet)" = "$expected" ]
    cmp expected_out out
    cmp expected_err err
  done
}

mkdir bin later denied folders
for name in show 'a b;$c' $'\xff'; do
  echo 'printf "[%s]" "$0" "$@"; cat; echo warning >&2; exit 4' >"bin/$name"
  echo 'exit 5' | tee "later/$name" >"denied/$name"
  mkdir "folders/$name"
  chmod +x "bin/$name" "later/$name"
  runs_as_under_env "bin/$name" 4
  runs_as_under_env "$PWD/later/../bin/$name" 4
  PATH=$PWD/denied:$PWD/folders:$PWD/bin:$PWD/later:$PATH runs_as_under_env "$name" 4
  PATH=bin:$PATH runs_as_under_env "$name" 4
done

ln -s ../bin/show later/link
PATH=$PWD/later:$PATH runs_as_under_env link 4

# A script may be empty, or carry binary data after its first line.
write_program() { printf "$1" >program; chmod +x program; }
write_program ''
runs_as_under_env ./program 0
write_program 'exit 6 # \xff\n\0\0\0'
runs_as_under_env ./program 6

# Its name is never taken for an option of the shell's.
cp greet ./-c
[ "$(PATH=:$PATH code_of "$PROGRAM" -- -c x)" = 3 ]
[ "$(cat out)" = 'hello x' ]

# The shell never gets a binary, be it Linux's, a Mac's or Windows', or another interpreter's script.
for start in '\x7fELF\2\1\1\0' '\x7fELF' '\xcf\xfa\xed\xfe\x0c\0' 'MZ\x90\0' '#!./greet'; do
  write_program "$start\necho ran\n"
  [ "$(code_of "$PROGRAM" ./program)" = 126 ]
  [ ! -s out ]
  grep -q '^lull: ./program: ' err
  [ "$(PATH=$PWD:$PATH code_of "$PROGRAM" program)" = 126 ]
done

# It's watched and learned under the command line that was typed.
write_program 'echo checking; sleep "$CHECKING"'
[ "$(CHECKING=0 code_of "$PROGRAM" ./program x)" = 0 ]
[ "$(code_of "$PROGRAM" --show ./program x)" = 0 ]
grep -q 'in 1 good run *checking' out
[ "$(code_of "$PROGRAM" --show /bin/sh ./program x)" = 0 ]
grep -q 'Nothing has been learned' out
[ "$(CHECKING=60 code_of "$PROGRAM" --min-runs 1 --slack 1s ./program x)" = 124 ]
grep -q '(learned)' err
