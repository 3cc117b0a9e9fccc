#!/bin/sh
# Tests the output and exit codes of the built program, $PROGRAM. It runs in an empty folder.
set -eu

# Runs a command, saves what it prints in the files out and err, and checks its exit code.
expect_exit() {
  expected_code=$1
  shift
  code=0
  "$@" > out 2> err || code=$?
  if [ "$code" != "$expected_code" ]; then
    echo "$*: expected exit code $expected_code, but got $code: $(cat err)"
    exit 1
  fi
}

expect_text() {
  grep -qF -- "$2" "$1" || { echo "expected '$2' in $1, but got: $(cat "$1")"; exit 1; }
}

# README.md has all that's in the file, as a block of its own.
expect_in_readme() {
  block=$(sed 's/^./    &/' "$1" | tr '\n' '~')
  tr '\n' '~' < "$project/README.md" | grep -qF -- ":~~$block~" ||
    { echo "README.md doesn't show this output: $(cat "$1")"; exit 1; }
}

project=$(dirname "$0")/..
example=$project/example

expect_exit 0 "$PROGRAM" strain "$example/choirs.csv" "$example/songs.txt"
expect_text out 'Hommikutuul,G,0,Soprano,Võru Kirikukoor,Soprano,out of reach'

# These are README.md's examples.
expect_exit 0 "$PROGRAM" plan "$example/choirs.csv" "$example/songs.txt" --time 3m --gap 15s
expect_text out '124 singers from 4 choirs, with a strain of 8560'
expect_in_readme out
[ ! -s err ] || { echo "expected no warning, but got: $(cat err)"; exit 1; }

expect_exit 0 "$PROGRAM" plan "$example/choirs.csv" "$example/songs.txt" --time 3m --gap 15s --rows 1
expect_text out '  and 1 more'

expect_exit 0 "$PROGRAM" timetable "$example/choirs.csv" "$example/songs.txt" --time 5m --gap 15s \
  --stretch 90s --interval 1m --start 19:00
expect_text out '19:03:35  End'
expect_text err 'reach: warning: Pärnu Meeskoor sings 2 of 3 promised'
expect_in_readme out
expect_in_readme err

expect_exit 2 "$PROGRAM" strain missing missing
expect_text err 'no such file or folder'

expect_exit 0 "$PROGRAM" --help
expect_text out usage
