#!/bin/sh
# Tests the output and exit codes of the built program, $PROGRAM. It runs in an empty folder.
set -eu

# Runs a command, saves what it prints in the files out and err, and checks its exit code.
expect_exit() {
  expected_code=$1
  shift
  code=0
  "$@" > out 2> err || code=$?
  if [ "$code" != "$expected_code" ]; then
    echo "$*: expected exit code $expected_code, but got $code: $(cat err)"
    exit 1
  fi
}

expect_text() {
  grep -qF -- "$2" "$1" || { echo "expected '$2' in $1, but got: $(cat "$1")"; exit 1; }
}

printf 'taster,recipe,sweet\nAnn,old,1\nAnn,new,2\n' > in
expect_exit 0 "$PROGRAM" in
expect_text out '2 recipes'

expect_exit 1 "$PROGRAM" in --min -3 --max 1.5
expect_text err 'tastetest: line 3: sweet is 2, above the scale'

printf 'taster,recipe,sweet\nAnn,old,\n' > bad
expect_exit 1 "$PROGRAM" bad
expect_text err 'line 2: the score for sweet is missing'

expect_exit 2 "$PROGRAM" missing
expect_text err 'no such file or folder'

expect_exit 0 "$PROGRAM" --help
expect_text out usage
