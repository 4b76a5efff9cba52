#!/bin/sh
# Tests the output and exit codes of the built program, $PROGRAM. It runs in an empty folder.
set -eu

# Runs a command, saves what it prints in the files out and err, and checks its exit code.
expect_exit() {
  expected_code=$1
  shift
  code=0
  "$@" > out 2> err || code=$?
  if [ "$code" != "$expected_code" ]; then
    echo "$*: expected exit code $expected_code, but got $code: $(cat err)"
    exit 1
  fi
}

expect_text() {
  grep -qF -- "$2" "$1" || { echo "expected '$2' in $1, but got: $(cat "$1")"; exit 1; }
}

mkdir app
printf 'files[one] = {n:int} file\nfiles[other] = {n:int} files\n' > app/en.messages
printf 'files[other] = {n:int}\n' > app/ja.messages
expect_exit 0 "$PROGRAM" check app
expect_text out '1 valid, 0 with problems'

cp app/en.messages app/pl.messages
expect_exit 1 "$PROGRAM" check app
expect_text out 'pl.messages:1: files: missing form [few], needed for a count of 2'

expect_exit 2 "$PROGRAM" check missing
expect_text err 'no such file or folder'

expect_exit 0 "$PROGRAM" --help
expect_text out usage
