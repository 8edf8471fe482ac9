#!/bin/sh
# Tests the output and exit codes of the built program, $PROGRAM. It runs in an empty folder.
# inputs_kept.py tests that --out never replaces the job.
set -eu

# Runs a command, saves what it prints in the files out and err, and checks its exit code.
expect_exit() {
  expected_code=$1
  shift
  code=0
  "$@" > out 2> err || code=$?
  if [ "$code" != "$expected_code" ]; then
    echo "$*: expected exit code $expected_code, but got $code: $(cat err)"
    exit 1
  fi
}

expect_text() {
  grep -qF -- "$2" "$1" || { echo "expected '$2' in $1, but got: $(cat "$1")"; exit 1; }
}

printf 'code,kind,size,face,depth\nE22,elbow,22,28,16\n' > table
echo '22 mm pipe, two meters north, up one' > job
expect_exit 0 "$PROGRAM" job --fittings table --out sheet
expect_text sheet 1988

echo 'east 55 mm, down 1 m' >> job
expect_exit 1 "$PROGRAM" --fittings table < job
expect_text err 'Run 3 is too short'
expect_exit 1 "$PROGRAM" --fittings table --out sheet < job
expect_text sheet 'TOO SHORT'

expect_exit 2 "$PROGRAM" missing --fittings table
expect_text err 'no such file or folder'

expect_exit 0 "$PROGRAM" --help
expect_text out usage
