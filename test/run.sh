#!/bin/sh
# Tests the output and exit codes of the built program, $PROGRAM. It runs in an empty folder.
set -eu
. "$(dirname "$0")/helpers.sh"

# Runs the program, saves what it prints in the files out and err, and checks its exit code.
expect_exit() {
  expected_code=$1
  shift
  code=0
  "$PROGRAM" "$@" > out 2> err || code=$?
  if [ "$code" != "$expected_code" ]; then
    echo "$*: expected exit code $expected_code, but got $code: $(cat err)"
    exit 1
  fi
}

echo halt > halt.s
expect_exit 0 assemble halt.s -o halt.bin
printf 'HELD\0\0\0\0\0\0\0\0' | cmp - halt.bin

expect_exit 2 assemble missing.s -o missing.bin
expect_line err 'no such file or folder'

expect_exit 0 --help
expect_line out usage
