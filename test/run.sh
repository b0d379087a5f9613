#!/bin/sh
# Tests the output and exit codes of the built command.
set -eu

project=$(cd "$(dirname "$0")/.." && pwd)
work=$(mktemp -d)
trap 'rm -rf "$work"' EXIT

PROGRAM=$work/rebook
stet build "$project/src/rebook/main.stet" -o "$PROGRAM"
cd "$work"

# Runs a command, saves what it prints in the files out and err, and checks its exit code.
expect_exit() {
  expected_code=$1
  shift
  code=0
  "$@" > out 2> err || code=$?
  if [ "$code" != "$expected_code" ]; then
    echo "$*: expected exit code $expected_code, but got $code: $(cat err)"
    exit 1
  fi
}

expect_text() {
  grep -qF -- "$2" "$1" || { echo "expected '$2' in $1, but got: $(cat "$1")"; exit 1; }
}

expect_exit 0 "$PROGRAM" "$project/examples/orbit-raise.json"
expect_text out 'displaced by B3'

echo '{}' > empty.json
expect_exit 1 "$PROGRAM" empty.json
expect_text err antennas

expect_exit 2 "$PROGRAM" missing
expect_text err 'no such file or folder'

# A scheduler mustn't take a schedule that was cut short for the whole one.
if [ -w /dev/full ]; then
  expect_exit 3 sh -c '"$0" --json "$1" > /dev/full' "$PROGRAM" "$project/examples/orbit-raise.json"
  expect_text err 'the output is incomplete'
fi
