#!/bin/sh
# Runs the built program, $PROGRAM, on the files in examples/. It starts in an empty folder.
set -e

examples="$(dirname "$0")/../examples"

# Runs a command, saves what it prints in the files out and err, and checks its exit code.
expect_exit() {
  expected_code=$1
  shift
  code=0
  "$@" > out 2> err || code=$?
  if [ "$code" != "$expected_code" ]; then
    echo "$*: expected exit code $expected_code, but got $code: $(cat err)"
    exit 1
  fi
}

expect_text() {
  grep -qF -- "$2" "$1" || { echo "expected '$2' in $1, but got: $(cat "$1")"; exit 1; }
}

cp "$examples/policy.json" "$examples/radar-trip.json" .
expect_exit 0 "$PROGRAM" policy.json radar-trip.json --at 2027-05-14T08:00:00Z
expect_text out 'PASS: the plan meets camp policy in all 13 scenarios.'

sed 's/"berths": 3/"berths": 2/' radar-trip.json > small-tents.json
expect_exit 1 "$PROGRAM" policy.json small-tents.json --at 2027-05-14T08:00:00Z
expect_text out 'Loss of Red on leg 1 (Camp to Weather mast): FAILS'

expect_exit 2 "$PROGRAM" policy.json missing.json
expect_text err 'no such file or folder'

expect_exit 0 "$PROGRAM" --help
expect_text out usage
