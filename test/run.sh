#!/bin/sh
# Tests the output and exit codes of the built program, $PROGRAM. It runs in an empty folder.
set -eu

# Runs a command, saves what it prints in the files out and err, and checks its exit code.
expect_exit() {
  expected_code=$1
  shift
  code=0
  "$@" > out 2> err || code=$?
  if [ "$code" != "$expected_code" ]; then
    echo "$*: expected exit code $expected_code, but got $code: $(cat err)"
    exit 1
  fi
}

expect_text() {
  grep -qF -- "$2" "$1" || { echo "expected '$2' in $1, but got: $(cat "$1")"; exit 1; }
}

demo="$(dirname "$0")/../demo/brunswick.json"
expect_exit 0 "$PROGRAM" "$demo" --rounds 0
expect_text out '9 duties: 45h20 paid, 38h52 driving, 0h00 uncovered'

expect_exit 0 "$PROGRAM" "$demo"
expect_text out '7 duties: '
expect_text out '38h52 driving, 0h00 uncovered'

"$PROGRAM" "$demo" --json --rounds 0 > roster.json
expect_exit 0 "$PROGRAM" "$demo" --keep roster.json
expect_text out '9 kept, 0 dropped, 0 new'
expect_exit 0 "$PROGRAM" "$demo" --keep - < roster.json
expect_text out '9 kept, 0 dropped, 0 new'

expect_exit 2 "$PROGRAM" missing
expect_text err 'no such file or folder'

# Output that was cut short mustn't look finished, or like a crash, whatever it was.
if [ -w /dev/full ]; then
  for options in '' --json '--keep roster.json' '--keep roster.json --json' --help -h; do
    expect_exit 3 sh -c '"$0" "$1" --rounds 0 $2 > /dev/full' "$PROGRAM" "$demo" "$options"
    expect_text err 'the output is incomplete'
  done

  expect_exit 3 sh -c '"$0" --help > /dev/full' "$PROGRAM"
fi

expect_exit 0 "$PROGRAM" --help
expect_text out usage
