#!/bin/sh
# Tests the output and exit codes of the built program, $PROGRAM. It runs in an empty folder.
set -eu

# Runs a command, saves what it prints in the files out and err, and checks its exit code.
expect_exit() {
  expected_code=$1
  shift
  code=0
  "$@" > out 2> err || code=$?
  if [ "$code" != "$expected_code" ]; then
    echo "$*: expected exit code $expected_code, but got $code: $(cat err)"
    exit 1
  fi
}

expect_text() {
  grep -qF -- "$2" "$1" || { echo "expected '$2' in $1, but got: $(cat "$1")"; exit 1; }
}

examples=$(dirname "$0")/../examples

expect_exit 0 "$PROGRAM" "$examples/portal.json"
expect_text out '== Combination storm =='
expect_text out 'beam    2.77027  -13.281         0   78.2338'

expect_exit 1 "$PROGRAM" < "$examples/sway.json"
expect_text out 'B moves left (x)'

expect_exit 5 "$PROGRAM" "$examples/joist.json"
expect_text out '1.0125   FAILS'

expect_exit 2 "$PROGRAM" missing
expect_text err 'no such file or folder'

# Output is lost if it goes to a descriptor that's closed, or to a full disk.
to_closed() { "$@" >&-; }
to_full_disk() { "$@" > /dev/full; }

for model in portal sway joist; do
  for format in "" --json; do
    expect_exit 4 to_closed "$PROGRAM" "$examples/$model.json" $format
    expect_text err 'the output is incomplete'
    if [ -c /dev/full ]; then
      expect_exit 4 to_full_disk "$PROGRAM" "$examples/$model.json" $format
      expect_text err 'the output is incomplete'
    fi
  done
done

# A reader that stops early ends it as it would any other tool. The report is larger than a pipe.
to_early_reader() {
  { "$@" && echo 0 > status || echo $? > status; } | true
  return "$(cat status)"
}

expect_exit 141 to_early_reader "$PROGRAM" "$examples/portal.json" --json --divisions 1000
