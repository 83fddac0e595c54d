#!/bin/sh
# Tests the output and exit codes of the built program, $PROGRAM. It runs in an empty folder.
set -eu

# Runs a command, saves what it prints in the files out and err, and checks its exit code.
expect_exit() {
  expected_code=$1
  shift
  code=0
  "$@" > out 2> err || code=$?
  if [ "$code" != "$expected_code" ]; then
    echo "$*: expected exit code $expected_code, but got $code: $(cat err)"
    exit 1
  fi
}

expect_text() {
  grep -qF -- "$2" "$1" || { echo "expected '$2' in $1, but got: $(cat "$1")"; exit 1; }
}

printf 'chiller,capacity_tr,valves,pumps,compressor\nA,1000,V,P,C\n' > plant.csv
printf 'time,equipment,event\n2026-07-14 09:00,V,open\n2026-07-14 09:05,V,close\n' > events.csv
printf 'time,demand_tr\n2026-07-14 09:00,800\n' > demand.csv
expect_exit 0 "$PROGRAM" --plant plant.csv --demand demand.csv events.csv
expect_text out "stalled at the pumps: P didn't start"

expect_exit 2 "$PROGRAM" --plant plant.csv --demand demand.csv missing
expect_text err 'no such file or folder'

expect_exit 0 "$PROGRAM" --help
expect_text out usage
