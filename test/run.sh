#!/bin/sh
# Tests the output and exit codes of the built program, $PROGRAM. It runs in an empty folder.
set -eu

# Runs a command, saves what it prints in the files out and err, and checks its exit code.
expect_exit() {
  expected_code=$1
  shift
  code=0
  "$@" > out 2> err || code=$?
  if [ "$code" != "$expected_code" ]; then
    echo "$*: expected exit code $expected_code, but got $code: $(cat err)"
    exit 1
  fi
}

expect_text() {
  grep -qF -- "$2" "$1" || { echo "expected '$2' in $1, but got: $(cat "$1")"; exit 1; }
}

sample=$(dirname "$0")/../sample
cp "$sample"/*.csv .

expect_exit 0 "$PROGRAM" works.csv scenarios.csv --treaties treaties.csv --top 3
diff "$sample/report.txt" out

expect_exit 0 "$PROGRAM" works.csv scenarios.csv --treaties treaties.csv --top 3 --policies policies.csv
diff "$sample/policies_report.txt" out

expect_exit 0 "$PROGRAM" works.csv scenarios.csv --treaties treaties.csv --ledger ledger.csv
expect_text ledger.csv 'true,4200000.00,1200000.00,550109.29,2449890.71'

# A pipe gets the same ledger, and the works may come from one.
cat works.csv | "$PROGRAM" /dev/stdin scenarios.csv --treaties treaties.csv --ledger /dev/stdout | cat > both
cat ledger.csv out | cmp - both

# The report is going to the file out.
expect_exit 2 "$PROGRAM" works.csv scenarios.csv --ledger out
expect_text err '--ledger would replace the file that the report is going to'
[ ! -s out ]

expect_exit 3 "$PROGRAM" works.csv scenarios.csv --ledger missing/ledger.csv
expect_text err "the ledger wasn't saved"

expect_exit 1 "$PROGRAM" treaties.csv scenarios.csv
expect_text err 'no column named id'

expect_exit 2 "$PROGRAM" missing scenarios.csv
expect_text err 'no such file or folder'

expect_exit 0 "$PROGRAM" --help
expect_text out usage
