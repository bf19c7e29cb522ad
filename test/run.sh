#!/bin/sh
# Tests the output and exit codes of the built program, $PROGRAM. It runs in an empty folder.
set -eu
. "$(dirname "$0")/helpers.sh"

sample=$(dirname "$0")/../sample
cp "$sample"/*.csv .

expect_exit 0 works.csv scenarios.csv --treaties treaties.csv --top 3
diff "$sample/report.txt" out

expect_exit 0 works.csv scenarios.csv --treaties treaties.csv --top 3 --policies policies.csv
diff "$sample/policies_report.txt" out

expect_exit 0 works.csv scenarios.csv --treaties treaties.csv --ledger ledger.csv
expect_text ledger.csv 'true,4200000.00,1200000.00,550109.29,2449890.71'

# A pipe gets the same ledger, and the works may come from one.
cat works.csv | "$PROGRAM" /dev/stdin scenarios.csv --treaties treaties.csv --ledger /dev/stdout | cat > both
cat ledger.csv out | cmp - both

# The report is going to the file out.
expect_refusal 2 '--ledger would replace the file that the report is going to' \
  works.csv scenarios.csv --ledger out
expect_refusal 3 "the ledger wasn't saved" works.csv scenarios.csv --ledger missing/ledger.csv
expect_refusal 1 'no column named id' treaties.csv scenarios.csv
expect_refusal 2 'no such file or folder' missing scenarios.csv

expect_exit 0 --help
expect_text out usage
