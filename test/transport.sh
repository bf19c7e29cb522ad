#!/bin/sh
# Runs a million works and 2,000 scenarios with transport. Without it, they would go by bands.
set -eu
. "$(dirname "$0")/helpers.sh"

python3 "$(dirname "$0")/../bench/load.py"
{ head -n 1 many.csv; tail -n 20 many.csv; } > last.csv

# The last twenty get the plain code's sections.
set -- --treaties treaties.csv --transport 1500.55
"$PROGRAM" works.csv many.csv "$@" > simd
"$PROGRAM" works.csv last.csv "$@" --plain > plain
expect_same_last_sections
[ "$(grep -c '^Transport ' simd)" = 2000 ]

# The highest rate takes most losses to the agreed value.
expect_same_as_plain collections.csv three.csv --policies policies.csv --treaties treaties.csv \
  --transport 1000000 --ledger /dev/null
