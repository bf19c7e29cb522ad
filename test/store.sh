#!/bin/sh
# Runs a lifelike store through the built program, so that the cores really share the work.
set -eu
. "$(dirname "$0")/helpers.sh"

python3 "$(dirname "$0")/../bench/load.py" 200000
head -n 301 many.csv > some.csv
printf 'quiet,,,\ndrip,1,,\nwhiff,,1,\ndeluge,10000,100,2000\n' >> some.csv

expect_same_as_plain works.csv some.csv --treaties treaties.csv

# A pipe is read whole and written in turns, and one core does everything in order.
"$PROGRAM" works.csv three.csv --treaties treaties.csv --ledger ledger.csv > report
cat ledger.csv report > saved
cat works.csv | STET_CORES=1 "$PROGRAM" /dev/stdin three.csv --treaties treaties.csv --ledger /dev/stdout | cmp - saved

# A mistake at the far end is still named, with its line.
expect_row_refused() {
  cp works.csv bad.csv
  printf "$1\n" >> bad.csv
  expect_refusal "$2" "$3" bad.csv three.csv
}

expect_row_refused "$(sed -n 2p works.csv)" 1 'is used twice, on line 200002'
expect_row_refused 'new,,1,cheese,crate,0,0,0,,60' 1 'material: .* on line 200002'
expect_row_refused 'new,\351,1,paper,crate,0,0,0,,60' 2 'UTF-8'

# The same goes for a store with policies.
set -- three.csv --policies policies.csv --treaties treaties.csv
"$PROGRAM" collections.csv "$@" --ledger ledger.csv > report
cat ledger.csv report > saved
cat collections.csv | STET_CORES=1 "$PROGRAM" /dev/stdin "$@" --ledger /dev/stdout | cmp - saved

echo 'new,,1,paper,crate,10000,0,0,,60,Nobody' >> collections.csv
message="collections.csv: the policy \"Nobody\" isn't listed, on line 200002"
expect_refusal 1 "$message" collections.csv "$@"
