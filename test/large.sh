#!/bin/sh
# Runs a million works through the built program, with SIMD and without.
set -eu
. "$(dirname "$0")/helpers.sh"

awk 'BEGIN {
  srand(1)
  split("painting paper photograph textile wood plastic glass ceramic metal stone", materials)
  split("unpacked wrapped crate climate_crate", packings)
  print "id,agreed_value,material,packing,shelf_cm,deductible,owner_percent,limit,write_off_percent"
  for (i = 0; i < 1000000; i++) {
    printf "W%d,%.2f,%s,%s,%d,1000,%.2f,%s,%d\n", i, 2 * 10 ^ (9 * rand()),
      materials[1 + i % 10], packings[1 + int(i / 10) % 4], 300 * rand(), 30 * rand(),
      i % 7 ? "" : "5000000", 40 + 60 * rand()
  }
}' > works.csv

awk 'BEGIN {
  print "name,water_cm,smoke_percent,heat_celsius"
  for (i = 0; i < 20; i++) printf "S%d,%d,%d,%d\n", i, i * 37 % 200, i * 13 % 101, i * 71 % 500
}' > scenarios.csv

treaties=$(dirname "$0")/../sample/treaties.csv
expect_same_as_plain works.csv scenarios.csv --treaties "$treaties" --top 100
grep -q "^1'000'000 works" simd

# Those are worth too much in all to be added up by bands, but a fifth of them aren't.
head -n 200001 works.csv > fewer.csv
expect_same_as_plain fewer.csv scenarios.csv --treaties "$treaties" --top 20

# The million again, in no order under 20,000 policies, of which one has half of the works.
awk 'BEGIN { srand(2) } { print $0 "," (NR == 1 ? "policy" : "P" int(NR % 2 * 20000 * rand())) }' \
  works.csv > collections.csv
awk 'BEGIN {
  print "policy,deductible,limit"
  for (i = 0; i < 20000; i++) printf "P%d,%d.01,%s\n", i, i % 5 * 10000, i % 3 == 1 ? "3000000" : ""
}' > policies.csv

set -- --policies policies.csv --treaties "$treaties" --top 100
expect_same_as_plain collections.csv scenarios.csv "$@"
grep -q '^Largest policies' simd

# With 2,000 scenarios, the same twenty still get the plain code's sections.
awk 'NR == 2 {
  for (i = 20; i < 2000; i++) printf "S%d,%d,%d,%d\n", i, i * 37 % 200, i * 13 % 101, i * 71 % 500
} { print }' scenarios.csv > many.csv
"$PROGRAM" collections.csv many.csv "$@" > simd
expect_same_last_sections
[ "$(grep -c '^== ' simd)" = 2000 ]
