#!/bin/sh
# However the ledger and the report's file are named, a run either gives both, or is refused and
# writes neither.
set -eu

cp "$(dirname "$0")"/../sample/*.csv .
"$PROGRAM" works.csv scenarios.csv --ledger ledger > report
echo "last year's" > old
cat old report > old_and_report
cat old ledger report > old_and_both
cat ledger report > both

mkdir folder
ln -s x link
ln -s . here
ln -s /dev/stdout stream

# Takes the options and redirection, the exit code, and a file of what x has to hold afterward.
expect_run() {
  for mode in "" --plain; do
    rm -f x y hard
    cp old x
    cp old y
    ln x hard
    code=0
    eval "\"\$PROGRAM\" works.csv scenarios.csv $mode $1" 2> err || code=$?
    [ "$code" = "$2" ] && cmp -s x "$3" || { echo "$1: exit $code, x should be $3: $(cat err)"; exit 1; }
    [ "$code" = 0 ] || grep -q 'the file that the report is going to' err
  done
}

for name in x ./x folder/../x here/x "$PWD/x" hard; do
  for target in x link; do
    expect_run "--ledger '$name' > $target" 2 /dev/null
    expect_run "--ledger '$name' >> $target" 2 old
  done
done

# These are written through, and not replaced.
for name in /dev/stdout /dev/fd/1 stream link; do
  expect_run "--ledger $name > x" 0 both
  expect_run "--ledger $name >> x" 0 old_and_both
done

expect_run "--ledger y >> x" 0 old_and_report
cmp y ledger
expect_run "--ledger x > /dev/null" 0 ledger
expect_run "--ledger /dev/null > x" 0 report
expect_run "--ledger /dev/null > /dev/null" 0 old
