# What the scripts share. It has no #! line, so it isn't run as a test.

# Runs the program, saves what it prints in the files out and err, and checks its exit code.
expect_exit() {
  expected_code=$1
  shift
  code=0
  "$PROGRAM" "$@" > out 2> err || code=$?
  if [ "$code" != "$expected_code" ]; then
    echo "$*: expected exit code $expected_code, but got $code: $(cat err)"
    exit 1
  fi
}

expect_text() {
  grep -qF -- "$2" "$1" || { echo "expected '$2' in $1, but got: $(cat "$1")"; exit 1; }
}

# Takes the exit code, a pattern for the message and the program's arguments. Expects no report.
expect_refusal() {
  refusal_code=$1 pattern=$2
  shift 2
  expect_exit "$refusal_code" "$@"
  grep -q -- "$pattern" err || { echo "$*: expected '$pattern', but got: $(cat err)"; exit 1; }
  [ ! -s out ]
}

# Runs the program with SIMD and without, and leaves the reports in the files simd and plain.
expect_same_as_plain() {
  "$PROGRAM" "$@" > simd
  "$PROGRAM" "$@" --plain > plain
  cmp simd plain
}

# For more scenarios than the plain code has time for. The file plain has its report for just the
# last of them, and the file simd has to end with the same sections.
expect_same_last_sections() {
  sed -n '/^== /,$p' plain > sections
  [ -s sections ]
  sed -n "/^$(head -n 1 sections)/,\$p" simd | cmp - sections
}
