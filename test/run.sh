#!/bin/sh
# Runs the built program, $PROGRAM, on the example. It starts in an empty folder.
set -eu
tests=$(dirname "$0")
cp "$tests"/../example/*.csv .

# Audits the example into the given file, with any further options, and checks the exit code.
expect_exit() {
  expected=$1 out=$2 code=0
  shift 2
  "$PROGRAM" --permitted permitted.csv --returns returns.csv --reports reports.csv \
    --duplicates duplicates.csv "$@" > "$out" || code=$?
  [ "$code" = "$expected" ] || { echo "expected exit code $expected, but got $code"; exit 1; }
}

expect_exit 1 out
diff "$tests/example.out" out

# Lost output must not pass for a verdict.
if [ -w /dev/full ]; then
  expect_exit 3 /dev/full
  expect_exit 3 /dev/full --worklist
fi
