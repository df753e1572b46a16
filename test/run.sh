#!/bin/sh
# Runs the built program, $PROGRAM, on the example. It starts in an empty folder.
set -eu
tests=$(dirname "$0")
cp "$tests"/../example/*.csv .

# Audits the example into the given file, and checks the exit code.
expect_exit() {
  code=0
  "$PROGRAM" --permitted permitted.csv --returns returns.csv --reports reports.csv \
    --duplicates duplicates.csv > "$2" || code=$?
  [ "$code" = "$1" ] || { echo "expected exit code $1, but got $code"; exit 1; }
}

expect_exit 1 out
diff "$tests/example.out" out

# Lost output must not pass for a verdict.
if [ -w /dev/full ]; then expect_exit 3 /dev/full; fi
