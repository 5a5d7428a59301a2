#!/bin/sh
# Tests the output and exit codes of the built program, $PROGRAM. It runs in an empty folder.
set -eu
demo=$(dirname "$0")/../demo

# Runs a command, saves what it prints in the files out and err, and checks its exit code.
expect_exit() {
  expected_code=$1
  shift
  code=0
  "$@" > out 2> err || code=$?
  if [ "$code" != "$expected_code" ]; then
    echo "$*: expected exit code $expected_code, but got $code: $(cat err)"
    exit 1
  fi
}

expect_text() {
  grep -q -- "$2" "$1" || { echo "expected '$2' in $1, but got: $(cat "$1")"; exit 1; }
}

expect_exit 1 "$PROGRAM" "$demo/products.csv" "$demo/demand.csv"
expect_text out '^coffee .* ok$'
expect_text out '^cocoa .* missed the target in the check$'
expect_text out '^oat milk .* no tested policy met the target: opening stock too low$'
expect_text out '^flour  *89  *186 .* ok$'

# A pipe can't be read in pieces, and gives the same report.
mv out from_file
cat "$demo/demand.csv" | expect_exit 1 "$PROGRAM" "$demo/products.csv" /dev/stdin
cmp out from_file

# The report is being printed to the file out, so the trace can't have that name.
expect_exit 2 "$PROGRAM" "$demo/products.csv" "$demo/demand.csv" --trace out
expect_text err '^reorder: out would overwrite the report$'

expect_exit 2 "$PROGRAM" "$demo/products.csv" missing
expect_text err 'no such file or folder'

expect_exit 0 "$PROGRAM" --help
expect_text out usage
