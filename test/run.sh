#!/bin/sh
# Tests the output and exit codes of the built program, $PROGRAM. It runs in an empty folder.
set -eu

# Runs a command, saves what it prints in the files out and err, and checks its exit code.
expect_exit() {
  expected_code=$1
  shift
  code=0
  "$@" > out 2> err || code=$?
  if [ "$code" != "$expected_code" ]; then
    echo "$*: expected exit code $expected_code, but got $code: $(cat err)"
    exit 1
  fi
}

expect_text() {
  grep -qF -- "$2" "$1" || { echo "expected '$2' in $1, but got: $(cat "$1")"; exit 1; }
}

expect_exit 0 "$PROGRAM" "$(dirname "$0")/../examples/floor-closure.json"
expect_text out '0 unresolved'

expect_exit 0 "$PROGRAM" "$(dirname "$0")/../examples/one-short-night.json"
expect_text out '1 relocated (1 returning), 0 unresolved. Total cost: 125.00'

expect_exit 0 "$PROGRAM" "$(dirname "$0")/../examples/volunteer.json"
expect_text out 'standard is oversold, and they volunteered'

expect_exit 2 "$PROGRAM" missing
expect_text err 'no such file or folder'

expect_exit 0 "$PROGRAM" --help
expect_text out usage

# The example in README.md prints what's shown there. The program is built already.
readme="$(dirname "$0")/../README.md"
block() { sed -n "/^\`\`\`$1\$/,/^\`\`\`\$/p" "$readme" | grep -v '^```'; }
mkdir tmp
ln -s "$PROGRAM" tmp/overbooked
block sh | grep -v '^stet build' > example.sh
expect_exit 0 sh example.sh
block text | diff - out
