#!/bin/sh
# Tests the output and exit codes of the built program, $PROGRAM. It runs in an empty folder.
set -eu

# Runs a command, saves what it prints in the files out and err, and checks its exit code.
expect_exit() {
  expected_code=$1
  shift
  code=0
  "$@" > out 2> err || code=$?
  if [ "$code" != "$expected_code" ]; then
    echo "$*: expected exit code $expected_code, but got $code: $(cat err)"
    exit 1
  fi
}

expect_text() {
  grep -qF -- "$2" "$1" || { echo "expected '$2' in $1, but got: $(cat "$1")"; exit 1; }
}

samples=$(dirname "$0")/../samples

expect_exit 0 "$PROGRAM" "$samples/backup.txt"
expect_text out 'backup ::= "BACKUP" "--dry-run"? <file> ("," <file>)* "TO" target'
expect_text out '2 examples: 2 accepted'

expect_exit 1 "$PROGRAM" - < "$samples/select.txt"
expect_text out 'rejected (line 21): SELECT name, FROM people'
expect_text out '3 examples: 2 accepted, 1 rejected'

expect_exit 2 "$PROGRAM" missing
expect_text err 'no such file or folder'

expect_exit 0 "$PROGRAM" --help
expect_text out usage

# README.md begins with a manual and its output, each in a fenced block of text.
readme_block() {
  awk -v wanted="$1" '/^```/ { inside = $0 == "```text" && ++count == wanted; next } inside' \
    "$samples/../README.md"
}

expect_exit 1 "$PROGRAM" "$samples/copy.txt"
readme_block 1 | diff - "$samples/copy.txt"
readme_block 2 | diff - out
