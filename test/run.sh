#!/bin/sh
# Tests the output and exit codes of the built program, $PROGRAM. It runs in an empty folder.
set -eu

# Runs a command, saves what it prints in the files out and err, and checks its exit code.
expect_exit() {
  expected_code=$1
  shift
  code=0
  "$@" > out 2> err || code=$?
  if [ "$code" != "$expected_code" ]; then
    echo "$*: expected exit code $expected_code, but got $code: $(cat err)"
    exit 1
  fi
}

expect_text() {
  grep -qF -- "$2" "$1" || { echo "expected '$2' in $1, but got: $(cat "$1")"; exit 1; }
}

examples=$(dirname "$0")/../examples

# The outputs were worked out separately, from what each example's comments say that it does.
try_example() {
  expect_exit 0 "$PROGRAM" assemble "$examples/$1.s" -o "$1.bin"
  expect_exit 0 "$PROGRAM" run "$1.bin"
  expect_text out "$2"
  mv out "$1.txt"
  expect_exit 0 "$PROGRAM" run "$1.bin"
  cmp out "$1.txt"
  "$PROGRAM" list "$1.bin" > listing.s
  expect_exit 0 "$PROGRAM" assemble listing.s -o copy.bin
  cmp copy.bin "$1.bin"
}

try_example list 'out 1918935452'
try_example lookup 'out 4097286'
try_example scattered 'out 4096'
try_example histogram 'out 8310487'
try_example marks 'out 3531176960'

# README.md says so. test/readme.sh runs the examples that it shows.
expect_text histogram.txt '1.00x'

printf 'div r1, r1, 0\n' > fault.s
expect_exit 0 "$PROGRAM" assemble fault.s -o fault.bin
expect_exit 1 "$PROGRAM" run fault.bin
expect_text out 'division by zero'

# A report that's lost mustn't look like one that was printed.
expect_exit 3 sh -c '"$PROGRAM" run list.bin > /dev/full'
expect_text err 'output was lost'

expect_exit 2 "$PROGRAM" run fault.s
expect_text err "isn't a byte program"

expect_exit 2 "$PROGRAM" run missing
expect_text err 'no such file or folder'

expect_exit 0 "$PROGRAM" --help
expect_text out usage

expect_lost() {
  expect_exit 3 sh -c '"$PROGRAM" "$@" > /dev/full' sh "$@"
  expect_text err 'output was lost'
}

# Nothing else that's lost looks like a crash or a success: a listing, or any way to ask for help.
expect_lost list list.bin
for command in '' $("$PROGRAM" --help | awk '/^  [a-z]/ { print $1 }'); do
  for arguments in "$command --help" "$command -h" "help $command"; do
    expect_exit 0 "$PROGRAM" $arguments
    expect_text out "usage: guess $command"
    expect_lost $arguments
  done
done
