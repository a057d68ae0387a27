#!/bin/sh
# Tests the output and exit codes of the built program, $PROGRAM. It runs in an empty folder.
set -eu

# Runs a command, saves what it prints in the files out and err, and checks its exit code.
expect_exit() {
  expected_code=$1
  shift
  code=0
  "$@" > out 2> err || code=$?
  if [ "$code" != "$expected_code" ]; then
    echo "$*: expected exit code $expected_code, but got $code: $(cat err)"
    exit 1
  fi
}

expect_text() {
  grep -qF -- "$2" "$1" || { echo "expected '$2' in $1, but got: $(cat "$1")"; exit 1; }
}

example=$(dirname "$0")/../example
expect_exit 0 "$PROGRAM" pack "$example/holes.csv" "$example/rocks.csv" "$example/samples.csv" --out log
test "$(head -c 4 log)" = DCL1

# These are the checksum and the size of the log that was packed before there were surveys.
test "$(cksum < log)" = "152683076 221"

expect_exit 0 "$PROGRAM" grades log --height 15
expect_text out '1185.000,0.4393,93.3,'

# A report that can't be written doesn't pass for a finished one.
if [ -w /dev/full ]; then
  expect_exit 3 sh -c '"$PROGRAM" grades log --height 15 > /dev/full'
  expect_text err 'the output is incomplete'
fi

expect_exit 3 "$PROGRAM" pack "$example/holes.csv" "$example/rocks.csv" "$example/samples.csv" --out no/log
expect_text err 'no such file or folder'

expect_exit 0 "$PROGRAM" --help
expect_text out usage

# Only a real machine has these kinds of --out.
pack_to() {
  "$PROGRAM" pack "$example/holes.csv" "$example/rocks.csv" "$example/samples.csv" --out "$1"
}

pack_to /dev/stdout | cmp - log
expect_exit 0 pack_to /dev/stdout
cmp out log
expect_exit 0 pack_to /dev/null

mkdir folder
expect_exit 3 pack_to folder
mkfifo pipe
expect_exit 3 pack_to pipe

ln -s loop loop
expect_exit 2 pack_to loop
expect_text err --out

ln -s new dangling
expect_exit 0 pack_to dangling
cmp new log

# A name in /dev may be a link to an ordinary file.
echo keep > notes
expect_exit 2 pack_to /dev/fd/3 3<> notes
test "$(cat notes)" = keep
