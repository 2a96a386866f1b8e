#!/bin/sh
# Tests the output and exit codes of the built program, $PROGRAM. It runs in an empty folder.
set -eu

# Runs a command, saves what it prints in the files out and err, and checks its exit code.
expect_exit() {
  expected_code=$1
  shift
  code=0
  "$@" > out 2> err || code=$?
  if [ "$code" != "$expected_code" ]; then
    echo "$*: expected exit code $expected_code, but got $code: $(cat err)"
    exit 1
  fi
}

expect_text() {
  grep -qF -- "$2" "$1" || { echo "expected '$2' in $1, but got: $(cat "$1")"; exit 1; }
}

printf 'heap 0x8000 4096\nalloc 24 -> 0x8008\n' > good.log
expect_exit 0 "$PROGRAM" good.log
expect_text out 'reproduce the 1 call logged'

printf 'heap 0x8000 4096\nalloc 24 -> 0x7000\n' > impossible.log
expect_exit 1 "$PROGRAM" good.log impossible.log
expect_text out 'impossible.log:2: alloc 24 -> 0x7000'

mkfifo first.pipe second.pipe
{ cat good.log > first.pipe; cat good.log > second.pipe; } &
expect_exit 0 "$PROGRAM" first.pipe second.pipe
expect_text out 'reproduce the 2 calls logged'

expect_exit 2 "$PROGRAM" missing
expect_text err 'no such file or folder'

# A report that's lost mustn't pass for either verdict.
without_output() { "$@" >&-; }
for log in good.log impossible.log; do
  expect_exit 3 without_output "$PROGRAM" "$log"
  expect_text err 'guess-allocator: the output is incomplete'
done

expect_exit 0 "$PROGRAM" --help
expect_text out usage
