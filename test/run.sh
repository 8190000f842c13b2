#!/bin/sh
# Tests the output and exit codes of the built program, $PROGRAM. It runs in an empty folder.
set -eu

# Runs a command, saves what it prints in the files out and err, and checks its exit code.
expect_exit() {
  expected_code=$1
  shift
  code=0
  "$@" > out 2> err || code=$?
  if [ "$code" != "$expected_code" ]; then
    echo "$*: expected exit code $expected_code, but got $code: $(cat err)"
    exit 1
  fi
}

expect_text() {
  grep -qF -- "$2" "$1" || { echo "expected '$2' in $1, but got: $(cat "$1")"; exit 1; }
}

expect_exit 0 "$PROGRAM" create store --pages 100 --fast-pages 16
head -c 4000 /dev/urandom > page
expect_exit 0 "$PROGRAM" write store 99 < page
expect_exit 0 "$PROGRAM" read store 99
cmp page out

expect_exit 1 "$PROGRAM" read store 100
expect_text err "there's no page 100"

# A line that's too long to be a request is refused without reading the rest of it.
head -c 10000000 /dev/zero | {
  expect_exit 1 "$PROGRAM" run store
  [ "$(wc -c)" -gt 9000000 ] || { echo "run read far more than a request can hold"; exit 1; }
}

# The fast file may be a link to another disk, if FAST_FOLDER says so.
mkdir other-disk
mv store/fast.pages other-disk/
ln -s "$PWD/other-disk/fast.pages" store/fast.pages
expect_exit 3 "$PROGRAM" read store 99
expect_exit 0 env FAST_FOLDER="$PWD/other-disk" "$PROGRAM" read store 99
cmp page out
expect_exit 0 env FAST_FOLDER="$PWD/other-disk" "$PROGRAM" write store 0 < page

# A whole copy is a store of its own.
cp -RL store backup
expect_exit 0 env FAST_FOLDER="$PWD/other-disk" "$PROGRAM" write store 0 < /dev/null
expect_exit 0 "$PROGRAM" read backup 0
cmp page out

expect_exit 0 "$PROGRAM" --help
expect_text out usage
