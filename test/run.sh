#!/bin/sh
# Tests the output and exit codes of the built program, $PROGRAM. It runs in an empty folder.
set -eu

# Runs a command, saves what it prints in the files out and err, and checks its exit code.
expect_exit() {
  expected_code=$1
  shift
  code=0
  "$@" > out 2> err || code=$?
  if [ "$code" != "$expected_code" ]; then
    echo "$*: expected exit code $expected_code, but got $code: $(cat err)"
    exit 1
  fi
}

expect_text() {
  grep -qF -- "$2" "$1" || { echo "expected '$2' in $1, but got: $(cat "$1")"; exit 1; }
}

printf '[Mark]\n4:35-41 | Calming the storm | storm\n[Luke]\n8:22-25 | The storm | storm\n' > lake.txt
expect_exit 0 "$PROGRAM" lake.txt
expect_text out Mark
mv out printed.svg
expect_exit 0 "$PROGRAM" lake.txt -o saved.svg
cmp printed.svg saved.svg

ln -s lake.txt link.svg
expect_exit 2 "$PROGRAM" lake.txt -o link.svg
expect_text lake.txt '[Mark]'

printf '[Mark]\n' > empty.txt
expect_exit 1 "$PROGRAM" empty.txt
expect_text err 'line 1: this book has no episodes'

expect_exit 2 "$PROGRAM" missing
expect_text err 'no such file or folder'

expect_exit 0 "$PROGRAM" --help
expect_text out usage
