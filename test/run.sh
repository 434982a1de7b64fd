#!/bin/sh
# Tests the output and exit codes of the built program, $PROGRAM. It runs in an empty folder.
# outputs.py and links.py have the checks on where outputs go, and on links among the screenshots.
set -eu

# Runs a command, saves what it prints in the files out and err, and checks its exit code.
expect_exit() {
  expected_code=$1
  shift
  code=0
  "$@" > out 2> err || code=$?
  if [ "$code" != "$expected_code" ]; then
    echo "$*: expected exit code $expected_code, but got $code: $(cat err)"
    exit 1
  fi
}

expect_text() {
  grep -qF -- "$2" "$1" || { echo "expected '$2' in $1, but got: $(cat "$1")"; exit 1; }
}

mkdir shots
echo 'P2 2 1 255 0 250' > target.pgm
echo 'P2 1 1 255 10' > shots/cave.pgm
echo 'P2 1 1 255 255' > shots/snow.pgm
expect_exit 0 "$PROGRAM" target.pgm shots -o wall.ppm -k key.csv --width 2 --height 1
printf 'P6\n2 1\n255\n\012\012\012\377\377\377' | cmp - wall.ppm
expect_text key.csv '1,0,1,1,snow.pgm'

expect_exit 1 "$PROGRAM" target.pgm shots -o wall.ppm -k key.csv
expect_text err 'too few screenshots'

expect_exit 2 "$PROGRAM" missing.pgm shots -o wall.ppm -k key.csv
expect_text err 'no such file'

expect_exit 0 "$PROGRAM" --help
expect_text out usage
expect_text out '--exclude PATTERN'
