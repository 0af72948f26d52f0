#!/bin/sh
# Tests the output and exit codes of the built program, $PROGRAM. It runs in an empty folder.
set -eu

# Runs a command, saves what it prints in the files out and err, and checks its exit code.
expect_exit() {
  expected_code=$1
  shift
  code=0
  "$@" > out 2> err || code=$?
  if [ "$code" != "$expected_code" ]; then
    echo "$*: expected exit code $expected_code, but got $code: $(cat err)"
    exit 1
  fi
}

expect_text() {
  grep -qF -- "$2" "$1" || { echo "expected '$2' in $1, but got: $(cat "$1")"; exit 1; }
}

printf 'date,sunrise,sunset\n2026-06-01,06:10,17:50\n' > sun.csv
printf 'camera,start,end\nPan,2026-06-01 04:00,2026-06-01 20:00\n' > cameras.csv
printf 'camera,species,time\nPan,Lion & cub,2026-06-01 05:00\nPan,Élan,2026-06-01 07:00\n' > seen.csv

expect_exit 0 "$PROGRAM" seen.csv --sun sun.csv --cameras cameras.csv --min-visits 1
expect_text out '>Lion &amp; cub<'
python3 -c 'import xml.dom.minidom as dom; dom.parse("out")'
mv out printed.svg

# The second run replaces the first one's file.
for _ in 1 2; do
  expect_exit 0 "$PROGRAM" seen.csv --sun sun.csv --cameras cameras.csv --min-visits 1 -o saved.svg
  cmp printed.svg saved.svg
done

expect_exit 1 "$PROGRAM" sun.csv --sun sun.csv --cameras cameras.csv
expect_text err 'no column named "camera"'

expect_exit 2 "$PROGRAM" missing --sun sun.csv --cameras cameras.csv
expect_text err 'no such file or folder'

expect_exit 0 "$PROGRAM" --help
expect_text out usage
