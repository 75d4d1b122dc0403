#!/bin/sh
# Tests the output and exit codes of the built program, $PROGRAM. It runs in an empty folder.
set -eu

# Runs a command, saves what it prints in the files out and err, and checks its exit code.
expect_exit() {
  expected_code=$1
  shift
  code=0
  "$@" > out 2> err || code=$?
  if [ "$code" != "$expected_code" ]; then
    echo "$*: expected exit code $expected_code, but got $code: $(cat err)"
    exit 1
  fi
}

expect_text() {
  grep -qF -- "$2" "$1" || { echo "expected '$2' in $1, but got: $(cat "$1")"; exit 1; }
}

printf 'name,south,north,west,east\nNorth,-30,-20,-75,-68\n' > segments
printf 'date\n2004-01-01\n' > changes
printf 'time,latitude,longitude,depth,mag\n2001-01-01,-25,-71,30,4.5\n' > catalog

expect_exit 0 "$PROGRAM" catalog --segments segments --changes changes
expect_text out 'Counted 1 of 1 events'
expect_text out 'too few events'

cat catalog | "$PROGRAM" - --segments segments --changes changes > piped
diff out piped

expect_exit 2 "$PROGRAM" missing --segments segments --changes changes
expect_text err 'no such file or folder'

if [ -c /dev/full ]; then
  expect_exit 3 sh -c '"$PROGRAM" catalog --segments segments --changes changes > /dev/full'
  expect_text err 'the output is incomplete'
fi

expect_exit 0 "$PROGRAM" --help
expect_text out usage
