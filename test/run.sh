#!/bin/sh
# Tests the output and exit codes of the built program, $PROGRAM. It runs in an empty folder.
set -eu

# Runs a command, saves what it prints in the files out and err, and checks its exit code.
expect_exit() {
  expected_code=$1
  shift
  code=0
  "$@" > out 2> err || code=$?
  if [ "$code" != "$expected_code" ]; then
    echo "$*: expected exit code $expected_code, but got $code: $(cat err)"
    exit 1
  fi
}

expect_text() {
  grep -qF -- "$2" "$1" || { echo "expected '$2' in $1, but got: $(cat "$1")"; exit 1; }
}

expect_exit 0 "$PROGRAM" init villages
expect_exit 0 "$PROGRAM" add villages Rampur Raampur Deogarh रामपुर
expect_exit 0 "$PROGRAM" find villages rampoor -n 2
printf '2\tRampur\n3\tRaampur\n4 comparisons, 1 page read, 4 names on file\n' | diff - out

expect_exit 1 "$PROGRAM" remove villages Rampur Agra
printf 'removed: Rampur\nnot on file: Agra\n' | diff - out

# This is Rámpur in Latin-1.
for command in add remove find; do
  expect_exit 2 "$PROGRAM" $command villages "$(printf 'R\341mpur')"
  expect_text err "isn't UTF-8"
done

expect_exit 2 "$PROGRAM" rename villages Raampur "$(printf 'R\341mpur')"
expect_text err "the new name isn't UTF-8"

expect_exit 2 "$PROGRAM" find missing Rampur
expect_text err 'no register'

expect_exit 0 "$PROGRAM" --help
expect_text out usage
