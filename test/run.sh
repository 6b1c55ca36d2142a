#!/bin/sh
# Runs the built program, $PROGRAM, at full size and on a real disk. Each check starts in a folder of
# its own, where Acme has just been added, so none depends on another.
set -eu

# Runs a command, which has to end with the given exit code. Its output goes to `out` and `err`.
expect_exit() {
  expected=$1
  shift
  code=0
  "$@" > out 2> err || code=$?
  [ "$code" = "$expected" ] || fail "expected exit code $expected, but got $code: $(cat out err)"
}

# Runs the program on a day of January 2027, with the given lines as its input.
run_on() {
  day=$1
  shift
  printf '%s\n' "$@" | "$PROGRAM" --data data --day "2027-01-$day"
}

session() { expect_exit 0 run_on "$@"; }

failed_session() { expect_exit 1 run_on "$@"; }

# Starts a session that stays open, as process $clerk. It reads descriptor 3, and prints to `first`.
open_session() {
  mkfifo keys
  : > first
  "$PROGRAM" --data data --day "2027-01-$1" < keys > first 2> first_err &
  clerk=$!
  exec 3> keys
}

fail() {
  echo "$check: $1"
  exit 1
}

expect_text() { grep -qF -- "$2" "$1" || fail "expected '$2' in $1, but got: $(cat "$1")"; }

expect_no_text() { if grep -qF -- "$2" "$1"; then fail "didn't expect '$2' in $1: $(cat "$1")"; fi; }

expect_no_file() { [ ! -e "$1" ] || fail "didn't expect $1 to be made"; }

wait_for_text() {
  for _ in $(seq 300); do
    if grep -qF -- "$2" "$1"; then return; fi
    sleep 0.1
  done
  expect_text "$1" "$2"
}

# The largest batch wraps, and leaves nothing for that day, but the next day carries on from it.
largest_batch() {
  session 06 12345678 5 y
  session 07 12345678 10000000 12345678 9999999 y
  expect_text out "Refused: that's more than the 9,999,999 numbers left"
  expect_text out '123456780000006 to 123456789999999'
  expect_text out '123456780000001 to 123456780000005'
  session 07 12345678 1
  expect_text out "Refused: that's more than the 0 numbers left"
  session 08 12345678 2 y
  expect_text out '123456780000006 to 123456780000007'
}

# A session with an open batch keeps others out. Killing it frees the lock, but not the numbers.
killed_session() {
  open_session 07
  printf '12345678\n2\n' >&3
  wait_for_text first '[y/n]'
  session 07 12345678
  expect_text out 'Another session is working on 12345678'

  kill -KILL "$clerk"
  wait "$clerk" 2> /dev/null || true
  failed_session 07 12345678 40 y quit
  expect_text out 'Still reserved: 2 numbers'
  session 07 12345678 sent 12345678 1 y
  expect_text out '123456780000001 to 123456780000002'
  expect_text out '  123456780000003'
}

# The data is moved to a copy under an open session, whose lock stays behind on the old folder.
moved_data() {
  open_session 07
  printf '12345678\n' >&3
  wait_for_text first 'Batch size'
  mv data moved
  cp -R moved data
  session 07 12345678 5 y
  expect_text out '123456780000001 to 123456780000005'

  printf '2\ny\n' >&3
  exec 3>&-
  expect_exit 1 wait "$clerk"
  expect_no_text first 123456780000001
  session 07 12345678 1 y
  expect_text out '  123456780000006'
}

# An originator whose folder can't be entered, here a link to elsewhere, holds up no other.
link_out_of_the_data() {
  mkdir elsewhere
  ln -s ../elsewhere data/00000042
  session 07 12345678 1 y
  expect_text out "00000042  (its file can't be read)"
  expect_text out '  123456780000001'
}

# An originator whose link leads nowhere is still listed, and carries on once the link is mended.
link_to_nowhere() {
  session 07 12345678 5 y
  mv data/12345678 data/acme2
  ln -s acme data/12345678
  failed_session 07 list '' add 12345678 Acme 12345678 1 y
  expect_text out "12345678: its file can't be read."
  expect_text out 'Not added'
  expect_text err 'data/12345678'
  expect_no_file data/acme

  mv data/acme2 data/acme
  session 07 12345678 1 y
  expect_text out '  123456780000006'
}

# An originator whose file is gone can't be added again, and carries on once it's back.
missing_file() {
  session 07 12345678 5 y
  mv data/12345678/originator.json kept
  failed_session 07 add 12345678 Acme 12345678 1 y
  expect_text out 'Not added'
  expect_text err 'data/12345678/originator.json is missing'

  mv kept data/12345678/originator.json
  session 07 12345678 1 y
  expect_text out '  123456780000006'
}

# A `~` that no shell has expanded mustn't give each working folder its own counters.
unexpanded_tilde() {
  for place in here there; do
    mkdir "$place"
    cd "$place"
    printf '%s\n' add 12345678 Acme 12345678 1 y > input
    expect_exit 2 env XDG_DATA_HOME='~/.local/share' "$PROGRAM" < input
    expect_no_text out 123456780000001
    expect_exit 2 "$PROGRAM" --data=~/traces < input
    expect_no_file './~'
    cd ..
  done
}

# A data folder that can't be made is an error.
file_as_data_folder() {
  : > file
  expect_exit 1 "$PROGRAM" --data file < /dev/null
  expect_text err 'trace-numbers: "file"'
}

run_check() (
  check=$1
  mkdir "$check"
  cd "$check"
  session 07 add 12345678 Acme
  "$check"
)

run_check largest_batch
run_check killed_session
run_check moved_data
run_check link_out_of_the_data
run_check link_to_nowhere
run_check missing_file
run_check unexpanded_tilde
run_check file_as_data_folder
