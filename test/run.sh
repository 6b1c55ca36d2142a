#!/bin/sh
# Runs the built program, $PROGRAM, at full size and on a real disk. It starts in an empty folder.
set -eu

# Runs a session on a day of January 2027, with the given lines as its input.
session() {
  day=$1
  shift
  printf '%s\n' "$@" | "$PROGRAM" --data data --day "2027-01-$day" > out
}

expect_text() {
  grep -qF -- "$2" "$1" || { echo "expected '$2' in $1, but got: $(cat "$1")"; exit 1; }
}

wait_for_text() {
  for _ in $(seq 300); do
    if grep -qF -- "$2" "$1"; then return; fi
    sleep 0.1
  done
  expect_text "$1" "$2"
}

# The largest batch wraps, and leaves nothing for that day.
session 06 add 12345678 Acme 12345678 5 y
session 07 12345678 10000000 12345678 9999999 y
expect_text out "Refused: that's more than the 9,999,999 numbers left"
expect_text out '123456780000006 to 123456789999999'
expect_text out '123456780000001 to 123456780000005'
session 07 12345678 1
expect_text out "Refused: that's more than the 0 numbers left"

# A session with an open batch keeps others out. Killing it frees the lock, but not the numbers.
mkfifo keys
: > first
"$PROGRAM" --data data --day 2027-01-08 < keys > first &
clerk=$!
exec 3> keys
printf '12345678\n2\n' >&3
wait_for_text first '[y/n]'
session 08 12345678
expect_text out 'Another session is working on 12345678'
kill -KILL "$clerk"
wait "$clerk" 2> /dev/null || true
exec 3>&-
code=0
session 08 12345678 40 y quit 2> err || code=$?
[ "$code" = 1 ]
expect_text out 'Still reserved: 2 numbers'
session 08 12345678 sent 12345678 1 y
expect_text out '123456780000006 to 123456780000007'
expect_text out '  123456780000008'

# The data is moved to a copy under an open session, whose lock stays behind on the old folder.
: > first
"$PROGRAM" --data data --day 2027-01-08 < keys > first 2> err &
clerk=$!
exec 3> keys
printf '12345678\n' >&3
wait_for_text first 'Batch size'
mv data moved
cp -R moved data
session 08 12345678 5 y
expect_text out '123456780000009 to 123456780000013'
printf '2\ny\n' >&3
exec 3>&-
code=0
wait "$clerk" || code=$?
if grep -F 123456780000009 first; then echo 'that number was issued twice'; exit 1; fi
[ "$code" = 1 ]
session 08 12345678 1 y
expect_text out '  123456780000014'

# An originator whose folder can't be entered, here a link to elsewhere, holds up no other.
mkdir elsewhere
ln -s ../elsewhere data/00000042
session 08 12345678 1 y
expect_text out "00000042  (its file can't be read)"
expect_text out '  123456780000015'

# An originator whose link leads nowhere is still listed, and carries on once the link is mended.
session 08 add 00000043 Cole 00000043 5 y
mv data/00000043 data/cole2
ln -s cole data/00000043
code=0
session 08 list '' add 00000043 Cole 00000043 1 y 2> err || code=$?
[ "$code" = 1 ]
expect_text out "00000043: its file can't be read."
expect_text out 'Not added'
expect_text err 'data/00000043'
[ ! -e data/cole ]
mv data/cole2 data/cole
session 08 00000043 1 y
expect_text out '  000000430000006'

# An originator whose file is gone can't be added again, and carries on once it's back.
mv data/12345678/originator.json kept
code=0
session 08 add 12345678 Acme 12345678 1 y 2> err || code=$?
[ "$code" = 1 ]
expect_text out 'Not added'
expect_text err 'data/12345678/originator.json is missing'
mv kept data/12345678/originator.json
session 08 12345678 1 y
expect_text out '  123456780000016'

# A `~` that no shell has expanded mustn't give each working folder its own counters.
for place in here there; do
  mkdir "$place"
  printf '%s\n' add 12345678 Acme 12345678 1 y > "$place/input"
  code=0
  (cd "$place" && XDG_DATA_HOME='~/.local/share' "$PROGRAM" < input > out 2> err) || code=$?
  if grep -F 123456780000001 "$place/out"; then echo "$place has its own counters"; exit 1; fi
  [ "$code" = 2 ]

  code=0
  (cd "$place" && "$PROGRAM" --data=~/traces < input > out 2> err) || code=$?
  if [ -e "$place/~" ]; then echo "$place has a folder named ~"; exit 1; fi
  [ "$code" = 2 ]
done

# A data folder that can't be made is an error.
: > file
code=0
"$PROGRAM" --data file < /dev/null 2> err || code=$?
[ "$code" = 1 ]
expect_text err 'trace-numbers: "file"'
