#!/bin/sh
# Runs the built program, $PROGRAM, on an originator that has 50,000 kept batches.
set -eu

# Writes a file whose batches each have one number, and take turns among this many days from
# 2027-01-07. Two days leave each other's numbers in many pieces. With a step of 2, `next` has
# passed over a number before each batch, which leaves the most pieces and is the slowest case.
keep_batches() {
  mkdir -p data/12345678
  awk -v days="$1" -v step="${2:-1}" -v count=50000 '
    function run(first, last) { return sprintf("{\"first\":%d,\"last\":%d}", first, last) }
    function start_day(day) { printf "%s\"2027-01-0%d\":", (day ? "," : ""), 7 + day }
    BEGIN {
      end = count * step
      printf "{\"prefix\":\"12345678\",\"name\":\"Acme\",\"counter\":%d,\"unused\":{", end + 1
      for (day = 0; day < days; day++) {
        start_day(day)
        printf "{\"runs\":["
        for (n = 1; n <= end; n++) if ((n / step - 1) % days != day) printf "%s,", run(n, n)
        printf "%s]}", run(end + 1, 9999999)
      }
      printf "},\"kept\":{"
      for (day = 0; day < days; day++) {
        start_day(day)
        for (n = day + 1; n <= count; n += days) {
          runs = run(n * step, n * step)
          printf "%s{\"runs\":[%s],\"reference\":\"%d.ach\"}", (n > days ? "," : "["), runs, n
        }
        printf "]"
      }
      print "}}"
    }' > data/12345678/originator.json
}

# Runs a session with the given lines as its input, and allows a second for each.
session() {
  printf '%s\n' "$@" | timeout "$#" "$PROGRAM" --data data --day 2027-01-07 > out \
    || { echo "the session failed or was too slow: $*"; exit 1; }
}

expect_line() {
  grep -qxF -- "$1" out || { echo "expected '$1', but got: $(tail -n 20 out)"; exit 1; }
}

keep_batches 1
session 12345678 '1 as 50000.ach'
expect_line 'Refused: 50000.ach is already batch 50,000 of 2027-01-07. None were issued.'
pasted=$(printf '50000.ach\342\200\213')  # That's a zero-width space.
session 12345678 "1 as $pasted"
expect_line "Refused: $pasted is already batch 50,000 of 2027-01-07. None were issued."
session 12345678 '5 as new.ach' y
session find 123456780050003
expect_line '  2027-01-07: entry 3 of 5 in batch 50,001, as new.ach'
session list ''
expect_line '12345678 Acme: 50,005 numbers sent'
[ "$(grep -c '^  Batch ' out)" = 50001 ]

# The largest batch that's left fills all of the gaps.
keep_batches 2
session 12345678 '9974999 as rest.ach' y
grep '^  123456780' out > shown
session find 123456780050000
expect_line '  2027-01-08: entry 1 of 1 in batch 25,000, as 50000.ach'
expect_line '  2027-01-07: entry 9,974,999 of 9,974,999 in batch 25,001, as rest.ach'
session list ''
expect_line '12345678 Acme: 9,999,999 numbers sent'
sed -n '/^  Batch 25,001:/,$ s/^  \(  123456780\)/\1/p' out | cmp - shown

# The largest batch starts among the gaps, and keeps its numbers when the next one is set again.
keep_batches 1 2
session next 123456780050000
code=0
printf '12345678\n9949999\n' | timeout 2 "$PROGRAM" --data data --day 2027-01-07 > out 2> err \
  || code=$?
[ "$code" = 1 ]
grep '^  123456780' out > shown
[ "$(head -n 1 shown)" = '  123456780050001' ]
[ "$(grep -c '' shown)" = 50001 ]
session next 123456780004500
expect_line "Acme's numbers carry on from 123456780004500."
session 12345678 sent
grep '^  123456780' out | cmp - shown
session list ''
expect_line '12345678 Acme: 9,999,999 numbers sent'
