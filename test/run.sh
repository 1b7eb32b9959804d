#!/bin/sh
# Runs the built program, $PROGRAM, and its C module on real files. It starts in an empty folder.
set -eu
examples=$(dirname "$0")/../examples

# Prints the output that README.md shows, from this title to the end of its summary.
readme_output() {
  sed -n "/^    $1\$/,/Net takings/{s/^    //;p;}" "$examples/../README.md"
}

"$PROGRAM" record "$examples/march.keys" --out march.tj
"$PROGRAM" statements march.tj > out
diff "$examples/march.txt" out
readme_output "Statement for donor 17" | diff - out

"$PROGRAM" statements march.tj --receipts "$examples/march.receipts" > out
test "$(grep -c 'returned 2026-03-05, by receipt$' out)" = 2

"$PROGRAM" record "$examples/years.keys" --out years.tj
"$PROGRAM" statements years.tj --from 2026-04-06 --to 2027-04-05 > out
readme_output "Statement for donor 17 from 2026-04-06 to 2027-04-05" | diff - out

expect_failure() {
  expected=$1
  shift
  code=0
  "$PROGRAM" "$@" 2> err || code=$?
  test "$code" = "$expected" || { echo "$*: exit code $code: $(cat err)" >&2; exit 1; }
}

head -c 100 march.tj > short.tj
expect_failure 1 statements short.tj > out
test ! -s out
grep -q 'is cut short' err

expect_failure 2 statements missing.tj
expect_failure 2 statements march.tj --receipts .
if [ -w /dev/full ]; then expect_failure 3 statements march.tj > /dev/full; fi
