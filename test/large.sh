#!/bin/sh
# Runs a million scans through the built program, with the default sizes and in scattered order.
set -eu

# Prints the scans of 1,000 reels, stepping through them by $1.
scans() {
  awk -v step="$1" 'BEGIN {
    print "reel,time,moisture,thickness"
    for (i = 0; i < 1000000; i++) {
      n = i * step % 1000000
      second = n % 1000
      printf "%d,2027-01-06T08:%02d:%02d.000Z,%d,104.5\n", n / 1000, second / 60, second % 60, n
    }
  }'
}

expect_scans() {
  "$PROGRAM" read db > out
  cmp expected out
}

"$PROGRAM" create db
scans 7919 | "$PROGRAM" load db > acknowledged
test "$(tail -n 1 acknowledged)" = "stored 1,000,000 scans, through line 1000001"
scans 1 > all
cp all expected
expect_scans

"$PROGRAM" withdraw db 200 799
grep '^500,' all | "$PROGRAM" load db
awk -F, 'NR == 1 || $1 < 200 || $1 == 500 || $1 > 799' all > expected
expect_scans

"$PROGRAM" compact db --level 0
expect_scans

"$PROGRAM" compact db
expect_scans
"$PROGRAM" status db | grep -q '401,000 scans, 0 withdrawals'
