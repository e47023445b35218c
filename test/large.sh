#!/bin/sh
# Runs a large magazine through the built program: ten years of weekly issues, 50,000 subscribers,
# and one more who made 100,000 payments. The printed amounts have to add up.
set -eu

awk 'BEGIN {
  print "date,issue,kind"
  for (n = 0; n < 480; n++)
    printf "%d-%02d-%02d,No. %d,%s\n", 2020 + int(n / 48), 1 + int(n / 4) % 12, 1 + 7 * (n % 4), n,
      n % 24 == 23 ? "double" : "single"
}' > calendar.csv

awk 'BEGIN {
  print "date,subscriber,event,issues,amount,check"
  for (n = 0; n < 50000; n++) {
    year = 2020 + n % 8
    printf "%d-01-%02d,S%d,pay,50,99.%02d,\n", year, 1 + n % 28, n, n % 100
    printf "%d-03-05,S%d,pause,,,\n%d-06-05,S%d,resume,,,\n", year, n, year, n
    printf "%d-12-01,S%d,pay,97,180.01,\n", year, n
    if (n % 3 == 0) printf "%d-02-10,S%d,cancel,,,\n", year + 1, n
  }
  for (n = 0; n < 100000; n++) print "2020-01-01,Library,pay,3,1.00," n
}' > history.csv

"$PROGRAM" calendar.csv history.csv --as-of 2028-06-30 > report.txt

awk '
  function cents(amount) { sub(/\./, "", amount); return amount + 0 }
  FILENAME == "history.csv" { if (split($0, cell, ",") && cell[3] == "pay") paid_in += cents(cell[5]); next }
  $1 == "Remaining" { subscribers++ }
  $1 == "Refund" { refunds += cents($2) }
  $1 ~ /^20..-/ {
    if (cents($5) != cents($6) + cents($7) + cents($8)) { print "does not add up: " $0; bad = 1 }
    paid += cents($5)
    refunded += cents($7)
  }
  END {
    print subscribers " subscribers, paid " paid " of " paid_in ", refunded " refunded " of " refunds
    exit bad || subscribers != 50001 || paid != paid_in || refunded != refunds || refunds == 0
  }
' history.csv report.txt
