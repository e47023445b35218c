#!/bin/sh
# Closes ten years of books for 200,000 subscribers, by subscriber and by month. Every row has to
# balance, and the months have to add up to the total, whose amounts are the statements'.
set -eu

awk 'BEGIN {
  print "date,issue,kind"
  for (n = 0; n < 120; n++)
    printf "%d-%02d-10,No. %d,%s\n", 2020 + int(n / 12), 1 + n % 12, n, n % 12 == 6 ? "double" : "single"
}' > calendar.csv

awk 'BEGIN {
  print "date,subscriber,event,issues,amount"
  for (n = 0; n < 200000; n++) {
    for (year = 2020 + n % 3; year < 2030; year += 3)
      printf "%d-%02d-%02d,S%d,pay,37,99.%02d\n", year, 1 + n % 12, 1 + n % 28, n, n % 100
    if (n % 5 == 0) printf "2023-03-05,S%d,pause,,\n2024-06-05,S%d,resume,,\n", n, n
    if (n % 7 == 0) printf "2026-08-10,S%d,cancel,,\n", n
  }
}' > history.csv

run() { "$PROGRAM" calendar.csv history.csv --as-of 2029-12-31 "$@"; }
run > statements.txt
run --ledger-from 2020-01-01 > ledger.csv
run --ledger-from 2020-01-01 --monthly > months.csv

# Without their points, the amounts are in cents. The figures are in columns 3 to 13.
awk -F, '
  function check(holds, what) { if (!holds) { print what ": " $0; bad = 1; exit } }
  { gsub(/\./, "") }
  FILENAME == "statements.txt" {
    if (split($0, cell, " ") == 8 && cell[1] ~ /^20..-/) for (n = 5; n <= 8; n++) stated[n + 5] += cell[n]
    next
  }
  FNR == 1 { next }
  {
    check($4 + $5 - $6 - $7 == $8 && $9 + $10 - $11 - $12 == $13, "out of balance")
    for (n = 3; n <= 13; n++) check($n >= 0, "negative")
  }
  $2 == "total" {
    for (n = 3; n <= 13; n++) check($n == rows[n], "not the sum of the rows")
    for (n = 10; n <= 13; n++) check($n == stated[n] && $n > 0, "not as in the statements")
    next
  }
  FILENAME == "ledger.csv" { subscribers++; for (n = 3; n <= 13; n++) rows[n] += $n; next }
  {
    check($4 == issues + 0 && $9 == owed + 0, "not as the last month closed")
    months++; issues = $8; owed = $13
    for (n = 3; n <= 13; n++) monthly[n] += $n
  }
  END {
    if (bad) exit 1
    print subscribers " subscribers, " months " months"
    check(issues == rows[8] && owed == rows[13], "the last month closes differently")
    split("3 5 6 7 10 11 12", moved, " ")
    for (n in moved) check(monthly[moved[n]] == rows[moved[n]], "the months do not add up")
    exit bad || subscribers != 200000 || months != 120
  }
' statements.txt ledger.csv months.csv
