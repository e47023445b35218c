#!/bin/sh
# Tests the output and exit codes of the built program, $PROGRAM. It runs in an empty folder.
set -eu

# Runs a command, saves what it prints in the files out and err, and checks its exit code.
expect_exit() {
  expected_code=$1
  shift
  code=0
  "$@" > out 2> err || code=$?
  if [ "$code" != "$expected_code" ]; then
    echo "$*: expected exit code $expected_code, but got $code: $(cat err)"
    exit 1
  fi
}

expect_text() {
  grep -qF -- "$2" "$1" || { echo "expected '$2' in $1, but got: $(cat "$1")"; exit 1; }
}

printf 'date,issue,kind\n2001-01-10,January,single\n' > calendar.csv
printf 'date,subscriber,event,issues,amount\n2001-01-01,Ann,pay,3,10\n' > history.csv
echo '2001-01-20,Ann,cancel,,' >> history.csv
expect_exit 0 "$PROGRAM" calendar.csv history.csv --as-of 2001-01-31
expect_text out '6.66 for 2 issues'

# Without --as-of, the report is for today in the local time zone. These two zones are never on the
# same day. The date is read before and after, in case midnight passes in between.
for zone in EAST-14 WEST+12; do
  TZ=$zone date '+As of %Y-%m-%d' > today
  expect_exit 0 env TZ=$zone "$PROGRAM" calendar.csv history.csv
  TZ=$zone date '+As of %Y-%m-%d' >> today
  expect_text today "$(head -n 1 out)"
done

# A report that can't be written mustn't look like a success, whether the output is closed or full.
expect_exit 3 sh -c '"$PROGRAM" calendar.csv history.csv >&-'
expect_text err 'the report is incomplete'
if [ -c /dev/full ]; then
  expect_exit 3 sh -c '"$PROGRAM" calendar.csv history.csv > /dev/full'
  expect_text err 'the report is incomplete: "standard output": the disk is full'
fi

echo '2001-01-21,Ann,cancel,,' >> history.csv
expect_exit 1 "$PROGRAM" calendar.csv history.csv
expect_text err 'history.csv:4:'
test ! -s out

expect_exit 2 "$PROGRAM" calendar.csv missing
expect_text err 'no such file or folder'

expect_exit 0 "$PROGRAM" --help
expect_text out usage
