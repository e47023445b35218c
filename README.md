# entitlements

This command is for a magazine's circulation desk. It tracks the issues owed to subscribers through
pauses, double issues and cancellations, and works out refunds to the cent. It reads two files,
prints a statement for each subscriber or a ledger for a period, and changes nothing.

## Printing the statements
The **calendar** has one line for each mailing, past or planned. This is examples/calendar.csv:

    date,issue,kind
    2027-01-10,January,single
    2027-02-10,February,single
    2027-03-10,March,single
    2027-04-10,April,single
    2027-05-10,May,single
    2027-06-10,June,single
    2027-07-10,July/August,double
    2027-09-10,September,single
    2027-10-10,October,single
    2027-11-10,November,single
    2027-12-10,December,single

The **history** has one line for each event. Only `pay` has `issues` and an `amount`. This is
examples/history.csv:

    date,subscriber,event,issues,amount
    2027-01-02,Ann Lee,pay,6,20.00
    2027-01-04,Bo Diaz,pay,7,21.00
    2027-01-05,Cy Okafor,pay,9,30.00
    2027-02-20,Cy Okafor,pause,,
    2027-04-01,Ann Lee,pay,12,45.00
    2027-04-20,Ann Lee,cancel,,
    2027-05-01,Cy Okafor,resume,,
    2027-06-15,Di Novak,pay,12,45.00
    2027-07-20,Di Novak,pause,,
    2027-10-01,Di Novak,resume,,

Build the program once, and then give it the two files:

    stet build
    tmp/main examples/calendar.csv examples/history.csv --as-of 2027-07-31

The report is for the end of that day, or of today without `--as-of`. All of this one is in
examples/report.txt, and it begins:

    As of 2027-07-31
    The history begins on 2027-01-02 and the calendar on 2027-01-10, so nothing counts as mailed in between.

    Ann Lee: canceled
      Delivered    4 issues in 4 mailings
                   January (2027-01-10) to April (2027-04-10)
      Remaining    0 issues
      Final issue  April (2027-04-10)
      Refund       51.66 for 14 issues, canceled on 2027-04-20
                   assumes nothing was mailed before 2027-01-10
      Payment     Issues  Delivered  Remaining   Paid  Earned  Refunded  Owed
      2027-01-02       6          4          0  20.00   13.34      6.66  0.00
      2027-04-01      12          0          0  45.00    0.00     45.00  0.00

A subscriber is `active`, `paused`, `canceled`, `expired` (no issues left) or `not started` (the
first payment is after the report's day).

One bad line stops the whole report, since it may belong to any subscriber. The mistakes are listed
by line in its place, and the exit code is 1. The code is 2 for a bad option or a file that can't be
read, and 3 if the report couldn't be written.

## The rules
- Each mailing is charged to the oldest payment that has issues left. A double issue uses two, which
  may come from different payments.
- **A subscriber with one issue left gets the whole double issue.** The second half is free, and
  isn't taken from a later renewal.
- A cancellation refunds every remaining issue, at the price of the payment that bought it.
- **Leftover cents stay with the publisher.** A payment's refund, or its value still owed, is
  `paid × undelivered ÷ issues`, rounded down once to a cent. The rest is earned.
- A day's events happen in the file's order, even a cancellation and a payment, and before that
  day's mailing.
- A renewal doesn't end a pause. Only a resumption or a cancellation does.
- Events after the report's day are listed as booked. They count toward the expected final issue,
  and nothing else.
- An event is *out of reach* if it's after both the report's day and every mailing. For someone with
  issues left after all the mailings and events, the final issue is `unknown until the calendar
  reaches the pause` if they end up paused by a pause that's out of reach. It's `unknown until the
  calendar reaches the cancellation` if they end up active, and have a cancellation out of reach.

## When the calendar is too short
The calendar has to go back as far as the history does, or refunds will include issues that were
sent. The program can't tell whether there were earlier mailings, so the report's heading gives both
dates if the history begins first.

- **A refund that the calendar can't vouch for says so,** on the lines under it. A payment is
  *early* if it's dated before the calendar's first date. A refund `assumes nothing was mailed
  before` that date if an early payment still had issues left, even free ones or ones that a pause
  was saving, and `after` the last date if the cancellation is after that one. With an empty
  calendar it just `assumes nothing was mailed`. A refund for 0 issues assumes nothing.
- **A used-up early payment is warned of only if a figure that it could change would otherwise have
  no warning.** For someone who renewed before it ran out, a mailing before the calendar would have
  started the renewal sooner. So their warning lasts until they have no issues left, unless they
  were paused until the calendar began, or the figure has the `after` warning. To end it sooner,
  take the calendar back to the last mailing on or before the day of that payment.

## Closing the books
`--ledger-from DATE` prints CSV in place of the statements, for the days from DATE through the
report's day. DATE can't be after that day, and a mistake anywhere in the files stops a ledger too.

    tmp/main examples/calendar.csv examples/history.csv --ledger-from 2027-04-01 --as-of 2027-04-30

    subscriber,status,mailings,opening_issues,bought,delivered,canceled,closing_issues,opening_owed,paid,earned,refunded,closing_owed,final_mailing,assumes
    Ann Lee,canceled,1,3,12,1,14,0,10.00,45.00,3.34,51.66,0.00,2027-04-10,nothing was mailed before 2027-01-10
    Bo Diaz,active,1,4,0,1,0,3,12.00,0.00,3.00,0.00,9.00,2027-07-10,nothing was mailed before 2027-01-10
    Cy Okafor,paused,0,7,0,0,0,7,23.33,0.00,0.00,0.00,23.33,2027-11-10,nothing was mailed before 2027-01-10
    ,total,2,14,12,2,14,10,45.33,45.00,6.34,51.66,32.33,,nothing was mailed before 2027-01-10

- A subscriber has a row if they're owed an issue as the period opens, or have an event in it. The
  order, name and status are as in the statements. The last row is always the total.
- The opening figures are the issues remaining and the value owed at the end of the day before DATE,
  and the closing ones at the end of the report's day.
- `mailings` counts the copies sent, so a one-day ledger shows who gets that day's mailing.
  `bought`, `delivered` and `canceled` count issues, without a double's free half.
- `paid`, `earned` and `refunded` are how much the statement's columns of those names grew. So 20.00
  for six issues earns 3.34 with the first and 3.33 with the second.
- `final_mailing` is the date of the final issue, if the statement names one. Booked events affect
  nothing else.
- **`assumes` says what the calendar can't vouch for.** That's `nothing was mailed before` its first
  date if an early payment has issues left as the period opens, or is made in it, and `after` its
  last date if the period ends later. It may be both, and with an empty calendar it's just `nothing
  was mailed`. A used-up early payment counts as it does for a refund. The total assumes all that
  its rows do.
- A name that begins with `=`, `+`, `-` or `@` gets `'` before it, so that a spreadsheet doesn't run
  it as a formula. A name is quoted only if it has a comma or a double quote.

Adding `--monthly` prints one row for each calendar month, with the first and last cut to the
period. Each has the figures and `assumes` of the total in a ledger for just those days. The columns
`from,through` replace `subscriber,status`, and there's no `final_mailing` and no total row.

## Writing the files
Both files are UTF-8 CSV with a header. Columns may be in any order, other columns are ignored, and
every row needs a cell for each column. Rows may be in any order too, except that a subscriber's
events on one day have to be in the order that they happened. Cents are optional, since spreadsheets
drop them, and the last line needs no line break.

**Subscribers.** `subscriber` is a name or an account number. Case, extra spaces and invisible
characters are ignored, and `‘` and `’` count as `'`. Two people with the same name need to be told
apart there. It needs a letter or a digit, of any script, so a ditto mark or a dash is a mistake.

**Repeated mailings.** The calendar has at most one mailing for a day. A mailing is also a mistake
if it has the same name as the one just before it by date, as when a postponed issue's old line is
kept. Names are compared as subscribers' are. One may come back after another mailing, as January
does each year.

**Repeated payments.** A `pay` row is a mistake if every cell, even in an ignored column, has the
same text as in an earlier row, apart from spaces around it. The eight kinds of line break, LF,
CRLF, CR, vertical tab, form feed, U+0085, U+2028 and U+2029, all count as the same. A real second
payment needs something to tell it apart, such as a note or a check number.

**Stray quotes.** A quoted cell may run over several lines, but two stray quotes, such as ditto
marks, join rows in the same way. So a row of several lines is a mistake, at its first line, if it
shows either of these signs:
- Two of its lines each have an event word alone between commas or line ends, whatever its case and
  the quotes and spaces around it. In the calendar the words are `single` and `double`, and in a
  header one such line after the first is enough. Any of the eight kinds of break ends a line here.
- A cell of several lines has a whole row's commas, and a date alone between commas or line ends.
  Only LF and CRLF end a line here.

## Limits
These slips can't be told from a correct file, so they give a wrong figure with no warning:
- Near spellings, such as `O'Neil` and `ONeil`, `Işık` and `IŞIK`, or `00123` and `123`, are
  separate subscribers, and a cancellation refunds only one of them. The word `ditto` is one too.
- `Weiß` and `Weiss` are one subscriber, since they're the same in capitals, so a cancellation by
  either ends both. Add an account number to tell them apart.
- An unquoted `1,200` or `36,50`, in a row that also lacks a cell, is read as 1.00 or 36.00.
- A file that's cut off inside its last amount is read as it stands, so `20.00` may become `2`.
- A payment that's entered again with different text, such as `20` for `20.00`, `ANN` for `Ann` or
  an invisible character in the name, counts twice.
- An issue that's listed twice under different names, or with another mailing in between, counts
  twice.
- A `cancel` that's pasted again after a payment of the same day cancels that payment too.
- Sorting the history can swap a payment and a cancellation of the same day, which changes whether
  that payment is refunded.
- A mistyped year is taken as written, so a cancellation dated 2072 for 2027 is only booked.
- A mailing that's left out between the calendar's first and last dates counts as never sent.
- Stray quotes can still join two rows if one's event or kind is misspelled, is missing, or has run
  into the cell beside it, as in `Ann cancel`. Quotes that pair up within a line aren't noticed
  either, if the row still has the right number of cells.

These correct files are refused:
- One with a note of several lines that looks like another row, as when its second line is just
  `cancel`, or `single` in the calendar. Put the note on one line, or add a word beside that word or
  date, as in `will cancel`.
- One with a whole amount of up to three digits just before a cell such as `120.5` or `120.25`,
  since `20,120.5` may be one amount. Give the amount its cents, as in `20.00`. A whole number may
  follow any amount, since it may be a check number.

The "assumes" warnings don't cover everything:
- A refund or a row that warns only of the calendar's end may still change with a mailing before its
  start.
- A ledger row's `final_mailing` may change with a longer calendar, even if the row assumes nothing.
- A new magazine that took payments before its first issue has no earlier mailing to add, so it
  can't end their warnings sooner. One such subscriber puts the warning on the total and the month.

Large files take time and memory. With ten years of history, 200,000 subscribers who renew every
few years take a few seconds, and 50,000 who pay monthly take about 10 seconds and 1.2 GB. **A
monthly ledger that ends far in the future is slow,** since it works out every month for every
subscriber. For those 200,000 it takes about 20 seconds through 2099, and many minutes through 9999.

## What's proved, and what's tested
**The proofs start after the rows are read, and stop before the figures and warnings are printed.**
So they can't tell if a row was lost or misread. These are proved for every calendar, history and
day, where a *longer calendar* is one with mailings added before its start or after its end:
- **Money.** Each payment's earned, refunded and owed add up to exactly what was paid, and none is
  negative. A cancellation refunds every issue that's owed, at its own payment's price, never over
  and less than a cent short for each payment. Refunds never exceed payments.
- **Issues.** Each issue bought is delivered, remaining or refunded, and the oldest payment is used
  first. A subscriber gets just the mailings that find them active and owed an issue, once each and
  in order. Each uses one issue, or two for a double, or their last. A pause loses nothing.
- **The final issue.** One that's named is the last delivered, and "none" means that nothing ever
  is. Any other answer needs issues left at the end, or a cancellation out of reach. With issues
  left, it follows the rule for events out of reach. A count past the calendar, or a wait for a
  pause to end, stays true when mailings are added after the calendar's end and the report's day.
- **Ledgers.** Every row balances, with nothing negative. A subscriber has a row just when they
  should, and otherwise has no figure but 0. Their figures are what the files give, close as their
  statement does, and add up to the cent wherever the period is cut.
- **Warnings.** A refund or a subscriber's row that assumes nothing has the same counts and amounts
  with a longer calendar. One that counts an early payment's issue warns of the calendar's start.
- **Mistakes.** A subscriber's events are refused just when one makes no sense, and their statement
  names the earliest. No statement or ledger is printed then, or if a header or a row was refused or
  the CSV was broken.

These are only tested, by examples, by comparing whole reports and ledgers with a day-by-day model
on generated histories, and by scripts that run up to 200,000 subscribers:
- **Reading.** That covers accepting a correct file, keeping every row, reading dates, amounts and
  names, grouping rows by subscriber, and noticing repeats, stray quotes and stray commas.
- **Printing.** That covers the wording, layout, order, statuses, totals and warnings of a statement
  or a ledger, the messages, the exit codes and today's date. It also covers a ledger's days, its
  `final_mailing`, and that each subscriber's figures reach their row.
- **A ledger's total and its months.** Only their balance is proved. Dividing a period into months,
  adding up the subscribers and carrying over their warnings are tested.
- **The other rules for warnings.** One is left off where it doesn't apply, as for a used-up
  payment, and a calendar that has ended or is empty gets the right one.
- **A named final issue with later mailings.** It stays the same, unless the report's day was past
  the calendar's end. A mailing added before the calendar's start can move it.

Overflow is checked at run time, so a history whose payments are too large to add up is refused. It
isn't proved that the program never panics. `stet prove --list-claims` prints the exact claims.
