# Notes

## Rules that must always hold
1. For every payment, what's earned, what's refunded and what's still owed add up to exactly what
   was paid.
2. Each undelivered issue is refunded at the price of the payment that bought it. Rounding never
   gives back extra, and keeps less than a cent of each payment.
3. Every issue that I paid for is delivered, still owed or refunded, and only one of those. My
   oldest payment is used first.
4. While I'm active and owed an issue, I get every mailing. A single issue uses one of mine, and a
   double uses two, or my last one. While I'm paused, or after I cancel, I'm sent nothing and
   charged nothing, and a pause loses none of my issues.
5. The final issue that I'm told to expect is the last one that I get, unless the files change. If
   I'm told a count past the calendar's end, or to wait for my pause to end, that stays true when
   mailings are added after both the calendar's end and the report's day.
6. A mistake in a file is reported with its line, and never turned into a figure. That includes a
   payment's row that's pasted again anywhere in the history, whatever kind its line breaks become,
   and stray quotes that join two rows whose events, or kinds of mailing, are spelled correctly.
   README.md's "Limits" has the slips that can't be told from a correct file.
7. Whether a name's apostrophes are straight or curly never changes whose account a row goes to.
8. Every ledger row balances exactly, with nothing negative. Opening plus bought, less delivered
   and canceled, is closing, and opening plus paid, less earned and refunded, is closing. Its
   closing figures are the statements'.
9. However I split a period, each part opens as the last one closed, and the parts add up to the
   whole, to the cent.
10. A refund or a ledger row that assumes nothing keeps its counts and amounts when mailings are
    added before the calendar's start or after its end.
11. A refund or a ledger row that counts an issue of an early payment, one dated before the
    calendar's first date, always has a warning, even if the issue is free or saved by a pause. Once
    my early payments have no issues left, my refunds and later rows don't assume that "nothing was
    mailed before", unless such a mailing would change their figures and they assume nothing else.

## Other rules that a user would notice
### Reading the files
- A header may not name a column twice, even one that's ignored. Columns with no name may repeat.
- Any kind of space between a name's words counts as a plain one. An accent makes another name.
- A subscriber's letter or digit has to be visible, and one that Unicode calls a letter or a decimal
  digit. So `①` or `Ⅷ` alone isn't a name.
- An amount is digits with at most two decimal places, and no sign, symbol or thousands mark. It may
  be 0, for a complimentary subscription.
- In looking for stray quotes, a word with a quote on just one side counts as quoted.
- These are mistakes, even when they're dated after the report: any event before the first payment,
  a pause while paused, a resumption while not paused, and anything but a payment while canceled.
- An expired subscriber may pause, or cancel for a refund of 0.00. A paused one may cancel.

### Messages
- Mistakes come in rounds, each in order of line: the calendar's malformed lines, its repeated
  names, the history's malformed lines and repeated payments, and then each subscriber's first
  senseless event. Broken CSV, or a row with the wrong number of cells, ends its file's list.
- The line that a message names is counted by line feeds, and not by other kinds of line break.
- A repeated name is reported at the later-dated mailing's line, and names the other's. Each repeat
  of a payment is reported at its own line, and names the first copy's. A copy of a malformed row is
  reported for that row's mistake, and as a repeat once that's mended.
- A file that isn't UTF-8 counts as one that can't be read, so the exit code is 2. Only its first
  such line is named.
- `--ledger-from` is compared with the report's day before either file is read, so a late one exits
  with 2 even if the files have mistakes.

### Statements and ledgers
- Subscribers are listed in the order that the history first names them, with that spelling. A line
  break or another control character in a name becomes `�`, so each row of a ledger is one line.
- A payment after a cancellation or an expiry starts with the next mailing. No back issues are sent.
- Nothing counts as mailed after the calendar's last date, and a report for a later day says so.
- The final issue isn't guessed when the pause has no booked end or the calendar is too short. The
  report says which it is. But once the report's day reaches a cancellation that's past the
  calendar's end, it names the last issue delivered, under the warning that the calendar has ended.
- "3 issues past the end of the calendar" counts the issues left after all the booked events. It
  leaves out any mailings that a pause or a lapse will skip.
- Unlike a refund for 0 issues, a ledger row whose figures are all 0 still warns of a calendar that
  has ended or is empty. A total or a month with no subscriber's row in it assumes nothing.
