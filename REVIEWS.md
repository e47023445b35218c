# Reviews

## 2027-01-06, of commit 3f36726
One bug, in reading the files. The examples use examples/calendar.csv and `--as-of 2027-07-31`,
unless they say otherwise.

### Bug: two ditto marks hide a row that has a mistake, with no warning
It takes two slips together. Here the last two notes are ditto marks, and the cancellation is one
comma short:

    date,subscriber,event,issues,amount,note
    2027-01-10,Ann,pay,6,20.00,by phone
    2027-01-10,Bo,pay,6,20.00,"
    2027-04-20,Ann,cancel,,"

**The right answer** is exit code 1, naming line 3 or 4. Rule 7 in NOTES.md says that a mistake is
never turned into a figure, apart from the slips under README.md's "Limits", and this isn't there.
Either slip alone is refused. With both mended, Ann is canceled and refunded 6.66.

**The program** exits with 0 and loses the cancellation. Ann is `expired`, with 6 issues delivered,
20.00 earned and no refund. Both kinds of ledger lose it too.

Rows with mistyped dates are lost in the same way, and should be refused too:
- Replace line 4 with `2/1/2027,Cy,pay,6,20.00,` and `2/2/2027,Di,pay,6,20.00,"`. Cy and Di vanish,
  and a ledger from 2027-01-01 has 40.00 paid, of the 80.00 in the file.
- Give the calendar a note column, and the rows `2027-02-10,February,single,"` and
  `2027-3-10,March,single,"`. March vanishes, and with a correct history Ann is refunded 10.00 in
  place of 6.66, with no "assumes" line.

NOTES.md's line on quoted cells doesn't promise to refuse these, so it falls short of rule 7 too.

### For the owner to decide
These follow README.md and NOTES.md, so they aren't counted as bugs. Each could hurt a user.
1. **Someone who renews ahead keeps the warning about a used-up payment,** though the ticket says to
   drop it. This is the open question in NOTES.md, whose 13.33 and 10.00 are right. One such person
   marks every month. A new magazine that took payments before its first issue has no earlier
   mailing to add, so README.md's remedy doesn't fit it.
2. **A refund can be wrong even if all that it says it assumes is true.** Ann pays 10.00 for 3 on
   2027-01-02 and 36.00 for 12 on 03-01, and cancels on 12-20. As of 12-31 her refund is 9.00, and
   assumes only that nothing was mailed after 12-10. With a mailing on 01-05 it's 6.00.
3. **A row that assumes nothing can have the wrong `final_mailing`.** Ann pays for 3 on 2027-01-02
   and cancels on 05-20. May's ledger says 2027-03-10, but 2027-02-10 with a mailing on 01-05.
4. **The slips under "Limits" cost money, with no warning.** Where Ann should get 6.66, entering her
   payment again as `20`, or with an invisible character in her name, refunds 26.66. Leaving out
   March refunds 10.00, and listing February again as `Feb` refunds 3.33. A renewal as `ONeil` is
   left out of O'Neil's refund. `1,200` in a short row is 1.00, and a cut-off `20.00` is 2.00.
5. **Sorting the history can change a refund.** If Ann also pays 45.00 for 12 on the day that she
   cancels, she's refunded 6.66 or 51.66, by the order of those two rows.

### What else was tried, with nothing found
- 5,000 random pairs of files against a separate model, comparing statements, ledgers and months,
  with their warnings. They had many same-day events, doubles, free payments and empty calendars.
- Byte-order marks, UTF-16, each kind of line ending, empty files, repeated headers and columns,
  16,384 columns, and names with formulas, quotes, accents and control characters.
- The largest amounts and counts, malformed ones, the years 0 and 9999, other time zones, a link, a
  folder and a full disk.
- Ten years of weekly issues. 200,000 yearly payers took 5 to 9 s for each kind of output, and
  50,000 monthly payers took 10 to 15 s and up to 1.2 GB. Two million bad rows were refused in 3 s.

## 2027-01-06, a second review, of commit d775294
Three more bugs, all in reading the files. The code hasn't changed, so the bug above still stands.
The examples use the same calendar and day.

### Bug 1: ditto marks under an address hide a row that has no other mistake
Unlike the bug above, this takes no second slip. Each row has all its commas and a good date:

    date,subscriber,event,issues,amount,street,town,zip
    2027-01-10,Ann,pay,6,20.00,12 Elm St,Salem,01970
    2027-01-10,Bo,pay,6,20.00,",","
    2027-04-20,Ann,cancel,,,",","

**The right answer** is exit code 1, naming line 3 or 4, as for ditto marks in one column. Rule 7
says that a mistake is never turned into a figure, and this isn't under README.md's "Limits". With
the address written out, Ann is canceled and refunded 6.66.

**The program** exits with 0 and loses the cancellation. Ann is `expired`, with 20.00 earned and no
refund, and both kinds of ledger have 0.00 refunded. It loses other rows in the same way:
- Replace line 4 with `2027-01-10,Cy,pay,6,20.00,",","`. Cy vanishes, and a ledger from 2027-01-01
  has 40.00 paid, of the 60.00 in the file.
- End line 4 with `9 Oak St,",01970`, so that it dittos only the town. The cancellation is lost.
- Give the calendar three more columns, and ditto them all for February and March. March vanishes,
  and with a correct history Ann is refunded 10.00 in place of 6.66, with no "assumes" line.

### Bug 2: a pasted payment counts twice if a line break in it became a lone CR
Here `\n` is a line feed and `\r` is a carriage return:

    date,subscriber,event,issues,amount,note
    2027-01-10,Ann,pay,6,20.00,"12 Elm St\nLeeds"
    2027-01-10,Ann,pay,6,20.00,"12 Elm St\rLeeds"
    2027-04-20,Ann,cancel,,,

**The right answer** is exit code 1 and "this payment repeats line 2", which is what `\r\n` gets.
Rule 9 forbids a report, and NOTES.md says that the kind of line break inside a cell doesn't tell
two rows apart.

**The program** exits with 0, and refunds 26.66 of the 20.00 that Ann paid. It does the same for a
vertical tab or U+2028 as the line break.

### Bug 3: `1,200.5` in a short row is read as 1.00

    date,subscriber,event,issues,amount,note
    2027-01-10,Ann,pay,6,1,200.5
    2027-04-20,Ann,cancel,,,

**The right answer** is exit code 1 at line 2, which is what `1,200.50` gets. NOTES.md says that an
amount needs its cents if it and the next cell would read as one, and `1200.5` is a valid amount,
which refunds 400.16. This is close to the `1,200` under "Limits", but that's allowed because a
whole number may be a check number, and `200.5` isn't whole.

**The program** exits with 0, with 1.00 paid and 0.33 refunded.

### For the owner to decide
These aren't counted as bugs, since the documents allow them or an owner could want them.
1. **`Jo Weiß` and `Jo Weiss` are one subscriber,** since both are `JO WEISS` in capitals. "Limits"
   says that near spellings are separate. If Weiß pays as Ann does, and Weiss pays 45.00 for 12 on
   04-01, Weiß's cancellation on 04-20 ends both, and refunds 51.66 in place of 6.66.
2. **Three more slips give a wrong figure with no warning, and aren't under "Limits".**
   - A ditto mark for a name, saved by a spreadsheet as `""""`, is a subscriber called `"`. A
     renewal of 45.00 entered that way is left out of Ann's refund.
   - If Ann cancels and then pays 45.00 on one day, pasting the `cancel` row again below those ends
     her new subscription too. She's refunded 51.66 in all, in place of 6.66.
   - A cancellation dated 2072 for 2027 is just booked, and a ledger shows no sign of it.
3. **Some correct files are refused.** One has an amount of `20` and then a balance of `120.25`, as
   a spreadsheet would save them. Another has six columns, and a quoted note whose two lines are
   `Moved, 2027-03-01` and `Flat 2, 12 Elm St, Headingley, Leeds, UK`.
4. **Someone who pauses after expiring gets nothing for a new payment,** until they resume.
5. **A monthly ledger that ends far in the future is slow.** Ten years of 200,000 yearly payers took
   4 s through 2027, and 26 s through 2099. Through 9999-12-31, it was stopped after 150 s.

### What else was tried, with nothing found
- Every placing of ditto marks in two complete, adjacent `pay` rows, with no ignored column or one
  at the end. Rows began to vanish with two ignored columns side by side.
- Rules 13 to 15 on 26,000 random ledger rows around a leap day, by adding a mailing on each day
  before the calendar and seeing whose figures moved.
- Pipes, including a slow one, a history replaced during 100 runs, the program's output as its
  input, the files swapped, each file doubled, and the calendar pasted into the history.
- Repeated, empty and malformed options, a file name that isn't UTF-8, control characters in an
  issue's name, combining accents, and line numbers after cells of several lines.
- Fifty years of 3,000 monthly payers by month (5 s), and one account with 500,000 payments (1 s).
