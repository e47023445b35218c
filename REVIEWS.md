# Reviews

## 2027-01-06, of commit 3f36726
One bug, in reading the files. The examples use examples/calendar.csv and `--as-of 2027-07-31`,
unless they say otherwise.

### Bug: two ditto marks hide a row that has a mistake, with no warning
It takes two slips together. Here the last two notes are ditto marks, and the cancellation is one
comma short:

    date,subscriber,event,issues,amount,note
    2027-01-10,Ann,pay,6,20.00,by phone
    2027-01-10,Bo,pay,6,20.00,"
    2027-04-20,Ann,cancel,,"

**The right answer** is exit code 1, naming line 3 or 4. Rule 7 in NOTES.md says that a mistake is
never turned into a figure, apart from the slips under README.md's "Limits", and this isn't there.
Either slip alone is refused. With both mended, Ann is canceled and refunded 6.66.

**The program** exits with 0 and loses the cancellation. Ann is `expired`, with 6 issues delivered,
20.00 earned and no refund. Both kinds of ledger lose it too.

Rows with mistyped dates are lost in the same way, and should be refused too:
- Replace line 4 with `2/1/2027,Cy,pay,6,20.00,` and `2/2/2027,Di,pay,6,20.00,"`. Cy and Di vanish,
  and a ledger from 2027-01-01 has 40.00 paid, of the 80.00 in the file.
- Give the calendar a note column, and the rows `2027-02-10,February,single,"` and
  `2027-3-10,March,single,"`. March vanishes, and with a correct history Ann is refunded 10.00 in
  place of 6.66, with no "assumes" line.

NOTES.md's line on quoted cells doesn't promise to refuse these, so it falls short of rule 7 too.

### For the owner to decide
These follow README.md and NOTES.md, so they aren't counted as bugs. Each could hurt a user.
1. **Someone who renews ahead keeps the warning about a used-up payment,** though the ticket says to
   drop it. This is the open question in NOTES.md, whose 13.33 and 10.00 are right. One such person
   marks every month. A new magazine that took payments before its first issue has no earlier
   mailing to add, so README.md's remedy doesn't fit it.
2. **A refund can be wrong even if all that it says it assumes is true.** Ann pays 10.00 for 3 on
   2027-01-02 and 36.00 for 12 on 03-01, and cancels on 12-20. As of 12-31 her refund is 9.00, and
   assumes only that nothing was mailed after 12-10. With a mailing on 01-05 it's 6.00.
3. **A row that assumes nothing can have the wrong `final_mailing`.** Ann pays for 3 on 2027-01-02
   and cancels on 05-20. May's ledger says 2027-03-10, but 2027-02-10 with a mailing on 01-05.
4. **The slips under "Limits" cost money, with no warning.** Where Ann should get 6.66, entering her
   payment again as `20`, or with an invisible character in her name, refunds 26.66. Leaving out
   March refunds 10.00, and listing February again as `Feb` refunds 3.33. A renewal as `ONeil` is
   left out of O'Neil's refund. `1,200` in a short row is 1.00, and a cut-off `20.00` is 2.00.
5. **Sorting the history can change a refund.** If Ann also pays 45.00 for 12 on the day that she
   cancels, she's refunded 6.66 or 51.66, by the order of those two rows.

### What else was tried, with nothing found
- 5,000 random pairs of files against a separate model, comparing statements, ledgers and months,
  with their warnings. They had many same-day events, doubles, free payments and empty calendars.
- Byte-order marks, UTF-16, each kind of line ending, empty files, repeated headers and columns,
  16,384 columns, and names with formulas, quotes, accents and control characters.
- The largest amounts and counts, malformed ones, the years 0 and 9999, other time zones, a link, a
  folder and a full disk.
- Ten years of weekly issues. 200,000 yearly payers took 5 to 9 s for each kind of output, and
  50,000 monthly payers took 10 to 15 s and up to 1.2 GB. Two million bad rows were refused in 3 s.
