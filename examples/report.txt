As of 2027-07-31
The history begins on 2027-01-02 and the calendar on 2027-01-10, so nothing counts as mailed in between.

Ann Lee: canceled
  Delivered    4 issues in 4 mailings
               January (2027-01-10) to April (2027-04-10)
  Remaining    0 issues
  Final issue  April (2027-04-10)
  Refund       51.66 for 14 issues, canceled on 2027-04-20
               assumes nothing was mailed before 2027-01-10
  Payment     Issues  Delivered  Remaining   Paid  Earned  Refunded  Owed
  2027-01-02       6          4          0  20.00   13.34      6.66  0.00
  2027-04-01      12          0          0  45.00    0.00     45.00  0.00

Bo Diaz: expired
  Delivered    7 issues in 7 mailings, plus 1 free to complete a double
               January (2027-01-10) to July/August (2027-07-10)
  Remaining    0 issues
  Final issue  July/August (2027-07-10)
  Payment     Issues  Delivered  Remaining   Paid  Earned  Refunded  Owed
  2027-01-04       7          7          0  21.00   21.00      0.00  0.00

Cy Okafor: active
  Delivered    6 issues in 5 mailings
               January (2027-01-10) to February (2027-02-10)
               May (2027-05-10) to July/August (2027-07-10)
  Remaining    3 issues
  Final issue  November (2027-11-10)
  Payment     Issues  Delivered  Remaining   Paid  Earned  Refunded   Owed
  2027-01-05       9          6          3  30.00   20.00      0.00  10.00

Di Novak: paused
  Delivered    2 issues in 1 mailing
               July/August (2027-07-10)
  Remaining    10 issues
  Final issue  7 issues past the end of the calendar
  Booked       resume on 2027-10-01
  Payment     Issues  Delivered  Remaining   Paid  Earned  Refunded   Owed
  2027-06-15      12          2         10  45.00    7.50      0.00  37.50
