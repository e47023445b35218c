// The statements that the command prints. Their warnings are in main_assumptions.tests, and the
// helpers are in main.tests.
import server/scenarios { write_file }
import ./main { in_july, printed, run_with, statements_on, with_tool, write_history }

const example_report: [u8] = embed "../examples/report.txt"

test "the example's statements are as in examples/report.txt" with scenarios {
  with_tool(() => { expect printed(in_july) == example_report.utf8_lossy() })
}

test "a statement shows a double's free half, a later start and a renewal in a pause"
    with scenarios {
  with_tool(() => {
    rows = """
      2027-06-01,Ann,pay,2,7.00
      2027-09-01,Bo,pay,3,10.00
      2027-01-10,Cy,pay,1,4.00
      2027-02-01,Cy,pause,,
      2027-03-01,Cy,pay,6,20.00
      """
    write_history(rows)
    expect printed(in_july) == """
      As of 2027-07-31

      Ann: expired
        Delivered    2 issues in 2 mailings, plus 1 free to complete a double
                     June (2027-06-10) to July/August (2027-07-10)
        Remaining    0 issues
        Final issue  July/August (2027-07-10)
        Payment     Issues  Delivered  Remaining  Paid  Earned  Refunded  Owed
        2027-06-01       2          2          0  7.00    7.00      0.00  0.00

      Bo: not started
        Delivered    0 issues in 0 mailings
        Remaining    0 issues
        Final issue  November (2027-11-10)
        Booked       pay on 2027-09-01

      Cy: paused
        Delivered    1 issue in 1 mailing
                     January (2027-01-10)
        Remaining    6 issues
        Final issue  unknown until the pause ends
        Payment     Issues  Delivered  Remaining   Paid  Earned  Refunded   Owed
        2027-01-10       1          1          0   4.00    4.00      0.00   0.00
        2027-03-01       6          0          6  20.00    0.00      0.00  20.00

      """
  })
}

test "a payment on the day of a cancellation is refunded only if its row comes first"
    with scenarios {
  with_tool(() => {
    rows = """
      2027-01-10,Ann,pay,6,20.00
      2027-04-20,Ann,cancel,,
      2027-04-20,Ann,pay,12,45.00
      2027-01-10,Bo,pay,6,20.00
      2027-04-20,Bo,pay,12,45.00
      2027-04-20,Bo,cancel,,
      """
    write_history(rows)
    expect printed("--as-of 2027-04-30") == """
      As of 2027-04-30

      Ann: active
        Delivered    4 issues in 4 mailings
                     January (2027-01-10) to April (2027-04-10)
        Remaining    12 issues
        Final issue  4 issues past the end of the calendar
        Refund       6.66 for 2 issues, canceled on 2027-04-20
        Payment     Issues  Delivered  Remaining   Paid  Earned  Refunded   Owed
        2027-01-10       6          4          0  20.00   13.34      6.66   0.00
        2027-04-20      12          0         12  45.00    0.00      0.00  45.00

      Bo: canceled
        Delivered    4 issues in 4 mailings
                     January (2027-01-10) to April (2027-04-10)
        Remaining    0 issues
        Final issue  April (2027-04-10)
        Refund       51.66 for 14 issues, canceled on 2027-04-20
        Payment     Issues  Delivered  Remaining   Paid  Earned  Refunded  Owed
        2027-01-10       6          4          0  20.00   13.34      6.66  0.00
        2027-04-20      12          0          0  45.00    0.00     45.00  0.00

      """
  })
}

test "the final issue waits for the calendar to reach a pause or a cancellation" with scenarios {
  with_tool(() => {
    rows = """
      2027-11-02,Ann,pay,3,10.00
      2028-06-02,Ann,pause,,
      2027-11-02,Bo,pay,12,36.00
      2028-09-02,Bo,cancel,,
      2028-10-02,Bo,pay,3,10.00
      2027-11-02,Cy,pay,3,10.00
      2027-12-10,Cy,pause,,
      2027-11-02,Di,pay,12,36.00
      2027-12-10,Di,cancel,,
      2028-10-02,Di,pay,3,10.00
      """
    write_history(rows)
    expect statements_on("2027-12-01") == """
      Ann: active
        Delivered    1 issue in 1 mailing
                     November (2027-11-10)
        Remaining    2 issues
        Final issue  unknown until the calendar reaches the pause
        Booked       pause on 2028-06-02
        Payment     Issues  Delivered  Remaining   Paid  Earned  Refunded  Owed
        2027-11-02       3          1          2  10.00    3.34      0.00  6.66

      Bo: active
        Delivered    1 issue in 1 mailing
                     November (2027-11-10)
        Remaining    11 issues
        Final issue  unknown until the calendar reaches the cancellation
        Booked       cancel on 2028-09-02
        Booked       pay on 2028-10-02
        Payment     Issues  Delivered  Remaining   Paid  Earned  Refunded   Owed
        2027-11-02      12          1         11  36.00    3.00      0.00  33.00

      Cy: active
        Delivered    1 issue in 1 mailing
                     November (2027-11-10)
        Remaining    2 issues
        Final issue  unknown until the pause ends
        Booked       pause on 2027-12-10
        Payment     Issues  Delivered  Remaining   Paid  Earned  Refunded  Owed
        2027-11-02       3          1          2  10.00    3.34      0.00  6.66

      Di: active
        Delivered    1 issue in 1 mailing
                     November (2027-11-10)
        Remaining    11 issues
        Final issue  3 issues past the end of the calendar
        Booked       cancel on 2027-12-10
        Booked       pay on 2028-10-02
        Payment     Issues  Delivered  Remaining   Paid  Earned  Refunded   Owed
        2027-11-02      12          1         11  36.00    3.00      0.00  33.00

      """
  })
}

test "a cancellation past the calendar leaves the final issue known if a pause lasts until it"
    with scenarios {
  with_tool(() => {
    rows = """
      2027-11-02,Ann,pay,12,36.00
      2028-03-01,Ann,cancel,,
      2027-11-02,Bo,pay,12,36.00
      2027-11-20,Bo,pause,,
      2028-03-01,Bo,cancel,,
      2027-11-02,Cy,pay,1,4.00
      2028-03-01,Cy,cancel,,
      2028-04-01,Cy,pay,3,10.00
      """
    write_history(rows)
    expect printed("--as-of 2027-12-01") == """
      As of 2027-12-01

      Ann: active
        Delivered    1 issue in 1 mailing
                     November (2027-11-10)
        Remaining    11 issues
        Final issue  unknown until the calendar reaches the cancellation
        Booked       cancel on 2028-03-01
        Payment     Issues  Delivered  Remaining   Paid  Earned  Refunded   Owed
        2027-11-02      12          1         11  36.00    3.00      0.00  33.00

      Bo: paused
        Delivered    1 issue in 1 mailing
                     November (2027-11-10)
        Remaining    11 issues
        Final issue  November (2027-11-10)
        Booked       cancel on 2028-03-01
        Payment     Issues  Delivered  Remaining   Paid  Earned  Refunded   Owed
        2027-11-02      12          1         11  36.00    3.00      0.00  33.00

      Cy: expired
        Delivered    1 issue in 1 mailing
                     November (2027-11-10)
        Remaining    0 issues
        Final issue  unknown until the calendar reaches the cancellation
        Booked       cancel on 2028-03-01
        Booked       pay on 2028-04-01
        Payment     Issues  Delivered  Remaining  Paid  Earned  Refunded  Owed
        2027-11-02       1          1          0  4.00    4.00      0.00  0.00

      """
  })
}

test "large counts have commas, and amounts are written as the history has them" with scenarios {
  with_tool(() => {
    write_history("2027-07-11,Ann,pay,1200,3600.50\n")
    expect printed(in_july).lines().last()
      == "  2027-07-11   1,200          0      1,200  3600.50    0.00      0.00  3600.50"
  })
}

test "a subscriber's name can't add a line to the report" with scenarios {
  with_tool(() => {
    write_history("2027-01-01,\"Ann\nBo\",pay,3,9\n")
    expect printed(in_july).lines()[3] == "Ann\u{fffd}Bo: expired"
  })
}

test "an issue's name can't add a line to the report, nor a quoted cell to a message"
    with scenarios {
  with_tool(() => {
    write_file("calendar.csv", "date,issue,kind\n2027-07-31,\"July\nBo\",single\n")
    write_history("2027-01-01,Ann,pay,1,9\n")
    expect printed(in_july).lines()[5..8] == [
      "               July\u{fffd}Bo (2027-07-31)",
      "  Remaining    0 issues",
      "  Final issue  July\u{fffd}Bo (2027-07-31)",
    ]

    write_history("2027-01-01,Ann,\"pay\nBo\",1,9\n")
    expect run_with(in_july).stderr.lines().size == 1
  })
}
