// The statements that the command prints. Their warnings are in main_assumptions.tests, and the
// helpers are in main.tests.
import server/scenarios { write_file }
import ./main { in_july, printed, run_with, statements_on, with_tool, write_history }

const example_report: [u8] = embed "../examples/report.txt"

test "the example's statements are as in examples/report.txt" with scenarios {
  with_tool(() => { expect printed(in_july) == example_report.utf8_lossy() })
}

test "the final issue waits for the calendar to reach a pause or a cancellation" with scenarios {
  with_tool(() => {
    rows = """
      2027-11-02,Ann,pay,3,10.00
      2028-06-02,Ann,pause,,
      2027-11-02,Bo,pay,12,36.00
      2028-09-02,Bo,cancel,,
      2028-10-02,Bo,pay,3,10.00
      2027-11-02,Cy,pay,3,10.00
      2027-12-10,Cy,pause,,
      2027-11-02,Di,pay,12,36.00
      2027-12-10,Di,cancel,,
      2028-10-02,Di,pay,3,10.00
      """
    write_history(rows)
    expect statements_on("2027-12-01") == """
      Ann: active
        Delivered    1 issue in 1 mailing
                     November (2027-11-10)
        Remaining    2 issues
        Final issue  unknown until the calendar reaches the pause
        Booked       pause on 2028-06-02
        Payment     Issues  Delivered  Remaining   Paid  Earned  Refunded  Owed
        2027-11-02       3          1          2  10.00    3.34      0.00  6.66

      Bo: active
        Delivered    1 issue in 1 mailing
                     November (2027-11-10)
        Remaining    11 issues
        Final issue  unknown until the calendar reaches the cancellation
        Booked       cancel on 2028-09-02
        Booked       pay on 2028-10-02
        Payment     Issues  Delivered  Remaining   Paid  Earned  Refunded   Owed
        2027-11-02      12          1         11  36.00    3.00      0.00  33.00

      Cy: active
        Delivered    1 issue in 1 mailing
                     November (2027-11-10)
        Remaining    2 issues
        Final issue  unknown until the pause ends
        Booked       pause on 2027-12-10
        Payment     Issues  Delivered  Remaining   Paid  Earned  Refunded  Owed
        2027-11-02       3          1          2  10.00    3.34      0.00  6.66

      Di: active
        Delivered    1 issue in 1 mailing
                     November (2027-11-10)
        Remaining    11 issues
        Final issue  3 issues past the end of the calendar
        Booked       cancel on 2027-12-10
        Booked       pay on 2028-10-02
        Payment     Issues  Delivered  Remaining   Paid  Earned  Refunded   Owed
        2027-11-02      12          1         11  36.00    3.00      0.00  33.00

      """
  })
}

test "large counts have commas, and amounts are written as the history has them" with scenarios {
  with_tool(() => {
    write_history("2027-07-11,Ann,pay,1200,3600.50\n")
    expect printed(in_july).lines().last()
      == "  2027-07-11   1,200          0      1,200  3600.50    0.00      0.00  3600.50"
  })
}

test "a subscriber's name can't add a line to the report" with scenarios {
  with_tool(() => {
    write_history("2027-01-01,\"Ann\nBo\",pay,3,9\n")
    expect printed(in_july).lines()[3] == "Ann\u{fffd}Bo: expired"
  })
}

test "an issue's name can't add a line to the report, nor a quoted cell to a message"
    with scenarios {
  with_tool(() => {
    write_file("calendar.csv", "date,issue,kind\n2027-07-31,\"July\nBo\",single\n")
    write_history("2027-01-01,Ann,pay,1,9\n")
    expect printed(in_july).lines()[5..8] == [
      "               July\u{fffd}Bo (2027-07-31)",
      "  Remaining    0 issues",
      "  Final issue  July\u{fffd}Bo (2027-07-31)",
    ]

    write_history("2027-01-01,Ann,\"pay\nBo\",1,9\n")
    expect run_with(in_july).stderr.lines().size == 1
  })
}
