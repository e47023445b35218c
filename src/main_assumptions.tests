// How the command warns of days that the calendar says nothing about. The helpers are in
// main.tests.
import server/scenarios { write_file }
import ./main { calendar_file, in_july, printed, statements_on, with_tool, write_history }
import ./main_ledgers { ledger_header, monthly_header }

const early_payment = "2027-01-02,Ann,pay,3,10.00"  // Its last issue goes out on 2027-03-10.
const early_warning = "assumes nothing was mailed before 2027-01-10"

fn add_earlier_mailing() {
  write_file("calendar.csv", concat([calendar_file, "2027-01-02,Extra,single\n"]))
}

// The lines for one refund, without their indents or its label.
fn refund_after(rows: [Str]) -> List<Text> {
  write_history(rows.join("\n"))
  text = statements_on("2028-12-31")
  refund = text.cut_text("  Refund  ").1 else panic("the test has a cancellation")
  refund.cut_text("\n  Payment").0.lines().map(line => "{line.trim()}")
}

// The report's heading.

test "a calendar that has run out gets a warning" with scenarios {
  with_tool(() => {
    write_history("")
    expect printed("--as-of 2027-12-10") == "As of 2027-12-10\n"
    expect printed("--as-of 2027-12-11")
      == "As of 2027-12-11\nThe calendar ends on 2027-12-10, so nothing counts as mailed since.\n"
    write_file("calendar.csv", "date,issue,kind\n")
    expect printed(in_july)
      == "As of 2027-07-31\nThe calendar is empty, so nothing counts as mailed.\n"
  })
}

test "a calendar that doesn't go back as far as the history gets a warning" with scenarios {
  with_tool(() => {
    write_history("2027-01-05,Ann,cancel,,\n2025-01-02,Ann,pay,12,36\n")
    expect printed(in_july).lines()[1]
      == "The history begins on 2025-01-02 and the calendar on 2027-01-10, "
        + "so nothing counts as mailed in between."
  })
}

// Refunds.

test "a refund for issues that outlast the calendar says what it assumes" with scenarios {
  with_tool(() => {
    rows = """
      2027-11-02,Ann,pay,12,36.00
      2028-09-20,Ann,cancel,,
      2027-01-10,Bo,pay,12,36.00
      2027-12-10,Bo,cancel,,
      2027-11-02,Cy,pay,2,7.00
      2028-01-05,Cy,cancel,,
      """
    write_history(rows)
    expect statements_on("2028-09-30") == """
      Ann: canceled
        Delivered    2 issues in 2 mailings
                     November (2027-11-10) to December (2027-12-10)
        Remaining    0 issues
        Final issue  December (2027-12-10)
        Refund       30.00 for 10 issues, canceled on 2028-09-20
                     assumes nothing was mailed after 2027-12-10
        Payment     Issues  Delivered  Remaining   Paid  Earned  Refunded  Owed
        2027-11-02      12          2          0  36.00    6.00     30.00  0.00

      Bo: canceled
        Delivered    11 issues in 10 mailings
                     January (2027-01-10) to November (2027-11-10)
        Remaining    0 issues
        Final issue  November (2027-11-10)
        Refund       3.00 for 1 issue, canceled on 2027-12-10
        Payment     Issues  Delivered  Remaining   Paid  Earned  Refunded  Owed
        2027-01-10      12         11          0  36.00   33.00      3.00  0.00

      Cy: canceled
        Delivered    2 issues in 2 mailings
                     November (2027-11-10) to December (2027-12-10)
        Remaining    0 issues
        Final issue  December (2027-12-10)
        Refund       0.00 for 0 issues, canceled on 2028-01-05
        Payment     Issues  Delivered  Remaining  Paid  Earned  Refunded  Owed
        2027-11-02       2          2          0  7.00    7.00      0.00  0.00

      """
  })
}

test "a refund of a payment from before the calendar says what it assumes" with scenarios {
  with_tool(() => {
    rows = """
      2026-06-02,Di,pay,12,36.00
      2027-02-20,Di,cancel,,
      2027-03-01,Di,pay,6,20.00
      2027-04-20,Di,cancel,,
      2027-01-02,Ed,pay,24,70.00
      2027-12-11,Ed,cancel,,
      """
    write_history(rows)
    expect statements_on("2027-12-31") == """
      Di: canceled
        Delivered    4 issues in 4 mailings
                     January (2027-01-10) to April (2027-04-10)
        Remaining    0 issues
        Final issue  April (2027-04-10)
        Refund       30.00 for 10 issues, canceled on 2027-02-20
                     assumes nothing was mailed before 2027-01-10
        Refund       13.33 for 4 issues, canceled on 2027-04-20
        Payment     Issues  Delivered  Remaining   Paid  Earned  Refunded  Owed
        2026-06-02      12          2          0  36.00    6.00     30.00  0.00
        2027-03-01       6          2          0  20.00    6.67     13.33  0.00

      Ed: canceled
        Delivered    12 issues in 11 mailings
                     January (2027-01-10) to December (2027-12-10)
        Remaining    0 issues
        Final issue  December (2027-12-10)
        Refund       35.00 for 12 issues, canceled on 2027-12-11
                     assumes nothing was mailed before 2027-01-10
                     assumes nothing was mailed after 2027-12-10
        Payment     Issues  Delivered  Remaining   Paid  Earned  Refunded  Owed
        2027-01-02      24         12          0  70.00   35.00     35.00  0.00

      """
  })
}

test "with an empty calendar, a refund assumes that nothing was mailed" with scenarios {
  with_tool(() => {
    write_file("calendar.csv", "date,issue,kind\n")
    rows = "2027-01-02,Ann,pay,6,20.00\n2027-04-20,Ann,cancel,,\n"
    write_history(rows)
    expect statements_on("2027-07-31") == """
      Ann: canceled
        Delivered    0 issues in 0 mailings
        Remaining    0 issues
        Final issue  none
        Refund       20.00 for 6 issues, canceled on 2027-04-20
                     assumes nothing was mailed
        Payment     Issues  Delivered  Remaining   Paid  Earned  Refunded  Owed
        2027-01-02       6          0          0  20.00    0.00     20.00  0.00

      """
  })
}

test "a free early payment that a pause saved is warned of, and one on the first date isn't"
    with scenarios {
  with_tool(() => {
    rows = """
      2027-01-05,Cy,pay,3,0
      2027-01-20,Cy,pause,,
      2027-04-01,Cy,pay,6,20.00
      2027-05-20,Cy,cancel,,
      2027-01-10,Di,pay,6,20.00
      2027-04-20,Di,cancel,,
      """
    write_history(rows)
    expect statements_on("2027-05-31") == """
      Cy: canceled
        Delivered    1 issue in 1 mailing
                     January (2027-01-10)
        Remaining    0 issues
        Final issue  January (2027-01-10)
        Refund       20.00 for 8 issues, canceled on 2027-05-20
                     assumes nothing was mailed before 2027-01-10
        Payment     Issues  Delivered  Remaining   Paid  Earned  Refunded  Owed
        2027-01-05       3          1          0   0.00    0.00      0.00  0.00
        2027-04-01       6          0          0  20.00    0.00     20.00  0.00

      Di: canceled
        Delivered    4 issues in 4 mailings
                     January (2027-01-10) to April (2027-04-10)
        Remaining    0 issues
        Final issue  April (2027-04-10)
        Refund       6.66 for 2 issues, canceled on 2027-04-20
        Payment     Issues  Delivered  Remaining   Paid  Earned  Refunded  Owed
        2027-01-10       6          4          0  20.00   13.34      6.66  0.00

      """
  })
}

test "a refund doesn't warn of an early payment that was used up" with scenarios {
  with_tool(() => {
    rows = """
      2027-01-02,Ann,pay,3,10.00
      2027-04-01,Ann,pay,6,20.00
      2027-05-20,Ann,cancel,,
      """
    write_history(rows)
    expect statements_on("2027-05-31") == """
      Ann: canceled
        Delivered    5 issues in 5 mailings
                     January (2027-01-10) to May (2027-05-10)
        Remaining    0 issues
        Final issue  May (2027-05-10)
        Refund       13.33 for 4 issues, canceled on 2027-05-20
        Payment     Issues  Delivered  Remaining   Paid  Earned  Refunded  Owed
        2027-01-02       3          3          0  10.00   10.00      0.00  0.00
        2027-04-01       6          2          0  20.00    6.67     13.33  0.00

      """
  })
}

test "a refund that loses the warning about the start keeps the one about the end" with scenarios {
  with_tool(() => {
    rows = """
      2027-01-04,Bo,pay,2,6.00
      2027-03-20,Bo,pay,12,45.00
      2028-01-15,Bo,cancel,,
      """
    write_history(rows)
    expect statements_on("2028-01-31") == """
      Bo: canceled
        Delivered    11 issues in 10 mailings
                     January (2027-01-10) to February (2027-02-10)
                     April (2027-04-10) to December (2027-12-10)
        Remaining    0 issues
        Final issue  December (2027-12-10)
        Refund       11.25 for 3 issues, canceled on 2028-01-15
                     assumes nothing was mailed after 2027-12-10
        Payment     Issues  Delivered  Remaining   Paid  Earned  Refunded  Owed
        2027-01-04       2          2          0   6.00    6.00      0.00  0.00
        2027-03-20      12          9          0  45.00   33.75     11.25  0.00

      """
  })
}

test "a renewal that overlaps an early payment keeps the warning, as its refund could change"
    with scenarios {
  with_tool(() => {
    rows = [early_payment, "2027-03-10,Ann,pay,6,20.00", "2027-05-20,Ann,cancel,,"]
    expect refund_after(rows) == ["13.33 for 4 issues, canceled on 2027-05-20", early_warning]
    add_earlier_mailing()
    expect refund_after(rows) == ["10.00 for 3 issues, canceled on 2027-05-20"]
  })
}

test "a renewal overlaps an early payment on the day of its last issue, but not the day after"
    with scenarios {
  with_tool(() => {
    rows = """
      2027-01-02,Ann,pay,3,10.00
      2027-03-10,Ann,pay,6,20.00
      2027-05-20,Ann,cancel,,
      2027-01-02,Bo,pay,3,10.00
      2027-03-11,Bo,pay,6,20.00
      2027-05-20,Bo,cancel,,
      """
    write_history(rows)
    expect printed("--as-of 2027-05-31") == """
      As of 2027-05-31
      The history begins on 2027-01-02 and the calendar on 2027-01-10, so nothing counts as mailed in between.

      Ann: canceled
        Delivered    5 issues in 5 mailings
                     January (2027-01-10) to May (2027-05-10)
        Remaining    0 issues
        Final issue  May (2027-05-10)
        Refund       13.33 for 4 issues, canceled on 2027-05-20
                     assumes nothing was mailed before 2027-01-10
        Payment     Issues  Delivered  Remaining   Paid  Earned  Refunded  Owed
        2027-01-02       3          3          0  10.00   10.00      0.00  0.00
        2027-03-10       6          2          0  20.00    6.67     13.33  0.00

      Bo: canceled
        Delivered    5 issues in 5 mailings
                     January (2027-01-10) to May (2027-05-10)
        Remaining    0 issues
        Final issue  May (2027-05-10)
        Refund       13.33 for 4 issues, canceled on 2027-05-20
        Payment     Issues  Delivered  Remaining   Paid  Earned  Refunded  Owed
        2027-01-02       3          3          0  10.00   10.00      0.00  0.00
        2027-03-11       6          2          0  20.00    6.67     13.33  0.00

      """
  })
}

test "a refund that warns of the calendar's end doesn't warn of a used-up early payment"
    with scenarios {
  with_tool(() => {
    expect refund_after([early_payment, "2027-03-10,Ann,pay,12,36", "2027-12-11,Ann,cancel,,"]) == [
      "9.00 for 3 issues, canceled on 2027-12-11",
      "assumes nothing was mailed after 2027-12-10",
    ]
  })
}

test "a used-up early payment isn't warned of if it was paused until the calendar began"
    with scenarios {
  with_tool(() => {
    rows = "{early_payment}\n2027-03-10,Ann,pay,6,20.00\n2027-05-20,Ann,cancel,,"
    refund = "13.33 for 4 issues, canceled on 2027-05-20"
    expect refund_after([rows, "2027-01-02,Ann,pause,,", "2027-01-10,Ann,resume,,"]) == [refund]
    expect refund_after([rows, "2027-01-03,Ann,pause,,", "2027-01-10,Ann,resume,,"])
      == [refund, early_warning]
    expect refund_after([rows, "2027-01-02,Ann,pause,,", "2027-01-09,Ann,resume,,"])
      == [refund, early_warning]
  })
}

// Ledgers.

test "a ledger says what the calendar can't vouch for" with scenarios {
  with_tool(() => {
    rows = """
      2027-01-02,Ann,pay,6,20.00
      2027-02-20,Ann,cancel,,
      2027-10-01,Ann,pay,6,24.00
      2027-01-02,Bo,pay,12,36.00
      2027-11-20,Bo,cancel,,
      2027-12-01,Bo,pay,3,10.00
      2028-01-20,Bo,cancel,,
      2027-03-01,Cy,pay,2,7.00
      2027-11-05,Cy,cancel,,
      """
    write_history(rows)
    expect printed("--ledger-from 2027-11-01 --as-of 2028-01-31") == ledger_header + """
      Ann,active,2,5,0,2,0,3,20.00,0.00,8.00,0.00,12.00,,nothing was mailed after 2027-12-10
      Bo,canceled,2,2,3,2,3,0,6.00,10.00,6.34,9.66,0.00,2027-12-10,nothing was mailed before 2027-01-10 or after 2027-12-10
      Cy,canceled,0,0,0,0,0,0,0.00,0.00,0.00,0.00,0.00,2027-04-10,nothing was mailed after 2027-12-10
      ,total,4,7,3,4,3,3,26.00,10.00,14.34,9.66,12.00,,nothing was mailed before 2027-01-10 or after 2027-12-10

      """
  })
}

test "a row warns of an early payment only if it has issues left as the period opens"
    with scenarios {
  with_tool(() => {
    rows = """
      2027-01-02,Ann,pay,3,10.00
      2027-04-01,Ann,pay,6,20.00
      2027-05-20,Ann,cancel,,
      2027-01-03,Ed,pay,1,4.00
      2027-04-05,Ed,cancel,,
      2027-01-04,Bo,pay,2,6.00
      2027-03-20,Bo,pay,12,45.00
      2027-01-05,Cy,pay,3,0
      2027-01-20,Cy,pause,,
      2027-04-01,Cy,pay,6,20.00
      2027-05-20,Cy,cancel,,
      2027-01-10,Di,pay,6,20.00
      2027-04-20,Di,cancel,,
      """
    write_history(rows)
    expect printed("--ledger-from 2027-04-01 --as-of 2027-04-30") == ledger_header + """
      Ann,active,1,0,6,1,0,5,0.00,20.00,3.34,0.00,16.66,2027-05-10,
      Ed,canceled,0,0,0,0,0,0,0.00,0.00,0.00,0.00,0.00,2027-01-10,
      Bo,active,1,12,0,1,0,11,45.00,0.00,3.75,0.00,41.25,,
      Cy,paused,0,2,6,0,0,8,0.00,20.00,0.00,0.00,20.00,2027-01-10,nothing was mailed before 2027-01-10
      Di,canceled,1,3,0,1,2,0,10.00,0.00,3.34,6.66,0.00,2027-04-10,
      ,total,3,17,12,3,2,24,55.00,40.00,10.43,6.66,77.91,,nothing was mailed before 2027-01-10

      """
  })
}

test "a row warns of an early payment in the period of its last issue" with scenarios {
  with_tool(() => {
    rows = """
      2027-01-02,Ann,pay,3,10.00
      2027-04-01,Ann,pay,6,20.00
      2027-05-20,Ann,cancel,,
      2027-01-04,Bo,pay,2,6.00
      2027-03-20,Bo,pay,12,45.00
      2027-01-10,Di,pay,6,20.00
      2027-04-20,Di,cancel,,
      """
    write_history(rows)
    expect printed("--ledger-from 2027-03-01 --as-of 2027-03-31") == ledger_header + """
      Ann,expired,1,1,0,1,0,0,3.33,0.00,3.33,0.00,0.00,2027-05-10,nothing was mailed before 2027-01-10
      Bo,active,0,0,12,0,0,12,0.00,45.00,0.00,0.00,45.00,,
      Di,active,1,4,0,1,0,3,13.33,0.00,3.33,0.00,10.00,2027-04-10,
      ,total,2,5,12,2,0,15,16.66,45.00,6.66,0.00,55.00,,nothing was mailed before 2027-01-10

      """
  })
}

test "a row that loses the warning about the start keeps the one about the end" with scenarios {
  with_tool(() => {
    rows = """
      2027-01-04,Bo,pay,2,6.00
      2027-03-20,Bo,pay,12,45.00
      2027-01-06,Flo,pay,24,72.00
      """
    write_history(rows)
    expect printed("--ledger-from 2027-12-01 --as-of 2027-12-31") == ledger_header + """
      Bo,active,1,4,0,1,0,3,15.00,0.00,3.75,0.00,11.25,,nothing was mailed after 2027-12-10
      Flo,active,1,13,0,1,0,12,39.00,0.00,3.00,0.00,36.00,,nothing was mailed before 2027-01-10 or after 2027-12-10
      ,total,2,17,0,2,0,15,54.00,0.00,6.75,0.00,47.25,,nothing was mailed before 2027-01-10 or after 2027-12-10

      """
  })
}

test "a row keeps the warning while an overlapping renewal's figures could change" with scenarios {
  with_tool(() => {
    write_history("{early_payment}\n2027-03-10,Ann,pay,6,20.00\n")
    april = "--ledger-from 2027-04-01 --as-of 2027-04-30"
    expect printed(april).lines()[1]
      == "Ann,active,1,6,0,1,0,5,20.00,0.00,3.34,0.00,16.66,2027-09-10,"
        + "nothing was mailed before 2027-01-10"
    add_earlier_mailing()
    expect printed(april).lines()[1]
      == "Ann,active,1,5,0,1,0,4,16.66,0.00,3.33,0.00,13.33,2027-07-10,"
  })
}

test "the months stop warning once the early payments are used up" with scenarios {
  with_tool(() => {
    rows = """
      2027-01-02,Ann,pay,3,10.00
      2027-04-01,Ann,pay,6,20.00
      2027-05-20,Ann,cancel,,
      2027-01-04,Bo,pay,2,6.00
      2027-03-20,Bo,pay,12,45.00
      """
    write_history(rows)
    expect printed("--ledger-from 2026-12-01 --as-of 2027-05-31 --monthly") == monthly_header + """
      2026-12-01,2026-12-31,0,0,0,0,0,0,0.00,0.00,0.00,0.00,0.00,
      2027-01-01,2027-01-31,2,0,5,2,0,3,0.00,16.00,6.34,0.00,9.66,nothing was mailed before 2027-01-10
      2027-02-01,2027-02-28,2,3,0,2,0,1,9.66,0.00,6.33,0.00,3.33,nothing was mailed before 2027-01-10
      2027-03-01,2027-03-31,1,1,12,1,0,12,3.33,45.00,3.33,0.00,45.00,nothing was mailed before 2027-01-10
      2027-04-01,2027-04-30,2,12,6,2,0,16,45.00,20.00,7.09,0.00,57.91,
      2027-05-01,2027-05-31,2,16,0,2,4,10,57.91,0.00,7.08,13.33,37.50,

      """
  })
}
