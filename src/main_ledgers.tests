// The ledgers that the command prints. Their warnings are in main_assumptions.tests, and the
// helpers are in main.tests.
import server/scenarios { write_file }
import ./main { printed, refusal, run_with, with_tool, write_history }

pub const ledger_header = "subscriber,status,mailings,opening_issues,bought,delivered,canceled,"
  + "closing_issues,opening_owed,paid,earned,refunded,closing_owed,final_mailing,assumes\n"

pub const monthly_header = "from,through,mailings,opening_issues,bought,delivered,canceled,"
  + "closing_issues,opening_owed,paid,earned,refunded,closing_owed,assumes\n"

test "the example's ledger for April is as README.md shows" with scenarios {
  with_tool(() => {
    expect printed("--ledger-from 2027-04-01 --as-of 2027-04-30") == ledger_header + """
      Ann Lee,canceled,1,3,12,1,14,0,10.00,45.00,3.34,51.66,0.00,2027-04-10,nothing was mailed before 2027-01-10
      Bo Diaz,active,1,4,0,1,0,3,12.00,0.00,3.00,0.00,9.00,2027-07-10,nothing was mailed before 2027-01-10
      Cy Okafor,paused,0,7,0,0,0,7,23.33,0.00,0.00,0.00,23.33,2027-11-10,nothing was mailed before 2027-01-10
      ,total,2,14,12,2,14,10,45.33,45.00,6.34,51.66,32.33,,nothing was mailed before 2027-01-10

      """
  })
}

test "a one-day ledger shows who gets that day's mailing" with scenarios {
  with_tool(() => {
    rows = """
      2027-01-10,Ann,pay,7,21.00
      2027-07-10,Ann,pay,12,45.00
      2027-01-10,"Diaz, Bo ""BD""",pay,7,21.00
      2027-01-10,Cy,pay,9,30.00
      2027-07-10,Cy,pause,,
      2027-09-11,Cy,resume,,
      2027-01-10,Gone,pay,2,7.00
      2027-07-11,Later,pay,6,20.00
      2027-06-01,=Comp,pay,4,0.00
      2027-06-01,Library,pay,1200,3000.00
      2027-02-01,Ed,pay,6,20.00
      2027-07-10,Ed,cancel,,
      """
    write_history(rows)
    expect printed("--ledger-from 2027-07-10 --as-of 2027-07-10") == ledger_header + """
      Ann,active,1,1,12,2,0,11,3.00,45.00,6.75,0.00,41.25,,
      "Diaz, Bo ""BD""",expired,1,1,0,1,0,0,3.00,0.00,3.00,0.00,0.00,2027-07-10,
      Cy,paused,0,3,0,0,0,3,10.00,0.00,0.00,0.00,10.00,2027-12-10,
      '=Comp,active,1,3,0,2,0,1,0.00,0.00,0.00,0.00,0.00,2027-09-10,
      Library,active,1,1199,0,2,0,1197,2997.50,0.00,5.00,0.00,2992.50,,
      Ed,canceled,0,1,0,0,1,0,3.33,0.00,0.00,3.33,0.00,2027-06-10,
      ,total,4,1208,12,7,1,1212,3016.83,45.00,14.75,3.33,3043.75,,

      """
  })
}

test "a ledger with no other rows still has its total" with scenarios {
  with_tool(() => {
    rows = """
      2027-01-02,Ann,pay,2,7.00
      2028-03-01,Bo,pay,6,20.00
      """
    write_history(rows)
    expect printed("--ledger-from 2028-01-01 --as-of 2028-01-31") == ledger_header + """
      ,total,0,0,0,0,0,0,0.00,0.00,0.00,0.00,0.00,,

      """
  })
}

test "a mistake outside the period stops a ledger" with scenarios {
  with_tool(() => {
    rows = "2027-01-10,Ann,pay,6,20.00\n2027-10-01,Bo,pay,6,20.00\n2027-11-01,Bo,resume,,\n"
    write_history(rows)
    kind = each("", " --monthly")
    expect run_with("--ledger-from 2027-04-01 --as-of 2027-04-30{kind}")
      == refusal("history.csv:4: can't resume on 2027-11-01: Bo isn't paused")
  })
}

test "month by month, the first and last months are cut to the period" with scenarios {
  with_tool(() => {
    rows = """
      2027-01-10,Ann,pay,6,20.00
      2027-01-02,Bo,pay,3,10.00
      2027-06-15,Cy,pay,12,45.00
      2027-09-15,Cy,cancel,,
      """
    write_history(rows)
    expect printed("--ledger-from 2027-01-11 --as-of 2027-09-15 --monthly") == monthly_header + """
      2027-01-11,2027-01-31,0,7,0,0,0,7,23.32,0.00,0.00,0.00,23.32,nothing was mailed before 2027-01-10
      2027-02-01,2027-02-28,2,7,0,2,0,5,23.32,0.00,6.66,0.00,16.66,nothing was mailed before 2027-01-10
      2027-03-01,2027-03-31,2,5,0,2,0,3,16.66,0.00,6.66,0.00,10.00,nothing was mailed before 2027-01-10
      2027-04-01,2027-04-30,1,3,0,1,0,2,10.00,0.00,3.34,0.00,6.66,
      2027-05-01,2027-05-31,1,2,0,1,0,1,6.66,0.00,3.33,0.00,3.33,
      2027-06-01,2027-06-30,1,1,12,1,0,12,3.33,45.00,3.33,0.00,45.00,
      2027-07-01,2027-07-31,1,12,0,2,0,10,45.00,0.00,7.50,0.00,37.50,
      2027-08-01,2027-08-31,0,10,0,0,0,10,37.50,0.00,0.00,0.00,37.50,
      2027-09-01,2027-09-15,1,10,0,1,9,0,37.50,0.00,3.75,33.75,0.00,

      """
  })
}

test "every month has a row, even a quiet one" with scenarios {
  with_tool(() => {
    write_file("calendar.csv", "date,issue,kind\n")
    rows = """
      2028-02-29,Ann,pay,6,20.00
      2028-03-01,Ann,cancel,,
      """
    write_history(rows)
    expect printed("--ledger-from 2028-01-31 --as-of 2028-04-01 --monthly") == monthly_header + """
      2028-01-31,2028-01-31,0,0,0,0,0,0,0.00,0.00,0.00,0.00,0.00,
      2028-02-01,2028-02-29,0,0,6,0,0,6,0.00,20.00,0.00,0.00,20.00,nothing was mailed
      2028-03-01,2028-03-31,0,6,0,0,6,0,20.00,0.00,0.00,20.00,0.00,nothing was mailed
      2028-04-01,2028-04-01,0,0,0,0,0,0,0.00,0.00,0.00,0.00,0.00,

      """
  })
}
