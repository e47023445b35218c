import ./calendars
import ./fixtures { ann, day }

const calendar_file = """
  date,issue,kind
  2027-01-10,January,single
  2027-02-10,February,single
  2027-03-10,Spring,double
  2027-05-10,May,single
  2027-06-10,June,single
  """

fn statement(as_of: Str, rows: [Str]) -> Statement {
  prepare(calendars.parse(calendar_file), ann(rows), day(as_of))
}

fn Statement.mailings(self) -> List<Int> { @account.deliveries.map(delivery => delivery.mailing) }

test "deliveries run from the payment through the report's day" {
  found = statement("2027-03-10", ["2027-01-11,pay,4,12"])
  expect found.mailings() == [1, 2] and found.account.remaining() == 1
  expect found.final_issue == :known(3)
}

test "an event on a mailing day comes before the mailing" {
  rows = ["2027-01-10,pay,9,9", "2027-02-10,pause,,", "2027-03-10,resume,,", "2027-05-10,cancel,,"]
  found = statement("2027-12-31", rows)
  expect found.mailings() == [0, 2] and found.account.refunds[0].amount == 6.00
  expect found.final_issue == :known(2)
}

test "a late renewal gets no back issues" {
  expect statement("2027-12-31", ["2027-01-01,pay,1,3", "2027-04-01,pay,1,3"]).mailings() == [0, 3]
}

test "a booked pause moves the final issue, and changes nothing else" {
  rows = ["2027-01-01,pay,2,6", "2027-02-01,pause,,", "2027-04-01,resume,,"]
  found = statement("2027-01-31", rows)
  expect found.account == statement("2027-01-31", rows[..1]).account
  expect found.booked.size == 2 and found.final_issue == :known(3)
}

fn final_issue(rows: [Str]) -> FinalIssue { statement("2027-01-31", rows).final_issue }

expect final_issue(["2027-01-01,pay,3,9"]) == :known(2)
expect final_issue(["2027-01-01,pay,6,9"]) == :known(4)
expect final_issue(["2027-01-01,pay,8,9"]) == :after_calendar(2)
expect final_issue(["2027-01-01,pay,3,9", "2027-01-20,pause,,"]) == :paused
expect final_issue(["2027-01-01,pay,1,9", "2027-01-20,pause,,"]) == :known(0)
expect final_issue(["2027-01-01,pay,3,9", "2027-01-01,cancel,,"]) == :no_issue
expect final_issue(["2027-01-01,pay,8,9", "2027-09-01,cancel,,"]) == :canceled_after_calendar
expect final_issue(["9999-12-31,pay,8,9"]) == :after_calendar(8)

test "an event is out of reach only after both the last mailing and the report's day" {
  (as_of, date, is_out_of_reach) = each(
    ("2027-01-31", "2027-06-10", false),
    ("2027-01-31", "2027-06-11", true),
    ("2027-08-01", "2027-08-01", false),
    ("2027-08-01", "2027-08-02", true),
  )
  expect statement(as_of, ["2027-01-01,pay,8,9", "{date},pause,,"]).final_issue
    == if is_out_of_reach { :paused_after_calendar } else { :paused }

  rows = ["2027-01-01,pay,8,9", "{date},cancel,,", "2027-09-01,pay,3,9"]
  expect statement(as_of, rows).final_issue
    == if is_out_of_reach { :canceled_after_calendar } else { :after_calendar(3) }
}

test "of several events that are out of reach, the one that counts depends on how they end up" {
  paused = ["2027-01-01,pay,3,9", "2027-01-20,pause,,"]
  expect final_issue(paused + ["2028-01-01,pay,3,9"]) == :paused
  expect final_issue(paused + ["2028-01-01,resume,,", "2028-02-01,pause,,"])
    == :paused_after_calendar

  paid = ["2027-01-01,pay,8,9"]
  expect final_issue(paid + ["2028-01-01,pause,,", "2028-02-01,resume,,"]) == :after_calendar(2)
  expect final_issue(paid + ["2028-01-01,cancel,,", "2028-02-01,pay,3,9", "2028-03-01,pause,,"])
    == :paused_after_calendar
}

expect final_issue(["2027-01-01,pay,1,9", "2028-01-01,pause,,"]) == :known(0)

test "an event that makes no sense is a mistake, even after the report's day" {
  expect final_issue(["2027-01-01,pay,3,9", "2028-01-01,resume,,"]) fails Mistake {
    line: 3,
    message: "can't resume on 2028-01-01: Ann isn't paused",
  }
}
