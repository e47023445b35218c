import ./calendars
import ./fixtures { ann, day }
import ./sheets { Mistake }

const calendar_file = """
  date,issue,kind
  2027-01-10,January,single
  2027-02-10,February,single
  2027-03-10,Spring,double
  2027-05-10,May,single
  """

fn entry(from: Str, through: Str, rows: [Str]) -> Entry {
  period = Period { from: day(from), through: day(through) }
  for_period(calendars.parse(calendar_file), ann(rows), period)
}

test "a period opens at the end of the day before, and includes its first and last days" {
  rows = ["2027-01-10,pay,6,20.00", "2027-02-10,pay,12,45.00", "2027-04-20,cancel,,"]
  expect entry("2027-02-10", "2027-04-20", rows) == Entry {
    mailings: 2,
    opening_issues: 5,
    bought: 12,
    delivered: 3,
    canceled: 14,
    opening_owed: 16.66,
    paid: 45.00,
    earned: 10.00,
    refunded: 51.66,
    has_row: true,
    origin: Origin { oldest_paid: day("2027-01-10"), due_since: day("2027-01-10") },
  }
}

test "20.00 for six issues earns 3.34 with the first and 3.33 with the second" {
  last_days = [day("2027-01-10"), day("2027-02-10")]
  parts = for_parts(calendars.parse(calendar_file), ann(["2027-01-01,pay,6,20"]), none, last_days)
  expect parts.map(part => part.earned) == [3.34, 3.33]
}

test "a double's free half isn't counted" {
  found = entry("2027-03-10", "2027-03-10", ["2027-03-01,pay,1,3"])
  expect found.mailings == 1 and found.delivered == 1 and found.closing_issues == 0
}

test "there's a row for someone who is owed an issue as the period opens, or has an event in it" {
  expect entry("2027-04-01", "2027-04-30", ["2027-01-01,pay,1,0", "2027-01-02,pause,,"]).has_row
  expect entry("2027-04-01", "2027-04-30", ["2027-01-01,pay,1,3", "2027-04-30,pause,,"]).has_row
  expect entry("2027-04-01", "2027-04-30", ["2027-01-01,pay,1,3", "2027-05-01,pay,1,3"])
    == Entry.empty()
}

test "an entry goes back to a canceled payment until the period after the cancellation" {
  rows = ["2027-01-01,pay,9,9", "2027-02-01,cancel,,", "2027-03-01,pay,9,9"]
  expect entry("2027-02-01", "2027-03-31", rows).origin.oldest_paid == day("2027-01-01")
  expect entry("2027-02-02", "2027-03-31", rows).origin.oldest_paid == day("2027-03-01")
}

test "an entry stops going back to a used-up payment, but keeps the day that it was due" {
  rows = ["2027-01-01,pay,2,9", "2027-02-01,pay,9,9"]
  expect entry("2027-02-10", "2027-03-31", rows).origin.oldest_paid == day("2027-01-01")
  expect entry("2027-02-11", "2027-03-31", rows).origin
    == Origin { oldest_paid: day("2027-02-01"), due_since: day("2027-01-01") }
}

test "a period may run from the first date that there is to the last" {
  found = entry("0000-01-01", "9999-12-31", ["0000-01-01,pay,9,9", "9999-12-31,cancel,,"])
  expect found.opening_issues == 0 and found.bought == 9 and found.refunded == 4.00
}

test "an event that makes no sense is a mistake, even outside the period" {
  rows = ["2027-01-01,pay,3,9", "{each("2027-01-02", "2028-01-01")},resume,,"]
  expect entry("2027-04-01", "2027-04-30", rows) fails Mistake { line: 3, .. }
}
