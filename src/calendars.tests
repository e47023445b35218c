import ./fixtures { calendar_mistakes }

fn mailings_in(text: Str) -> List<Text> {
  parse(text).mailings.map(mailing => "{mailing.date} {mailing.name} {mailing.kind.size}")
}

test "mailings are put in order of date" {
  expect mailings_in("date,issue,kind\n2027-07-01,Summer,double\n2027-06-01,June,single\n")
    == ["2027-06-01 June 1", "2027-07-01 Summer 2"]
}

test "a spreadsheet's export is read" {
  text = "\u{feff}Kind, Date ,Notes,ISSUE\r\n,,,\r\n Double ,2027-07-01,late,\"July, August\"\r\n"
  expect mailings_in(text) == ["2027-07-01 July, August 2"]
}

expect mailings_in("date,issue,kind\n").is_empty()
expect calendar_mistakes("") == ["1: the header has no column for date, issue, kind"]
expect calendar_mistakes("date,issue\n") == ["1: the header has no column for kind"]

test "every bad line of a calendar is reported" {
  text = """
    date,issue,kind
    2027-01-01,January,single
    2027-02-30,February,single
    2027-03-01,,single
    2027-04-01,April,triple
    2027-01-01,January,single
    2027-05-01,May
    """
  expect calendar_mistakes(text) == [
    `3: date must be a real date, written as 2027-01-31, but is "2027-02-30"`,
    "4: issue must be a name, but is blank",
    `5: kind must be single or double, but is "triple"`,
    "6: line 2 already has a mailing on 2027-01-01",
    "7: a row has a different number of cells than the header",
  ]
}

// Ways to type the names of three issues.
table Title  | typed: Str                  | issue: Int {
  new_year   | "New Year's"                | 1
  upper      | "NEW YEAR'S"                | 1
  curly      | "New Year’s"                | 1
  pasted     | " New\u{a0} Year‘s\u{200b}" | 1
  near       | "New Years"                 | 2
  summer     | "Été"                       | 3
  decomposed | "e\u{301}te\u{301}"         | 3
}

type Day = Int where 1 <= it <= 28

data Listing { day: Day, title: Title, kind: Kind }

test "a calendar is refused just where an issue is listed twice with nothing mailed in between" (
  drawn: List<Listing>,
) {
  var text = "date,issue,kind\n", listings = List<Listing>()
  for listing in drawn {
    if listings.any(other => other.day == listing.day) { continue }
    listings.push(listing)
    text.add("2027-02-{listing.day.zero_pad(2)},{listing.title.typed},{listing.kind.name}\n")
  }

  var expected = List<Text>()
  for at, later in listings {
    for other_at, earlier in listings {
      if earlier.title.issue == later.title.issue
          and earlier.day < later.day
          and not listings.any(other => earlier.day < other.day < later.day) {
        expected.push(repeat_mistake(at + 2, other_at + 2))
      }
    }
  }

  expect calendar_mistakes(text) == expected
}

fn repeat_mistake(line: Int, other: Int) -> Text {
  "{line}: the mailing just before this one, on line {other}, has the same name"
}

test "repeated names are listed by line, once the calendar has no other mistakes" {
  text = """
    date,issue,kind
    2027-02-24,February,single
    2027-02-17,February,double
    2027-02-10,February,single
    """
  expect calendar_mistakes(text) == [repeat_mistake(2, 3), repeat_mistake(3, 4)]
  expect calendar_mistakes("{text}\n2027-02-12,Extra,triple")
    == [`5: kind must be single or double, but is "triple"`]
  expect calendar_mistakes("{text}\n2027-02-10,February,single")
    == ["5: line 4 already has a mailing on 2027-02-10"]
}
