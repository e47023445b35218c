import ./sheets { Mistakes }

fn mailings_in(text: Str) -> List<Text> {
  parse(text).mailings.map(mailing => "{mailing.date} {mailing.name} {mailing.kind.size}")
}

fn mistakes_in(text: Str) -> List<Text> {
  _ = parse(text) catch Mistakes(found) {
    return found.all.map(each => "{each.line}: {each.message}")
  }

  []
}

test "mailings are put in order of date" {
  expect mailings_in("date,issue,kind\n2027-07-01,Summer,double\n2027-06-01,June,single\n")
    == ["2027-06-01 June 1", "2027-07-01 Summer 2"]
}

test "a spreadsheet's export is read" {
  text = "\u{feff}Kind, Date ,Notes,ISSUE\r\n,,,\r\n Double ,2027-07-01,late,\"July, August\"\r\n"
  expect mailings_in(text) == ["2027-07-01 July, August 2"]
}

expect mailings_in("date,issue,kind\n").is_empty()
expect mistakes_in("") == ["1: the header has no column for date, issue, kind"]
expect mistakes_in("date,issue\n") == ["1: the header has no column for kind"]

test "every bad line is reported" {
  text = """
    date,issue,kind
    2027-01-01,January,single
    2027-02-30,February,single
    2027-03-01,,single
    2027-04-01,April,triple
    2027-01-01,January,single
    2027-05-01,May
    """
  expect mistakes_in(text) == [
    `3: date must be a real date, written as 2027-01-31, but is "2027-02-30"`,
    "4: issue must be a name, but is blank",
    `5: kind must be single or double, but is "triple"`,
    "6: line 2 already has a mailing on 2027-01-01",
    "7: a row has a different number of cells than the header",
  ]
}
