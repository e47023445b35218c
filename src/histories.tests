import ./fixtures { header, history_mistakes, row_mistakes }
import ./samples { LineBreak, Space }
import ./sheets { Mistakes }

test "events are grouped by subscriber, and ordered by date and then by line" {
  subscribers = parse(
    header + """
      2027-03-01,Zoë,resume,,
      2027-01-01,Ann,pay,6,18
      2027-03-01, ZOË ,Cancel,,
      2027-01-01,zoë,pay,12,36.5
      2027-02-01,Zoë,pause,,
      """
  )
  expect subscribers.map(subscriber => subscriber.name) == ["Zoë", "Ann"]
  expect subscribers[0].events.map(event => event.line) == [5, 6, 2, 4]
  expect subscribers[0].events.map(event => event.action)
    == [:pay(36.50, 12), :pause, :resume, :cancel]
}

expect parse(header).is_empty()

test "every bad line of a history is reported" {
  rows = """
    1/2/27,Ann,pay,3,5
    2027-01-01,,pay,3,5
    2027-01-01,Ann,renew,3,5
    2027-01-01,Ann,pay,3,
    2027-01-01,Ann,pause,2,
    2027-01-01,Ann,cancel,,5.00
    2027-01-01,Ann,pay,3,1,200.00
    """
  expect row_mistakes(rows) == [
    `2: date must be a real date, written as 2027-01-31, but is "1/2/27"`,
    "3: subscriber must be a name, but is blank",
    `4: event must be pay, pause, resume or cancel, but is "renew"`,
    "5: amount must be an amount such as 36 or 36.50, but is blank",
    `6: issues must be blank unless the event is pay, but is "2"`,
    `7: amount must be blank unless the event is pay, but is "5.00"`,
    "8: a row has a different number of cells than the header",
  ]
}

test "a row is only skipped if every cell is blank" {
  expect parse(header + " ,\t,, ,\n").is_empty()
  row = each(",Ann,pay,3,5", ",Ann,,,", ",,cancel,,", ",,,3,", ",,,,5")
  expect row_mistakes(row) == ["2: date must be a real date, written as 2027-01-31, but is blank"]
}

test "a mistake's line counts blank lines, and the line breaks inside a cell" {
  rows =
    "\n2027-01-01,\"Ann\nLee\",pay,3,5\r\n,,,,\n2027-01-01,Bo,pay,x,5\n2027-01-01,\"Cy,pay,3,5\n"
  expect row_mistakes(rows)
    == [`6: issues must be a whole number, 1 or more, but is "x"`, "7: a quote isn't closed"]
}

test "columns with no name may repeat, as a spreadsheet exports them" {
  expect parse("{header.trim()},,\n2027-01-01,Ann,pay,3,5,,\n")[0].events[0].action == :pay(5, 3)
}

// Amounts and counts.

expect row_mistakes("2027-01-01,Ann,pay,3,0").is_empty()

test "an amount that could be misread is refused" {
  amount =
    each("-1", "+1", "1.000", "1.005", "1e3", "$5", ".5", "5.", "1,200", "92233720368547758.08")
  expect row_mistakes("2027-01-01,Ann,pay,3,\"{amount}\"")
    == ["2: amount must be an amount such as 36 or 36.50, but is \"{amount}\""]
}

test "a payment buys a whole number of issues" {
  issues = each("0", "-1", "1.5", "six", "9223372036854775808")
  expect row_mistakes("2027-01-01,Ann,pay,{issues},5")
    == ["2: issues must be a whole number, 1 or more, but is \"{issues}\""]
}

test "totals that would overflow are refused" {
  largest = each("1,92233720368547758.07", "9223372036854775807,1")
  expect row_mistakes("2027-01-01,Ann,pay,{largest}\n2027-01-02,Ann,pay,1,0.01")
    == ["3: the payments so far are too large to add up"]
}

test "the totals count every payment so far" {
  third = each("1,40000000000000000.00", "4000000000000000000,1")
  expect row_mistakes([1, 2, 3].map(day => "2027-01-0{day},Ann,pay,{third}\n").join(""))
    == ["4: the payments so far are too large to add up"]
}

test "1,200.00 isn't read as 1.00 and a note when the note is left out" {
  expect history_mistakes("{header.trim()},note\n2027-01-02,Library,pay,12,1,200.00\n")
    == ["2: amount and the next cell look like 1,200.00, so write 1200.00 or 1.00"]
}

test "1,200.5 isn't read as 1.00 and a note when the note is left out" {
  rows = "2027-01-10,Ann,pay,6,1,200.5\n2027-04-20,Ann,cancel,,,\n"
  expect history_mistakes("{header.trim()},note\n{rows}")
    == ["2: amount and the next cell look like 1,200.5, so write 1200.5 or 1.00"]
}

test "a correct 20 before a cell of 120.5 needs its cents" {
  start = "{header.trim()},balance\n2027-01-10,Ann,pay,6"
  expect history_mistakes("{start},20,120.5")
    == ["2: amount and the next cell look like 20,120.5, so write 20120.5 or 20.00"]
  expect actions_in("{start},20.00,120.5") == [:pay(20, 6)]
  next = each("12.5", "1200.5", "120.", "120.555", "120.x")
  expect actions_in("{start},20,{next}") == [:pay(20, 6)]
}

type Cents = Int where 0 <= it <= 99_999_999
type CellCount = Int where 0 <= it <= 2

fn actions_in(text: Str) -> List<Action> { parse(text)[0].events.map(event => event.action) }

test "an amount with cents is refused or read in full, whatever cells follow it" (
  cents: Cents,
  more_columns: CellCount,
  more_cells: CellCount,
) {
  in_full = samples.money(cents)
  plain = in_full[..in_full.size - each(0, 1)]  // It has two decimal places, or one.
  amount = Money.read(plain) else panic("it has at most two decimal places")
  typed = plain.with_commas()
  text = "{header.trim()}{",".repeat(more_columns)}\n"
    + "2027-01-02,Ann,pay,3,{typed}{",".repeat(more_cells)}\n"
  actions = actions_in(text) catch _ {
    expect typed.has(',') or more_cells != more_columns
    return
  }

  expect actions == [:pay(amount, 3)]
}

test "a check number may follow any amount, and any number may follow one with cents" (
  cents: Cents,
  next: Cents,
) {
  whole = "{cents / 100}"
  (typed, next_cell) = each(
    (whole, "{next % 10_000}"),
    (samples.money(cents), "{next % 10_000}"),
    (samples.money(cents), samples.money(next % 100_000)),
    (samples.money(cents), "{next % 1000}.{next % 7}"),
  )
  amount = Money.read(typed) else panic("it has at most two decimal places")
  expect actions_in("{header.trim()},other\n2027-01-02,Ann,pay,3,{typed},{next_cell}\n")
    == [:pay(amount, 3)]
}

// Repeated payments.

// Rows that each differ from the first in some cell's text, even where they mean the same.
table NearCopy | cells: Str                        | is_payment: Bool {
  usual        | "2027-01-02;Ann;pay;3;5;a,b;c"    | true
  other_date   | "2027-01-03;Ann;pay;3;5;a,b;c"    | true
  other_name   | "2027-01-02;ANN;pay;3;5;a,b;c"    | true
  other_event  | "2027-01-02;Ann;Pay;3;5;a,b;c"    | true
  other_issues | "2027-01-02;Ann;pay;03;5;a,b;c"   | true
  other_amount | "2027-01-02;Ann;pay;3;5.00;a,b;c" | true
  inner_space  | "2027-01-02;Ann;pay;3;5;a, b;c"   | true
  other_ending | "2027-01-02;Ann;pay;3;5;a,b;"     | true
  moved_comma  | "2027-01-02;Ann;pay;3;5;a;b,c"    | true
  moved_letter | "2027-01-02;Ann;pay;3;5;a,;bc"    | true
  pause        | "2027-01-02;Ann;pause;;;a,b;c"    | false
  resume       | "2027-01-02;Ann;resume;;;a,b;c"   | false
  cancel       | "2027-01-02;Ann;cancel;;;a,b;c"   | false
}

fn NearCopy.typed(self, padding: Space?, quotes_all: Bool) -> Text {
  spaces = padding?.typed else ""
  cells = @cells.split(';').map(cell => {
    quote = if quotes_all or cell.has(',') { `"` } else { "" }
    "{quote}{spaces}{cell}{spaces}{quote}"
  })

  cells.join(",")
}

test "a row is a repeat just when it's a payment with an earlier row's text in every cell" (
  rows: List<(NearCopy, Space?, Bool)>,
) {
  var text = "{header.trim()},note,\n", expected = List<Text>()
  for at, (near_copy, padding, quotes_all) in rows {
    text.add(near_copy.typed(padding, quotes_all) + "\n")
    if near_copy.is_payment and rows[..at].find_where(row => row.0 == near_copy) is some(first) {
      expected.push(repeat_mistake(at + 2, first + 2))
    }
  }

  expect history_mistakes(text) == expected
}

fn repeat_mistake(line: Int, first: Int) -> Text {
  "{line}: this payment repeats line {first}, and a real second payment needs something to tell "
    + "it apart, such as a note or a check number"
}

test "each repeat is listed among the malformed lines, and isn't added to the totals" {
  large = "2027-01-01,Ann,pay,3,50000000000000000.00\n"
  expect row_mistakes("{large}{large}2027-01-01,,pay,3,5\n{large}2027-01-01,Bo,pay,3,5")
    == [repeat_mistake(3, 2), "4: subscriber must be a name, but is blank", repeat_mistake(5, 2)]
}

table Note | typed: Str {
  blank    | ""
  quotes   | `""`
  plain    | "by phone"
  address  | "\"Flat 2,\nYork\""
  spaced   | "\"\na gift\n\""
}

type Notes = List<Note> where 1 <= it.size <= 4

test "a payment's row can't be pasted again, even above the header or inside a note" (
  notes: Notes,
  is_note_first: Bool,
  is_from_windows: Bool,
) {
  var rows: List<Text> = [
    if is_note_first { "note,{header.trim()}" } else { "{header.trim()},note" },
  ]
  for at, note in notes {
    payment = "2027-01-02,Ann,pay,3,{at}"
    rows.push(if is_note_first { "{note.typed},{payment}" } else { "{payment},{note.typed}" })
  }

  text = rows.join("\n")
  expect parse(text) succeeds
  for row in rows[1..] {
    for at in 0..=text.lines().size {
      var lines = text.lines()
      lines.insert(at, row)
      expect parse(lines.join(if is_from_windows { "\r\n" } else { "\n" })) fails Mistakes { .. }
    }
  }
}

test "a pasted row is a repeat even if the editor changed the line breaks in its note" {
  row = "2027-01-02,Ann,pay,3,5,\"Flat 2,\nYork\"\n"
  expect history_mistakes("{header.trim()},note\n{row}{row.replace("\n", "\r\n")}")
    == [repeat_mistake(4, 2)]
}

test "a pasted row is a repeat even if its line feed became a lone carriage return" {
  row = "2027-01-10,Ann,pay,6,20.00,\"12 Elm St\nLeeds\""
  rows = "{row}\n{row.replace("\n", "\r")}\n2027-04-20,Ann,cancel,,,\n"
  expect history_mistakes("{header.trim()},note\n{rows}") == [repeat_mistake(4, 2)]
}

// Payments that differ only in where their lines break, which is at each slash.
table Wrapping | cells: Str {
  unbroken     | `Ann Lee,pay,3,5,ElmSt`
  spaced       | `Ann Lee,pay,3,5,Elm St`
  in_note      | `Ann Lee,pay,3,5,"Elm/St"`
  moved        | `Ann Lee,pay,3,5,"El/mSt"`
  blank_line   | `Ann Lee,pay,3,5,"Elm//St"`
  everywhere   | `"Ann/Lee",pay,3,5,"/Å/Elm/St/"`
}

test "where a payment's lines break tells it from another, but the kind of break never does" {
  first = each(Wrapping.all)
  second = each(Wrapping.all)
  for one in LineBreak.all {
    for other in LineBreak.all {
      above = "{header.trim()},note\n2027-01-02,{first.cells.replace("/", one.typed)}\n"
      found = history_mistakes("{above}2027-01-02,{second.cells.replace("/", other.typed)}\n")
      if first == second {
        expect found == [repeat_mistake(above.count("\n") + 1, 2)]
      } else {
        expect found.is_empty()
      }
    }
  }
}

test "a payment's row can't be pasted at any line, whatever the line breaks become" {
  rows = ["2027-01-02,Ann,pay,3,5,\"Flat 2\nYork\"", "2027-01-02,Bo,pay,3,5,"]
  line_break = each(LineBreak.all).typed
  pasted = "{each(rows)}\n".replace("\n", line_break)
  lines = "{header.trim()},note\n{rows.join("\n")}".lines().map(line => "{line}\n")
  for at in 0..=lines.size {
    expect parse(lines[..at].join("") + pasted + lines[at..].join("")) fails Mistakes { .. }
  }
}
