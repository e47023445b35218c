import ./calendars
import ./histories
import ./models {
  Model, live, senseless_lines, with_calendar_cut, with_earlier_mailings, without_senseless_lines,
}
import ./samples { LongDay, Person, Sample, SmallDay, SmallSample, long_sample, money }

test name_cell {
  "Ann-Marie O'Neil" => "Ann-Marie O'Neil"
  "=1+1"             => "'=1+1"
  "+44 20"           => "'+44 20"
  "-5"               => "'-5"
  "@ann"             => "'@ann"
  "Lee, Ann"         => `"Lee, Ann"`
  `Bo "BD"`          => `"Bo ""BD"""`
  `=F("a",1)`        => `"'=F(""a"",1)"`
  "Ann\r\n=Bo"       => "Ann\u{fffd}\u{fffd}=Bo"
}

// The program's ledgers, as cells. A sample's names need no quotes.

data Files { calendar: Calendar, subscribers: List<Subscriber> }

fn Sample.files(self) -> Files {
  Files {
    calendar: calendars.parse(@calendar_file()),
    subscribers: histories.parse(@history_file()),
  }
}

fn Sample.period(self, one_end: Int, other_end: Int) -> Period {
  Period { from: @date(min(one_end, other_end)), through: @date(max(one_end, other_end)) }
}

fn rows_in(text: Str) -> List<List<Text>> {
  text.lines()[1..].map(line => line.split(',').map(cell => "{cell}"))
}

fn Files.ledger(self, period: Period) -> List<List<Text>> {
  rows_in(by_subscriber(@calendar, @subscribers, period))
}

// The ledger that the day-by-day model gives.

fn cents_owed(model: Model) -> Int {
  var cents = 0
  for at, purchase in model.purchases {
    cents += purchase.cents * model.tickets.count(ticket => ticket == at) / purchase.issues
  }

  cents
}

// Mailings, three counts of issues, and three amounts in cents.
fn figures_so_far(model: Model) -> List<Int> {
  paid = model.purchases.sum(purchase => purchase.cents)
  refunded = model.purchases.sum(purchase => purchase.cents * purchase.refunded / purchase.issues)
  [
    model.days_mailed.size,
    model.purchases.sum(purchase => purchase.issues),
    model.purchases.sum(purchase => purchase.delivered),
    model.purchases.sum(purchase => purchase.refunded),
    paid,
    paid - refunded - cents_owed(model),
    refunded,
  ]
}

fn model_figures(opening: Model, closing: Model) -> List<Int> {
  (before, after) = (figures_so_far(opening), figures_so_far(closing))
  grown = List.filled_by(after.size, at => after[at] - before[at])
  issues: List<Int> = [opening.tickets.size, grown[1], grown[2], grown[3], closing.tickets.size]
  cents: List<Int> = [cents_owed(opening), grown[4], grown[5], grown[6], cents_owed(closing)]
  grown[..1] + issues + cents
}

fn figures_text(figures: [Int]) -> Text {
  (figures[..6].map(count => "{count}") + figures[6..].map(cents => money(cents))).join(",")
}

fn model_assumes(sample: Sample, is_early: Bool, through: Int) -> Text {
  days = sample.mailing_days()
  (some(first), some(last)) = (days.min(), days.max()) else return "nothing was mailed"
  match (is_early, through > last) {
    (false, false) => ""
    (true, false) => "nothing was mailed before {sample.date(first)}"
    (false, true) => "nothing was mailed after {sample.date(last)}"
    (true, true) => "nothing was mailed before {sample.date(first)} or after {sample.date(last)}"
  }
}

fn warns_of_start(sample: Sample, person: Person, from: Int, through: Int) -> Bool {
  days = sample.mailing_days()
  (some(first), some(last)) = (days.min(), days.max()) else return false
  (opening, closing) = (live(sample, person, from - 1).0, live(sample, person, through).0)
  bought = closing.purchases[opening.purchases.size..]
  if opening.has_early_ticket(sample) or bought.any(each => each.date < sample.date(first)) {
    return true
  }

  // A row that earlier mailings would change can't go without any warning.
  fuller = with_earlier_mailings(sample)
  actual = model_figures(live(fuller, person, from - 1).0, live(fuller, person, through).0)
  through <= last and actual != model_figures(opening, closing)
}

fn model_final_mailing(sample: Sample, person: Person, as_of: Int) -> Text {
  end = live(sample, person, sample.last_day()).0
  final = end.final_issue(sample, max(as_of, sample.mailing_days().last() else 0))
  if final.cut('(').1 is some(date) { date.trim_suffix(")") } else { "" }
}

fn model_ledger(sample: Sample, from: Int, through: Int) -> List<Text> {
  var people = List<Person>(), rows = List<Text>(), total = List.filled(11, 0), any_early = false
  for line in sample.lines { people.push_unique(line.person) }
  for person in people {
    (opening, closing) = (live(sample, person, from - 1).0, live(sample, person, through).0)
    has_event = sample.lines.any(line => line.person == person and from <= line.day <= through)
    if opening.tickets.is_empty() and not has_event { continue }

    figures = model_figures(opening, closing)
    for at, figure in figures { total[at] += figure }
    is_early = warns_of_start(sample, person, from, through)
    any_early = any_early or is_early
    is_expired = closing.state == "active" and closing.tickets.is_empty()
    status = if is_expired { "expired" } else { closing.state }
    final = model_final_mailing(sample, person, through)
    assumes = model_assumes(sample, is_early, through)
    rows.push("{person.name},{status},{figures_text(figures)},{final},{assumes}")
  }

  assumes = if rows.is_empty() { "" } else { model_assumes(sample, any_early, through) }
  rows + [",total,{figures_text(total)},,{assumes}"]
}

fn expect_model_ledger(drawn: Sample, one_end: Int, other_end: Int) {
  sample = without_senseless_lines(drawn)
  expect sample.files().ledger(sample.period(one_end, other_end)).map(row => row.join(","))
    == model_ledger(sample, min(one_end, other_end), max(one_end, other_end))
}

test "the ledger matches the model over two weeks" (drawn: SmallSample, ends: [SmallDay; 2]) {
  expect_model_ledger(drawn.sample(), ends[0], ends[1])
}

test "the ledger matches the model over several years" (seed: u64, ends: [LongDay; 2]) {
  expect_model_ledger(long_sample(seed), ends[0], ends[1])
}

// The months are found here a day at a time.
fn expect_months_are_totals(drawn: Sample, one_end: Int, other_end: Int) {
  sample = without_senseless_lines(drawn)
  (files, period) = (sample.files(), sample.period(one_end, other_end))
  expected = period.from.through(period.through).chunks_by(date => date.month).map(days => {
    month = Period { from: days[0], through: days[days.size - 1] }
    total = files.ledger(month).last() else panic("a ledger has a total")
    "{month.from},{month.through},{total[2..13].join(",")},{total[14]}"
  })

  expect by_month(files.calendar, files.subscribers, period).lines()[1..].map(line => "{line}")
    == expected
}

test "each month is its ledger's total, over two weeks" (drawn: SmallSample, ends: [SmallDay; 2]) {
  expect_months_are_totals(drawn.sample(), ends[0], ends[1])
}

test "each month is its ledger's total, over several years" (seed: u64, ends: [LongDay; 2]) {
  expect_months_are_totals(long_sample(seed), ends[0], ends[1])
}

test "a ledger reports each subscriber's first senseless line, whatever its period" (
  drawn: SmallSample,
  ends: [SmallDay; 2],
) {
  sample = drawn.sample()
  (files, period) = (sample.files(), sample.period(ends[0], ends[1]))
  var plain = List<Mistake>(), monthly = List<Mistake>()
  _ = by_subscriber(files.calendar, files.subscribers, period) catch found { plain = found.all }
  _ = by_month(files.calendar, files.subscribers, period) catch found { monthly = found.all }

  firsts = Person.all.filter_map(person => senseless_lines(sample, person).first())
  expect plain.map(mistake => mistake.line - 2) == firsts.sorted() and monthly == plain
}

// The tests below compare the program's ledgers with each other, so they don't rely on the model.

// A row's counts, and its amounts in cents. They're all 0 for someone who has no row.
fn figures_of(ledger: [List<Text>], name: Str) -> List<Int> {
  row = ledger.first_where(each => each[0] == name) else return List.filled(11, 0)
  row[2..13].map(cell => cell.replace(".", "").to_int() else panic("a figure is a number"))
}

// The total's name is blank.
fn every_name() -> List<Text> { Person.all.map(person => "{person.name}") + [""] }

const openings = [1, 6]  // Each closing figure is four columns on.
const movements = [0, 2, 3, 4, 7, 8, 9]

fn expect_parts_add_up(drawn: Sample, cuts: [Int]) {
  sample = without_senseless_lines(drawn)
  (files, days) = (sample.files(), Set.of(cuts).keys().sorted())
  whole = files.ledger(sample.period(days[0], sample.last_day()))
  parts = List.filled_by(days.size, at => {
    next = days.get(at + 1).map(day => sample.date(day))
    through = if next is some(date) { date.plus_days(-1) } else { sample.dates.last() }
    files.ledger(Period { from: sample.date(days[at]), through: through else panic("it's a date") })
  })

  for name in every_name() {
    (all, rows) = (figures_of(whole, name), parts.map(part => figures_of(part, name)))
    for column in movements { expect rows.sum(row => row[column]) == all[column] }
    for column in openings {
      var left = all[column]
      for row in rows {
        expect row[column] == left and row.all(figure => figure >= 0)
        left += row[column + 1] - row[column + 2] - row[column + 3]
        expect row[column + 4] == left
      }

      expect all[column + 4] == left
    }
  }
}

test "a period's parts balance and add up, over two weeks" (
  drawn: SmallSample,
  cuts: [SmallDay; 4],
) {
  expect_parts_add_up(drawn.sample(), cuts.map(day => day))
}

test "a period's parts balance and add up, over several years" (seed: u64, cuts: [LongDay; 4]) {
  expect_parts_add_up(long_sample(seed), cuts.map(day => day))
}

fn expect_plain_rows_are_final(drawn: Sample, days: [Int]) {
  sample = without_senseless_lines(drawn)
  [first, from, through, last] = days.sorted() else panic("there are four days")
  actual = sample.files().ledger(sample.period(from, through))

  // The short calendar may cover the period, or begin or end inside it.
  for (start, end) in [(first, last), (from, last), (through, last), (first, from)] {
    told = with_calendar_cut(sample, start, end).files().ledger(sample.period(from, through))
    for name in every_name() {
      if not told.any(row => row[0] == name and row[14] != "") {
        expect figures_of(told, name) == figures_of(actual, name)
      }
    }
  }
}

test "a row that assumes nothing is the same with a longer calendar, over two weeks" (
  drawn: SmallSample,
  days: [SmallDay; 4],
) {
  expect_plain_rows_are_final(drawn.sample(), days.map(day => day))
}

test "a row that assumes nothing is the same with a longer calendar, over several years" (
  seed: u64,
  days: [LongDay; 4],
) {
  expect_plain_rows_are_final(long_sample(seed), days.map(day => day))
}
