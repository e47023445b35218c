import ./calendars
import ./histories
import ./models { model_ledger, model_mistakes, with_calendar_cut, without_senseless_lines }
import ./samples { LongDay, Person, Sample, SmallDay, SmallSample, long_sample }

test name_cell {
  "Ann-Marie O'Neil" => "Ann-Marie O'Neil"
  "=1+1"             => "'=1+1"
  "+44 20"           => "'+44 20"
  "-5"               => "'-5"
  "@ann"             => "'@ann"
  "Lee, Ann"         => `"Lee, Ann"`
  `Bo "BD"`          => `"Bo ""BD"""`
  `=F("a",1)`        => `"'=F(""a"",1)"`
  "Ann\r\n=Bo"       => "Ann\u{fffd}\u{fffd}=Bo"
}

// The program's ledgers, as cells. A sample's names need no quotes.

data Files { calendar: Calendar, subscribers: List<Subscriber> }

fn Sample.files(self) -> Files {
  Files {
    calendar: calendars.parse(@calendar_file()),
    subscribers: histories.parse(@history_file()),
  }
}

fn Sample.period(self, one_end: Int, other_end: Int) -> Period {
  Period { from: @date(min(one_end, other_end)), through: @date(max(one_end, other_end)) }
}

fn rows_in(text: Str) -> List<List<Text>> {
  text.lines()[1..].map(line => line.split(',').map(cell => "{cell}"))
}

fn Files.ledger(self, period: Period) -> List<List<Text>> {
  rows_in(by_subscriber(@calendar, @subscribers, period))
}

fn expect_model_ledger(drawn: Sample, one_end: Int, other_end: Int) {
  sample = without_senseless_lines(drawn)
  expect sample.files().ledger(sample.period(one_end, other_end)).map(row => row.join(","))
    == model_ledger(sample, min(one_end, other_end), max(one_end, other_end))
}

test "the ledger matches the model over two weeks" (drawn: SmallSample, ends: [SmallDay; 2]) {
  expect_model_ledger(drawn.sample(), ends[0], ends[1])
}

test "the ledger matches the model over several years" (seed: u64, ends: [LongDay; 2]) {
  expect_model_ledger(long_sample(seed), ends[0], ends[1])
}

// The months are found here a day at a time.
fn expect_months_are_totals(drawn: Sample, one_end: Int, other_end: Int) {
  sample = without_senseless_lines(drawn)
  (files, period) = (sample.files(), sample.period(one_end, other_end))
  expected = period.from.through(period.through).chunks_by(date => date.month).map(days => {
    month = Period { from: days[0], through: days[days.size - 1] }
    total = files.ledger(month).last() else panic("a ledger has a total")
    "{month.from},{month.through},{total[2..13].join(",")},{total[14]}"
  })

  expect by_month(files.calendar, files.subscribers, period).lines()[1..].map(line => "{line}")
    == expected
}

test "each month is its ledger's total, over two weeks" (drawn: SmallSample, ends: [SmallDay; 2]) {
  expect_months_are_totals(drawn.sample(), ends[0], ends[1])
}

test "each month is its ledger's total, over several years" (seed: u64, ends: [LongDay; 2]) {
  expect_months_are_totals(long_sample(seed), ends[0], ends[1])
}

test "a ledger reports each subscriber's first senseless line, whatever its period" (
  drawn: SmallSample,
  ends: [SmallDay; 2],
) {
  sample = drawn.sample()
  (files, period) = (sample.files(), sample.period(ends[0], ends[1]))
  var plain = List<Mistake>(), monthly = List<Mistake>()
  _ = by_subscriber(files.calendar, files.subscribers, period) catch found { plain = found.all }
  _ = by_month(files.calendar, files.subscribers, period) catch found { monthly = found.all }

  expect plain.map(mistake => mistake.line) == model_mistakes(sample) and monthly == plain
}

// The tests below compare the program's ledgers with each other, so they don't rely on the model.

// A row's counts, and its amounts in cents. They're all 0 for someone who has no row.
fn figures_of(ledger: [List<Text>], name: Str) -> List<Int> {
  row = ledger.first_where(each => each[0] == name) else return List.filled(11, 0)
  row[2..13].map(cell => cell.replace(".", "").to_int() else panic("a figure is a number"))
}

// The total's name is blank.
fn every_name() -> List<Text> { Person.all.map(person => "{person.name}") + [""] }

const openings = [1, 6]  // Each closing figure is four columns on.
const movements = [0, 2, 3, 4, 7, 8, 9]

fn expect_parts_add_up(drawn: Sample, cuts: [Int]) {
  sample = without_senseless_lines(drawn)
  (files, days) = (sample.files(), Set.of(cuts).keys().sorted())
  whole = files.ledger(sample.period(days[0], sample.last_day()))
  parts = List.filled_by(days.size, at => {
    next = days.get(at + 1).map(day => sample.date(day))
    through = if next is some(date) { date.plus_days(-1) } else { sample.dates.last() }
    files.ledger(Period { from: sample.date(days[at]), through: through else panic("it's a date") })
  })

  for name in every_name() {
    (all, rows) = (figures_of(whole, name), parts.map(part => figures_of(part, name)))
    for column in movements { expect rows.sum(row => row[column]) == all[column] }
    for column in openings {
      var left = all[column]
      for row in rows {
        expect row[column] == left and row.all(figure => figure >= 0)
        left += row[column + 1] - row[column + 2] - row[column + 3]
        expect row[column + 4] == left
      }

      expect all[column + 4] == left
    }
  }
}

test "a period's parts balance and add up, over two weeks" (
  drawn: SmallSample,
  cuts: [SmallDay; 4],
) {
  expect_parts_add_up(drawn.sample(), cuts.map(day => day))
}

test "a period's parts balance and add up, over several years" (seed: u64, cuts: [LongDay; 4]) {
  expect_parts_add_up(long_sample(seed), cuts.map(day => day))
}

fn expect_plain_rows_are_final(drawn: Sample, days: [Int]) {
  sample = without_senseless_lines(drawn)
  [first, from, through, last] = days.sorted() else panic("there are four days")
  actual = sample.files().ledger(sample.period(from, through))

  // The short calendar may cover the period, or begin or end inside it.
  for (start, end) in [(first, last), (from, last), (through, last), (first, from)] {
    told = with_calendar_cut(sample, start, end).files().ledger(sample.period(from, through))
    for name in every_name() {
      if not told.any(row => row[0] == name and row[14] != "") {
        expect figures_of(told, name) == figures_of(actual, name)
      }
    }
  }
}

test "a row that assumes nothing is the same with a longer calendar, over two weeks" (
  drawn: SmallSample,
  days: [SmallDay; 4],
) {
  expect_plain_rows_are_final(drawn.sample(), days.map(day => day))
}

test "a row that assumes nothing is the same with a longer calendar, over several years" (
  seed: u64,
  days: [LongDay; 4],
) {
  expect_plain_rows_are_final(long_sample(seed), days.map(day => day))
}
