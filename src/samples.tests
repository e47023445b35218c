// Generated calendars and histories. A sample numbers its days from 1 and gives each a date, so a
// model only compares numbers where the program has to compare dates.
import random
import time

pub type Slot = nothing | single | double
pub type Deed = pay(cents: Int, issues: Int) | pause | resume | cancel
pub type Person = ann | bo | cy | di | ed
pub data Line { day: Int, person: Person, deed: Deed }

// Only the first days have slots, so the history can run past the end of the calendar.
pub data Sample { dates: List<time.Date>, slots: List<Slot>, lines: List<Line> }

pub fn Sample.last_day(self) -> Int { @dates.size }
pub fn Sample.date(self, day: Int) -> time.Date { @dates[day - 1] }

// How a report names that day's mailing.
pub fn Sample.issue(self, day: Int) -> Text { "No.{day} ({@date(day)})" }

pub fn money(cents: Int) -> Text { "{cents / 100}.{(cents % 100).zero_pad(2)}" }

pub fn Deed.word(self) -> Str {
  match self {
    :pay(_, _) => "pay"
    :pause => "pause"
    :resume => "resume"
    :cancel => "cancel"
  }
}

pub fn Sample.mailing_days(self) -> List<Int> {
  var days = List<Int>()
  for at, slot in @slots {
    if slot != :nothing { days.push(at + 1) }
  }

  days
}

// The days of the first and last mailings, unless there are none.
pub fn Sample.calendar_ends(self) -> (Int, Int)? {
  days = @mailing_days()
  (try days.first(), try days.last())
}

// In the order that the history first names them.
pub fn Sample.people(self) -> List<Person> {
  var people = List<Person>()
  for line in @lines { people.push_unique(line.person) }
  people
}

// The calendar is written backward.
pub fn Sample.calendar_file(self) -> Text {
  var text = "date,issue,kind\n"
  for day in @mailing_days().reversed() {
    text.add("{@date(day)},No.{day},{@slots[day - 1].name}\n")
  }

  text
}

// The history is in no order. Its rows are numbered, so that two like payments are both real.
pub fn Sample.history_file(self) -> Text {
  var text = "date,subscriber,event,issues,amount,number\n"
  for at, line in @lines {
    numbers = if line.deed is :pay(cents, issues) { "{issues},{money(cents)}" } else { "," }
    text.add("{@date(line.day)},{line.person.name},{line.deed.word()},{numbers},{at}\n")
  }

  text
}

// What an editor or a clipboard may turn a line break into.
pub table LineBreak   | typed: Str {
  lf                  | "\n"
  crlf                | "\r\n"
  cr                  | "\r"
  vertical_tab        | "\u{b}"
  form_feed           | "\u{c}"
  next_line           | "\u{85}"
  line_separator      | "\u{2028}"
  paragraph_separator | "\u{2029}"
}

// The spaces that a clerk may type or paste.
pub table Space | typed: Str {
  plain         | " "
  doubled       | "  "
  tab           | "\t"
  no_break      | "\u{a0}"
  narrow        | "\u{202f}"
  wide          | "\u{3000}"
}

// Where a small sample's two weeks begin.
table Start | date: Str {
  one_month | "2027-01-01"
  month_end | "2027-09-25"
  year_end  | "2027-12-26"
  leap_day  | "2028-02-23"
  last_days | "9999-12-18"
}

pub type SmallDay = Int where 1 <= it <= 14
type Cents = Int where 0 <= it <= 10_000
type Few = Int where 1 <= it <= 5
type SmallDeed = pay(Cents, Few) | pause | resume | cancel
data SmallLine { day: SmallDay, is_ann: Bool, deed: SmallDeed }

// Two people in two weeks, where events often share a day and a failure shrinks to a few lines.
pub type SmallSample { start: Start, slots: [Slot; 10], lines: List<SmallLine> }

pub fn SmallSample.sample(self) -> Sample {
  first = time.Date.parse(@start.date) else panic("the table's dates are real")
  Sample {
    dates: List.filled_by(14, days => days_after(first, days)),
    slots: @slots.map(slot => slot),
    lines: @lines.map(line => Line {
      day: line.day,
      person: if line.is_ann { :ann } else { :bo },
      deed: match line.deed {
        :pay(cents, issues) => :pay(cents, issues)
        :pause => :pause
        :resume => :resume
        :cancel => :cancel
      },
    }),
  }
}

fn days_after(date: time.Date, days: Int) -> time.Date {
  date.plus_days(days) else panic("a sample ends by the year 9999")
}

const long_days = 60
pub type LongDay = Int where 1 <= it <= long_days

// Five people over several years, with up to 60 issues and 10,000.00 to a payment. The days are
// from a day to a year apart, so a later one often has a smaller month or day of the month.
pub fn long_sample(seed: u64) -> Sample {
  var rng = random.new(seed), dates = List<time.Date>()
  var date = days_after(time.date(Moment.epoch()), rng.below(60_000) - 10_000)
  for _ in 0..long_days {
    dates.push(date)
    date = days_after(date, pick(edit rng, [1, 1, 1, 7, 14, 28, 30, 31, 61, 365]))
  }

  var slots = List<Slot>(), lines = List<Line>()
  for _ in 0..long_days - rng.below(15) {
    slots.push(pick(edit rng, [Slot.nothing, :single, :single, :double]))
  }

  for _ in 0..10 + rng.below(50) {
    most_issues = pick(edit rng, [3, 12, 60])
    payment = Deed.pay(rng.below(1_000_001), 1 + rng.below(most_issues))
    day = 1 + rng.below(long_days)
    person = pick(edit rng, Person.all)
    deed = pick(edit rng, [payment, payment, :pause, :resume, :resume, :cancel])
    lines.push(Line { day, person, deed })
  }

  Sample { dates, slots, lines }
}

pub fn pick<T: Copy + Owned>(edit rng: random.Rng, choices: [T]) -> T {
  choices[rng.below(choices.size)]
}
