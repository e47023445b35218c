// Helpers for the tests that are written out by hand. samples.tests has the generated ones' inputs.
import time
import ./calendars
import ./histories { Subscriber }
import ./sheets { Mistakes }

pub const header = "date,subscriber,event,issues,amount\n"

pub fn day(text: Str) -> time.Date { time.Date.parse(text) else panic("the test's date is valid") }

// Each row has a date, an event, issues and an amount.
pub fn ann(rows: [Str]) -> Subscriber {
  history = "date,event,issues,amount,subscriber\n" + rows.map(row => "{row},Ann\n").join("")
  histories.parse(history)[0]
}

pub fn calendar_mistakes(text: Str) -> List<Text> {
  mistakes_of(() => { _ = calendars.parse(text) })
}

pub fn history_mistakes(text: Str) -> List<Text> {
  mistakes_of(() => { _ = histories.parse(text) })
}

// The mistakes in a history that has those rows under the usual header.
pub fn row_mistakes(rows: Str) -> List<Text> { history_mistakes(header + rows) }

// Each is its line and its message. There are none if the file is read.
fn mistakes_of(read_file: fn() fails Mistakes) -> List<Text> {
  read_file() catch found { return found.all.map(each => "{each.line}: {each.message}") }

  []
}
