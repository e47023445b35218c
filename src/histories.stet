// The history: each subscriber's payments, pauses, resumptions and cancellations.
import time
import ./names
import ./payments { IssuesBought, Money, Price }
import ./sheets { BadRow, Row }

pub type Action = pay(price: Price, issues: IssuesBought) | pause | resume | cancel

// The words for events in the file.
type Verb = pay | pause | resume | cancel

table Action.verb(self) -> Verb {
  :pay(_, _) => :pay
  :pause     => :pause
  :resume    => :resume
  :cancel    => :cancel
}

pub fn Action.word(self) -> Str { @verb().name }

const event_words: List<Str> = Verb.all.map(verb => verb.name)
const any_event_word: Text = sheets.one_of(event_words)

pub data Event { line: Int, date: time.Date, action: Action }

pub type Subscriber { pub readonly name: Text, pub readonly events: List<Event> }
  claim are_in_order(@events)

// In order of date, and those of one day in the file's order.
pub spec fn are_in_order(events: [Event]) -> Bool {
  every later in 0..events.size {
    every earlier in 0..later {
      events[earlier].date <= events[later].date
        and if events[earlier].date == events[later].date {
          events[earlier].line <= events[later].line
        }
    }
  }
}

fn Subscriber.new(name: Str, events: [Event]) -> Subscriber {
  claim result.name == name and is_permutation(result.events, events)

  Subscriber { name, events: events.sorted_by(event => (event.date, event.line)) }
}

// One subscriber's events, as the file has them.
data Group { name: Text, events: List<Event> }

// Returns the subscribers in the order in which the file first names them.
pub fn parse(text: Str) -> List<Subscriber> {
  var overflow_guard = OverflowGuard {}, groups = Map<Text, Group>()
  var payment_lines = Map<List<u8>, Int>()
  sheets.each_row(text, ["date", "subscriber", "event", "issues", "amount"], event_words, row => {
    event = Event { line: row.line(), date: row.date("date"), action: parse_action(row) }
    name = row.name("subscriber", :subscriber)
    if event.action is :pay(price, issues) {
      check_is_first_copy(row, edit payment_lines)
      overflow_guard.add(price, issues)
    }

    key = names.key(name)
    groups.get_or_insert(key, Group { name, events: [] }).events.push(event)
  })

  groups.map((_, group) => Subscriber(group.name, group.events))
}

// A payment that was pasted twice would be refunded twice.
fn check_is_first_copy(row: Row, edit lines: Map<List<u8>, Int>) {
  first = lines.get_or_insert(row.key(), row.line())
  if first != row.line() {
    fail BadRow {
      message: "this payment repeats line {first}, and a real second payment needs something to "
        + "tell it apart, such as a note or a check number",
    }
  }
}

// Adds up the payments so far. Once the whole file's are known to fit, no sum in a report can
// overflow.
data OverflowGuard { paid: Money = 0, issues: Int = 0 }

fn OverflowGuard.add(edit self, price: Money, issues: Int) {
  (some(paid), some(bought)) = (@paid.checked_add(price), @issues.checked_add(issues))
    else fail BadRow { message: "the payments so far are too large to add up" }
  self = OverflowGuard { paid, issues: bought }
}

fn parse_action(row: Row) -> Action {
  verb = Verb.from_name(row.cell("event").lower_ascii()) else row.reject("event", any_event_word)
  action: Action = match verb {
    :pay => return :pay(parse_price(row), parse_issues(row))
    :pause => :pause
    :resume => :resume
    :cancel => :cancel
  }

  // A clerk may have meant a pause of two issues, or a refund of a set amount. Ignoring the number
  // would give them something else.
  for column in ["issues", "amount"] {
    if not row.cell(column).is_empty() { row.reject(column, "blank unless the event is pay") }
  }

  action
}

fn parse_issues(row: Row) -> IssuesBought {
  if row.cell("issues").parse_digits(10) is some(number)
      and IssuesBought.of(number) is some(issues) {
    return issues
  }

  row.reject("issues", "a whole number, 1 or more")
}

fn parse_price(row: Row) -> Price {
  text = row.cell("amount")
  if row.cell_after("amount") is some(next) and is_split_amount(text, next) {
    fail BadRow {
      message: "amount and the next cell look like {text},{next}, "
        + "so write {text}{next} or {text}.00",
    }
  }

  if is_plain_amount(text)
      and Money.read(text) is some(amount)
      and Price.of(amount) is some(price) {
    return price
  }

  row.reject("amount", "an amount such as 36 or 36.50")
}

// An unquoted 1,200.00 is two cells, and the row's count of cells is still right if a later one was
// left out. Without cents it can't be told from an amount and a check number.
fn is_split_amount(thousands: Str, rest: Str) -> Bool {
  is_digits(thousands) and thousands.size <= 3 and rest.find('.') == 3 and is_plain_amount(rest)
}

// Money.read alone would take 1e3, and would read 1.000 as one where a clerk may mean a thousand.
fn is_plain_amount(text: Str) -> Bool {
  (whole, fraction) = text.cut('.')
  is_digits(whole) and (fraction is not some(cents) or (is_digits(cents) and cents.size <= 2))
}

fn is_digits(text: Str) -> Bool {
  not text.is_empty() and text.bytes.all(byte => byte.is_digit())
}
