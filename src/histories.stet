// The history: each subscriber's payments, pauses, resumptions and cancellations.
import time
import unicode
import ./payments { IssuesBought, Money, Price }
import ./sheets { BadRow, Row }

pub type Action = pay(price: Price, issues: IssuesBought) | pause | resume | cancel

// The word for it in the file.
pub table Action.word(self) -> Str {
  :pay(_, _) => "pay"
  :pause     => "pause"
  :resume    => "resume"
  :cancel    => "cancel"
}

pub data Event { line: Int, date: time.Date, action: Action }

// `events` is in order of date, and those of one day are in the file's order.
pub data Subscriber { name: Text, events: List<Event> }

data Entry { name: Text, event: Event }

// Returns the subscribers in the order in which the file first names them.
pub fn parse(text: Str) -> List<Subscriber> {
  var totals = Totals {}
  entries = sheets.read_rows(text, ["date", "subscriber", "event", "issues", "amount"], row => {
    event = Event { line: row.line(), date: row.date("date"), action: parse_action(row) }
    if event.action is :pay(price, issues) { totals.add(price, issues) }
    Entry { name: row.name("subscriber"), event }
  })

  var subscribers = Map<Text, Subscriber>()
  for Entry { name, event } in entries {
    key = unicode.name_key(name)
    subscribers.get_or_insert(key, Subscriber { name, events: [] }).events.push(event)
  }

  subscribers.map((_, each) => Subscriber {
    ..each,
    events: each.events.sorted_by(event => event.date),
  })
}

// Once the whole file's totals are known to fit, no sum in a report can overflow.
data Totals { paid: Money = 0, issues: Int = 0 }

fn Totals.add(edit self, price: Money, issues: Int) {
  (some(paid), some(bought)) = (@paid.checked_add(price), @issues.checked_add(issues))
    else fail BadRow { message: "the payments so far are too large to add up" }
  self = Totals { paid, issues: bought }
}

fn parse_action(row: Row) -> Action {
  action: Action = match row.cell("event").lower_ascii() {
    "pay" => return :pay(parse_price(row), parse_issues(row))
    "pause" => :pause
    "resume" => :resume
    "cancel" => :cancel
    else => row.reject("event", "pay, pause, resume or cancel")
  }

  // A clerk may have meant a pause of two issues, or a refund of a set amount. Ignoring the number
  // would give them something else.
  for column in ["issues", "amount"] {
    if not row.cell(column).is_empty() { row.reject(column, "blank unless the event is pay") }
  }

  action
}

fn parse_issues(row: Row) -> IssuesBought {
  if row.cell("issues").parse_digits(10) is some(number)
      and IssuesBought.of(number) is some(issues) {
    return issues
  }

  row.reject("issues", "a whole number, 1 or more")
}

fn parse_price(row: Row) -> Price {
  text = row.cell("amount")
  if is_plain_amount(text)
      and Money.read(text) is some(amount)
      and Price.of(amount) is some(price) {
    return price
  }

  row.reject("amount", "an amount such as 36 or 36.50")
}

// Money.read alone would take 1e3, and would read 1.000 as one where a clerk may mean a thousand.
fn is_plain_amount(text: Str) -> Bool {
  (whole, fraction) = text.cut('.')
  is_digits(whole) and (fraction is not some(cents) or (is_digits(cents) and cents.size <= 2))
}

fn is_digits(text: Str) -> Bool {
  not text.is_empty() and text.bytes.all(byte => byte.is_digit())
}
