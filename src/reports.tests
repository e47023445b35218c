// Compares whole reports with a slow, plain model. The model holds a ticket for each issue that was
// bought, lives through one day at a time, and calls nothing of the program's.
import ./calendars
import ./histories

type Day = Int where 1 <= it <= 14
type Cents = Int where 0 <= it <= 10_000
type Few = Int where 1 <= it <= 5
type Slot = nothing | single | double
type Deed = pay(Cents, Few) | pause | resume | cancel
type Person = ann | bo
data Line { day: Day, person: Person, deed: Deed }

// The calendar has a slot for each of the first ten days, so the history can run past its end.
type Slots = [Slot; 10]

data Purchase { day: Int, cents: Int, issues: Int, delivered: Int = 0, refunded: Int = 0 }

data Model {
  purchases: List<Purchase> = [],
  tickets: List<Int> = [],  // the purchase that each unused issue came from, oldest first
  state: Text = "active",
  days_mailed: List<Int> = [],
  free: Int = 0,
  refund_lines: Text = "",
  last_day_waiting: Int = 0,  // the last day on which they were active with a ticket
}

fn date(day: Int) -> Text { "2027-01-{day.zero_pad(2)}" }
fn issue(day: Int) -> Text { "No.{day} ({date(day)})" }
fn money(cents: Int) -> Text { "{cents / 100}.{(cents % 100).zero_pad(2)}" }

fn Deed.word(self) -> Str {
  match self {
    :pay(_, _) => "pay"
    :pause => "pause"
    :resume => "resume"
    :cancel => "cancel"
  }
}

fn Model.allows(self, deed: Deed) -> Bool {
  match deed {
    :pay(_, _) => true
    :pause => @purchases.size > 0 and @state == "active"
    :resume => @state == "paused"
    :cancel => @purchases.size > 0 and @state != "canceled"
  }
}

fn Model.record(edit self, line: Line) {
  match line.deed {
    :pay(cents, issues) => {
      for _ in 0..issues { @tickets.push(@purchases.size) }
      @purchases.push(Purchase { day: line.day, cents, issues })
      if @state == "canceled" { @state = "active" }
    }
    :pause => @state = "paused"
    :resume => @state = "active"
    :cancel => {
      var cents = 0
      for at in 0..@purchases.size {
        unused = @tickets.count(ticket => ticket == at)
        @purchases[at].refunded += unused
        cents += @purchases[at].cents * unused / @purchases[at].issues
      }

      issues = @tickets.size.with_noun("issue")
      @refund_lines.add("Refund {money(cents)} for {issues}, canceled on {date(line.day)}\n")
      @tickets.clear()
      @state = "canceled"
    }
  }
}

fn Model.is_waiting(self) -> Bool { @state == "active" and @tickets.size > 0 }

fn Model.receive(edit self, day: Int, slot: Slot) {
  if slot == :nothing or not @is_waiting() { return }
  @days_mailed.push(day)
  for _ in 0..(if slot == :double { 2 } else { 1 }) {
    if @tickets.is_empty() {
      @free += 1
    } else {
      ticket = @tickets.remove(0)
      @purchases[ticket].delivered += 1
    }
  }
}

// Returns the model at the end of `last_day`, and the positions of the lines that it had to skip.
fn live(slots: Slots, lines: [Line], person: Person, last_day: Int) -> (Model, List<Int>) {
  var model = Model {}, skipped = List<Int>()
  for day in 1..=last_day {
    if model.is_waiting() { model.last_day_waiting = day }
    for at, line in lines {
      if line.day != day or line.person != person { continue }
      if model.allows(line.deed) { model.record(line) } else { skipped.push(at) }
      if model.is_waiting() { model.last_day_waiting = day }
    }

    model.receive(day, slots.get(day - 1) else :nothing)
  }

  (model, skipped)
}

fn mailing_days(slots: Slots) -> List<Int> {
  var days = List<Int>()
  for at, slot in slots {
    if slot != :nothing { days.push(at + 1) }
  }

  days
}

fn Model.final_issue(self, last_known_day: Int) -> Text {
  if @tickets.size > 0 and @state == "paused" { return "unknown until the pause ends" }
  if @tickets.size > 0 {
    return "{@tickets.size.with_noun("issue")} past the end of the calendar"
  }

  if @last_day_waiting > last_known_day {
    return "unknown until the calendar reaches the cancellation"
  }

  if @days_mailed.last() is some(day) { issue(day) } else { "none" }
}

fn Model.delivery_lines(self, slots: Slots) -> Text {
  used = @purchases.sum(purchase => purchase.delivered)
  var text = "Delivered {used.with_noun("issue")} in {@days_mailed.size.with_noun("mailing")}"
  if @free > 0 { text.add(", plus {@free} free to complete a double") }
  for run in mailing_days(slots).split_where(day => not @days_mailed.has(day)) {
    if run.size > 0 { text.add("\n{issue(run[0])}") }
    if run.size > 1 { text.add(" to {issue(run[run.size - 1])}") }
  }

  text + "\n"
}

fn Model.payment_lines(self) -> Text {
  if @purchases.is_empty() { return "" }
  var text = "Payment Issues Delivered Remaining Paid Earned Refunded Owed\n"
  for at, Purchase { day, cents, issues, delivered, refunded } in @purchases {
    left = @tickets.count(ticket => ticket == at)
    given_back = cents * refunded / issues
    owed = cents * left / issues
    text.add("{date(day)} {issues} {delivered} {left} {money(cents)} ")
    text.add("{money(cents - given_back - owed)} {money(given_back)} {money(owed)}\n")
  }

  text
}

fn model_statement(slots: Slots, lines: [Line], person: Person, as_of: Int) -> Text {
  now = live(slots, lines, person, as_of).0
  end = live(slots, lines, person, 14).0
  var state = copy now.state
  if state == "active" and now.tickets.is_empty() { state = "expired" }
  if now.purchases.is_empty() { state = "not started" }

  var text = "{person.name}: {state}\n{now.delivery_lines(slots)}"
  text.add("Remaining {now.tickets.size.with_noun("issue")}\n")
  text.add("Final issue {end.final_issue(max(as_of, mailing_days(slots).last() else 0))}\n")
  text.add(now.refund_lines)
  for line in lines.sorted_by(each => each.day) {
    if line.person == person and line.day > as_of {
      text.add("Booked {line.deed.word()} on {date(line.day)}\n")
    }
  }

  text + now.payment_lines()
}

// Runs the program's code on files that are written from the generated values. The calendar is
// written backward, and the history in no order.
fn real_report(slots: Slots, lines: [Line], as_of: Int) -> Text {
  var calendar = "date,issue,kind\n", history = "date,subscriber,event,issues,amount\n"
  for day in mailing_days(slots).reversed() {
    calendar.add("{date(day)},No.{day},{slots[day - 1].name}\n")
  }

  for line in lines {
    numbers = if line.deed is :pay(cents, issues) { "{issues},{money(cents)}" } else { "," }
    history.add("{date(line.day)},{line.person.name},{line.deed.word()},{numbers}\n")
  }

  day = time.Date.of(2027, 1, as_of) else panic("January has that day")
  report(calendars.parse(calendar), histories.parse(history), day)
}

// Leaves out the heading, and the spaces that line up the columns.
fn statements_in(text: Str) -> List<Text> {
  blocks = text.lines().split_where(line => line.is_empty()).map(block => {
    block.map(line => line.words().list().join(" ") + "\n").join("")
  })

  copy blocks[1..]
}

test "the report matches the model" (slots: Slots, drawn: List<Line>, as_of: Day) {
  skipped = Person.all.flat_map(person => live(slots, drawn, person, 14).1)
  var lines = List<Line>(), people = List<Person>()
  for at, line in drawn {
    if skipped.has(at) { continue }
    lines.push(line)
    people.push_unique(line.person)
  }

  expect statements_in(real_report(slots, lines, as_of))
    == people.map(person => model_statement(slots, lines, person, as_of))
}

test "each subscriber's first senseless line is reported" (
  slots: Slots,
  lines: List<Line>,
  as_of: Day,
) {
  firsts =
    Person.all.filter_map(person => live(slots, lines, person, 14).1.first().map(at => at + 2))
  var reported = List<Int>()
  _ = real_report(slots, lines, as_of) catch found {
    reported = found.all.map(mistake => mistake.line)
  }

  expect reported == firsts.sorted()
}
