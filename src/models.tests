// A slow, plain model of the statements and the ledger. It holds a ticket for each issue that was
// bought, and lives through one day at a time. It calls nothing of the program's, even where they
// look alike, so that one slip can't change both.
import time
import ./samples { Deed, Line, Person, Sample, Slot, money }

data Purchase { date: time.Date, cents: Int, issues: Int, delivered: Int = 0, refunded: Int = 0 }

data Payout { day: Int, issues: Int, cents: Int, has_early_ticket: Bool }

data Model {
  purchases: List<Purchase> = [],
  tickets: List<Int> = [],  // the purchase that each unused issue came from, oldest first
  state: Text = "active",
  days_mailed: List<Int> = [],
  free: Int = 0,
  payouts: List<Payout> = [],
  last_day_waiting: Int = 0,  // the last day on which they were active with a ticket
  last_day_paused: Int = 0,   // the day on which their latest pause began
}

fn Model.allows(self, deed: Deed) -> Bool {
  match deed {
    :pay(_, _) => true
    :pause => @purchases.size > 0 and @state == "active"
    :resume => @state == "paused"
    :cancel => @purchases.size > 0 and @state != "canceled"
  }
}

fn Model.has_early_ticket(self, sample: Sample) -> Bool {
  (first, _) = sample.calendar_ends() else return false
  @tickets.any(ticket => @purchases[ticket].date < sample.date(first))
}

fn Model.record(edit self, line: Line, sample: Sample) {
  date = sample.date(line.day)
  match line.deed {
    :pay(cents, issues) => {
      for _ in 0..issues { @tickets.push(@purchases.size) }
      @purchases.push(Purchase { date, cents, issues })
      if @state == "canceled" { @state = "active" }
    }
    :pause => {
      @state = "paused"
      @last_day_paused = line.day
    }
    :resume => @state = "active"
    :cancel => {
      var cents = 0
      for at in 0..@purchases.size {
        unused = @tickets.count(ticket => ticket == at)
        @purchases[at].refunded += unused
        cents += @purchases[at].cents * unused / @purchases[at].issues
      }

      has_early_ticket = @has_early_ticket(sample)
      @payouts.push(Payout { day: line.day, issues: @tickets.size, cents, has_early_ticket })
      @tickets.clear()
      @state = "canceled"
    }
  }
}

fn Model.is_waiting(self) -> Bool { @state == "active" and @tickets.size > 0 }

fn Model.status(self) -> Text {
  if @purchases.is_empty() { return "not started" }
  if @state == "active" and @tickets.is_empty() { "expired" } else { @state }
}

fn Model.receive(edit self, day: Int, slot: Slot) {
  if slot == :nothing or not @is_waiting() { return }
  @days_mailed.push(day)
  for _ in 0..(if slot == :double { 2 } else { 1 }) {
    if @tickets.is_empty() {
      @free += 1
    } else {
      ticket = @tickets.remove(0)
      @purchases[ticket].delivered += 1
    }
  }
}

// Returns the model at the end of `last_day`, and the positions of the lines that it had to skip.
fn live(sample: Sample, person: Person, last_day: Int) -> (Model, List<Int>) {
  var model = Model {}, skipped = List<Int>()
  for day in 1..=last_day {
    if model.is_waiting() { model.last_day_waiting = day }
    for at, line in sample.lines {
      if line.day != day or line.person != person { continue }
      if model.allows(line.deed) { model.record(line, sample) } else { skipped.push(at) }
      if model.is_waiting() { model.last_day_waiting = day }
    }

    model.receive(day, sample.slots.get(day - 1) else :nothing)
  }

  (model, skipped)
}

fn final_issue(sample: Sample, person: Person, as_of: Int) -> Text {
  end = live(sample, person, sample.last_day()).0
  last_known_day = max(as_of, sample.mailing_days().last() else 0)
  if end.tickets.size > 0 and end.state == "paused" {
    if end.last_day_paused > last_known_day {
      return "unknown until the calendar reaches the pause"
    }

    return "unknown until the pause ends"
  }

  if end.tickets.size > 0 {
    if end.payouts.any(payout => payout.day > last_known_day) {
      return "unknown until the calendar reaches the cancellation"
    }

    return "{end.tickets.size.with_noun("issue")} past the end of the calendar"
  }

  if end.last_day_waiting > last_known_day {
    return "unknown until the calendar reaches the cancellation"
  }

  if end.days_mailed.last() is some(day) { sample.issue(day) } else { "none" }
}

// The positions of the lines that make no sense for one person, in the order that they happen.
fn senseless_lines(sample: Sample, person: Person) -> List<Int> {
  live(sample, person, sample.last_day()).1
}

// The line in the history file of each person's first senseless event, in order.
pub fn model_mistakes(sample: Sample) -> List<Int> {
  firsts = Person.all.filter_map(person => senseless_lines(sample, person).first())
  firsts.map(at => at + 2).sorted()
}

pub fn without_senseless_lines(drawn: Sample) -> Sample {
  skipped = Person.all.flat_map(person => senseless_lines(drawn, person))
  var lines = List<Line>()
  for at, line in drawn.lines {
    if not skipped.has(at) { lines.push(line) }
  }

  Sample { ..drawn, lines }
}

// Keeps just the mailings from one day through another.
pub fn with_calendar_cut(sample: Sample, first: Int, last: Int) -> Sample {
  slots = List.filled_by(sample.slots.size, at => {
    if first <= at + 1 <= last { sample.slots[at] } else { Slot.nothing }
  })

  Sample { ..sample, slots }
}

// Mails a double issue on each of the sample's days before the calendar's start.
fn with_earlier_mailings(sample: Sample) -> Sample {
  (first, _) = sample.calendar_ends() else return sample
  Sample { ..sample, slots: List.filled(first - 1, Slot.double) + sample.slots[first - 1..] }
}

// The statements, without the spaces that line up their columns.

fn Model.delivery_lines(self, sample: Sample) -> Text {
  used = @purchases.sum(purchase => purchase.delivered)
  var text = "Delivered {used.with_noun("issue")} in {@days_mailed.size.with_noun("mailing")}"
  if @free > 0 { text.add(", plus {@free} free to complete a double") }
  for run in sample.mailing_days().split_where(day => not @days_mailed.has(day)) {
    if run.size > 0 { text.add("\n{sample.issue(run[0])}") }
    if run.size > 1 { text.add(" to {sample.issue(run[run.size - 1])}") }
  }

  text + "\n"
}

fn Model.payment_lines(self) -> Text {
  if @purchases.is_empty() { return "" }
  var text = "Payment Issues Delivered Remaining Paid Earned Refunded Owed\n"
  for at, Purchase { date, cents, issues, delivered, refunded } in @purchases {
    left = @tickets.count(ticket => ticket == at)
    given_back = cents * refunded / issues
    owed = cents * left / issues
    text.add("{date} {issues} {delivered} {left} {money(cents)} ")
    text.add("{money(cents - given_back - owed)} {money(given_back)} {money(owed)}\n")
  }

  text
}

// `fuller` is the same refund, had there been mailings before the calendar's start.
fn refund_lines(sample: Sample, payout: Payout, fuller: Payout) -> Text {
  issues = payout.issues.with_noun("issue")
  var text = "Refund {money(payout.cents)} for {issues}, canceled on {sample.date(payout.day)}\n"
  if payout.issues == 0 { return text }
  (first, last) = sample.calendar_ends() else return text + "assumes nothing was mailed\n"
  if payout.has_early_ticket or (payout.day <= last and fuller.issues != payout.issues) {
    text.add("assumes nothing was mailed before {sample.date(first)}\n")
  }

  if payout.day > last {
    text.add("assumes nothing was mailed after {sample.date(last)}\n")
  }

  text
}

fn model_statement(sample: Sample, person: Person, as_of: Int) -> Text {
  now = live(sample, person, as_of).0
  var text = "{person.name}: {now.status()}\n{now.delivery_lines(sample)}"
  text.add("Remaining {now.tickets.size.with_noun("issue")}\n")
  text.add("Final issue {final_issue(sample, person, as_of)}\n")
  fuller = live(with_earlier_mailings(sample), person, as_of).0
  for at, payout in now.payouts { text.add(refund_lines(sample, payout, fuller.payouts[at])) }
  for line in sample.lines.sorted_by(each => each.day) {
    if line.person == person and line.day > as_of {
      text.add("Booked {line.deed.word()} on {sample.date(line.day)}\n")
    }
  }

  text + now.payment_lines()
}

pub fn model_statements(sample: Sample, as_of: Int) -> List<Text> {
  sample.people().map(person => model_statement(sample, person, as_of))
}

// The ledger, without its header.

fn cents_owed(model: Model) -> Int {
  var cents = 0
  for at, purchase in model.purchases {
    cents += purchase.cents * model.tickets.count(ticket => ticket == at) / purchase.issues
  }

  cents
}

// Mailings, three counts of issues, and three amounts in cents.
fn figures_so_far(model: Model) -> List<Int> {
  paid = model.purchases.sum(purchase => purchase.cents)
  refunded = model.purchases.sum(purchase => purchase.cents * purchase.refunded / purchase.issues)
  [
    model.days_mailed.size,
    model.purchases.sum(purchase => purchase.issues),
    model.purchases.sum(purchase => purchase.delivered),
    model.purchases.sum(purchase => purchase.refunded),
    paid,
    paid - refunded - cents_owed(model),
    refunded,
  ]
}

fn model_figures(opening: Model, closing: Model) -> List<Int> {
  (before, after) = (figures_so_far(opening), figures_so_far(closing))
  grown = List.filled_by(after.size, at => after[at] - before[at])
  issues: List<Int> = [opening.tickets.size, grown[1], grown[2], grown[3], closing.tickets.size]
  cents: List<Int> = [cents_owed(opening), grown[4], grown[5], grown[6], cents_owed(closing)]
  grown[..1] + issues + cents
}

fn figures_text(figures: [Int]) -> Text {
  (figures[..6].map(count => "{count}") + figures[6..].map(cents => money(cents))).join(",")
}

fn model_assumes(sample: Sample, is_early: Bool, through: Int) -> Text {
  (first, last) = sample.calendar_ends() else return "nothing was mailed"
  match (is_early, through > last) {
    (false, false) => ""
    (true, false) => "nothing was mailed before {sample.date(first)}"
    (false, true) => "nothing was mailed after {sample.date(last)}"
    (true, true) => "nothing was mailed before {sample.date(first)} or after {sample.date(last)}"
  }
}

fn warns_of_start(sample: Sample, person: Person, from: Int, through: Int) -> Bool {
  (first, last) = sample.calendar_ends() else return false
  (opening, closing) = (live(sample, person, from - 1).0, live(sample, person, through).0)
  bought = closing.purchases[opening.purchases.size..]
  if opening.has_early_ticket(sample) or bought.any(each => each.date < sample.date(first)) {
    return true
  }

  // A row that earlier mailings would change can't go without any warning.
  fuller = with_earlier_mailings(sample)
  actual = model_figures(live(fuller, person, from - 1).0, live(fuller, person, through).0)
  through <= last and actual != model_figures(opening, closing)
}

fn model_final_mailing(sample: Sample, person: Person, as_of: Int) -> Text {
  final = final_issue(sample, person, as_of)
  if final.cut('(').1 is some(date) { date.trim_suffix(")") } else { "" }
}

pub fn model_ledger(sample: Sample, from: Int, through: Int) -> List<Text> {
  var rows = List<Text>(), total = List.filled(11, 0), any_early = false
  for person in sample.people() {
    (opening, closing) = (live(sample, person, from - 1).0, live(sample, person, through).0)
    has_event = sample.lines.any(line => line.person == person and from <= line.day <= through)
    if opening.tickets.is_empty() and not has_event { continue }

    figures = model_figures(opening, closing)
    for at, figure in figures { total[at] += figure }
    is_early = warns_of_start(sample, person, from, through)
    any_early = any_early or is_early
    final = model_final_mailing(sample, person, through)
    assumes = model_assumes(sample, is_early, through)
    rows.push("{person.name},{closing.status()},{figures_text(figures)},{final},{assumes}")
  }

  assumes = if rows.is_empty() { "" } else { model_assumes(sample, any_early, through) }
  rows + [",total,{figures_text(total)},,{assumes}"]
}
