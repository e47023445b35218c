// A slow, plain model. It holds a ticket for each issue that was bought, lives through one day at a
// time, and calls nothing of the program's.
import time
import ./samples { Deed, Line, Person, Sample, Slot, money }

pub data Purchase {
  date: time.Date,
  cents: Int,
  issues: Int,
  delivered: Int = 0,
  refunded: Int = 0,
}

pub data Payout { day: Int, issues: Int, cents: Int, has_early_ticket: Bool }

pub data Model {
  purchases: List<Purchase> = [],
  tickets: List<Int> = [],  // the purchase that each unused issue came from, oldest first
  state: Text = "active",
  days_mailed: List<Int> = [],
  free: Int = 0,
  payouts: List<Payout> = [],
  last_day_waiting: Int = 0,  // the last day on which they were active with a ticket
  last_day_paused: Int = 0,   // the day on which their latest pause began
}

fn Model.allows(self, deed: Deed) -> Bool {
  match deed {
    :pay(_, _) => true
    :pause => @purchases.size > 0 and @state == "active"
    :resume => @state == "paused"
    :cancel => @purchases.size > 0 and @state != "canceled"
  }
}

pub fn Model.has_early_ticket(self, sample: Sample) -> Bool {
  first = sample.mailing_days().min() else return false
  @tickets.any(ticket => @purchases[ticket].date < sample.date(first))
}

fn Model.record(edit self, line: Line, sample: Sample) {
  date = sample.date(line.day)
  match line.deed {
    :pay(cents, issues) => {
      for _ in 0..issues { @tickets.push(@purchases.size) }
      @purchases.push(Purchase { date, cents, issues })
      if @state == "canceled" { @state = "active" }
    }
    :pause => {
      @state = "paused"
      @last_day_paused = line.day
    }
    :resume => @state = "active"
    :cancel => {
      var cents = 0
      for at in 0..@purchases.size {
        unused = @tickets.count(ticket => ticket == at)
        @purchases[at].refunded += unused
        cents += @purchases[at].cents * unused / @purchases[at].issues
      }

      has_early_ticket = @has_early_ticket(sample)
      @payouts.push(Payout { day: line.day, issues: @tickets.size, cents, has_early_ticket })
      @tickets.clear()
      @state = "canceled"
    }
  }
}

fn Model.is_waiting(self) -> Bool { @state == "active" and @tickets.size > 0 }

fn Model.receive(edit self, day: Int, slot: Slot) {
  if slot == :nothing or not @is_waiting() { return }
  @days_mailed.push(day)
  for _ in 0..(if slot == :double { 2 } else { 1 }) {
    if @tickets.is_empty() {
      @free += 1
    } else {
      ticket = @tickets.remove(0)
      @purchases[ticket].delivered += 1
    }
  }
}

// Returns the model at the end of `last_day`, and the positions of the lines that it had to skip.
pub fn live(sample: Sample, person: Person, last_day: Int) -> (Model, List<Int>) {
  var model = Model {}, skipped = List<Int>()
  for day in 1..=last_day {
    if model.is_waiting() { model.last_day_waiting = day }
    for at, line in sample.lines {
      if line.day != day or line.person != person { continue }
      if model.allows(line.deed) { model.record(line, sample) } else { skipped.push(at) }
      if model.is_waiting() { model.last_day_waiting = day }
    }

    model.receive(day, sample.slots.get(day - 1) else :nothing)
  }

  (model, skipped)
}

pub fn Model.final_issue(self, sample: Sample, last_known_day: Int) -> Text {
  if @tickets.size > 0 and @state == "paused" {
    if @last_day_paused > last_known_day { return "unknown until the calendar reaches the pause" }
    return "unknown until the pause ends"
  }

  if @tickets.size > 0 {
    if @payouts.any(payout => payout.day > last_known_day) {
      return "unknown until the calendar reaches the cancellation"
    }

    return "{@tickets.size.with_noun("issue")} past the end of the calendar"
  }

  if @last_day_waiting > last_known_day {
    return "unknown until the calendar reaches the cancellation"
  }

  if @days_mailed.last() is some(day) { sample.issue(day) } else { "none" }
}

// The positions of the lines that make no sense for one person, in the order that they happen.
pub fn senseless_lines(sample: Sample, person: Person) -> List<Int> {
  live(sample, person, sample.last_day()).1
}

pub fn without_senseless_lines(drawn: Sample) -> Sample {
  skipped = Person.all.flat_map(person => senseless_lines(drawn, person))
  var lines = List<Line>()
  for at, line in drawn.lines {
    if not skipped.has(at) { lines.push(line) }
  }

  Sample { ..drawn, lines }
}

// Keeps just the mailings from one day through another.
pub fn with_calendar_cut(sample: Sample, first: Int, last: Int) -> Sample {
  slots = List.filled_by(sample.slots.size, at => {
    if first <= at + 1 <= last { sample.slots[at] } else { Slot.nothing }
  })

  Sample { ..sample, slots }
}

// Mails a double issue on each of the sample's days before the calendar's start.
pub fn with_earlier_mailings(sample: Sample) -> Sample {
  first = sample.mailing_days().min() else return sample
  Sample { ..sample, slots: List.filled(first - 1, Slot.double) + sample.slots[first - 1..] }
}
