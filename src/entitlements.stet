// What a subscriber is entitled to, worked out from the calendar and their events alone. Only
// claims use this. It shares no code with the replay or the account, so that it can judge them.
import time
import ./accounts { Account, Delivery, Origin, Standing, cents_for, issues_left }
import ./calendars { Mailing }
import ./histories { Event }
import ./payments { IssuesBought, Payment, Price }

pub spec fn events_through(events: [Event], day: time.Date) -> [Event] {
  events.filter(event => event.date <= day)
}

pub spec fn mailings_through(mailings: [Mailing], day: time.Date) -> [Mailing] {
  mailings.filter(mailing => mailing.date <= day)
}

pub spec fn standing_after(events: [Event]) -> Standing {
  event = events.last() else return :active
  match event.action {
    :pay(_, _) => if standing_after(events[..events.size - 1]) == :paused {
      :paused
    } else {
      :active
    }
    :pause => :paused
    :resume => :active
    :cancel => :canceled
  }
}

pub spec fn issues_in(mailing: Mailing) -> Int {
  if mailing.kind == :double { 2 } else { 1 }
}

// The issues that are owed once all of these have happened. A day's mailing comes after its events.
pub spec fn owed_after(mailings: [Mailing], events: [Event]) -> Int {
  decreases mailings.size + events.size
  claim result >= 0

  event = events.last() else return 0
  if mailings.last() is some(mailing) and event.date <= mailing.date {
    owed = owed_after(mailings[..mailings.size - 1], events)
    return if standing_after(events) == :active { max(owed - issues_in(mailing), 0) } else { owed }
  }

  owed = owed_after(mailings, events[..events.size - 1])
  match event.action {
    :pay(_, issues) => owed + issues
    :pause | :resume => owed
    :cancel => 0
  }
}

// How many issues the mailing at that position should use. It's 0 if it shouldn't be sent.
pub spec fn issues_due(mailings: [Mailing], events: [Event], at: Int) -> Int {
  mailing = mailings.get(at) else return 0
  so_far = events_through(events, mailing.date)
  if standing_after(so_far) != :active { return 0 }
  min(issues_in(mailing), owed_after(mailings[..at], so_far))
}

// Of the first `count` mailings, just those that are due were delivered, each once and in order.
pub spec fn are_deliveries_due(
  deliveries: [Delivery],
  mailings: [Mailing],
  events: [Event],
  count: Int,
) -> Bool {
  0 <= count <= mailings.size
    and every later in 0..deliveries.size {
      every earlier in 0..later { deliveries[earlier].mailing < deliveries[later].mailing }
    }
    and every delivery in deliveries {
      delivery.mailing < count
        and delivery.used == issues_due(mailings, events, delivery.mailing)
        and delivery.used + delivery.free == issues_in(mailings[delivery.mailing])
    }
    and every at in 0..count {
      if issues_due(mailings, events, at) > 0 {
        any delivery in deliveries { delivery.mailing == at }
      }
    }
}

// Whether an event can follow those before it.
pub spec fn makes_sense(events: [Event], at: Int) -> Bool {
  event = events.get(at) else return false
  has_paid = events[..at].any(earlier => earlier.action is :pay(_, _))
  match event.action {
    :pay(_, _) => true
    :pause => has_paid and standing_after(events[..at]) == :active
    :resume => has_paid and standing_after(events[..at]) == :paused
    :cancel => has_paid and standing_after(events[..at]) != :canceled
  }
}

pub spec fn all_make_sense(events: [Event], count: Int) -> Bool {
  every at in 0..count { makes_sense(events, at) }
}

pub spec fn is_first_senseless_line(events: [Event], line: Int) -> Bool {
  any at, event in events {
    event.line == line and not makes_sense(events, at) and all_make_sense(events, at)
  }
}

// The date, price and number of issues of each payment.
pub spec fn purchases_in(events: [Event]) -> [(time.Date, Price, IssuesBought)] {
  claim result.is_empty() == not events.any(event => event.action is :pay(_, _))

  event = events.last() else return []
  earlier = purchases_in(events[..events.size - 1])
  if event.action is :pay(price, issues) {
    earlier + [(event.date, price, issues)]
  } else {
    earlier
  }
}

// The price in cents of that many of the issues bought last, rounded down for each payment.
pub spec fn price_of_newest(purchases: [(time.Date, Price, IssuesBought)], issues: Int) -> Int {
  claim if issues == 0 { result == 0 }

  (_, price, bought) = purchases.last() else return 0
  taken = min(issues, bought)
  price_of_newest(purchases[..purchases.size - 1], issues - taken) + price.units * taken / bought
}

// The date of the oldest payment that bought one of those issues.
pub spec fn date_of_newest(
  purchases: [(time.Date, Price, IssuesBought)],
  issues: Int,
) -> time.Date? {
  if issues <= 0 { return none }
  (date, _, bought) = try purchases.last()
  date_of_newest(purchases[..purchases.size - 1], issues - bought) else date
}

// The first day whose events left the subscriber active and owed an issue, since they were last
// owed none.
pub spec fn due_since_after(mailings: [Mailing], events: [Event]) -> time.Date? {
  decreases mailings.size + events.size
  claim if owed_after(mailings, events) == 0 { result is none }

  event = try events.last()
  if owed_after(mailings, events) == 0 { return none }
  if mailings.last() is some(mailing) and event.date <= mailing.date {
    return due_since_after(mailings[..mailings.size - 1], events)
  }

  earlier = due_since_after(mailings, events[..events.size - 1])
  if standing_after(events) == :active { return earlier else event.date }
  if event.action == :pause and earlier == event.date { none } else { earlier }
}

pub spec fn origin_after(mailings: [Mailing], events: [Event]) -> Origin {
  Origin {
    oldest_paid: date_of_newest(purchases_in(events), owed_after(mailings, events)),
    due_since: due_since_after(mailings, events),
  }
}

pub spec data Cancellation { origin: Origin, date: time.Date, issues: Int, cents: Int }

// Each cancellation, with what was owed just before it.
pub spec fn cancellations_in(mailings: [Mailing], events: [Event]) -> [Cancellation] {
  event = events.last() else return []
  earlier = events[..events.size - 1]
  if event.action != :cancel { return cancellations_in(mailings, earlier) }
  mailed = mailings.filter(mailing => mailing.date < event.date)
  issues = owed_after(mailed, earlier)
  cents = price_of_newest(purchases_in(earlier), issues)
  cancellations_in(mailings, earlier)
    + [Cancellation { origin: origin_after(mailed, earlier), date: event.date, issues, cents }]
}

// The account has a payment for each `pay` and a refund for each `cancel`, and no others.
pub spec fn is_money_recorded(account: Account, mailings: [Mailing], events: [Event]) -> Bool {
  account.payments.map(payment => (payment.date, payment.paid, payment.bought))
      == purchases_in(events)
    and account.refunds.map(refund => Cancellation {
      origin: refund.origin,
      date: refund.date,
      issues: refund.issues,
      cents: refund.amount.units,
    }) == cancellations_in(mailings, events)
}

// The rest are lemmas for the proofs in statements.stet and promises.stet.

pub proof fn events_through_is_prefix(events: [Event], day: time.Date, count: Int) {
  require 0 <= count <= events.size
  require every at, event in events { (at < count) == (event.date <= day) }
  claim events_through(events, day) == events[..count]
}

pub proof fn mailings_through_is_prefix(mailings: [Mailing], day: time.Date, count: Int) {
  require 0 <= count <= mailings.size
  require every at, mailing in mailings { (at < count) == (mailing.date <= day) }
  claim mailings_through(mailings, day) == mailings[..count]
}

pub proof fn mailings_before_is_prefix(mailings: [Mailing], day: time.Date, count: Int) {
  require 0 <= count <= mailings.size
  require every at, mailing in mailings { (at < count) == (mailing.date < day) }
  claim mailings.filter(mailing => mailing.date < day) == mailings[..count]
}

// `played` is the number of events that come before the mailing.
pub proof fn one_more_mailing(mailings: [Mailing], events: [Event], played: Int, at: Int) {
  require 0 <= played <= events.size and 0 <= at < mailings.size
  require every e, event in events { (e < played) == (event.date <= mailings[at].date) }

  spec owed = owed_after(mailings[..at], events[..played])
  spec due = if standing_after(events[..played]) == :active {
    min(issues_in(mailings[at]), owed)
  } else {
    0
  }

  claim issues_due(mailings, events, at) == due
  claim owed_after(mailings[..at + 1], events[..played]) == owed - due
  claim due_since_after(mailings[..at + 1], events[..played])
    == if owed == due { none } else { due_since_after(mailings[..at], events[..played]) }

  events_through_is_prefix(events, mailings[at].date, played)
}

// This is why the replay can skip to the next event.
pub proof fn nothing_is_due_while_idle(
  mailings: [Mailing],
  events: [Event],
  played: Int,
  start: Int,
  end: Int,
) {
  require 0 <= played <= events.size and 0 <= start <= end <= mailings.size
  require every at in start..end {
    every e, event in events { (e < played) == (event.date <= mailings[at].date) }
  }

  require standing_after(events[..played]) != :active
    or owed_after(mailings[..start], events[..played]) == 0
  decreases end - start
  claim every at in start..end { issues_due(mailings, events, at) == 0 }
  claim owed_after(mailings[..end], events[..played])
    == owed_after(mailings[..start], events[..played])
  claim due_since_after(mailings[..end], events[..played])
    == due_since_after(mailings[..start], events[..played])

  if start < end {
    one_more_mailing(mailings, events, played, start)
    nothing_is_due_while_idle(mailings, events, played, start + 1, end)
  }
}

pub proof fn last_delivery_is_last_due(
  deliveries: [Delivery],
  mailings: [Mailing],
  events: [Event],
) {
  require are_deliveries_due(deliveries, mailings, events, mailings.size)

  spec next = if deliveries.last() is some(last) { last.mailing + 1 } else { 0 }
  claim next == 0 or issues_due(mailings, events, next - 1) > 0
  claim every at in next..mailings.size { issues_due(mailings, events, at) == 0 }
}

// In a list that's in order, what comes up to a day is at the front.
pub proof fn past_events_come_first(events: [Event], day: time.Date) {
  require histories.are_in_order(events)

  spec past = events_through(events, day)
  claim past.size <= events.size and past == events[..past.size]
  claim every at, event in events { (at < past.size) == (event.date <= day) }

  events_through_is_prefix(
    events,
    day,
    events.find_where(event => event.date > day) else events.size,
  )
}

pub proof fn past_mailings_come_first(mailings: [Mailing], day: time.Date) {
  require calendars.are_in_order(mailings)

  spec past = mailings_through(mailings, day)
  claim past.size <= mailings.size and past == mailings[..past.size]
  claim every at, mailing in mailings { (at < past.size) == (mailing.date <= day) }
}

// The oldest issues are used first, so those that remain are the newest.
pub proof fn remaining_issues_are_newest(payments: [Payment]) {
  require every later, payment in payments {
    every earlier in 0..later {
      payments[earlier].remaining == 0 or payment.remaining == payment.bought
    }
  }

  decreases payments.size
  claim payments.sum(payment => cents_for(payment, payment.remaining)) == price_of_newest(
    payments.map(payment => (payment.date, payment.paid, payment.bought)),
    issues_left(payments),
  )

  if not payments.is_empty() { remaining_issues_are_newest(payments[..payments.size - 1]) }
}

pub proof fn account_has_origin(account: Account, mailings: [Mailing], events: [Event]) {
  require account.payments.map(payment => (payment.date, payment.paid, payment.bought))
    == purchases_in(events)
  require issues_left(account.payments) == owed_after(mailings, events)
  require account.due_since == due_since_after(mailings, events)
  claim account.origin() == origin_after(mailings, events)

  open_payments_are_newest(account.payments)
}

proof fn open_payments_are_newest(payments: [Payment]) {
  require every later, payment in payments {
    every earlier in 0..later {
      payments[earlier].remaining == 0 or payment.remaining == payment.bought
    }
  }

  decreases payments.size
  claim payments.first_where(payment => payment.remaining > 0)?.date == date_of_newest(
    payments.map(payment => (payment.date, payment.paid, payment.bought)),
    issues_left(payments),
  )

  if not payments.is_empty() { open_payments_are_newest(payments[..payments.size - 1]) }
}
