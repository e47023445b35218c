// What a subscriber is entitled to, worked out from the calendar and their events alone. Only
// claims use this. It shares no code with the replay or the account, so that it can judge them.
part lemmas/deliveries, lemmas/newest_issues, lemmas/prefixes

import time
import ./accounts { Account, Delivery, Origin, Standing, cents_for, issues_left }
import ./calendars { Mailing }
import ./histories { Event }
import ./payments { IssuesBought, Payment, Price }

pub spec fn events_through(events: [Event], day: time.Date) -> [Event] {
  events.filter(event => event.date <= day)
}

pub spec fn mailings_through(mailings: [Mailing], day: time.Date) -> [Mailing] {
  mailings.filter(mailing => mailing.date <= day)
}

pub spec fn standing_after(events: [Event]) -> Standing {
  event = events.last() else return :active
  match event.action {
    :pay(_, _) => if standing_after(events[..events.size - 1]) == :paused {
      :paused
    } else {
      :active
    }
    :pause => :paused
    :resume => :active
    :cancel => :canceled
  }
}

pub spec fn issues_in(mailing: Mailing) -> Int {
  if mailing.kind == :double { 2 } else { 1 }
}

// The issues that are owed once all of these have happened. A day's mailing comes after its events.
pub spec fn owed_after(mailings: [Mailing], events: [Event]) -> Int {
  decreases mailings.size + events.size
  claim result >= 0

  event = events.last() else return 0
  if mailings.last() is some(mailing) and event.date <= mailing.date {
    owed = owed_after(mailings[..mailings.size - 1], events)
    return if standing_after(events) == :active { max(owed - issues_in(mailing), 0) } else { owed }
  }

  owed = owed_after(mailings, events[..events.size - 1])
  match event.action {
    :pay(_, issues) => owed + issues
    :pause | :resume => owed
    :cancel => 0
  }
}

// How many issues the mailing at that position should use. It's 0 if it shouldn't be sent.
pub spec fn issues_due(mailings: [Mailing], events: [Event], at: Int) -> Int {
  mailing = mailings.get(at) else return 0
  so_far = events_through(events, mailing.date)
  if standing_after(so_far) != :active { return 0 }
  min(issues_in(mailing), owed_after(mailings[..at], so_far))
}

// Of the first `count` mailings, just those that are due were delivered, each once and in order.
pub spec fn are_deliveries_due(
  deliveries: [Delivery],
  mailings: [Mailing],
  events: [Event],
  count: Int,
) -> Bool {
  0 <= count <= mailings.size
    and every later in 0..deliveries.size {
      every earlier in 0..later { deliveries[earlier].mailing < deliveries[later].mailing }
    }
    and every delivery in deliveries {
      delivery.mailing < count
        and delivery.used == issues_due(mailings, events, delivery.mailing)
        and delivery.used + delivery.free == issues_in(mailings[delivery.mailing])
    }
    and every at in 0..count {
      if issues_due(mailings, events, at) > 0 {
        any delivery in deliveries { delivery.mailing == at }
      }
    }
}

// Whether an event can follow those before it.
pub spec fn makes_sense(events: [Event], at: Int) -> Bool {
  event = events.get(at) else return false
  has_paid = events[..at].any(earlier => earlier.action is :pay(_, _))
  match event.action {
    :pay(_, _) => true
    :pause => has_paid and standing_after(events[..at]) == :active
    :resume => has_paid and standing_after(events[..at]) == :paused
    :cancel => has_paid and standing_after(events[..at]) != :canceled
  }
}

pub spec fn all_make_sense(events: [Event], count: Int) -> Bool {
  every at in 0..count { makes_sense(events, at) }
}

pub spec fn is_first_senseless_line(events: [Event], line: Int) -> Bool {
  any at, event in events {
    event.line == line and not makes_sense(events, at) and all_make_sense(events, at)
  }
}

// The date, price and number of issues of each payment.
pub spec fn purchases_in(events: [Event]) -> [(time.Date, Price, IssuesBought)] {
  claim result.is_empty() == not events.any(event => event.action is :pay(_, _))

  event = events.last() else return []
  earlier = purchases_in(events[..events.size - 1])
  if event.action is :pay(price, issues) {
    earlier + [(event.date, price, issues)]
  } else {
    earlier
  }
}

// The price in cents of that many of the issues bought last, rounded down for each payment.
pub spec fn price_of_newest(purchases: [(time.Date, Price, IssuesBought)], issues: Int) -> Int {
  claim if issues == 0 { result == 0 }

  (_, price, bought) = purchases.last() else return 0
  taken = min(issues, bought)
  price_of_newest(purchases[..purchases.size - 1], issues - taken) + price.units * taken / bought
}

// The date of the oldest payment that bought one of those issues.
pub spec fn date_of_newest(
  purchases: [(time.Date, Price, IssuesBought)],
  issues: Int,
) -> time.Date? {
  if issues <= 0 { return none }
  (date, _, bought) = try purchases.last()
  date_of_newest(purchases[..purchases.size - 1], issues - bought) else date
}

// The first day whose events left the subscriber active and owed an issue, since they were last
// owed none.
pub spec fn due_since_after(mailings: [Mailing], events: [Event]) -> time.Date? {
  decreases mailings.size + events.size
  claim if owed_after(mailings, events) == 0 { result is none }

  event = try events.last()
  if owed_after(mailings, events) == 0 { return none }
  if mailings.last() is some(mailing) and event.date <= mailing.date {
    return due_since_after(mailings[..mailings.size - 1], events)
  }

  earlier = due_since_after(mailings, events[..events.size - 1])
  if standing_after(events) == :active { return earlier else event.date }
  if event.action == :pause and earlier == event.date { none } else { earlier }
}

pub spec fn origin_after(mailings: [Mailing], events: [Event]) -> Origin {
  Origin {
    oldest_paid: date_of_newest(purchases_in(events), owed_after(mailings, events)),
    due_since: due_since_after(mailings, events),
  }
}

pub spec data Cancellation { origin: Origin, date: time.Date, issues: Int, cents: Int }

// Each cancellation, with what was owed just before it.
pub spec fn cancellations_in(mailings: [Mailing], events: [Event]) -> [Cancellation] {
  event = events.last() else return []
  earlier = events[..events.size - 1]
  if event.action != :cancel { return cancellations_in(mailings, earlier) }
  mailed = mailings.filter(mailing => mailing.date < event.date)
  issues = owed_after(mailed, earlier)
  cents = price_of_newest(purchases_in(earlier), issues)
  cancellations_in(mailings, earlier)
    + [Cancellation { origin: origin_after(mailed, earlier), date: event.date, issues, cents }]
}

// The account has a payment for each `pay` and a refund for each `cancel`, and no others.
pub spec fn is_money_recorded(account: Account, mailings: [Mailing], events: [Event]) -> Bool {
  account.payments.map(payment => (payment.date, payment.paid, payment.bought))
      == purchases_in(events)
    and account.refunds.map(refund => Cancellation {
      origin: refund.origin,
      date: refund.date,
      issues: refund.issues,
      cents: refund.amount.units,
    }) == cancellations_in(mailings, events)
}
