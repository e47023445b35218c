// Lemmas about what a subscriber's events imply, whatever the calendar is.
part of promises

// Each issue that the events bought is delivered, remaining or refunded in their account.
proof fn account_has_each_issue(account: Account, events: [Event]) {
  require account.payments.map(payment => (payment.date, payment.paid, payment.bought))
    == purchases_in(events)
  claim account.deliveries.sum(delivery => delivery.used)
      + issues_left(account.payments)
      + account.refunds.sum(refund => refund.issues)
    == events.sum(event => issues_bought(event))

  purchases_have_each_issue(events)
  prove account.payments.sum(payment => payment.bought)
    == purchases_in(events).sum(purchase => purchase.2)
}

// The purchases have just the issues that the events bought.
proof fn purchases_have_each_issue(events: [Event]) {
  claim purchases_in(events).sum(purchase => purchase.2)
    == events.sum(event => issues_bought(event))
}

// Nobody is owed more issues than they bought.
proof fn owed_issues_were_bought(mailings: [Mailing], events: [Event]) {
  decreases mailings.size + events.size
  claim if owed_after(mailings, events) > 0 { not purchases_in(events).is_empty() }
  claim owed_after(mailings, events) <= events.sum(event => issues_bought(event))

  if not mailings.is_empty() {
    owed_issues_were_bought(mailings[..mailings.size - 1], events)
  }

  if not events.is_empty() { owed_issues_were_bought(mailings, events[..events.size - 1]) }
}

// The date that the newest issues go back to is the date of one of the events.
proof fn oldest_payment_is_an_event(events: [Event], issues: Int) {
  decreases events.size
  claim if date_of_newest(purchases_in(events), issues) is some(paid) {
    events.any(event => event.date == paid)
  }

  if events.last() is some(event) {
    oldest_payment_is_an_event(events[..events.size - 1], issues - issues_bought(event))
  }
}

// There's one cancellation for each `cancel`.
proof fn each_cancellation_is_listed(mailings: [Mailing], events: [Event]) {
  claim cancellations_in(mailings, events).size == events.count(event => event.action == :cancel)
}

// A pause or a cancellation that's no longer in force was ended by a later event.
proof fn stops_have_ended(events: [Event], count: Int) {
  require 0 <= count <= events.size and all_make_sense(events, count)
  decreases count
  claim every at in 0..count {
    if events[at].action == :pause and standing_after(events[..count]) != :paused {
      any next in at + 1..count { events[next].action is :resume | :cancel }
    }
  }

  claim every at in 0..count {
    if events[at].action == :cancel and standing_after(events[..count]) != :canceled {
      any next in at + 1..count { events[next].action is :pay(_, _) }
    }
  }

  if count > 0 { stops_have_ended(events, count - 1) }
}

// If the events are in order, those before a period are at the front.
proof fn earlier_events_come_first(events: [Event], eve: time.Date?) {
  require histories.are_in_order(events)

  spec past = events_before(events, eve)
  claim past.size <= events.size and past == events[..past.size]
  claim every at, event in events { (at < past.size) == (eve is some(day) and event.date <= day) }

  if eve is some(day) { past_events_come_first(events, day) }
}

// Someone who has no row opens with nothing owed, and buys nothing in the period.
proof fn unlisted_books_stand_still(
  mailings: [Mailing],
  events: [Event],
  eve: time.Date?,
  day: time.Date,
) {
  require histories.are_in_order(events) and if eve is some(earlier) { earlier <= day }
  require not is_listed(mailings, events, eve, day)

  spec opening = books_on(mailings, events, eve)
  spec closing = books_on(mailings, events, day)
  claim opening.remaining == 0 and opening.owed == 0
  claim closing.bought == opening.bought and closing.paid == opening.paid

  earlier_events_come_first(events, eve)
  prove events_through(events, day) == events_before(events, eve)
}
