// What a subscriber's books should say, worked out from the calendar and their events alone. Like
// entitlements.stet, it's only for claims.
part lemmas/account_totals

import time
import ./accounts { Account, Delivery, Origin, Totals, issues_left }
import ./calendars { Mailing }
import ./entitlements {
  are_deliveries_due, cancellations_in, events_through, is_money_recorded, issues_due,
  mailings_through, origin_after, owed_after, price_of_newest, purchases_in,
  remaining_issues_are_newest,
}
import ./histories { Event }

// All that has happened so far, and what's still owed. The amounts are in cents.
pub spec data Books {
  mailings: Int = 0,
  bought: Int = 0,
  canceled: Int = 0,
  remaining: Int = 0,
  paid: Int = 0,
  refunded: Int = 0,
  owed: Int = 0,
}

// The books at the end of that day, or before the first date that there is.
pub spec fn books_on(mailings: [Mailing], events: [Event], day: time.Date?) -> Books {
  opaque

  claim if day is none { result == Books {} }

  last_day = day else return Books {}
  past = events_through(events, last_day)
  mailed = mailings_through(mailings, last_day)
  remaining = owed_after(mailed, past)
  Books {
    mailings: copies_due(mailings, events, mailed.size),
    bought: purchases_in(past).sum(purchase => purchase.2),
    canceled: cancellations_in(mailings, past).sum(each => each.issues),
    remaining,
    paid: purchases_in(past).sum(purchase => purchase.1.units),
    refunded: cancellations_in(mailings, past).sum(each => each.cents),
    owed: price_of_newest(purchases_in(past), remaining),
  }
}

// How many of the first `count` mailings should be sent.
pub spec fn copies_due(mailings: [Mailing], events: [Event], count: Int) -> Int {
  if count <= 0 { return 0 }
  copies_due(mailings, events, count - 1)
    + if issues_due(mailings, events, count - 1) > 0 { 1 } else { 0 }
}

pub spec fn events_before(events: [Event], eve: time.Date?) -> [Event] {
  if eve is some(day) { events_through(events, day) } else { [] }
}

// Whether the subscriber is owed an issue at the end of `eve`, or has an event from then through
// `last_day`.
pub spec fn is_listed(
  mailings: [Mailing],
  events: [Event],
  eve: time.Date?,
  last_day: time.Date,
) -> Bool {
  books_on(mailings, events, eve).remaining > 0 or any event in events {
    event.date <= last_day and if eve is some(day) { day < event.date }
  }
}

pub spec fn origin_on(mailings: [Mailing], events: [Event], day: time.Date?) -> Origin {
  last_day = day else return Origin {}
  origin_after(mailings_through(mailings, last_day), events_through(events, last_day))
}

// A period goes back as far as the issues that are owed at the end of `eve`, or else to its own
// first payment.
pub spec fn origin_of_period(
  mailings: [Mailing],
  events: [Event],
  eve: time.Date?,
  last_day: time.Date,
) -> Origin {
  opening = origin_on(mailings, events, eve)
  payment = events.first_where(event => {
    event.action is :pay(_, _)
      and event.date <= last_day
      and (eve is not some(day) or day < event.date)
  })

  Origin { ..opening, oldest_paid: opening.oldest_paid else payment?.date }
}

// What's delivered and earned is left out, since it's whatever balances the rest.
pub spec fn books_in(totals: Totals) -> Books {
  Books {
    mailings: totals.mailings,
    bought: totals.bought,
    canceled: totals.canceled,
    remaining: totals.remaining,
    paid: totals.paid.units,
    refunded: totals.refunded.units,
    owed: totals.owed.units,
  }
}
