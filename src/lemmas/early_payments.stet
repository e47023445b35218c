// Lemmas for the promises that an early payment's issue is warned of. Each finds a payment that a
// figure goes back to.
part of promises

// More issues than were bought since `day` go back to a payment before it.
proof fn surplus_was_bought_earlier(events: [Event], issues: Int, day: time.Date) {
  require histories.are_in_order(events)
  decreases events.size
  claim if bought_since(events, day) < issues <= events.sum(event => issues_bought(event)) {
    date_of_newest(purchases_in(events), issues) is some(paid) and paid < day
  }

  oldest_payment_is_an_event(events, issues)
  if events.last() is some(event) {
    surplus_was_bought_earlier(events[..events.size - 1], issues - issues_bought(event), day)
  }
}

// If the cancellation at `at` is for more issues than were bought since `day`, it goes back to a
// payment before that day.
proof fn large_cancellation_goes_back(
  mailings: [Mailing],
  events: [Event],
  at: Int,
  day: time.Date,
) {
  require histories.are_in_order(events) and 0 <= at < events.size and events[at].action == :cancel
  decreases events.size
  claim cancellations_in(mailings, events).get(events[..at].count(event => event.action == :cancel))
      is some(found)
    and if found.issues > bought_since(events[..at], day) {
      found.origin.oldest_paid is some(paid) and paid < day
    }

  if at < events.size - 1 {
    large_cancellation_goes_back(mailings, events[..events.size - 1], at, day)
  } else {
    mailed = mailings.filter(mailing => mailing.date < events[at].date)
    each_cancellation_is_listed(mailings, events[..at])
    owed_issues_were_bought(mailed, events[..at])
    surplus_was_bought_earlier(events[..at], owed_after(mailed, events[..at]), day)
  }
}

// If a period opens with more issues than were bought since `day`, it goes back to a payment before
// that day.
proof fn large_opening_goes_back(
  mailings: [Mailing],
  events: [Event],
  eve: time.Date,
  day: time.Date,
) {
  require histories.are_in_order(events)

  spec past = events_through(events, eve)
  spec owed = books_on(mailings, events, eve).remaining
  claim if owed > bought_since(past, day) {
    owed > 0 and origin_on(mailings, events, eve).oldest_paid is some(paid) and paid < day
  }

  past_events_come_first(events, eve)
  owed_issues_were_bought(mailings_through(mailings, eve), past)
  surplus_was_bought_earlier(past, owed, day)
}

// A period goes back at least as far as each payment that's made in it.
proof fn period_goes_back_to_its_payments(
  mailings: [Mailing],
  events: [Event],
  eve: time.Date?,
  last_day: time.Date,
) {
  require histories.are_in_order(events)
  claim every event in events {
    if event.action is :pay(_, _)
        and event.date <= last_day
        and (eve is not some(day) or day < event.date) {
      origin_of_period(mailings, events, eve, last_day).oldest_paid is some(paid)
        and paid <= event.date
    }
  }

  if eve is some(day) {
    past = events_through(events, day)
    oldest_payment_is_an_event(past, owed_after(mailings_through(mailings, day), past))
  }
}
