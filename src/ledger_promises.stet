// The harms that a ledger must never do. Their claims compare the program's entries with each other
// and with its statements, so they don't rely on the definitions in books.stet.
part of promises

import ./accounts { amounts_are_in_cents }
import ./books { books_on, copies_due, events_before, is_listed, origin_of_period, origin_on }
import ./entries { Entry, for_period }
import ./periods { Period }

// An entry closes with the issues and the value that the statement for its last day says are owed.
pub proof fn closing_figures_are_the_statements(
  calendar: Calendar,
  subscriber: Subscriber,
  period: Period,
) {
  claim if for_period(calendar, subscriber, period) returns entry
      and prepare(calendar, subscriber, period.through) returns statement {
    bought = statement.account.payments
    entry.closing_issues == issues_left(bought)
      and entry.closing_owed == bought.sum(payment => payment.owed())
  }

  if prepare(calendar, subscriber, period.through) returns statement {
    remaining_issues_are_newest(statement.account.payments)
    amounts_are_in_cents(statement.account.payments)
  }
}

// Wherever a period is cut in two, the second part opens as the first closed, and they add up to
// the whole. Any other split is a series of such cuts.
pub proof fn parts_add_up(calendar: Calendar, subscriber: Subscriber, early: Period, late: Period) {
  require early.through.plus_days(1) == late.from

  spec period = Period { from: early.from, through: late.through }
  claim if for_period(calendar, subscriber, early) returns first
      and for_period(calendar, subscriber, late) returns second
      and for_period(calendar, subscriber, period) returns whole {
    first.opening_issues == whole.opening_issues
      and first.opening_owed == whole.opening_owed
      and second.opening_issues == first.closing_issues
      and second.opening_owed == first.closing_owed
      and second.closing_issues == whole.closing_issues
      and second.closing_owed == whole.closing_owed
      and first.mailings + second.mailings == whole.mailings
      and first.bought + second.bought == whole.bought
      and first.delivered + second.delivered == whole.delivered
      and first.canceled + second.canceled == whole.canceled
      and first.paid.units + second.paid.units == whole.paid.units
      and first.earned.units + second.earned.units == whole.earned.units
      and first.refunded.units + second.refunded.units == whole.refunded.units
  }
}

// A row that assumes nothing keeps its counts and amounts when mailings are added before the
// calendar's start, after its end or both.
pub proof fn row_without_gaps_is_final(
  calendar: Calendar,
  longer: Calendar,
  start: Size,
  end: Size,
  subscriber: Subscriber,
  period: Period,
) {
  require start <= end <= longer.mailings.size and longer.mailings[start..end] == calendar.mailings
  claim if for_period(calendar, subscriber, period) returns told
      and for_period(longer, subscriber, period) returns actual
      and told.has_row
      and told.gaps(calendar, period).is_empty() {
    actual == told
  }

  spec eve = period.eve()
  if covers_period(calendar.mailings, subscriber.events, eve, period.through) {
    if eve is some(day) {
      covered_balances_agree(
        longer.mailings, start, end, subscriber.events, eve, period.through, day,
      )
    }

    covered_balances_agree(
      longer.mailings, start, end, subscriber.events, eve, period.through, period.through,
    )
    covered_movements_agree(longer.mailings, start, end, subscriber.events, eve, period.through)
  }
}

// Whoever is left out of a ledger has no figure but 0, however many mailings the calendar lacks
// before its start or after its end.
pub proof fn nobody_is_left_out(
  calendar: Calendar,
  longer: Calendar,
  start: Size,
  end: Size,
  subscriber: Subscriber,
  period: Period,
) {
  require start <= end <= longer.mailings.size and longer.mailings[start..end] == calendar.mailings
  claim if for_period(calendar, subscriber, period) returns told
      and for_period(longer, subscriber, period) returns actual
      and not told.has_row {
    told == Entry.empty() and actual == Entry.empty()
  }

  if period.eve() is some(eve) {
    longer_calendar_owes_no_more(longer.mailings, start, end, subscriber.events, eve)
  }

  if not is_listed(calendar.mailings, subscriber.events, period.eve(), period.through) {
    unlisted_books_stand_still(calendar.mailings, subscriber.events, period.eve(), period.through)
  }
}

// A row counts an early payment's issue if it opens with more than were bought since the calendar
// began, or if the payment is in its period. Either way it has the warning.
pub proof fn row_with_an_early_issue_warns(
  calendar: Calendar,
  subscriber: Subscriber,
  period: Period,
) {
  require not calendar.mailings.is_empty()

  spec first = calendar.mailings[0].date
  spec earlier = subscriber.events.filter(event => event.date < period.from)
  spec pays_early = any event in subscriber.events {
    event.action is :pay(_, _)
      and event.date < first
      and period.from <= event.date <= period.through
  }

  claim if for_period(calendar, subscriber, period) returns entry
      and (entry.opening_issues > bought_since(earlier, first) or pays_early) {
    entry.gaps(calendar, period).has(:before(first))
  }

  if period.eve() is some(eve) {
    large_opening_goes_back(calendar.mailings, subscriber.events, eve, first)
  }

  period_goes_back_to_its_payments(
    calendar.mailings,
    subscriber.events,
    period.eve(),
    period.through,
  )
}

// The rest are lemmas for those proofs.

proof fn longer_calendar_owes_no_more(
  mailings: [Mailing],
  start: Int,
  end: Int,
  events: [Event],
  day: time.Date,
) {
  require calendars.are_in_order(mailings) and histories.are_in_order(events)
  require 0 <= start <= end <= mailings.size
  claim books_on(mailings, events, day).remaining
    <= books_on(mailings[start..end], events, day).remaining

  count = mailings_through(mailings, day).size
  low = min(start, count)
  high = min(end, count)
  past_events_come_first(events, day)
  past_mailings_come_first(mailings, day)
  mailings_through_is_prefix(mailings[start..end], day, high - low)
  mailings_add_no_issues(mailings, events_through(events, day), high, count)
  earlier_mailings_add_no_issues(mailings[..high], events_through(events, day), low)
}

proof fn unlisted_books_stand_still(
  mailings: [Mailing],
  events: [Event],
  eve: time.Date?,
  day: time.Date,
) {
  require histories.are_in_order(events) and if eve is some(earlier) { earlier <= day }
  require not is_listed(mailings, events, eve, day)

  spec opening = books_on(mailings, events, eve)
  spec closing = books_on(mailings, events, day)
  claim opening.remaining == 0 and opening.owed == 0
  claim closing.bought == opening.bought and closing.paid == opening.paid

  earlier_events_come_first(events, eve)
  prove events_through(events, day) == events_before(events, eve)
}

proof fn large_opening_goes_back(
  mailings: [Mailing],
  events: [Event],
  eve: time.Date,
  day: time.Date,
) {
  require histories.are_in_order(events)

  spec past = events_through(events, eve)
  spec owed = books_on(mailings, events, eve).remaining
  claim if owed > bought_since(past, day) {
    owed > 0 and origin_on(mailings, events, eve).oldest_paid is some(paid) and paid < day
  }

  past_events_come_first(events, eve)
  owed_issues_were_bought(mailings_through(mailings, eve), past)
  surplus_was_bought_earlier(past, owed, day)
}

proof fn period_goes_back_to_its_payments(
  mailings: [Mailing],
  events: [Event],
  eve: time.Date?,
  last_day: time.Date,
) {
  require histories.are_in_order(events)
  claim every event in events {
    if event.action is :pay(_, _)
        and event.date <= last_day
        and (eve is not some(day) or day < event.date) {
      origin_of_period(mailings, events, eve, last_day).oldest_paid is some(paid)
        and paid <= event.date
    }
  }

  if eve is some(day) {
    past = events_through(events, day)
    oldest_payment_is_an_event(past, owed_after(mailings_through(mailings, day), past))
  }
}

proof fn earlier_events_come_first(events: [Event], eve: time.Date?) {
  require histories.are_in_order(events)

  spec past = events_before(events, eve)
  claim past.size <= events.size and past == events[..past.size]
  claim every at, event in events { (at < past.size) == (eve is some(day) and event.date <= day) }

  if eve is some(day) { past_events_come_first(events, day) }
}

spec fn covers_period(
  mailings: [Mailing],
  events: [Event],
  eve: time.Date?,
  last_day: time.Date,
) -> Bool {
  origin = origin_of_period(mailings, events, eve, last_day)
  covers(mailings, origin.oldest_paid, last_day) and covers(mailings, origin.due_since, last_day)
}

proof fn oldest_payment_is_an_event(events: [Event], issues: Int) {
  decreases events.size
  claim if date_of_newest(purchases_in(events), issues) is some(paid) {
    events.any(event => event.date == paid)
  }

  if events.last() is some(event) {
    oldest_payment_is_an_event(events[..events.size - 1], issues - issues_bought(event))
  }
}

proof fn owed_issues_were_bought(mailings: [Mailing], events: [Event]) {
  decreases mailings.size + events.size
  claim if owed_after(mailings, events) > 0 { not purchases_in(events).is_empty() }
  claim owed_after(mailings, events) <= events.sum(event => issues_bought(event))

  if not mailings.is_empty() {
    owed_issues_were_bought(mailings[..mailings.size - 1], events)
  }

  if not events.is_empty() { owed_issues_were_bought(mailings, events[..events.size - 1]) }
}

// Once `mailed` mailings and `played` events have happened, it takes a payment or a saved issue to
// become due before `first`.
proof fn never_becomes_due_early(
  mailings: [Mailing],
  events: [Event],
  mailed: Int,
  played: Int,
  first: time.Date,
) {
  require histories.are_in_order(events)
  require 0 <= mailed <= mailings.size and 0 <= played <= events.size
  require every m in 0..mailed {
    every e in played..events.size { mailings[m].date < events[e].date }
  }

  require every m in mailed..mailings.size {
    every e in 0..played { events[e].date <= mailings[m].date }
  }

  spec was_owed = owed_after(mailings[..mailed], events[..played]) > 0

  require if due_since_after(mailings[..mailed], events[..played]) is some(due) { first <= due }
  require every at in played..events.size {
    if was_owed or events[at].action is :pay(_, _) { first <= events[at].date }
  }

  decreases mailings.size + events.size

  claim if due_since_after(mailings, events) is some(due) { first <= due }
  claim if owed_after(mailings, events) > 0 and not was_owed {
    events.last() is some(event) and first <= event.date
  }

  if events.last() is some(event) {
    if mailed < mailings.size and event.date <= mailings[mailings.size - 1].date {
      never_becomes_due_early(mailings[..mailings.size - 1], events, mailed, played, first)
    } else if played < events.size {
      never_becomes_due_early(mailings, events[..events.size - 1], mailed, played, first)
    }
  }
}

proof fn covered_period_has_nothing_early(
  mailings: [Mailing],
  events: [Event],
  eve: time.Date?,
  last_day: time.Date,
) {
  require covers_period(mailings, events, eve, last_day) and histories.are_in_order(events)

  spec was_owed = eve is some(day)
    and owed_after(mailings_through(mailings, day), events_through(events, day)) > 0
  claim every event in events {
    if (was_owed or event.action is :pay(_, _))
        and event.date <= last_day
        and (eve is not some(day) or day < event.date) {
      mailings[0].date <= event.date
    }
  }

  if eve is some(day) {
    mailed = mailings_through(mailings, day)
    past = events_through(events, day)
    owed_issues_were_bought(mailed, past)
    oldest_payment_is_an_event(past, owed_after(mailed, past))
  }
}

// That holds at any point in a period that the calendar covers.
proof fn covered_period_is_never_due_early(
  mailings: [Mailing],
  events: [Event],
  eve: time.Date?,
  last_day: time.Date,
  mailed: Int,
  played: Int,
) {
  require calendars.are_in_order(mailings) and histories.are_in_order(events)
  require covers_period(mailings, events, eve, last_day)
  require 0 <= mailed <= mailings.size and events_before(events, eve).size <= played <= events.size
  require if eve is some(day) {
    every at in mailed..mailings.size { day < mailings[at].date }
  }

  require every at in 0..played { events[at].date <= last_day }
  claim if due_since_after(mailings[..mailed], events[..played]) is some(due) {
    mailings[0].date <= due
  }

  covered_period_has_nothing_early(mailings, events, eve, last_day)
  if eve is some(day) {
    past_events_come_first(events, day)
    past_mailings_come_first(mailings, day)
    never_becomes_due_early(
      mailings[..mailed],
      events[..played],
      mailings_through(mailings, day).size,
      events_through(events, day).size,
      mailings[0].date,
    )
  } else {
    never_becomes_due_early(mailings[..mailed], events[..played], 0, 0, mailings[0].date)
  }
}

// From `eve` on, the mailings that come before the calendar's start change nothing that's owed.
proof fn covered_issues_agree_on(
  mailings: [Mailing],
  start: Int,
  end: Int,
  events: [Event],
  eve: time.Date?,
  last_day: time.Date,
  day: time.Date,
  count: Int,
) {
  require calendars.are_in_order(mailings) and histories.are_in_order(events)
  require 0 <= start < end <= mailings.size and 0 <= count <= end
  require covers_period(mailings[start..end], events, eve, last_day)
  require day <= last_day and if eve is some(earlier) { earlier <= day }
  require if eve is some(earlier) {
    every at in count..end { earlier < mailings[at].date }
  }

  spec past = events_through(events, day)
  claim owed_after(mailings[..count], past) == owed_after(mailings[min(start, count)..count], past)
  claim due_since_after(mailings[..count], past)
    == due_since_after(mailings[min(start, count)..count], past)

  past_events_come_first(events, day)
  covered_period_is_never_due_early(
    mailings[start..end],
    events,
    eve,
    last_day,
    max(count - start, 0),
    past.size,
  )
  earlier_mailings_add_no_issues(mailings[..count], past, min(start, count))
}

proof fn covered_balances_agree(
  mailings: [Mailing],
  start: Int,
  end: Int,
  events: [Event],
  eve: time.Date?,
  last_day: time.Date,
  day: time.Date,
) {
  require calendars.are_in_order(mailings) and histories.are_in_order(events)
  require 0 <= start <= end <= mailings.size
  require covers_period(mailings[start..end], events, eve, last_day)
  require day <= last_day and if eve is some(earlier) { earlier <= day }

  spec told = books_on(mailings[start..end], events, day)
  spec actual = books_on(mailings, events, day)
  claim actual.remaining == told.remaining and actual.owed == told.owed
  claim actual.bought == told.bought and actual.paid == told.paid
  claim origin_on(mailings, events, day) == origin_on(mailings[start..end], events, day)

  count = mailings_through(mailings, day).size
  past_mailings_come_first(mailings, day)
  mailings_through_is_prefix(mailings[start..end], day, count - min(start, count))
  covered_issues_agree_on(mailings, start, end, events, eve, last_day, day, count)
}

proof fn covered_copies_agree(
  mailings: [Mailing],
  start: Int,
  end: Int,
  events: [Event],
  eve: time.Date?,
  last_day: time.Date,
  low: Int,
  high: Int,
) {
  require calendars.are_in_order(mailings) and histories.are_in_order(events)
  require 0 <= start < end <= mailings.size and 0 <= low <= high <= end
  require covers_period(mailings[start..end], events, eve, last_day)
  require every at in low..high { mailings[at].date <= last_day }
  require if eve is some(day) {
    every at in low..high { day < mailings[at].date }
  }

  decreases high

  spec part = mailings[start..end]
  claim copies_due(mailings, events, high) - copies_due(mailings, events, low)
    == copies_due(part, events, high - start) - copies_due(part, events, low - start)

  if low < high {
    last = high - 1
    covered_copies_agree(mailings, start, end, events, eve, last_day, low, last)
    covered_issues_agree_on(mailings, start, end, events, eve, last_day, mailings[last].date, last)
    if last < start {
      // The same is owed after this mailing as before it, so it wasn't sent.
      covered_issues_agree_on(
        mailings,
        start,
        end,
        events,
        eve,
        last_day,
        mailings[last].date,
        high,
      )
    }
  }
}

// How many more issues and cents were refunded with `mailings` than with `part`.
spec fn refund_difference(mailings: [Mailing], part: [Mailing], events: [Event]) -> (Int, Int) {
  actual = cancellations_in(mailings, events)
  told = cancellations_in(part, events)
  (
    actual.sum(each => each.issues) - told.sum(each => each.issues),
    actual.sum(each => each.cents) - told.sum(each => each.cents),
  )
}

proof fn covered_refunds_agree(
  mailings: [Mailing],
  start: Int,
  end: Int,
  events: [Event],
  eve: time.Date?,
  last_day: time.Date,
  count: Int,
) {
  require calendars.are_in_order(mailings) and histories.are_in_order(events)
  require 0 <= start < end <= mailings.size
    and events_before(events, eve).size <= count <= events.size
  require covers_period(mailings[start..end], events, eve, last_day)
  require every at in 0..count { events[at].date <= last_day }
  decreases count

  spec part = mailings[start..end]
  claim refund_difference(mailings, part, events[..count])
    == refund_difference(mailings, part, events_before(events, eve))

  earlier_events_come_first(events, eve)
  if count > events_before(events, eve).size {
    last = count - 1
    covered_refunds_agree(mailings, start, end, events, eve, last_day, last)
    mailed = part.find_where(mailing => mailing.date >= events[last].date) else part.size
    mailings_before_is_prefix(part, events[last].date, mailed)
    covered_period_is_never_due_early(part, events, eve, last_day, mailed, last)
    covered_issues_agree(mailings, start, end, events[..last], events[last].date)
  }
}

proof fn covered_movements_agree(
  mailings: [Mailing],
  start: Int,
  end: Int,
  events: [Event],
  eve: time.Date?,
  day: time.Date,
) {
  require calendars.are_in_order(mailings) and histories.are_in_order(events)
  require 0 <= start <= end <= mailings.size
  require covers_period(mailings[start..end], events, eve, day)
  require if eve is some(earlier) { earlier <= day }

  spec part = mailings[start..end]
  spec opening = books_on(mailings, events, eve)
  spec closing = books_on(mailings, events, day)
  spec told_opening = books_on(part, events, eve)
  spec told_closing = books_on(part, events, day)
  claim closing.mailings - opening.mailings == told_closing.mailings - told_opening.mailings
  claim closing.canceled - opening.canceled == told_closing.canceled - told_opening.canceled
  claim closing.refunded - opening.refunded == told_closing.refunded - told_opening.refunded

  past_events_come_first(events, day)
  covered_refunds_agree(mailings, start, end, events, eve, day, events_through(events, day).size)

  high = mailings_through(mailings, day).size
  past_mailings_come_first(mailings, day)
  mailings_through_is_prefix(part, day, max(high - start, 0))
  if eve is some(earlier) {
    low = mailings_through(mailings, earlier).size
    past_mailings_come_first(mailings, earlier)
    mailings_through_is_prefix(part, earlier, max(low - start, 0))
    covered_copies_agree(mailings, start, end, events, eve, day, low, high)
  } else {
    covered_copies_agree(mailings, start, end, events, eve, day, 0, high)
  }
}
