// Lemmas for the promise that a ledger row with no warning is the same with a longer calendar. The
// period runs from the day after `eve`. Where there's a `start` and an `end`, `mailings` is the
// longer calendar, as in longer_calendars.stet.
part of promises

// The calendar has no gap from the period's origin through its last day.
spec fn covers_period(
  mailings: [Mailing],
  events: [Event],
  eve: time.Date?,
  last_day: time.Date,
) -> Bool {
  origin = origin_of_period(mailings, events, eve, last_day)
  covers(mailings, origin.oldest_paid, last_day) and covers(mailings, origin.due_since, last_day)
}

// Once `mailed` mailings and `played` events have happened, it takes a payment or a saved issue to
// become due before `first`.
proof fn never_becomes_due_early(
  mailings: [Mailing],
  events: [Event],
  mailed: Int,
  played: Int,
  first: time.Date,
) {
  require histories.are_in_order(events)
  require 0 <= mailed <= mailings.size and 0 <= played <= events.size
  require every m in 0..mailed {
    every e in played..events.size { mailings[m].date < events[e].date }
  }

  require every m in mailed..mailings.size {
    every e in 0..played { events[e].date <= mailings[m].date }
  }

  spec was_owed = owed_after(mailings[..mailed], events[..played]) > 0

  require if due_since_after(mailings[..mailed], events[..played]) is some(due) { first <= due }
  require every at in played..events.size {
    if was_owed or events[at].action is :pay(_, _) { first <= events[at].date }
  }

  decreases mailings.size + events.size

  claim if due_since_after(mailings, events) is some(due) { first <= due }
  claim if owed_after(mailings, events) > 0 and not was_owed {
    events.last() is some(event) and first <= event.date
  }

  if events.last() is some(event) {
    if mailed < mailings.size and event.date <= mailings[mailings.size - 1].date {
      never_becomes_due_early(mailings[..mailings.size - 1], events, mailed, played, first)
    } else if played < events.size {
      never_becomes_due_early(mailings, events[..events.size - 1], mailed, played, first)
    }
  }
}

// A covered period has no payment before the calendar's start. If it opens with issues owed, it has
// no other event before then either.
proof fn covered_period_has_nothing_early(
  mailings: [Mailing],
  events: [Event],
  eve: time.Date?,
  last_day: time.Date,
) {
  require covers_period(mailings, events, eve, last_day) and histories.are_in_order(events)

  spec was_owed = eve is some(day)
    and owed_after(mailings_through(mailings, day), events_through(events, day)) > 0
  claim every event in events {
    if (was_owed or event.action is :pay(_, _))
        and event.date <= last_day
        and (eve is not some(day) or day < event.date) {
      mailings[0].date <= event.date
    }
  }

  if eve is some(day) {
    mailed = mailings_through(mailings, day)
    past = events_through(events, day)
    owed_issues_were_bought(mailed, past)
    oldest_payment_is_an_event(past, owed_after(mailed, past))
  }
}

// At no point in a covered period has the subscriber been due a mailing since before the calendar's
// start.
proof fn covered_period_is_never_due_early(
  mailings: [Mailing],
  events: [Event],
  eve: time.Date?,
  last_day: time.Date,
  mailed: Int,
  played: Int,
) {
  require calendars.are_in_order(mailings) and histories.are_in_order(events)
  require covers_period(mailings, events, eve, last_day)
  require 0 <= mailed <= mailings.size and events_before(events, eve).size <= played <= events.size
  require if eve is some(day) {
    every at in mailed..mailings.size { day < mailings[at].date }
  }

  require every at in 0..played { events[at].date <= last_day }
  claim if due_since_after(mailings[..mailed], events[..played]) is some(due) {
    mailings[0].date <= due
  }

  covered_period_has_nothing_early(mailings, events, eve, last_day)
  if eve is some(day) {
    past_events_come_first(events, day)
    past_mailings_come_first(mailings, day)
    never_becomes_due_early(
      mailings[..mailed],
      events[..played],
      mailings_through(mailings, day).size,
      events_through(events, day).size,
      mailings[0].date,
    )
  } else {
    never_becomes_due_early(mailings[..mailed], events[..played], 0, 0, mailings[0].date)
  }
}

// At any point in a covered period, the mailings that come before the calendar's start change
// nothing that's owed.
proof fn earlier_mailings_leave_period_alone(
  mailings: [Mailing],
  start: Int,
  end: Int,
  events: [Event],
  eve: time.Date?,
  last_day: time.Date,
  day: time.Date,
  count: Int,
) {
  require calendars.are_in_order(mailings) and histories.are_in_order(events)
  require 0 <= start < end <= mailings.size and 0 <= count <= end
  require covers_period(mailings[start..end], events, eve, last_day)
  require day <= last_day and if eve is some(earlier) { earlier <= day }
  require if eve is some(earlier) {
    every at in count..end { earlier < mailings[at].date }
  }

  spec past = events_through(events, day)
  claim owed_after(mailings[..count], past) == owed_after(mailings[min(start, count)..count], past)
  claim due_since_after(mailings[..count], past)
    == due_since_after(mailings[min(start, count)..count], past)

  past_events_come_first(events, day)
  covered_period_is_never_due_early(
    mailings[start..end],
    events,
    eve,
    last_day,
    max(count - start, 0),
    past.size,
  )
  earlier_mailings_add_no_issues(mailings[..count], past, min(start, count))
}

// On any day from a covered period's eve through its last, a longer calendar gives the same
// balances, purchases and origin.
proof fn covered_balances_agree(
  mailings: [Mailing],
  start: Int,
  end: Int,
  events: [Event],
  eve: time.Date?,
  last_day: time.Date,
  day: time.Date,
) {
  require calendars.are_in_order(mailings) and histories.are_in_order(events)
  require 0 <= start <= end <= mailings.size
  require covers_period(mailings[start..end], events, eve, last_day)
  require day <= last_day and if eve is some(earlier) { earlier <= day }

  spec told = books_on(mailings[start..end], events, day)
  spec actual = books_on(mailings, events, day)
  claim actual.remaining == told.remaining and actual.owed == told.owed
  claim actual.bought == told.bought and actual.paid == told.paid
  claim origin_on(mailings, events, day) == origin_on(mailings[start..end], events, day)

  count = mailings_through(mailings, day).size
  past_mailings_come_first(mailings, day)
  mailings_through_is_prefix(mailings[start..end], day, count - min(start, count))
  earlier_mailings_leave_period_alone(mailings, start, end, events, eve, last_day, day, count)
}

// Of the mailings in `low..high`, which are in a covered period, as many are sent with a longer
// calendar.
proof fn covered_copies_agree(
  mailings: [Mailing],
  start: Int,
  end: Int,
  events: [Event],
  eve: time.Date?,
  last_day: time.Date,
  low: Int,
  high: Int,
) {
  require calendars.are_in_order(mailings) and histories.are_in_order(events)
  require 0 <= start < end <= mailings.size and 0 <= low <= high <= end
  require covers_period(mailings[start..end], events, eve, last_day)
  require every at in low..high { mailings[at].date <= last_day }
  require if eve is some(day) {
    every at in low..high { day < mailings[at].date }
  }

  decreases high

  spec part = mailings[start..end]
  claim copies_due(mailings, events, high) - copies_due(mailings, events, low)
    == copies_due(part, events, high - start) - copies_due(part, events, low - start)

  if low < high {
    last = high - 1
    covered_copies_agree(mailings, start, end, events, eve, last_day, low, last)
    earlier_mailings_leave_period_alone(
      mailings,
      start,
      end,
      events,
      eve,
      last_day,
      mailings[last].date,
      last,
    )
    if last < start {
      // The same is owed after this mailing as before it, so it wasn't sent.
      earlier_mailings_leave_period_alone(
        mailings,
        start,
        end,
        events,
        eve,
        last_day,
        mailings[last].date,
        high,
      )
    }
  }
}

// How many more issues and cents were refunded with `mailings` than with `part`.
spec fn refund_difference(mailings: [Mailing], part: [Mailing], events: [Event]) -> (Int, Int) {
  actual = cancellations_in(mailings, events)
  told = cancellations_in(part, events)
  (
    actual.sum(each => each.issues) - told.sum(each => each.issues),
    actual.sum(each => each.cents) - told.sum(each => each.cents),
  )
}

// Whatever difference a longer calendar makes to the refunds, it makes before a covered period
// opens.
proof fn covered_refunds_agree(
  mailings: [Mailing],
  start: Int,
  end: Int,
  events: [Event],
  eve: time.Date?,
  last_day: time.Date,
  count: Int,
) {
  require calendars.are_in_order(mailings) and histories.are_in_order(events)
  require 0 <= start < end <= mailings.size
    and events_before(events, eve).size <= count <= events.size
  require covers_period(mailings[start..end], events, eve, last_day)
  require every at in 0..count { events[at].date <= last_day }
  decreases count

  spec part = mailings[start..end]
  claim refund_difference(mailings, part, events[..count])
    == refund_difference(mailings, part, events_before(events, eve))

  earlier_events_come_first(events, eve)
  if count > events_before(events, eve).size {
    last = count - 1
    covered_refunds_agree(mailings, start, end, events, eve, last_day, last)
    mailed = part.find_where(mailing => mailing.date >= events[last].date) else part.size
    mailings_before_is_prefix(part, events[last].date, mailed)
    covered_period_is_never_due_early(part, events, eve, last_day, mailed, last)
    longer_calendar_owes_the_same(mailings, start, end, events[..last], events[last].date)
  }
}

// A covered period has the same copies, canceled issues and refunds with a longer calendar.
proof fn covered_movements_agree(
  mailings: [Mailing],
  start: Int,
  end: Int,
  events: [Event],
  eve: time.Date?,
  day: time.Date,
) {
  require calendars.are_in_order(mailings) and histories.are_in_order(events)
  require 0 <= start <= end <= mailings.size
  require covers_period(mailings[start..end], events, eve, day)
  require if eve is some(earlier) { earlier <= day }

  spec part = mailings[start..end]
  spec opening = books_on(mailings, events, eve)
  spec closing = books_on(mailings, events, day)
  spec told_opening = books_on(part, events, eve)
  spec told_closing = books_on(part, events, day)
  claim closing.mailings - opening.mailings == told_closing.mailings - told_opening.mailings
  claim closing.canceled - opening.canceled == told_closing.canceled - told_opening.canceled
  claim closing.refunded - opening.refunded == told_closing.refunded - told_opening.refunded

  past_events_come_first(events, day)
  covered_refunds_agree(mailings, start, end, events, eve, day, events_through(events, day).size)

  high = mailings_through(mailings, day).size
  past_mailings_come_first(mailings, day)
  mailings_through_is_prefix(part, day, max(high - start, 0))
  if eve is some(earlier) {
    low = mailings_through(mailings, earlier).size
    past_mailings_come_first(mailings, earlier)
    mailings_through_is_prefix(part, earlier, max(low - start, 0))
    covered_copies_agree(mailings, start, end, events, eve, day, low, high)
  } else {
    covered_copies_agree(mailings, start, end, events, eve, day, 0, high)
  }
}
