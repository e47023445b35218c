// The harms that a ledger must never do. Their claims compare the program's entries with each other
// and with its statements, so they don't rely on the definitions in books.stet.
part of promises

import ./accounts { amounts_are_in_cents }
import ./books { books_on, copies_due, events_before, is_listed, origin_of_period, origin_on }
import ./entries { Entry, for_period }
import ./periods { Period }

// An entry closes with the issues and the value that the statement for its last day says are owed.
pub proof fn closing_figures_are_the_statements(
  calendar: Calendar,
  subscriber: Subscriber,
  period: Period,
) {
  claim if for_period(calendar, subscriber, period) returns entry
      and prepare(calendar, subscriber, period.through) returns statement {
    bought = statement.account.payments
    entry.closing_issues == issues_left(bought)
      and entry.closing_owed == bought.sum(payment => payment.owed())
  }

  if prepare(calendar, subscriber, period.through) returns statement {
    remaining_issues_are_newest(statement.account.payments)
    amounts_are_in_cents(statement.account.payments)
  }
}

// Wherever a period is cut in two, the second part opens as the first closed, and they add up to
// the whole. Any other split is a series of such cuts.
pub proof fn parts_add_up(calendar: Calendar, subscriber: Subscriber, early: Period, late: Period) {
  require early.through.plus_days(1) == late.from

  spec period = Period { from: early.from, through: late.through }
  claim if for_period(calendar, subscriber, early) returns first
      and for_period(calendar, subscriber, late) returns second
      and for_period(calendar, subscriber, period) returns whole {
    first.opening_issues == whole.opening_issues
      and first.opening_owed == whole.opening_owed
      and second.opening_issues == first.closing_issues
      and second.opening_owed == first.closing_owed
      and second.closing_issues == whole.closing_issues
      and second.closing_owed == whole.closing_owed
      and first.mailings + second.mailings == whole.mailings
      and first.bought + second.bought == whole.bought
      and first.delivered + second.delivered == whole.delivered
      and first.canceled + second.canceled == whole.canceled
      and first.paid.units + second.paid.units == whole.paid.units
      and first.earned.units + second.earned.units == whole.earned.units
      and first.refunded.units + second.refunded.units == whole.refunded.units
  }
}

// A row that assumes nothing keeps its counts and amounts when mailings are added before the
// calendar's start, after its end or both.
pub proof fn row_without_gaps_is_final(
  calendar: Calendar,
  longer: Calendar,
  start: Size,
  end: Size,
  subscriber: Subscriber,
  period: Period,
) {
  require start <= end <= longer.mailings.size and longer.mailings[start..end] == calendar.mailings
  claim if for_period(calendar, subscriber, period) returns told
      and for_period(longer, subscriber, period) returns actual
      and told.has_row
      and told.gaps(calendar, period).is_empty() {
    actual == told
  }

  spec eve = period.eve()
  if covers_period(calendar.mailings, subscriber.events, eve, period.through) {
    if eve is some(day) {
      covered_balances_agree(
        longer.mailings, start, end, subscriber.events, eve, period.through, day,
      )
    }

    covered_balances_agree(
      longer.mailings, start, end, subscriber.events, eve, period.through, period.through,
    )
    covered_movements_agree(longer.mailings, start, end, subscriber.events, eve, period.through)
  }
}

// Whoever is left out of a ledger has no figure but 0, however many mailings the calendar lacks
// before its start or after its end.
pub proof fn nobody_is_left_out(
  calendar: Calendar,
  longer: Calendar,
  start: Size,
  end: Size,
  subscriber: Subscriber,
  period: Period,
) {
  require start <= end <= longer.mailings.size and longer.mailings[start..end] == calendar.mailings
  claim if for_period(calendar, subscriber, period) returns told
      and for_period(longer, subscriber, period) returns actual
      and not told.has_row {
    told == Entry.empty() and actual == Entry.empty()
  }

  if period.eve() is some(eve) {
    longer_calendar_owes_no_more(longer.mailings, start, end, subscriber.events, eve)
  }

  if not is_listed(calendar.mailings, subscriber.events, period.eve(), period.through) {
    unlisted_books_stand_still(calendar.mailings, subscriber.events, period.eve(), period.through)
  }
}

// A row counts an early payment's issue if it opens with more than were bought since the calendar
// began, or if the payment is in its period. Either way it has the warning.
pub proof fn row_with_an_early_issue_warns(
  calendar: Calendar,
  subscriber: Subscriber,
  period: Period,
) {
  require not calendar.mailings.is_empty()

  spec first = calendar.mailings[0].date
  spec earlier = subscriber.events.filter(event => event.date < period.from)
  spec pays_early = any event in subscriber.events {
    event.action is :pay(_, _)
      and event.date < first
      and period.from <= event.date <= period.through
  }

  claim if for_period(calendar, subscriber, period) returns entry
      and (entry.opening_issues > bought_since(earlier, first) or pays_early) {
    entry.gaps(calendar, period).has(:before(first))
  }

  if period.eve() is some(eve) {
    large_opening_goes_back(calendar.mailings, subscriber.events, eve, first)
  }

  period_goes_back_to_its_payments(
    calendar.mailings,
    subscriber.events,
    period.eve(),
    period.through,
  )
}
