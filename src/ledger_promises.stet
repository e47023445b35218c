// The harms that a ledger must never do. Their claims compare the program's entries with each other
// and with its statements, so they don't rely on the definitions in books.stet.
part of promises

import ./accounts { cents_for }
import ./entries { for_period }
import ./periods { Period }

// An entry closes with the issues and the value that the statement for its last day says are owed.
pub proof fn closing_figures_are_the_statements(
  calendar: Calendar,
  subscriber: Subscriber,
  period: Period,
) {
  claim if for_period(calendar, subscriber, period) returns entry
      and prepare(calendar, subscriber, period.through) returns statement {
    bought = statement.account.payments
    entry.closing_issues == issues_left(bought)
      and entry.closing_owed.units == bought.sum(payment => cents_for(payment, payment.remaining))
  }

  if prepare(calendar, subscriber, period.through) returns statement {
    remaining_issues_are_newest(statement.account.payments)
  }
}

// Wherever a period is cut in two, the second part opens as the first closed, and they add up to
// the whole. Any other split is a series of such cuts.
pub proof fn parts_add_up(calendar: Calendar, subscriber: Subscriber, early: Period, late: Period) {
  require early.through.plus_days(1) == late.from

  spec period = Period { from: early.from, through: late.through }
  claim if for_period(calendar, subscriber, early) returns first
      and for_period(calendar, subscriber, late) returns second
      and for_period(calendar, subscriber, period) returns whole {
    first.opening_issues == whole.opening_issues
      and first.opening_owed == whole.opening_owed
      and second.opening_issues == first.closing_issues
      and second.opening_owed == first.closing_owed
      and second.closing_issues == whole.closing_issues
      and second.closing_owed == whole.closing_owed
      and first.mailings + second.mailings == whole.mailings
      and first.bought + second.bought == whole.bought
      and first.delivered + second.delivered == whole.delivered
      and first.canceled + second.canceled == whole.canceled
      and first.paid.units + second.paid.units == whole.paid.units
      and first.earned.units + second.earned.units == whole.earned.units
      and first.refunded.units + second.refunded.units == whole.refunded.units
  }
}
