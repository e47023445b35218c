// The harms that a statement must never do. Their claims are worded from the subscriber's side,
// without the definitions in entitlements.stet, so that they check those too. The lemmas that prove
// them, and the promises about a ledger, are in this module's parts.
part ledger_promises
part lemmas/covered_periods, lemmas/early_payments, lemmas/events, lemmas/longer_calendars

import time
import ./accounts { Account, issues_left }
import ./assumptions { gaps_for }
import ./calendars { Calendar, Mailing }
import ./entitlements {
  all_make_sense, cancellations_in, date_of_newest, due_since_after, events_through,
  events_through_is_prefix, mailings_before_is_prefix, issues_due, mailings_through,
  mailings_through_is_prefix, owed_after, past_events_come_first, past_mailings_come_first,
  purchases_in, remaining_issues_are_newest, standing_after,
}
import ./histories { Action, Event, Subscriber }
import ./statements { prepare }

pub proof fn no_mailing_comes_twice_or_early(
  calendar: Calendar,
  subscriber: Subscriber,
  as_of: time.Date,
) {
  claim if prepare(calendar, subscriber, as_of) returns statement {
    sent = statement.account.deliveries
    every later, delivery in sent {
      delivery.mailing < calendar.mailings.size
        and calendar.mailings[delivery.mailing].date <= as_of
        and every earlier in sent[..later] {
          calendar.mailings[earlier.mailing].date < calendar.mailings[delivery.mailing].date
        }
    }
  }
}

// Each pause up to that day has been ended, and each cancellation followed by a new payment.
spec fn is_wanted_on(events: [Event], day: time.Date) -> Bool {
  every at, stop in events {
    if stop.date <= day and stop.action is :pause | :cancel {
      any next in at + 1..events.size {
        events[next].date <= day
          and if stop.action == :pause {
            events[next].action is :resume | :cancel
          } else {
            events[next].action is :pay(_, _)
          }
      }
    }
  }
}

pub proof fn nothing_comes_while_paused_or_canceled(
  calendar: Calendar,
  subscriber: Subscriber,
  as_of: time.Date,
) {
  claim if prepare(calendar, subscriber, as_of) returns statement {
    every delivery in statement.account.deliveries {
      is_wanted_on(subscriber.events, calendar.mailings[delivery.mailing].date)
    }
  }

  prove every at, mailing in calendar.mailings {
    if all_make_sense(subscriber.events, subscriber.events.size)
        and issues_due(calendar.mailings, subscriber.events, at) > 0 {
      is_wanted_on(subscriber.events, mailing.date)
    }
  } by {
    past_events_come_first(subscriber.events, mailing.date)
    stops_have_ended(subscriber.events, events_through(subscriber.events, mailing.date).size)
  }
}

// Someone who is still active and owed an issue has had every mailing since their latest event.
pub proof fn no_mailing_is_skipped(
  calendar: Calendar,
  subscriber: Subscriber,
  as_of: time.Date,
  at: Size,
) {
  require at < calendar.mailings.size and calendar.mailings[at].date <= as_of
  require not subscriber.events.any(event => calendar.mailings[at].date < event.date <= as_of)
  claim if prepare(calendar, subscriber, as_of) returns statement
      and statement.account.is_receiving() {
    statement.account.deliveries.any(delivery => delivery.mailing == at)
  }

  past_mailings_come_first(calendar.mailings, as_of)
  past_events_come_first(subscriber.events, as_of)
  past_events_come_first(subscriber.events, calendar.mailings[at].date)
  spec past = events_through(subscriber.events, as_of)
  prove past == events_through(subscriber.events, calendar.mailings[at].date)
  mailings_add_no_issues(
    calendar.mailings,
    past,
    at,
    mailings_through(calendar.mailings, as_of).size,
  )
}

spec fn issues_bought(event: Event) -> Int {
  if event.action is :pay(_, issues) { issues } else { 0 }
}

// Whatever the pauses, each issue in the history was delivered, remains or was refunded.
pub proof fn no_issue_is_lost(calendar: Calendar, subscriber: Subscriber, as_of: time.Date) {
  claim if prepare(calendar, subscriber, as_of) returns statement {
    account = statement.account
    account.deliveries.sum(delivery => delivery.used)
        + issues_left(account.payments)
        + account.refunds.sum(refund => refund.issues)
      == subscriber.events.filter(event => event.date <= as_of).sum(event => issues_bought(event))
  }

  spec past = events_through(subscriber.events, as_of)
  if prepare(calendar, subscriber, as_of) returns statement {
    account_has_each_issue(statement.account, past)
  }
}

// The final issue that any report names is the last one delivered in every report from that issue's
// day on, and if it says that there's none, no report ever has a delivery.
pub proof fn final_issue_is_the_last_delivered(
  calendar: Calendar,
  subscriber: Subscriber,
  one_day: time.Date,
  other_day: time.Date,
) {
  claim if prepare(calendar, subscriber, one_day) returns told
      and prepare(calendar, subscriber, other_day) returns other {
    match told.final_issue {
      :known(at) => at < calendar.mailings.size
        and if calendar.mailings[at].date <= other_day {
          other.account.deliveries.last() is some(last) and last.mailing == at
        }
      :no_issue => other.account.deliveries.is_empty()
      else => true
    }
  }

  past_mailings_come_first(calendar.mailings, other_day)
}

spec fn issues_kept(account: Account) -> Int {
  account.deliveries.sum(delivery => delivery.used) + issues_left(account.payments)
}

// Mailings that are added after the calendar's end and the report's day can't belie the report.
// Whoever was told to wait for their pause to end still has to. Whoever was given a count has just
// that many issues more than the calendar held, on any `last_day` when everything has happened.
pub proof fn forecast_outlasts_the_calendar(
  calendar: Calendar,
  longer: Calendar,
  subscriber: Subscriber,
  as_of: time.Date,
  last_day: time.Date,
) {
  spec end = calendar.mailings.size

  require end <= longer.mailings.size and longer.mailings[..end] == calendar.mailings
  require every at in end..longer.mailings.size { as_of < longer.mailings[at].date }
  require longer.mailings.all(mailing => mailing.date <= last_day)
  require subscriber.events.all(event => event.date <= last_day)

  claim if prepare(calendar, subscriber, as_of) returns told
      and prepare(calendar, subscriber, last_day) returns planned
      and prepare(longer, subscriber, last_day) returns actual {
    match told.final_issue {
      :paused => actual.final_issue == :paused
      :after_calendar(issues) => issues_kept(actual.account)
        == planned.account.deliveries.sum(delivery => delivery.used) + issues
      else => true
    }
  }

  events = subscriber.events
  past_events_come_first(events, as_of)
  events_through_is_prefix(events, last_day, events.size)
  mailings_through_is_prefix(calendar.mailings, last_day, end)
  mailings_through_is_prefix(longer.mailings, last_day, longer.mailings.size)
  mailings_in_a_pause_use_nothing(longer.mailings, end, events)
  later_mailings_change_no_refund(longer.mailings, end, events)
  if prepare(calendar, subscriber, as_of) returns told {
    past = events_through(events, as_of).size
    prove if told.final_issue is :after_calendar(_) {
      every at in past..events.size {
        if events[at].action == :cancel {
          any mailing in calendar.mailings { events[at].date <= mailing.date }
        }
      }
    }

    prove if told.final_issue is :after_calendar(_) {
      come_after_each(:cancel, longer.mailings, end, events)
    }
  }

  if prepare(calendar, subscriber, last_day) returns planned
      and prepare(longer, subscriber, last_day) returns actual {
    account_has_each_issue(planned.account, events)
    account_has_each_issue(actual.account, events)
    prove planned.account.refunds.sum(refund => refund.issues)
      == cancellations_in(calendar.mailings, events).sum(each => each.issues)
    prove actual.account.refunds.sum(refund => refund.issues)
      == cancellations_in(longer.mailings, events).sum(each => each.issues)
  }
}

// A refund that assumes nothing stays the same when mailings are added before the calendar's start,
// after its end or both.
pub proof fn refund_without_gaps_is_final(
  calendar: Calendar,
  longer: Calendar,
  start: Size,
  end: Size,
  subscriber: Subscriber,
  as_of: time.Date,
) {
  require start <= end <= longer.mailings.size and longer.mailings[start..end] == calendar.mailings
  claim if prepare(calendar, subscriber, as_of) returns told
      and prepare(longer, subscriber, as_of) returns actual {
    every at, refund in told.account.refunds {
      if gaps_for(calendar, refund).is_empty() { actual.account.refunds.get(at) == refund }
    }
  }

  covered_cancellations_agree(longer.mailings, start, end, events_through(subscriber.events, as_of))
}

spec fn bought_since(events: [Event], day: time.Date) -> Int {
  events.sum(event => if event.date >= day { issues_bought(event) } else { 0 })
}

// A refund for more issues than were bought since the calendar began includes an early payment's,
// so it has the warning. `at` is the position of its cancellation.
pub proof fn refund_of_an_early_issue_warns(
  calendar: Calendar,
  subscriber: Subscriber,
  as_of: time.Date,
  at: Size,
) {
  require not calendar.mailings.is_empty() and at < subscriber.events.size
  require subscriber.events[at].action == :cancel and subscriber.events[at].date <= as_of

  spec first = calendar.mailings[0].date
  spec earlier = subscriber.events[..at]
  claim if prepare(calendar, subscriber, as_of) returns statement {
    statement.account.refunds.get(earlier.count(event => event.action == :cancel)) is some(refund)
      and if refund.issues > bought_since(earlier, first) {
        gaps_for(calendar, refund).has(:before(first))
      }
  }

  past_events_come_first(subscriber.events, as_of)
  prove events_through(subscriber.events, as_of)[..at] == earlier
  large_cancellation_goes_back(
    calendar.mailings,
    events_through(subscriber.events, as_of),
    at,
    first,
  )
}
