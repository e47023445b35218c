// Lemmas that compare a calendar with a longer one. `mailings` is the longer, and the calendar
// itself runs from `start` to `end` in it.
part of promises

// Mailings that are added at the end never leave more issues owed.
proof fn mailings_add_no_issues(mailings: [Mailing], events: [Event], start: Int, end: Int) {
  require calendars.are_in_order(mailings) and 0 <= start <= end <= mailings.size
  decreases end + events.size
  claim owed_after(mailings[..end], events) <= owed_after(mailings[..start], events)

  if start < end and not events.is_empty() {
    mailings_add_no_issues(mailings, events, start, end - 1)
    mailings_add_no_issues(mailings, events[..events.size - 1], start, end)
  }
}

// Mailings that are added before the start never leave more issues owed. If they all come before
// the subscriber was due one, they change nothing.
proof fn earlier_mailings_add_no_issues(mailings: [Mailing], events: [Event], start: Int) {
  require calendars.are_in_order(mailings) and histories.are_in_order(events)
  require 0 <= start <= mailings.size
  decreases mailings.size + events.size
  claim owed_after(mailings, events) <= owed_after(mailings[start..], events)
  claim if due_since_after(mailings[start..], events) is not some(began)
      or every at in 0..start { mailings[at].date < began } {
    owed_after(mailings, events) == owed_after(mailings[start..], events)
      and due_since_after(mailings, events) == due_since_after(mailings[start..], events)
  }

  if events.last() is some(event) {
    if mailings.last() is some(mailing) and event.date <= mailing.date {
      last = mailings.size - 1
      earlier_mailings_add_no_issues(mailings[..last], events, min(start, last))
    } else {
      earlier_mailings_add_no_issues(mailings, events[..events.size - 1], start)
    }
  }
}

// Mailings that are added at both ends never leave more issues in a day's books.
proof fn longer_calendar_owes_no_more(
  mailings: [Mailing],
  start: Int,
  end: Int,
  events: [Event],
  day: time.Date,
) {
  require calendars.are_in_order(mailings) and histories.are_in_order(events)
  require 0 <= start <= end <= mailings.size
  claim books_on(mailings, events, day).remaining
    <= books_on(mailings[start..end], events, day).remaining

  count = mailings_through(mailings, day).size
  low = min(start, count)
  high = min(end, count)
  past_events_come_first(events, day)
  past_mailings_come_first(mailings, day)
  mailings_through_is_prefix(mailings[start..end], day, high - low)
  mailings_add_no_issues(mailings, events_through(events, day), high, count)
  earlier_mailings_add_no_issues(mailings[..high], events_through(events, day), low)
}

// The mailings from `end` on come no sooner than any event of that kind.
spec fn come_after_each(action: Action, mailings: [Mailing], end: Int, events: [Event]) -> Bool {
  0 <= end and every at in end..mailings.size {
    every event in events {
      if event.action == action { event.date <= mailings[at].date }
    }
  }
}

// For someone who ends up paused, mailings that are added after their last pause use no issues.
proof fn mailings_in_a_pause_use_nothing(mailings: [Mailing], end: Int, events: [Event]) {
  require calendars.are_in_order(mailings) and 0 <= end <= mailings.size
  decreases mailings.size + events.size
  claim if standing_after(events) == :paused and come_after_each(:pause, mailings, end, events) {
    owed_after(mailings, events) == owed_after(mailings[..end], events)
  }

  if end < mailings.size and not events.is_empty() {
    mailings_in_a_pause_use_nothing(mailings[..mailings.size - 1], end, events)
    mailings_in_a_pause_use_nothing(mailings, end, events[..events.size - 1])
  }
}

// Mailings that are added after the last cancellation change no refund.
proof fn later_mailings_change_no_refund(mailings: [Mailing], end: Int, events: [Event]) {
  require calendars.are_in_order(mailings) and 0 <= end <= mailings.size
  decreases events.size
  claim if come_after_each(:cancel, mailings, end, events) {
    cancellations_in(mailings, events) == cancellations_in(mailings[..end], events)
  }

  if events.last() is some(event) {
    later_mailings_change_no_refund(mailings, end, events[..events.size - 1])
    count = mailings.find_where(mailing => mailing.date >= event.date) else mailings.size
    mailings_before_is_prefix(mailings, event.date, count)
    mailings_before_is_prefix(mailings[..end], event.date, min(count, end))
  }
}

// The calendar has no gap from `since` through `day`. If there's no `since`, it only has to reach
// `day`.
spec fn covers(mailings: [Mailing], since: time.Date?, day: time.Date) -> Bool {
  not mailings.is_empty()
    and day <= mailings[mailings.size - 1].date
    and if since is some(began) { mailings[0].date <= began }
}

// Just before the mailing of `day`, a longer calendar leaves the same issues owed, if there are
// none or the calendar covers all the days that they were due.
proof fn longer_calendar_owes_the_same(
  mailings: [Mailing],
  start: Int,
  end: Int,
  events: [Event],
  day: time.Date,
) {
  require calendars.are_in_order(mailings) and histories.are_in_order(events)
  require 0 <= start <= end <= mailings.size

  spec part = mailings[start..end]
  spec told = part.filter(mailing => mailing.date < day)
  spec actual = mailings.filter(mailing => mailing.date < day)
  claim if owed_after(told, events) == 0 or covers(part, due_since_after(told, events), day) {
    owed_after(actual, events) == owed_after(told, events)
      and due_since_after(actual, events) == due_since_after(told, events)
  }

  // The first `count` mailings come before the day, and of those the part has `low..high`.
  count = mailings.find_where(mailing => mailing.date >= day) else mailings.size
  low = min(start, count)
  high = min(end, count)
  mailings_before_is_prefix(mailings, day, count)
  mailings_before_is_prefix(part, day, high - low)
  mailings_add_no_issues(mailings, events, high, count)
  earlier_mailings_add_no_issues(mailings[..high], events, low)
}

// A cancellation is the same with a longer calendar, if it's for no issues or the calendar covers
// all the days that they were due.
proof fn covered_cancellations_agree(mailings: [Mailing], start: Int, end: Int, events: [Event]) {
  require calendars.are_in_order(mailings) and histories.are_in_order(events)
  require 0 <= start <= end <= mailings.size
  decreases events.size

  spec told = cancellations_in(mailings[start..end], events)
  spec actual = cancellations_in(mailings, events)
  claim told.size == actual.size and every at, each in told {
    if each.issues == 0 or covers(mailings[start..end], each.origin.due_since, each.date) {
      actual[at] == each
    }
  }

  if events.last() is some(event) {
    covered_cancellations_agree(mailings, start, end, events[..events.size - 1])
    longer_calendar_owes_the_same(mailings, start, end, events[..events.size - 1], event.date)
  }
}
