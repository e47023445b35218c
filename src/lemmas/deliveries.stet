// Lemmas about which mailings are due to a subscriber.
part of entitlements

// The mailing at `at` takes what it's due to use from the issues that are owed. `played` is the
// number of events that come before it.
pub proof fn one_more_mailing(mailings: [Mailing], events: [Event], played: Int, at: Int) {
  require 0 <= played <= events.size and 0 <= at < mailings.size
  require every e, event in events { (e < played) == (event.date <= mailings[at].date) }

  spec owed = owed_after(mailings[..at], events[..played])
  spec due = if standing_after(events[..played]) == :active {
    min(issues_in(mailings[at]), owed)
  } else {
    0
  }

  claim issues_due(mailings, events, at) == due
  claim owed_after(mailings[..at + 1], events[..played]) == owed - due
  claim due_since_after(mailings[..at + 1], events[..played])
    == if owed == due { none } else { due_since_after(mailings[..at], events[..played]) }

  events_through_is_prefix(events, mailings[at].date, played)
}

// No mailing is due to someone who is paused, canceled or used up, so the replay can skip to their
// next event.
pub proof fn nothing_is_due_while_idle(
  mailings: [Mailing],
  events: [Event],
  played: Int,
  start: Int,
  end: Int,
) {
  require 0 <= played <= events.size and 0 <= start <= end <= mailings.size
  require every at in start..end {
    every e, event in events { (e < played) == (event.date <= mailings[at].date) }
  }

  require standing_after(events[..played]) != :active
    or owed_after(mailings[..start], events[..played]) == 0
  decreases end - start
  claim every at in start..end { issues_due(mailings, events, at) == 0 }
  claim owed_after(mailings[..end], events[..played])
    == owed_after(mailings[..start], events[..played])
  claim due_since_after(mailings[..end], events[..played])
    == due_since_after(mailings[..start], events[..played])

  if start < end {
    one_more_mailing(mailings, events, played, start)
    nothing_is_due_while_idle(mailings, events, played, start + 1, end)
  }
}

// Once the whole calendar is played, the last delivery was due and no later mailing is.
pub proof fn last_delivery_is_last_due(
  deliveries: [Delivery],
  mailings: [Mailing],
  events: [Event],
) {
  require are_deliveries_due(deliveries, mailings, events, mailings.size)

  spec next = if deliveries.last() is some(last) { last.mailing + 1 } else { 0 }
  claim next == 0 or issues_due(mailings, events, next - 1) > 0
  claim every at in next..mailings.size { issues_due(mailings, events, at) == 0 }
}
