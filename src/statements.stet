// Plays a subscriber's history against the calendar, to find where they stand on a given day and
// which issue will be their last.
import time
import ./accounts { Account, issues_left }
import ./calendars { Calendar, Mailing }
import ./entitlements {
  account_has_origin, all_make_sense, are_deliveries_due, due_since_after, events_through,
  events_through_is_prefix, is_first_senseless_line, is_money_recorded, issues_due,
  last_delivery_is_last_due, mailings_before_is_prefix, mailings_through,
  mailings_through_is_prefix, nothing_is_due_while_idle, one_more_mailing, owed_after,
  price_of_newest, purchases_in, remaining_issues_are_newest, standing_after,
}
import ./histories { Action, Event, Subscriber }
import ./sheets { Mistake }

pub type FinalIssue =
  | known(mailing: Size)  // a position in the calendar
  | no_issue              // canceled before any mailing
  | paused                // issues are saved, and no resumption is booked
  | after_calendar(issues_left: Int)
  // These two depend on mailings that the calendar doesn't have yet.
  | paused_after_calendar
  | canceled_after_calendar

// `account` is as it stood at the end of the day. `booked` has the events dated after that, which
// count only toward `final_issue`.
pub data Statement { name: Text, account: Account, booked: List<Event>, final_issue: FinalIssue }

// Fails with a Mistake at the first event that makes no sense, even one that's after `as_of`.
pub fn prepare(calendar: Calendar, subscriber: Subscriber, as_of: time.Date) -> Statement {
  spec mailed = mailings_through(calendar.mailings, as_of)
  spec past = events_through(subscriber.events, as_of)
  claim succeeds == all_make_sense(subscriber.events, subscriber.events.size)
  claim if fails Mistake(mistake) { is_first_senseless_line(subscriber.events, mistake.line) }
  claim if succeeds {
    is_money_recorded(result.account, calendar.mailings, past)
      and past + result.booked == subscriber.events
      and result.name == subscriber.name
  }

  claim if succeeds {
    are_deliveries_due(result.account.deliveries, calendar.mailings, subscriber.events, mailed.size)
  }

  claim if succeeds {
    result.account.standing == standing_after(past)
      and issues_left(result.account.payments) == owed_after(mailed, past)
  }

  claim if succeeds {
    is_final_issue(result.final_issue, calendar.mailings, subscriber.events, result.booked)
  }

  var replay = Replay(calendar, subscriber)
  replay.advance_through(as_of)

  // The replay has now played just what's dated through `as_of`.
  prove replay.account.standing == standing_after(past)
      and issues_left(replay.account.payments) == owed_after(mailed, past) by {
    events_through_is_prefix(replay.events, as_of, replay.next_event)
    mailings_through_is_prefix(replay.mailings, as_of, replay.next_mailing)
  }

  account = copy replay.account
  booked = copy replay.events[replay.next_event..]
  Statement { name: subscriber.name, account, booked, final_issue: replay.forecast() }
}

// Only the events that are out of reach depend on the report's day.
spec fn is_final_issue(
  final_issue: FinalIssue,
  mailings: [Mailing],
  events: [Event],
  booked: [Event],
) -> Bool {
  owed = owed_after(mailings, events)
  ends_paused = owed > 0 and standing_after(events) == :paused
  match final_issue {
    :known(last) => owed == 0
      and issues_due(mailings, events, last) > 0
      and every at in last + 1..mailings.size { issues_due(mailings, events, at) == 0 }
    :no_issue => owed == 0
      and every at in 0..mailings.size { issues_due(mailings, events, at) == 0 }
    :paused => ends_paused and not has_out_of_reach(:pause, mailings, booked)
    :after_calendar(issues) => owed > 0
      and issues == owed
      and standing_after(events) == :active
      and not has_out_of_reach(:cancel, mailings, booked)
    :paused_after_calendar => ends_paused and has_out_of_reach(:pause, mailings, booked)
    :canceled_after_calendar => not ends_paused and has_out_of_reach(:cancel, mailings, booked)
  }
}

// An event is out of reach if it's after the report's day and after every mailing.
spec fn has_out_of_reach(action: Action, mailings: [Mailing], booked: [Event]) -> Bool {
  any event in booked {
    event.action == action and every mailing in mailings { mailing.date < event.date }
  }
}

pub type Replay {
  pub readonly mailings: [Mailing],
  name: Str,
  pub readonly events: [Event],
  pub readonly next_mailing: Size = 0,
  pub readonly next_event: Size = 0,
  pub readonly account: Account = Account(),
}
  claim calendars.are_in_order(@mailings) and histories.are_in_order(@events)
  claim is_in_step(@mailings, @events, @next_mailing, @next_event)
  claim all_make_sense(@events, @next_event)
  claim is_account_after(@account, @mailings, @events, @next_mailing, @next_event)

// Nothing that has been played comes after something that hasn't.
spec fn is_in_step(
  mailings: [Mailing],
  events: [Event],
  next_mailing: Int,
  next_event: Int,
) -> Bool {
  0 <= next_mailing <= mailings.size
    and 0 <= next_event <= events.size
    and every m in 0..next_mailing {
      every e in next_event..events.size { mailings[m].date < events[e].date }
    }
    and every m in next_mailing..mailings.size {
      every e in 0..next_event { events[e].date <= mailings[m].date }
    }
}

spec fn is_account_after(
  account: Account,
  mailings: [Mailing],
  events: [Event],
  next_mailing: Int,
  next_event: Int,
) -> Bool {
  0 <= next_mailing <= mailings.size
    and 0 <= next_event <= events.size
    and account.standing == standing_after(events[..next_event])
    and account.due_since == due_since_after(mailings[..next_mailing], events[..next_event])
    and issues_left(account.payments) == owed_after(mailings[..next_mailing], events[..next_event])
    and are_deliveries_due(account.deliveries, mailings, events, next_mailing)
    and is_money_recorded(account, mailings, events[..next_event])
}

spec fn Replay.has_same_files(self, other: Replay) -> Bool {
  @mailings == other.mailings and @events == other.events
}

pub fn Replay.new(calendar: Calendar, subscriber: Subscriber) -> Replay {
  Replay { mailings: calendar.mailings, name: subscriber.name, events: subscriber.events }
}

// A day's events come before that day's mailing.
pub fn Replay.advance_through(edit self, last_day: time.Date) {
  proved require every at in 0..@next_mailing { @mailings[at].date <= last_day }
  claim @has_same_files(old self)
  claim @account.has_grown_from(old @account)
  claim if fails Mistake(mistake) { is_first_senseless_line(@events, mistake.line) }
  claim if succeeds {
    every at, mailing in @mailings { (at < @next_mailing) == (mailing.date <= last_day) }
  }

  claim if succeeds {
    every at, event in @events {
      (at < @next_event) == (at < old @next_event or event.date <= last_day)
    }
  }

  while @events.get(@next_event) is some(event) and event.date <= last_day {
    // The replay only moves forward, and never past the last day.
    invariant @next_event >= old @next_event and @account.has_grown_from(old @account)
    invariant every at in 0..@next_mailing { @mailings[at].date <= last_day }

    @mail_up_to(@mailings.partition_point(mailing => mailing.date < event.date))
    @apply_next_event()
  }

  @mail_up_to(@mailings.partition_point(mailing => mailing.date <= last_day))
}

fn Replay.mail_up_to(edit self, end: Size) {
  proved require @next_mailing <= end <= @mailings.size
  proved require every m in 0..end {
    every e in @next_event..@events.size { @mailings[m].date < @events[e].date }
  }

  claim @has_same_files(old self) and @next_event == old @next_event and @next_mailing == end
  claim @account.has_grown_from(old @account)

  for at in @next_mailing..end {
    invariant is_account_after(@account, @mailings, @events, at, @next_event)

    if not @account.is_receiving() {
      proof nothing_is_due_while_idle(@mailings, @events, @next_event, at, end)
      break  // Only an event can change that.
    }

    proof one_more_mailing(@mailings, @events, @next_event, at)
    @account.mail(at, @mailings[at].kind.size)
  }

  @next_mailing = end
}

fn Replay.apply_next_event(edit self) {
  proved require @next_event < @events.size
  proved require every m in @next_mailing..@mailings.size {
    @events[@next_event].date <= @mailings[m].date
  }

  claim @has_same_files(old self) and @next_mailing == old @next_mailing
  claim @account.has_grown_from(old @account)
  claim if succeeds { @next_event == old @next_event + 1 }
  claim if fails Mistake(mistake) { is_first_senseless_line(@events, mistake.line) }

  event = @events[@next_event]
  proof mailings_before_is_prefix(@mailings, event.date, @next_mailing)
  proof remaining_issues_are_newest(@account.payments)
  proof account_has_origin(@account, @mailings[..@next_mailing], @events[..@next_event])
  {
    match event.action {
      :pay(price, issues) => @account.pay(event.date, price, issues)
      :pause => @account.pause(event.date)
      :resume => @account.resume(event.date)
      :cancel => @account.cancel(event.date)
    }
  } catch refusal {
    message = "can't {event.action.word()} on {event.date}: {@name} {refusal.reason}"
    fail Mistake { line: event.line, message }
  }

  // Naming a cancellation's amount spares the prover a long search.
  prove if event.action == :cancel {
    @account.refunds.last() is some(refund)
      and refund.amount.units
        == price_of_newest(purchases_in(@events[..@next_event]), refund.issues)
  }

  @next_event += 1
}

// Plays the events that are left, and fails at the first that makes no sense.
pub fn Replay.check_later_events(edit self) {
  claim @has_same_files(old self)
  claim if succeeds { @next_event == @events.size }
  claim if fails Mistake(mistake) { is_first_senseless_line(@events, mistake.line) }

  if @next_event < @events.size { @advance_through(@events[@events.size - 1].date) }
}

// The forecast is the same replay carried on to the end, so it can't disagree with later reports.
fn Replay.forecast(edit self) -> FinalIssue {
  claim @has_same_files(old self)
  claim if succeeds { @next_event == @events.size }
  claim if fails Mistake(mistake) { is_first_senseless_line(@events, mistake.line) }
  claim if succeeds {
    is_final_issue(result, @mailings, @events, @events[old @next_event..])
  }

  if @mailings.last() is some(last) { @advance_through(last.date) }

  // The events that are left come after the report's day and after every mailing.
  first_out_of_reach = @next_event
  outlasts_calendar = @play_past_calendar()
  proof last_delivery_is_last_due(@account.deliveries, @mailings, @events)
  final_issue_of(@account, @events[first_out_of_reach..], outlasts_calendar)
}

// Plays the events that follow the last mailing. Returns whether the subscriber outlasts the
// calendar, which is to be active and owed an issue at any point from here on.
fn Replay.play_past_calendar(edit self) -> Bool {
  proved require @next_mailing == @mailings.size
  claim @has_same_files(old self) and @next_mailing == @mailings.size
  claim if fails Mistake(mistake) { is_first_senseless_line(@events, mistake.line) }
  claim if succeeds {
    @next_event == @events.size and (result or not @account.is_receiving())
  }

  var outlasts_calendar = @account.is_receiving()
  while @next_event < @events.size {
    @apply_next_event()
    if @account.is_receiving() { outlasts_calendar = true }
  }

  outlasts_calendar
}

// `account` is as it stands after every mailing and event.
fn final_issue_of(account: Account, out_of_reach: [Event], outlasts_calendar: Bool) -> FinalIssue {
  remaining = account.remaining()
  if remaining > 0 and account.standing == :paused {
    pauses_later = out_of_reach.any(event => event.action == :pause)
    return if pauses_later { :paused_after_calendar } else { :paused }
  }

  // A mailing that the calendar doesn't have yet could go to someone who outlasts it. If they
  // cancel out of reach, what they get depends on which side of that it falls, whether or not they
  // pay again. Someone who is paused or used up until they cancel gets nothing more either way.
  if outlasts_calendar and out_of_reach.any(event => event.action == :cancel) {
    return :canceled_after_calendar
  }

  if remaining > 0 { return :after_calendar(remaining) }
  if account.deliveries.last() is some(last) { :known(last.mailing) } else { :no_issue }
}
