// Plays a subscriber's history against the calendar, to find where they stand on a given day and
// which issue will be their last.
import time
import ./accounts { Account }
import ./calendars { Calendar, Mailing }
import ./histories { Event, Subscriber }
import ./sheets { Mistake }

pub type FinalIssue =
  | known(mailing: Size)  // a position in the calendar
  | no_issue              // canceled before any mailing
  | paused                // issues are saved, and no resumption is booked
  | after_calendar(issues_left: Int)
  | canceled_after_calendar  // it depends on mailings that the calendar doesn't have yet

// `account` is as it stood at the end of the day. `booked` has the events dated after that, which
// count only toward `final_issue`.
pub data Statement { name: Text, account: Account, booked: List<Event>, final_issue: FinalIssue }

// Fails with a Mistake at the first event that makes no sense, even one that's after `as_of`.
pub fn prepare(calendar: Calendar, subscriber: Subscriber, as_of: time.Date) -> Statement {
  var replay = Replay {
    mailings: calendar.mailings,
    name: subscriber.name,
    pending: subscriber.events,
  }

  replay.advance_through(as_of)
  account = copy replay.account
  booked = copy replay.pending
  Statement { name: subscriber.name, account, booked, final_issue: replay.forecast() }
}

type Replay {
  mailings: [Mailing],
  name: Str,
  pending: [Event],
  next_mailing: Size = 0,
  account: Account = Account(),
}

// A day's events come before that day's mailing.
fn Replay.advance_through(edit self, last_day: time.Date) {
  while @pending.first() is some(event) and event.date <= last_day {
    @mail_up_to(@mailings.partition_point(mailing => mailing.date < event.date))
    @apply_next_event()
  }

  @mail_up_to(@mailings.partition_point(mailing => mailing.date <= last_day))
}

fn Replay.mail_up_to(edit self, end: Size) {
  for at in @next_mailing..end {
    if not @account.is_receiving() { break }  // Only an event can change that.
    @account.mail(at, @mailings[at].kind.size)
  }

  @next_mailing = end
}

fn Replay.apply_next_event(edit self) {
  event = @pending[0]
  @pending = @pending[1..]
  {
    match event.action {
      :pay(price, issues) => @account.pay(event.date, price, issues)
      :pause => @account.pause()
      :resume => @account.resume()
      :cancel => @account.cancel(event.date)
    }
  } catch refusal {
    message = "can't {event.action.word()} on {event.date}: {@name} {refusal.reason}"
    fail Mistake { line: event.line, message }
  }
}

// The forecast is the same replay carried on to the end, so it can't disagree with later reports.
fn Replay.forecast(edit self) -> FinalIssue {
  if @mailings.last() is some(last) { @advance_through(last.date) }

  var outlasts_calendar = @account.is_receiving()
  while not @pending.is_empty() {
    @apply_next_event()
    if @account.is_receiving() { outlasts_calendar = true }
  }

  issues_left = @account.remaining()
  if issues_left > 0 {
    return if @account.standing == :paused { :paused } else { :after_calendar(issues_left) }
  }

  if outlasts_calendar { return :canceled_after_calendar }
  if @account.deliveries.last() is some(last) { :known(last.mailing) } else { :no_issue }
}
