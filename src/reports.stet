// The report's wording and layout.
import printf
import time
import unicode
import ./accounts { Account, Delivery }
import ./assumptions
import ./calendars { Calendar, Mailing }
import ./entitlements { all_make_sense }
import ./histories { Event, Subscriber }
import ./payments { Payment }
import ./sheets { Mistake }
import ./statements { FinalIssue, Statement }

// Fails with the first event that makes no sense for each subscriber who has one.
pub fn report(calendar: Calendar, subscribers: [Subscriber], as_of: time.Date) -> Text {
  claim succeeds
    == every subscriber in subscribers { all_make_sense(subscriber.events, subscriber.events.size) }

  // Each subscriber in turn is replayed against this calendar, and that statement is written out.
  claim before statements.prepare(against, subscriber, day) {
    against == calendar
      and day == as_of
      and subscribers.get(statements.prepare.calls.size) == subscriber
  }

  claim before statement_text(against, statement) {
    against == calendar and last statements.prepare returned prepared and prepared == statement
  }

  claim if succeeds { statement_text.calls.size == subscribers.size }

  var text = heading(calendar, subscribers, as_of), mistakes = List<Mistake>()
  for subscriber in subscribers {
    statement = statements.prepare(calendar, subscriber, as_of) catch mistake {
      mistakes.push(mistake)
      continue
    }

    text.add("\n" + statement_text(calendar, statement))
  }

  sheets.fail_if_any(mistakes)
  text
}

// A calendar that starts late or is out of date would overstate what's owed, so the heading warns
// of one.
fn heading(calendar: Calendar, subscribers: [Subscriber], as_of: time.Date) -> Text {
  var text = "As of {as_of}\n"
  (some(first), some(last)) = (calendar.mailings.first(), calendar.mailings.last())
    else return text + "The calendar is empty, so nothing counts as mailed.\n"
  if first_day(subscribers) is some(start) and start < first.date {
    text.add("The history begins on {start} and the calendar on {first.date}, ")
    text.add("so nothing counts as mailed in between.\n")
  }

  if last.date < as_of {
    text.add("The calendar ends on {last.date}, so nothing counts as mailed since.\n")
  }

  text
}

fn first_day(subscribers: [Subscriber]) -> time.Date? {
  subscribers.filter_map(subscriber => subscriber.events.first()?.date).min()
}

fn statement_text(calendar: Calendar, statement: Statement) -> Text {
  account = statement.account
  var rows: List<List<Text>> = [["Delivered", delivered_text(account.deliveries)]]
  for run in unbroken_runs(account.deliveries) { rows.push(["", run_text(calendar, run)]) }
  rows.push(["Remaining", account.remaining().with_noun("issue")])
  rows.push(["Final issue", final_issue_text(calendar, statement.final_issue)])
  for refund in account.refunds {
    rows.push([
      "Refund",
      "{refund.amount} for {refund.issues.with_noun("issue")}, canceled on {refund.date}",
    ])
    for gap in assumptions.gaps_for(calendar, refund) {
      rows.push(["", "assumes {assumptions.wording([gap])}"])
    }
  }

  for event in statement.booked {
    rows.push(["Booked", "{event.action.word()} on {event.date}"])
  }

  title = "{printf.replace_control_chars(statement.name)}: {status(account)}\n"
  title + indented(unicode.format_table(rows, []) + payments_table(account.payments))
}

pub fn status(account: Account) -> Str {
  if account.payments.is_empty() { return "not started" }
  match account.standing {
    :active => if account.is_receiving() { "active" } else { "expired" }
    :paused => "paused"
    :canceled => "canceled"
  }
}

fn delivered_text(deliveries: [Delivery]) -> Text {
  used = deliveries.sum(delivery => delivery.used)
  free = deliveries.sum(delivery => delivery.free)
  text = "{used.with_noun("issue")} in {deliveries.size.with_noun("mailing")}"
  if free == 0 { text } else { "{text}, plus {free} free to complete a double" }
}

// Mailings that follow each other in the calendar, by their positions there.
data Run { first: Size, last: Size }

fn unbroken_runs(deliveries: [Delivery]) -> List<Run> {
  var runs = List<Run>()
  for delivery in deliveries {
    if edit runs.last() is some(run) and run.last + 1 == delivery.mailing {
      run.last = delivery.mailing
    } else {
      runs.push(Run { first: delivery.mailing, last: delivery.mailing })
    }
  }

  runs
}

fn run_text(calendar: Calendar, run: Run) -> Text {
  first = mailing_text(calendar.mailings[run.first])
  if run.first == run.last {
    first
  } else {
    "{first} to {mailing_text(calendar.mailings[run.last])}"
  }
}

fn mailing_text(mailing: Mailing) -> Text { "{mailing.name} ({mailing.date})" }

fn final_issue_text(calendar: Calendar, final_issue: FinalIssue) -> Text {
  match final_issue {
    :known(at) => mailing_text(calendar.mailings[at])
    :no_issue => "none"
    :paused => "unknown until the pause ends"
    :after_calendar(issues) => "{issues.with_noun("issue")} past the end of the calendar"
    :paused_after_calendar => "unknown until the calendar reaches the pause"
    :canceled_after_calendar => "unknown until the calendar reaches the cancellation"
  }
}

fn payments_table(payments: [Payment]) -> Text {
  if payments.is_empty() { return "" }
  var rows: List<List<Text>> = [
    ["Payment", "Issues", "Delivered", "Remaining", "Paid", "Earned", "Refunded", "Owed"],
  ]
  for payment in payments {
    counts = [payment.bought, payment.delivered, payment.remaining]
    amounts = [payment.paid, payment.earned(), payment.refunded(), payment.owed()]
    rows.push(
      ["{payment.date}"]
        + counts.map(count => count.with_commas())
        + amounts.map(amount => amount.text())
    )
  }

  unicode.format_table(rows, [:left, :right, :right, :right, :right, :right, :right, :right])
}

fn indented(text: Str) -> Text { text.lines().map(line => "  {line}\n").join("") }
