// The books for a period, as CSV for a spreadsheet.
import printf
import ./assumptions
import ./calendars { Calendar }
import ./entitlements { all_make_sense }
import ./entries { Entry }
import ./histories { Subscriber }
import ./periods { Period }
import ./reports
import ./sheets { Mistake }
import ./statements { Statement }

const figure_columns = "mailings,opening_issues,bought,delivered,canceled,closing_issues,"
  + "opening_owed,paid,earned,refunded,closing_owed"

// Fails with the same mistakes as the statements do.
pub fn by_subscriber(calendar: Calendar, subscribers: [Subscriber], period: Period) -> Text {
  claim succeeds
    == every subscriber in subscribers { all_make_sense(subscriber.events, subscriber.events.size) }

  var text = "subscriber,status,{figure_columns},final_mailing,assumes\n"
  var total = Entry.empty(), mistakes = List<Mistake>()
  for subscriber in subscribers {
    {
      entry = entries.for_period(calendar, subscriber, period)
      if not entry.has_row { continue }
      statement = statements.prepare(calendar, subscriber, period.through)
      text.add(subscriber_row(calendar, period, statement, entry))
      total.add(entry)
    } catch mistake {
      mistakes.push(mistake)
    }
  }

  sheets.fail_if_any(mistakes)
  assumes = assumptions.wording(total.gaps(calendar, period))
  text.add(",total,{figure_cells(total)},,{assumes}\n")
  text
}

// Each row is the total of a ledger for its days. It fails as `by_subscriber` does.
pub fn by_month(calendar: Calendar, subscribers: [Subscriber], period: Period) -> Text {
  claim succeeds
    == every subscriber in subscribers { all_make_sense(subscriber.events, subscriber.events.size) }

  months = period.months()
  last_days = months.map(month => month.through)
  var totals = List.filled(months.size, Entry.empty()), mistakes = List<Mistake>()
  for subscriber in subscribers {
    // Nobody has a row before their first event, so an early start to the period costs nothing.
    first = last_days.partition_point(day => {
      subscriber.events.first() is some(event) and day < event.date
    })

    found = entries.for_parts(
      calendar,
      subscriber,
      period.eve(),
      last_days[first..],
    ) catch mistake {
      mistakes.push(mistake)
      continue
    }

    for at, entry in found { totals[first + at].add(entry) }
  }

  sheets.fail_if_any(mistakes)
  var text = "from,through,{figure_columns},assumes\n"
  for at, month in months {
    assumes = assumptions.wording(totals[at].gaps(calendar, month))
    text.add("{month.from},{month.through},{figure_cells(totals[at])},{assumes}\n")
  }

  text
}

fn subscriber_row(calendar: Calendar, period: Period, statement: Statement, entry: Entry) -> Text {
  name = name_cell(statement.name)
  status = reports.status(statement.account)
  final = if statement.final_issue is :known(at) { calendar.mailings[at].date.text() } else { "" }
  assumes = assumptions.wording(entry.gaps(calendar, period))
  "{name},{status},{figure_cells(entry)},{final},{assumes}\n"
}

fn figure_cells(entry: Entry) -> Text {
  "{entry.mailings},{entry.opening_issues},{entry.bought},{entry.delivered},{entry.canceled},"
    + "{entry.closing_issues},{entry.opening_owed},{entry.paid},{entry.earned},{entry.refunded},"
    + "{entry.closing_owed}"
}

// The csv package's writers escape and quote more cells than the desk wants, so this is by hand. No
// other cell can hold a comma or a quote.
fn name_cell(name: Str) -> Text {
  var cell = printf.replace_control_chars(name)
  if cell.get(0) is some('=' | '+' | '-' | '@') { cell.insert(0, "'") }
  if cell.has(',') or cell.has('"') { "\"{cell.replace(`"`, `""`)}\"" } else { cell }
}
