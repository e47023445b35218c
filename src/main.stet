// entitlements CALENDAR HISTORY [--as-of DATE] [--ledger-from DATE [--monthly]]
//
// Reads the two files and prints the report. No other module uses a port.
import cli
import io
import system
import time
import zone
import ./calendars { Calendar }
import ./histories { Subscriber }
import ./ledgers
import ./periods { Period }
import ./reports
import ./sheets { Mistakes }

// Reports the magazine issues and refunds that each subscriber is owed.
data Options {
  calendar: cli.File,  // CSV with the columns date, issue and kind (single or double)
  // CSV with the columns date, subscriber, event (pay, pause, resume or cancel), issues and amount
  history: cli.File,
  as_of: time.Date?,        // report as of the end of this day, in place of today
  ledger_from: time.Date?,  // print a CSV ledger for the days from this one through the report's
  monthly: Bool,            // give the ledger a row for each month, in place of each subscriber
} where not monthly or ledger_from is not none, "--monthly needs --ledger-from"

Options is cli.Cli {
  calendar as "CALENDAR",
  history as "HISTORY",
  as_of as "--as-of DATE",
  ledger_from as "--ledger-from DATE"
}

type Failure = bad_file(name: Text, found: Mistakes) | cannot_start(Text) | output_lost(Text)

fn read_file(file: cli.File) -> Text {
  bytes = io.read(file.path()) catch e { fail Failure.cannot_start("{e}") }
  if bytes.find_invalid_utf8() is some(at) {
    line = 1 + bytes[..at].count(byte => byte == '\n')
    fail Failure.cannot_start("{file.text()}:{line}: it isn't UTF-8 text")
  }

  bytes.into_text() else never
}

fn today() -> time.Date {
  local = zone.local(system.time_zone()) catch e { fail Failure.cannot_start("{e}") }
  local.to_local(Clock.now()).date
}

// What to print.
type Request = statements(as_of: time.Date) | ledger(Period) | monthly_ledger(Period)

fn Options.request(self) -> Request {
  as_of = @as_of else today()
  from = @ledger_from else return :statements(as_of)
  if from > as_of {
    fail Failure.cannot_start("--ledger-from is after the report's day, {as_of}")
  }

  period = Period { from, through: as_of }
  if @monthly { :monthly_ledger(period) } else { :ledger(period) }
}

spec fn Options.asks_for(self, request: Request) -> Bool {
  match request {
    :statements(day) => @ledger_from is none and if @as_of is some(asked) { day == asked }
    :ledger(period) | :monthly_ledger(period) => @ledger_from == period.from
      and @monthly == (request is :monthly_ledger(_))
      and if @as_of is some(asked) { period.through == asked }
  }
}

fn answer(request: Request, calendar: Calendar, subscribers: [Subscriber]) -> Text {
  claim if succeeds {
    match request {
      :statements(as_of) => reports.report(calendar, subscribers, as_of) returned _
      :ledger(period) => ledgers.by_subscriber(calendar, subscribers, period) returned _
      :monthly_ledger(period) => ledgers.by_month(calendar, subscribers, period) returned _
    }
  }

  match request {
    :statements(as_of) => reports.report(calendar, subscribers, as_of)
    :ledger(period) => ledgers.by_subscriber(calendar, subscribers, period)
    :monthly_ledger(period) => ledgers.by_month(calendar, subscribers, period)
  }
}

fn run(options: Options) {
  // Nothing is printed until both files have been read and replayed without a mistake.
  claim never uses Stdout except [io.with_stdout]
  claim never uses Console except [io.with_stdout]
  claim before io.with_stdout { sheets.each_row never failed }
  claim before io.with_stdout {
    any answer(request, calendar, subscribers) returned _ {
      last calendars.parse returned parsed
        and parsed == calendar
        and last histories.parse returned listed
        and listed == subscribers
        and options.asks_for(request)
    }
  }

  request = options.request()
  calendar_text = read_file(options.calendar)
  history_text = read_file(options.history)
  calendar = calendars.parse(calendar_text) catch found {
    fail Failure.bad_file(options.calendar.text(), found)
  }

  report = answer(request, calendar, histories.parse(history_text)) catch found {
    fail Failure.bad_file(options.history.text(), found)
  }

  io.with_stdout(add => add(report)) catch e {
    fail Failure.output_lost("the report is incomplete: {e.text()}")
  }
}

// Prints the message on standard error, with any control characters escaped.
fn complain(message: Str) { Log.line("entitlements: {system.unquoted_line(message)}") }

fn main() -> u8 {
  options = cli.read<Options>("entitlements") catch e { return cli.report(e) }
  run(options) catch failure {
    match failure {
      :bad_file(name, found) => {
        for mistake in found.all { complain("{name}:{mistake.line}: {mistake.message}") }
        return 1
      }
      :cannot_start(message) => {
        complain(message)
        return 2
      }
      :output_lost(message) => {
        complain(message)
        return 3
      }
    }
  }

  0
}
