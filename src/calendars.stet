// The publication calendar: what is mailed, and when.
import time
import ./accounts { MailingSize }
import ./names
import ./sheets { BadRow, Mistake, Row }

pub table Kind | size: MailingSize {
  single       | 1
  double       | 2
}

const kind_words: List<Str> = Kind.all.map(kind => kind.name)
const any_kind_word: Text = sheets.one_of(kind_words)

pub data Mailing { date: time.Date, name: Text, kind: Kind }

pub type Calendar { pub readonly mailings: List<Mailing> }
  claim are_in_order(@mailings)

// In order of date, with at most one on a day.
pub spec fn are_in_order(mailings: [Mailing]) -> Bool {
  every later in 0..mailings.size {
    every earlier in 0..later { mailings[earlier].date < mailings[later].date }
  }
}

pub fn parse(text: Str) -> Calendar {
  var lines = Map<time.Date, Int>(), mailings = List<Mailing>()
  sheets.each_row(text, ["date", "issue", "kind"], kind_words, row => {
    invariant every each in mailings { lines.has(each.date) }
    invariant every later in 0..mailings.size {
      every earlier in 0..later { mailings[earlier].date != mailings[later].date }
    }

    mailing = parse_mailing(row)

    // A line that was entered twice would cost every subscriber an issue.
    if lines.get(mailing.date) is some(earlier) {
      fail BadRow { message: "line {earlier} already has a mailing on {mailing.date}" }
    }

    lines[mailing.date] = row.line()
    mailings.push(mailing)
  })

  calendar = Calendar { mailings: mailings.sorted_by(mailing => mailing.date) }
  calendar.check_no_issue_repeats(lines)
  calendar
}

// A postponed issue would be charged twice if its old line were kept.
fn Calendar.check_no_issue_repeats(self, lines: Map<time.Date, Int>) {
  named = @mailings.map(mailing => {
    (names.key(mailing.name), lines.get(mailing.date) else panic("each mailing has a line"))
  })

  var mistakes = List<Mistake>()
  for at in 1..named.size {
    (earlier_name, earlier_line) = named[at - 1]
    (name, line) = named[at]
    if name == earlier_name {
      message = "the mailing just before this one, on line {earlier_line}, has the same name"
      mistakes.push(Mistake { line, message })
    }
  }

  sheets.fail_if_any(mistakes)
}

fn parse_mailing(row: Row) -> Mailing {
  Mailing {
    date: row.date("date"),
    name: row.name("issue", :issue),
    kind: Kind.from_name(row.cell("kind").lower_ascii()) else row.reject("kind", any_kind_word),
  }
}
