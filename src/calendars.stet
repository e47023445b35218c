// The publication calendar: what is mailed, and when.
import time
import ./accounts { MailingSize }
import ./sheets { BadRow, Row }

pub table Kind | size: MailingSize {
  single       | 1
  double       | 2
}

pub data Mailing { date: time.Date, name: Text, kind: Kind }

// `mailings` is in order of date.
pub type Calendar { pub readonly mailings: List<Mailing> }

pub fn parse(text: Str) -> Calendar {
  var lines = Map<time.Date, Int>()
  mailings = sheets.read_rows(text, ["date", "issue", "kind"], row => {
    mailing = parse_mailing(row)

    // A line that was entered twice would cost every subscriber an issue.
    if lines.get(mailing.date) is some(earlier) {
      fail BadRow { message: "line {earlier} already has a mailing on {mailing.date}" }
    }

    lines[mailing.date] = row.line()
    mailing
  })

  Calendar { mailings: mailings.sorted_by(mailing => mailing.date) }
}

fn parse_mailing(row: Row) -> Mailing {
  Mailing {
    date: row.date("date"),
    name: row.name("issue"),
    kind: Kind.from_name(row.cell("kind").lower_ascii())
      else row.reject("kind", "single or double"),
  }
}
