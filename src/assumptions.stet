// The "assumes" warnings: which days a figure depends on that the calendar says nothing about, and
// the words for them.
import time
import ./accounts { Origin, Refund }
import ./calendars { Calendar }

// Days that the calendar says nothing about. A figure that depends on them assumes that nothing was
// mailed then.
pub type Gap = before(time.Date) | after(time.Date) | every_day

// The gaps that a refund warns of.
pub fn gaps_for(calendar: Calendar, refund: Refund) -> List<Gap> {
  if refund.issues == 0 { [] } else { gaps_between(calendar, refund.origin, refund.date) }
}

// The gaps to warn of, in order, for figures that go back to `origin` and run through `last_day`.
pub fn gaps_between(calendar: Calendar, origin: Origin, last_day: time.Date) -> List<Gap> {
  (some(first), some(last)) =
    (calendar.mailings.first(), calendar.mailings.last()) else return [:every_day]
  has_early_payment = origin.oldest_paid is some(paid) and paid < first.date
  was_due_early = origin.due_since is some(due) and due < first.date
  ends_late = last_day > last.date

  // A used-up payment gets no warning, unless a figure that it could still change would have none.
  var gaps = List<Gap>()
  if has_early_payment or (was_due_early and not ends_late) { gaps.push(:before(first.date)) }
  if ends_late { gaps.push(:after(last.date)) }
  gaps
}

// What a figure with those gaps assumes. It's blank if there are none.
pub fn wording(gaps: [Gap]) -> Text {
  match gaps {
    [] => ""
    [:every_day] => "nothing was mailed"
    [:before(first)] => "nothing was mailed before {first}"
    [:after(last)] => "nothing was mailed after {last}"
    [:before(first), :after(last)] => "nothing was mailed before {first} or after {last}"
    else => panic("gaps_between gives no other list")
  }
}
