// The figures in a ledger's row: how an account stood as a period opened and closed, and what
// happened in between.
import time
import ./accounts { Totals }
import ./calendars { Calendar, Gap }
import ./histories { Subscriber }
import ./payments { Money }
import ./periods { Period }
import ./statements { Replay }

pub type Entry {
  pub readonly mailings: Int = 0,
  pub readonly opening_issues: Int = 0,
  pub readonly bought: Int = 0,
  pub readonly delivered: Int = 0,
  pub readonly canceled: Int = 0,
  pub readonly closing_issues: Int = 0,
  pub readonly opening_owed: Money = 0,
  pub readonly paid: Money = 0,
  pub readonly earned: Money = 0,
  pub readonly refunded: Money = 0,
  pub readonly closing_owed: Money = 0,
  // The first payment since the last cancellation before the period. It's none if there's no row.
  pub readonly first_paid: time.Date? = none,
}

// The entry for someone who has no row, and the total of no rows.
pub fn Entry.empty() -> Entry { Entry {} }

pub fn Entry.has_row(self) -> Bool { @first_paid is not none }

// The days on which a mailing that the calendar doesn't have could change this entry.
pub fn Entry.gaps(self, calendar: Calendar, period: Period) -> List<Gap> {
  if @first_paid is some(date) { calendar.gaps_between(date, period.through) } else { [] }
}

// A total keeps the earliest first payment, so it has every gap that one of its rows has.
pub fn Entry.add(edit self, other: Entry) {
  @mailings += other.mailings
  @opening_issues += other.opening_issues
  @bought += other.bought
  @delivered += other.delivered
  @canceled += other.canceled
  @closing_issues += other.closing_issues
  @opening_owed += other.opening_owed
  @paid += other.paid
  @earned += other.earned
  @refunded += other.refunded
  @closing_owed += other.closing_owed
  if other.first_paid is some(date) { @first_paid = min(date, @first_paid else date) }
}

// Amounts are differences between two statements, so no split of a period can round them anew.
fn Entry.between(opening: Totals, closing: Totals, first_paid: time.Date?) -> Entry {
  Entry {
    mailings: closing.mailings - opening.mailings,
    opening_issues: opening.remaining,
    bought: closing.bought - opening.bought,
    delivered: closing.delivered - opening.delivered,
    canceled: closing.canceled - opening.canceled,
    closing_issues: closing.remaining,
    opening_owed: opening.owed,
    paid: closing.paid - opening.paid,
    earned: closing.earned - opening.earned,
    refunded: closing.refunded - opening.refunded,
    closing_owed: closing.owed,
    first_paid,
  }
}

// Returns the subscriber's entry for each period, from one replay. The periods have to be in order.
// Fails with a Mistake at the first event that makes no sense, even one that's outside them.
pub fn for_periods(calendar: Calendar, subscriber: Subscriber, periods: [Period]) -> List<Entry> {
  var replay = Replay(calendar, subscriber), found = List<Entry>()
  for period in periods { found.push(play_period(edit replay, period)) }
  _ = replay.forecast()  // It checks the later events.
  found
}

fn play_period(edit replay: Replay, period: Period) -> Entry {
  if period.eve() is some(eve) { replay.advance_through(eve) }
  opening = replay.account.totals()
  next_date = replay.events.get(replay.next_event)?.date
  has_event = next_date is some(date) and date <= period.through
  if opening.remaining == 0 and not has_event { return Entry.empty() }

  // For someone who has canceled or never paid, only a payment can come next.
  first_paid = replay.account.first_paid else next_date
  replay.advance_through(period.through)
  Entry.between(opening, replay.account.totals(), first_paid)
}
