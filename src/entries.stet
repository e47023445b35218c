// The figures in a ledger's row: how an account stood as a period opened and closed, and what
// happened in between.
import time
import ./accounts { Origin, Totals }
import ./assumptions { Gap }
import ./books {
  Books, books_in, books_on, events_before, is_listed, origin_of_period, origin_on,
  totals_are_the_books,
}
import ./calendars { Calendar, Mailing }
import ./entitlements {
  account_has_origin, all_make_sense, events_through_is_prefix, mailings_through_is_prefix,
}
import ./histories { Event, Subscriber }
import ./payments { Money }
import ./periods { Period }
import ./statements { Replay }

pub type Entry {
  pub readonly mailings: Int = 0,
  pub readonly opening_issues: Int = 0,
  pub readonly bought: Int = 0,
  pub readonly delivered: Int = 0,
  pub readonly canceled: Int = 0,
  pub readonly closing_issues: Int = 0,
  pub readonly opening_owed: Money = 0,
  pub readonly paid: Money = 0,
  pub readonly earned: Money = 0,
  pub readonly refunded: Money = 0,
  pub readonly closing_owed: Money = 0,
  pub readonly has_row: Bool = false,
  // This decides what the row assumes. It covers the issues that are owed as the period opens, and
  // the payments made in it.
  pub readonly origin: Origin = Origin {},
}
  // Every row balances, whether it's a subscriber's, a total or a month's, and none of it is
  // negative.
  claim @opening_issues + @bought - @delivered - @canceled == @closing_issues
  claim @opening_owed.units + @paid.units - @earned.units - @refunded.units == @closing_owed.units
  claim @mailings >= 0 and @opening_issues >= 0 and @closing_issues >= 0
  claim @bought >= 0 and @delivered >= 0 and @canceled >= 0
  claim @opening_owed >= 0 and @closing_owed >= 0
  claim @paid >= 0 and @earned >= 0 and @refunded >= 0
  // Each copy that's sent uses an issue.
  claim @mailings <= @delivered

// It opens and closes with those books, and has all that happened in between.
spec fn Entry.spans(self, opening: Books, closing: Books) -> Bool {
  @opening_issues == opening.remaining
    and @opening_owed.units == opening.owed
    and @closing_issues == closing.remaining
    and @closing_owed.units == closing.owed
    and @mailings == closing.mailings - opening.mailings
    and @bought == closing.bought - opening.bought
    and @canceled == closing.canceled - opening.canceled
    and @paid.units == closing.paid - opening.paid
    and @refunded.units == closing.refunded - opening.refunded
}

// It's what the two files give for the days after `eve`, through `last_day`.
pub spec fn Entry.is_for(
  self,
  mailings: [Mailing],
  events: [Event],
  eve: time.Date?,
  last_day: time.Date,
) -> Bool {
  opaque

  @spans(books_on(mailings, events, eve), books_on(mailings, events, last_day))
    and @has_row == is_listed(mailings, events, eve, last_day)
    and @origin == origin_of_period(mailings, events, eve, last_day)
}

// The entry for someone who has no row, and the total of no rows.
pub fn Entry.empty() -> Entry { Entry {} }

// The gaps in the calendar that this entry's row warns of.
pub fn Entry.gaps(self, calendar: Calendar, period: Period) -> List<Gap> {
  if @has_row { assumptions.gaps_between(calendar, @origin, period.through) } else { [] }
}

// A total keeps the earliest dates, so it has every gap that one of its rows has.
pub fn Entry.add(edit self, other: Entry) {
  @mailings += other.mailings
  @opening_issues += other.opening_issues
  @bought += other.bought
  @delivered += other.delivered
  @canceled += other.canceled
  @closing_issues += other.closing_issues
  @opening_owed += other.opening_owed
  @paid += other.paid
  @earned += other.earned
  @refunded += other.refunded
  @closing_owed += other.closing_owed
  @has_row = @has_row or other.has_row
  @origin.oldest_paid = earlier_of(@origin.oldest_paid, other.origin.oldest_paid)
  @origin.due_since = earlier_of(@origin.due_since, other.origin.due_since)
}

fn earlier_of(one: time.Date?, other: time.Date?) -> time.Date? {
  if one is some(date) { min(date, other else date) } else { other }
}

// Amounts are differences between two statements, so no split of a period can round them anew.
fn Entry.between(opening: Totals, closing: Totals, has_row: Bool, origin: Origin) -> Entry {
  proved require opening.add_up() and closing.add_up() and closing.mailings >= opening.mailings
  proved require closing.bought >= opening.bought and closing.paid >= opening.paid
  proved require closing.delivered >= opening.delivered and closing.earned >= opening.earned
  proved require closing.canceled >= opening.canceled and closing.refunded >= opening.refunded
  proved require closing.delivered - opening.delivered >= closing.mailings - opening.mailings
  claim result.spans(books_in(opening), books_in(closing))
  claim result.has_row == has_row and result.origin == origin

  Entry {
    mailings: closing.mailings - opening.mailings,
    opening_issues: opening.remaining,
    bought: closing.bought - opening.bought,
    delivered: closing.delivered - opening.delivered,
    canceled: closing.canceled - opening.canceled,
    closing_issues: closing.remaining,
    opening_owed: opening.owed,
    paid: closing.paid - opening.paid,
    earned: closing.earned - opening.earned,
    refunded: closing.refunded - opening.refunded,
    closing_owed: closing.owed,
    has_row,
    origin,
  }
}

// Fails with a Mistake at the first event that makes no sense, even one that's outside the period.
pub fn for_period(calendar: Calendar, subscriber: Subscriber, period: Period) -> Entry {
  claim succeeds == all_make_sense(subscriber.events, subscriber.events.size)
  claim if succeeds {
    result.is_for(calendar.mailings, subscriber.events, period.eve(), period.through)
  }

  for_parts(calendar, subscriber, period.eve(), [period.through])[0]
}

// The entries for periods that follow each other, from one replay. The first opens at the end of
// `eve`, and each of the others as the one before it closed. It fails as `for_period` does.
pub fn for_parts(
  calendar: Calendar,
  subscriber: Subscriber,
  eve: time.Date?,
  last_days: [time.Date],
) -> List<Entry> {
  require last_days.is_sorted()
  require eve is not some(day) or last_days.all(last_day => day <= last_day)
  claim succeeds == all_make_sense(subscriber.events, subscriber.events.size)
  claim if succeeds { are_parts(result, calendar, subscriber, eve, last_days) }

  var replay = Replay(calendar, subscriber), found = List<Entry>()
  found.reserve(last_days.size)
  var totals = if eve is some(day) { totals_through(edit replay, day) } else { Totals {} }
  for at, last_day in last_days {
    // The replay stands on the eve of this part,
    invariant has_reached(replay, totals, eve_of_part(eve, last_days, at))

    // and the earlier parts have their entries.
    invariant are_parts(found, calendar, subscriber, eve, last_days[..at])

    found.push(
      next_entry(edit replay, edit totals, last_day, proof_only(eve_of_part(eve, last_days, at)))
    )
  }

  replay.check_later_events()
  found
}

spec fn are_parts(
  parts: [Entry],
  calendar: Calendar,
  subscriber: Subscriber,
  eve: time.Date?,
  last_days: [time.Date],
) -> Bool {
  parts.size == last_days.size and every at, part in parts {
    part.is_for(
      calendar.mailings,
      subscriber.events,
      eve_of_part(eve, last_days, at),
      last_days[at],
    )
  }
}

spec fn eve_of_part(eve: time.Date?, last_days: [time.Date], at: Int) -> time.Date? {
  last_days.get(at - 1) else eve
}

// The replay stands at the end of that day, or at its start if there's none, with those totals.
spec fn has_reached(replay: Replay, totals: Totals, day: time.Date?) -> Bool {
  opaque

  totals.are_of(replay.account)
    and totals.add_up()
    and books_in(totals) == books_on(replay.mailings, replay.events, day)
    and replay.account.origin() == origin_on(replay.mailings, replay.events, day)
    and events_before(replay.events, day) == replay.events[..replay.next_event]
    and if day is some(last_day) {
      every at, event in replay.events { (at < replay.next_event) == (event.date <= last_day) }
        and every at in 0..replay.next_mailing { replay.mailings[at].date <= last_day }
    } else {
      replay.next_event == 0 and replay.next_mailing == 0
    }
}

// Carries the replay and its totals on to the end of `last_day`.
fn next_entry(
  edit replay: Replay,
  edit totals: Totals,
  last_day: time.Date,
  eve: ProofOnly<time.Date?>,
) -> Entry {
  proved require has_reached(replay, totals, eve) and if eve is some(day) { day <= last_day }
  claim if succeeds {
    has_reached(replay, totals, last_day)
      and result.is_for(replay.mailings, replay.events, eve, last_day)
  }

  has_row = gets_row(replay, totals, last_day, eve)
  origin = origin_for_row(replay, proof_only(totals), last_day, eve)
  opening = totals
  totals = totals_through(edit replay, last_day)
  Entry.between(opening, totals, has_row, origin)
}

fn totals_through(edit replay: Replay, day: time.Date) -> Totals {
  proved require every at in 0..replay.next_mailing { replay.mailings[at].date <= day }
  proved require every at in 0..replay.next_event { replay.events[at].date <= day }
  claim if succeeds { has_reached(replay, result, day) }

  replay.advance_through(day)
  totals = replay.account.totals()
  proof events_through_is_prefix(replay.events, day, replay.next_event)
  proof mailings_through_is_prefix(replay.mailings, day, replay.next_mailing)
  proof totals_are_the_books(totals, replay.account, replay.mailings, replay.events, day)
  proof account_has_origin(
    replay.account,
    replay.mailings[..replay.next_mailing],
    replay.events[..replay.next_event],
  )
  totals
}

// There's a row for someone who is owed an issue as the period opens, or has an event in it.
fn gets_row(
  replay: Replay,
  opening: Totals,
  last_day: time.Date,
  eve: ProofOnly<time.Date?>,
) -> Bool {
  proved require has_reached(replay, opening, eve)
  claim result == is_listed(replay.mailings, replay.events, eve, last_day)

  has_event = replay.events.get(replay.next_event) is some(event) and event.date <= last_day
  opening.remaining > 0 or has_event
}

fn origin_for_row(
  replay: Replay,
  opening: ProofOnly<Totals>,
  last_day: time.Date,
  eve: ProofOnly<time.Date?>,
) -> Origin {
  proved require has_reached(replay, opening, eve)
  claim result == origin_of_period(replay.mailings, replay.events, eve, last_day)

  origin = replay.account.origin()
  if origin.oldest_paid is not none { return origin }
  for event in replay.events[replay.next_event..] {
    if event.date > last_day { break }
    if event.action is :pay(_, _) { return Origin { oldest_paid: event.date } }
  }

  Origin {}
}
