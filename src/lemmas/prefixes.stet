// Lemmas that turn a choice of events or mailings by date into the front of their list. The replay
// counts positions, while the definitions compare dates.
part of entitlements

pub proof fn events_through_is_prefix(events: [Event], day: time.Date, count: Int) {
  require 0 <= count <= events.size
  require every at, event in events { (at < count) == (event.date <= day) }
  claim events_through(events, day) == events[..count]
}

pub proof fn mailings_through_is_prefix(mailings: [Mailing], day: time.Date, count: Int) {
  require 0 <= count <= mailings.size
  require every at, mailing in mailings { (at < count) == (mailing.date <= day) }
  claim mailings_through(mailings, day) == mailings[..count]
}

pub proof fn mailings_before_is_prefix(mailings: [Mailing], day: time.Date, count: Int) {
  require 0 <= count <= mailings.size
  require every at, mailing in mailings { (at < count) == (mailing.date < day) }
  claim mailings.filter(mailing => mailing.date < day) == mailings[..count]
}

// If the events are in order, those up to a day are at the front.
pub proof fn past_events_come_first(events: [Event], day: time.Date) {
  require histories.are_in_order(events)

  spec past = events_through(events, day)
  claim past.size <= events.size and past == events[..past.size]
  claim every at, event in events { (at < past.size) == (event.date <= day) }

  events_through_is_prefix(
    events,
    day,
    events.find_where(event => event.date > day) else events.size,
  )
}

// If the mailings are in order, those up to a day are at the front.
pub proof fn past_mailings_come_first(mailings: [Mailing], day: time.Date) {
  require calendars.are_in_order(mailings)

  spec past = mailings_through(mailings, day)
  claim past.size <= mailings.size and past == mailings[..past.size]
  claim every at, mailing in mailings { (at < past.size) == (mailing.date <= day) }
}
