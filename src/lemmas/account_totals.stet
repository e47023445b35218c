// Lemmas that tie an account's totals to the books.
part of books

// An account that has what it's entitled to on a day adds up to that day's books.
pub proof fn totals_are_the_books(
  totals: Totals,
  account: Account,
  mailings: [Mailing],
  events: [Event],
  day: time.Date,
) {
  spec past = events_through(events, day)
  spec mailed = mailings_through(mailings, day)

  require totals.are_of(account) and is_money_recorded(account, mailings, past)
  require are_deliveries_due(account.deliveries, mailings, events, mailed.size)
  require issues_left(account.payments) == owed_after(mailed, past)

  claim books_in(totals) == books_on(mailings, events, day)

  each_copy_is_delivered(account.deliveries, mailings, events, mailed.size)
  remaining_issues_are_newest(account.payments)
  prove totals.bought == purchases_in(past).sum(purchase => purchase.2)
  prove totals.paid.units == purchases_in(past).sum(purchase => purchase.1.units)
  prove totals.canceled == cancellations_in(mailings, past).sum(each => each.issues)
  prove totals.refunded.units == cancellations_in(mailings, past).sum(each => each.cents)
}

// There are as many deliveries as mailings that are due.
proof fn each_copy_is_delivered(
  deliveries: [Delivery],
  mailings: [Mailing],
  events: [Event],
  count: Int,
) {
  require are_deliveries_due(deliveries, mailings, events, count)
  decreases count
  claim deliveries.size == copies_due(mailings, events, count)

  if count > 0 {
    if deliveries.last() is some(last) and last.mailing == count - 1 {
      each_copy_is_delivered(deliveries[..deliveries.size - 1], mailings, events, count - 1)
    } else {
      each_copy_is_delivered(deliveries, mailings, events, count - 1)
    }
  }
}
