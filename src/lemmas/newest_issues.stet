// The oldest issues are used first, so those that remain are the newest. These lemmas say what
// follows for their price and their origin.
part of entitlements

// The remaining issues are worth the price of that many of the newest.
pub proof fn remaining_issues_are_newest(payments: [Payment]) {
  require every later, payment in payments {
    every earlier in 0..later {
      payments[earlier].remaining == 0 or payment.remaining == payment.bought
    }
  }

  decreases payments.size
  claim payments.sum(payment => cents_for(payment, payment.remaining)) == price_of_newest(
    payments.map(payment => (payment.date, payment.paid, payment.bought)),
    issues_left(payments),
  )

  if not payments.is_empty() { remaining_issues_are_newest(payments[..payments.size - 1]) }
}

// An account that has the payments and issues that the files give also has the origin that they
// give.
pub proof fn account_has_origin(account: Account, mailings: [Mailing], events: [Event]) {
  require account.payments.map(payment => (payment.date, payment.paid, payment.bought))
    == purchases_in(events)
  require issues_left(account.payments) == owed_after(mailings, events)
  require account.due_since == due_since_after(mailings, events)
  claim account.origin() == origin_after(mailings, events)

  open_payments_are_newest(account.payments)
}

// The oldest payment with issues left is the oldest that bought one of that many of the newest.
proof fn open_payments_are_newest(payments: [Payment]) {
  require every later, payment in payments {
    every earlier in 0..later {
      payments[earlier].remaining == 0 or payment.remaining == payment.bought
    }
  }

  decreases payments.size
  claim payments.first_where(payment => payment.remaining > 0)?.date == date_of_newest(
    payments.map(payment => (payment.date, payment.paid, payment.bought)),
    issues_left(payments),
  )

  if not payments.is_empty() { open_payments_are_newest(payments[..payments.size - 1]) }
}
