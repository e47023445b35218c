// Lemmas about the columns of an account's payments, once they're added up.
part of accounts

// The payments' amounts add up to what the spec functions give in cents.
pub proof fn amounts_are_in_cents(all: [Payment]) {
  claim all.sum(payment => payment.earned()).units == all.sum(payment => cents_earned(payment))
  claim all.sum(payment => payment.refunded()).units
    == all.sum(payment => cents_for(payment, payment.canceled))
  claim all.sum(payment => payment.owed()).units
    == all.sum(payment => cents_for(payment, payment.remaining))
}

// The cents and the issues of many payments are all accounted for, as those of each one are.
proof fn payments_add_up(all: [Payment]) {
  spec earned = all.sum(payment => cents_earned(payment))
  spec refunded = all.sum(payment => cents_for(payment, payment.canceled))
  spec owed = all.sum(payment => cents_for(payment, payment.remaining))
  claim earned + refunded + owed == all.sum(payment => payment.paid.units) and owed >= 0
  claim all.sum(payment => payment.delivered)
      + all.sum(payment => payment.canceled)
      + issues_left(all)
    == all.sum(payment => payment.bought)
}
