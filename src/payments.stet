// One payment, and how its money divides as its issues are delivered or refunded.
import time

pub type Money = Decimal(2)
pub type Price = Money where it >= 0
pub type Count = Int where it >= 0
pub type IssuesBought = Int where it >= 1

// Only counts of issues are stored. Each amount is worked out from the whole price, so rounding
// errors can't pile up from one issue to the next.
pub type Payment {
  pub readonly date: time.Date,
  pub readonly paid: Price,
  pub readonly bought: IssuesBought,
  pub readonly delivered: Count,
  pub readonly remaining: Count,
  pub readonly canceled: Count,
}
  // Each issue is delivered, still owed or refunded, and only one of those.
  claim @delivered + @remaining + @canceled == @bought
  // A cancellation takes all that remained, so a refund is rounded only once.
  claim @canceled == 0 or @remaining == 0

pub fn Payment.new(date: time.Date, paid: Price, bought: IssuesBought) -> Payment {
  claim result.date == date and result.paid == paid and result.bought == bought
  claim result.remaining == bought

  Payment { date, paid, bought, delivered: 0, remaining: bought, canceled: 0 }
}

pub fn Payment.deliver_one(edit self) {
  proved require @remaining >= 1
  claim @delivered == old @delivered + 1 and @remaining == old @remaining - 1
  claim @date == old @date and @paid == old @paid and @bought == old @bought

  @delivered += 1
  @remaining -= 1
}

// Gives up the remaining issues, and returns their refund.
pub fn Payment.cancel(edit self) -> Money {
  claim @remaining == 0 and @delivered == old @delivered
  claim @date == old @date and @paid == old @paid and @bought == old @bought
  claim result == (old self).owed()
  claim @refunded() == (old self).refunded() + result

  refund = @owed()
  @canceled += @remaining
  @remaining = 0
  refund
}

// The value of the delivered issues. It's rounded up, so a leftover cent stays with the publisher.
pub fn Payment.earned(self) -> Money { @share(@delivered, :ceiling) }

// The value of the remaining issues, which is what a cancellation would refund.
pub fn Payment.owed(self) -> Money {
  claim is_share_rounded_down(result, self, @remaining)

  @share(@remaining, :floor)
}

pub fn Payment.refunded(self) -> Money {
  claim is_share_rounded_down(result, self, @canceled)

  @share(@canceled, :floor)
}

fn Payment.share(self, issues: Count, rounding: Round) -> Money {
  proved require issues <= @bought

  // Most payments are untouched or used up, and a monthly ledger prices them all for each month.
  if issues == 0 { return 0 }
  if issues == @bought { return @paid }
  @paid.mul_div(issues, @bought, rounding) else never
}

// `amount` is no more than the exact price of that many issues, and less than a cent below it.
spec fn is_share_rounded_down(amount: Money, payment: Payment, issues: Int) -> Bool {
  amount.units * payment.bought <= payment.paid.units * issues < (amount.units + 1) * payment.bought
}

pub proof fn every_cent_is_accounted_for(payment: Payment) {
  claim payment.earned() + payment.refunded() + payment.owed() == payment.paid
  claim payment.earned() >= 0 and payment.refunded() >= 0 and payment.owed() >= 0
}

pub proof fn nothing_is_earned_before_a_delivery(payment: Payment) {
  claim if payment.delivered == 0 { payment.earned() == 0 }
}
