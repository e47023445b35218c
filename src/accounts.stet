// One subscriber's payments, and the rules for what each event and each mailing does to them.
import time
import ./payments { Count, IssuesBought, Payment, Price }

// How many issues a mailing counts as.
pub type MailingSize = Int where 1 <= it <= 2

// `mailing` is a position in the calendar. `free` is the part of it that no payment covered.
pub data Delivery { mailing: Size, used: MailingSize, free: Count }

pub type Account {
  pub readonly payments: List<Payment> = [],
  pub readonly deliveries: List<Delivery> = [],
  // The position of the oldest payment that has issues left, or the list's size if none has.
  oldest_open: Size = 0,
}
  claim @oldest_open <= @payments.size
  claim every at, payment in @payments { (payment.remaining == 0) == (at < @oldest_open) }
  // A payment isn't touched until all the earlier ones are used up.
  claim every at, payment in @payments {
    if at > @oldest_open { payment.delivered == 0 }
  }
  // The payments were charged for just what was mailed.
  claim @payments.sum(payment => payment.delivered) == @deliveries.sum(delivery => delivery.used)

pub spec fn issues_left(payments: [Payment]) -> Int { payments.sum(payment => payment.remaining) }

// The same purchases, whatever has become of their issues.
spec fn are_same_purchases(before: [Payment], after: [Payment]) -> Bool {
  before.size == after.size and every at in 0..before.size {
    before[at].date == after[at].date
      and before[at].paid == after[at].paid
      and before[at].bought == after[at].bought
  }
}

pub fn Account.new() -> Account {
  claim result.payments.is_empty() and result.deliveries.is_empty()

  Account {}
}

pub fn Account.remaining(self) -> Int {
  claim result == issues_left(@payments)

  @payments.sum(payment => payment.remaining)
}

pub fn Account.is_receiving(self) -> Bool {
  claim result == (issues_left(@payments) > 0)

  @oldest_open < @payments.size
}

pub fn Account.pay(edit self, date: time.Date, price: Price, issues: IssuesBought) {
  claim @payments == old @payments + [Payment(date, price, issues)]
  claim @deliveries == old @deliveries

  @payments.push(Payment(date, price, issues))
}

// Sends a mailing, if the subscriber is due one. Someone with one issue left gets the whole of a
// double issue, and its second half is free.
pub fn Account.mail(edit self, mailing: Size, size: MailingSize) {
  spec left = issues_left(old @payments)
  claim if (old self).is_receiving() {
    issues_left(@payments) == left - min(size, left)
      and @deliveries
        == old @deliveries
          + [Delivery { mailing, used: min(size, left), free: max(size - left, 0) }]
  } else {
    self == old self
  }

  claim are_same_purchases(old @payments, @payments)

  if not @is_receiving() { return }
  use_oldest_issue(edit @payments, edit @oldest_open)
  uses_two = size == 2 and @oldest_open < @payments.size
  if uses_two { use_oldest_issue(edit @payments, edit @oldest_open) }
  used = if uses_two { 2 } else { 1 }
  @deliveries.push(Delivery { mailing, used, free: size - used })
}

fn use_oldest_issue(edit payments: List<Payment>, edit oldest_open: Size) {
  proved require oldest_open < payments.size and payments[oldest_open].remaining >= 1

  payments[oldest_open].deliver_one()
  if payments[oldest_open].remaining == 0 { oldest_open += 1 }
}
