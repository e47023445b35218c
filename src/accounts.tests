fn day() -> time.Date { time.date(Moment.epoch()) }

fn paid_for(purchases: [(Price, IssuesBought)]) -> Account {
  var account = Account()
  for (price, issues) in purchases { account.pay(day(), price, issues) }
  account
}

fn Account.remaining_by_payment(self) -> List<Int> { @payments.map(payment => payment.remaining) }

test "a double issue is one mailing that uses two" {
  var account = paid_for([(12.00, 4)])
  account.mail(0, 1)
  account.mail(1, 2)
  expect account.remaining() == 1
  expect account.deliveries
    == [Delivery { mailing: 0, used: 1, free: 0 }, Delivery { mailing: 1, used: 2, free: 0 }]
}

test "a double issue can use the end of one payment and the start of the next" {
  var account = paid_for([(3.00, 1), (20.00, 4)])
  account.mail(0, 2)
  expect account.remaining_by_payment() == [0, 3]
}

test "the last issue buys a whole double, and a later renewal isn't charged for it" {
  var account = paid_for([(3.00, 1)])
  account.mail(0, 2)
  account.pay(day(), 20.00, 4)
  expect account.deliveries == [Delivery { mailing: 0, used: 1, free: 1 }]
  expect account.remaining_by_payment() == [0, 4]
}

test "nothing is mailed once the issues run out" {
  var account = paid_for([(3.00, 1)])
  account.mail(0, 1)
  account.mail(1, 1)
  expect account.deliveries.size == 1
}

test "a pause saves the issues for later, and a renewal doesn't end it" {
  var account = paid_for([(6.00, 2)])
  account.pause(day())
  account.mail(0, 1)
  account.pay(day(), 6.00, 2)
  account.mail(1, 2)
  expect account.remaining() == 4
  account.resume(day())
  account.mail(2, 1)
  expect account.deliveries == [Delivery { mailing: 2, used: 1, free: 0 }]
}

test "each issue is refunded at the price of the payment that bought it" {
  var account = paid_for([(10.00, 3), (20.00, 4)])
  account.mail(0, 1)
  account.cancel(day())
  origin = Origin { oldest_paid: day(), due_since: day() }
  expect account.refunds == [Refund { origin, date: day(), issues: 6, amount: 26.66 }]
  expect account.remaining() == 0
}

test "a payment after a cancellation starts afresh, and nothing is refunded twice" {
  var account = paid_for([(10.00, 3)])
  account.pause(day())
  account.cancel(day())
  account.mail(0, 1)
  account.pay(day(), 20.00, 4)
  account.mail(1, 1)
  account.cancel(day())
  expect account.refunds.map(refund => refund.amount) == [10.00, 15.00]
}

test "an event that makes no sense is refused" {
  var account = Account()
  expect account.pause(day()) fails :never_paid
  expect account.resume(day()) fails :never_paid
  expect account.cancel(day()) fails :never_paid
  account.pay(day(), 10.00, 3)
  expect account.resume(day()) fails :not_paused
  account.pause(day())
  expect account.pause(day()) fails :paused
  account.cancel(day())
  expect account.pause(day()) fails :canceled
  expect account.resume(day()) fails :canceled
  expect account.cancel(day()) fails :canceled
}
