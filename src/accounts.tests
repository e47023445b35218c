fn day() -> time.Date { time.date(Moment.epoch()) }

fn paid_for(purchases: [(Price, IssuesBought)]) -> Account {
  var account = Account()
  for (price, issues) in purchases { account.pay(day(), price, issues) }
  account
}

fn Account.remaining_by_payment(self) -> List<Int> { @payments.map(payment => payment.remaining) }

test "a double issue is one mailing that uses two" {
  var account = paid_for([(12.00, 4)])
  account.mail(0, 1)
  account.mail(1, 2)
  expect account.remaining() == 1
  expect account.deliveries
    == [Delivery { mailing: 0, used: 1, free: 0 }, Delivery { mailing: 1, used: 2, free: 0 }]
}

test "a double issue can use the end of one payment and the start of the next" {
  var account = paid_for([(3.00, 1), (20.00, 4)])
  account.mail(0, 2)
  expect account.remaining_by_payment() == [0, 3]
}

test "the last issue buys a whole double, and a later renewal isn't charged for it" {
  var account = paid_for([(3.00, 1)])
  account.mail(0, 2)
  account.pay(day(), 20.00, 4)
  expect account.deliveries == [Delivery { mailing: 0, used: 1, free: 1 }]
  expect account.remaining_by_payment() == [0, 4]
}

test "nothing is mailed once the issues run out" {
  var account = paid_for([(3.00, 1)])
  account.mail(0, 1)
  account.mail(1, 1)
  expect account.deliveries.size == 1
}
