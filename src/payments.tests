fn after_deliveries(paid: Price, bought: IssuesBought, deliveries: Int) -> Payment {
  require deliveries <= bought

  var payment = Payment(time.date(Moment.epoch()), paid, bought)
  for _ in 0..deliveries { payment.deliver_one() }
  payment
}

fn Payment.amounts(self) -> Text { "{@earned()} {@refunded()} {@owed()}" }

test "a leftover cent is earned, and not refunded" {
  var payment = after_deliveries(10.00, 3, 1)
  expect payment.amounts() == "3.34 0.00 6.66"
  expect payment.cancel() == 6.66
  expect payment.amounts() == "3.34 6.66 0.00"
}

test "a second cancellation refunds nothing" {
  var payment = after_deliveries(10.00, 3, 0)
  expect payment.cancel() == 10.00
  expect payment.cancel() == 0
  expect payment.amounts() == "0.00 10.00 0.00"
}

expect after_deliveries(10.00, 3, 3).amounts() == "10.00 0.00 0.00"
expect after_deliveries(0.01, 12, 1).amounts() == "0.01 0.00 0.00"
expect after_deliveries(0, 12, 5).amounts() == "0.00 0.00 0.00"

test "the largest price and count don't overflow" {
  payment = after_deliveries(Money.units(Int.max_value()), Int.max_value(), 1)
  expect payment.amounts() == "0.01 0.00 92233720368547758.06"
}
