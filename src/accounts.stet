// One subscriber's payments, and the rules for what each event and each mailing does to them.
part lemmas/payment_sums

import time
import ./payments { Count, IssuesBought, Money, Payment, Price }

// How many issues a mailing counts as.
pub type MailingSize = Int where 1 <= it <= 2

// `mailing` is a position in the calendar. `free` is the part of it that no payment covered.
pub data Delivery { mailing: Size, used: MailingSize, free: Count }

// How far back the issues that are owed go. Both dates are none if no issues are. No count or
// amount depends on this. It's kept only for the "assumes" warnings: assumptions.stet compares its
// dates with the calendar's first, to find whether a figure depends on a `Gap` in the calendar.
pub data Origin {
  // The date of the oldest payment that has issues left.
  oldest_paid: time.Date? = none,
  // The first day on which a mailing would have been sent, since the issues last ran out. It can be
  // before `oldest_paid`, since a mailing that ends a payment sooner starts its renewal sooner too.
  due_since: time.Date? = none,
}

pub data Refund { origin: Origin, date: time.Date, issues: Int, amount: Money }

// The mailings sent so far, and each column of the payments added up.
pub data Totals {
  mailings: Int = 0,
  bought: Int = 0,
  delivered: Int = 0,
  canceled: Int = 0,
  remaining: Int = 0,
  paid: Money = 0,
  earned: Money = 0,
  refunded: Money = 0,
  owed: Money = 0,
}

pub type Standing = active | paused | canceled

// Why an event makes no sense for an account. That usually means a mistyped name or date.
pub table Refusal | reason: Str {
  never_paid      | "has made no payment by then"
  paused          | "is already paused"
  not_paused      | "isn't paused"
  canceled        | "has canceled, and hasn't paid since"
}

pub type Account {
  pub readonly standing: Standing = :active,
  pub readonly payments: List<Payment> = [],
  pub readonly deliveries: List<Delivery> = [],
  pub readonly refunds: List<Refund> = [],
  // The position of the oldest payment that has issues left, or the list's size if none has.
  oldest_open: Size = 0,
  // As in Origin, and so only for the "assumes" warnings.
  pub readonly due_since: time.Date? = none,
}
  claim @oldest_open <= @payments.size
  claim every at, payment in @payments { (payment.remaining == 0) == (at < @oldest_open) }
  // A payment isn't touched until all the earlier ones are used up.
  claim every at, payment in @payments {
    if at > @oldest_open { payment.delivered == 0 }
  }
  // The payments were charged for just what was mailed.
  claim @payments.sum(payment => payment.delivered) == @deliveries.sum(delivery => delivery.used)
  // The refunds handed out are just what the payments record as refunded.
  claim @refunds.sum(refund => refund.issues) == @payments.sum(payment => payment.canceled)
  claim @refunds.sum(refund => refund.amount.units)
    == @payments.sum(payment => cents_for(payment, payment.canceled))
  claim if @standing == :canceled { @oldest_open == @payments.size }
  claim if @oldest_open == @payments.size { @due_since is none }

pub spec fn issues_left(payments: [Payment]) -> Int { payments.sum(payment => payment.remaining) }

// The price in cents of some of a payment's issues, rounded down.
pub spec fn cents_for(payment: Payment, issues: Int) -> Int {
  payment.paid.units * issues / payment.bought
}

// What's left of a payment once its undelivered issues are priced.
pub spec fn cents_earned(payment: Payment) -> Int {
  payment.paid.units - cents_for(payment, payment.bought - payment.delivered)
}

// Nothing that was mailed, bought, earned or refunded has been taken back, and each mailing since
// has used an issue.
pub spec fn Account.has_grown_from(self, before: Account) -> Bool {
  @deliveries.size >= before.deliveries.size
    and @payments.sum(each => each.bought) >= before.payments.sum(each => each.bought)
    and @payments.sum(each => each.delivered) - before.payments.sum(each => each.delivered)
      >= @deliveries.size - before.deliveries.size
    and @payments.sum(each => each.canceled) >= before.payments.sum(each => each.canceled)
    and @payments.sum(each => each.paid.units) >= before.payments.sum(each => each.paid.units)
    and @payments.sum(each => cents_earned(each)) >= before.payments.sum(each => cents_earned(each))
    and @refunds.sum(each => each.amount.units) >= before.refunds.sum(each => each.amount.units)
}

pub spec fn Totals.are_of(self, account: Account) -> Bool {
  @mailings == account.deliveries.size
    and @bought == account.payments.sum(payment => payment.bought)
    and @delivered == account.payments.sum(payment => payment.delivered)
    and @canceled == account.payments.sum(payment => payment.canceled)
    and @remaining == issues_left(account.payments)
    and @paid.units == account.payments.sum(payment => payment.paid.units)
    and @earned.units == account.payments.sum(payment => cents_earned(payment))
    and @refunded.units == account.refunds.sum(refund => refund.amount.units)
    and @owed.units == account.payments.sum(payment => cents_for(payment, payment.remaining))
}

pub spec fn Totals.add_up(self) -> Bool {
  @remaining >= 0
    and @owed >= 0
    and @delivered + @canceled + @remaining == @bought
    and @earned.units + @refunded.units + @owed.units == @paid.units
}

// The same purchases, whatever has become of their issues.
spec fn are_same_purchases(before: [Payment], after: [Payment]) -> Bool {
  before.size == after.size and every at in 0..before.size {
    before[at].date == after[at].date
      and before[at].paid == after[at].paid
      and before[at].bought == after[at].bought
  }
}

pub fn Account.new() -> Account {
  claim result.payments.is_empty() and result.deliveries.is_empty() and result.refunds.is_empty()
  claim result.standing == :active

  Account {}
}

pub fn Account.remaining(self) -> Int {
  claim result == issues_left(@payments)

  @payments.sum(payment => payment.remaining)
}

pub fn Account.totals(self) -> Totals {
  claim result.are_of(self) and result.add_up()

  proof payments_add_up(@payments)
  proof amounts_are_in_cents(@payments)
  Totals {
    mailings: @deliveries.size,
    bought: @payments.sum(payment => payment.bought),
    delivered: @payments.sum(payment => payment.delivered),
    canceled: @payments.sum(payment => payment.canceled),
    remaining: @remaining(),
    paid: @payments.sum(payment => payment.paid),
    earned: @payments.sum(payment => payment.earned()),
    refunded: @payments.sum(payment => payment.refunded()),
    owed: @payments.sum(payment => payment.owed()),
  }
}

pub fn Account.is_receiving(self) -> Bool {
  claim result == (@standing == :active and issues_left(@payments) > 0)

  @standing == :active and @oldest_open < @payments.size
}

pub fn Account.origin(self) -> Origin {
  claim result.oldest_paid == @payments.first_where(payment => payment.remaining > 0)?.date
  claim result.due_since == @due_since

  Origin { oldest_paid: @payments.get(@oldest_open)?.date, due_since: @due_since }
}

// A payment restarts a canceled subscription, but doesn't end a pause.
pub fn Account.pay(edit self, date: time.Date, price: Price, issues: IssuesBought) {
  claim @payments == old @payments + [Payment(date, price, issues)]
  claim @deliveries == old @deliveries and @refunds == old @refunds
  claim @standing == if old @standing == :paused { :paused } else { :active }
  claim @due_since == if @standing == :paused { old @due_since } else { (old @due_since) else date }
  claim @has_grown_from(old self)

  @payments.push(Payment(date, price, issues))
  if @standing == :canceled { @standing = :active }
  if @is_receiving() { @due_since = @due_since else date }
}

pub fn Account.pause(edit self, date: time.Date) {
  claim succeeds == (not (old @payments).is_empty() and old @standing == :active)
  claim self
    == if succeeds {
      Account { ..old self, standing: :paused, due_since: @due_since }
    } else {
      old self
    }

  claim if succeeds {
    @due_since == if old @due_since == date { none } else { old @due_since }
  }

  @check_is_subscribed()
  if @standing == :paused { fail Refusal.paused }
  @standing = :paused
  if @due_since == date { @due_since = none }  // The pause comes before that day's mailing.
}

pub fn Account.resume(edit self, date: time.Date) {
  claim succeeds == (not (old @payments).is_empty() and old @standing == :paused)
  claim self
    == if succeeds {
      Account { ..old self, standing: :active, due_since: @due_since }
    } else {
      old self
    }

  claim if succeeds {
    @due_since == if issues_left(@payments) == 0 { none } else { (old @due_since) else date }
  }

  @check_is_subscribed()
  if @standing != :paused { fail Refusal.not_paused }
  @standing = :active
  if @is_receiving() { @due_since = @due_since else date }
}

// Refunds every remaining issue, each at the price of the payment that bought it.
pub fn Account.cancel(edit self, date: time.Date) {
  claim succeeds == (not (old @payments).is_empty() and old @standing != :canceled)
  claim if fails {
    self == old self
  } else {
    @standing == :canceled
      and issues_left(@payments) == 0
      and @refunds.last() is some(refund)
      and @refunds == old @refunds + [refund]
      and refund.origin == (old self).origin()
      and refund.date == date
      and refund.issues == issues_left(old @payments)
      and refund.amount.units
        == (old @payments).sum(payment => cents_for(payment, payment.remaining))
  }

  claim are_same_purchases(old @payments, @payments) and @deliveries == old @deliveries
  claim @has_grown_from(old self)

  @check_is_subscribed()
  var refund = Refund { origin: @origin(), date, issues: 0, amount: 0 }
  for at in @oldest_open..@payments.size {
    refund.issues += @payments[at].remaining
    refund.amount += @payments[at].cancel()
  }

  @refunds.push(refund)
  @oldest_open = @payments.size
  @standing = :canceled
  @due_since = none
}

fn Account.check_is_subscribed(self) {
  if @payments.is_empty() { fail Refusal.never_paid }
  if @standing == :canceled { fail Refusal.canceled }
}

// Sends a mailing, if the subscriber is due one. Someone with one issue left gets the whole of a
// double issue, and its second half is free.
pub fn Account.mail(edit self, mailing: Size, size: MailingSize) {
  spec left = issues_left(old @payments)
  claim if (old self).is_receiving() {
    issues_left(@payments) == left - min(size, left)
      and @deliveries
        == old @deliveries
          + [Delivery { mailing, used: min(size, left), free: max(size - left, 0) }]
  } else {
    self == old self
  }

  claim are_same_purchases(old @payments, @payments)
  claim @standing == old @standing and @refunds == old @refunds
  claim @due_since == if issues_left(@payments) == 0 { none } else { old @due_since }
  claim @has_grown_from(old self)

  if not @is_receiving() { return }
  use_oldest_issue(edit @payments, edit @oldest_open)
  uses_two = size == 2 and @oldest_open < @payments.size
  if uses_two { use_oldest_issue(edit @payments, edit @oldest_open) }
  used = if uses_two { 2 } else { 1 }
  @deliveries.push(Delivery { mailing, used, free: size - used })
  if @oldest_open == @payments.size { @due_since = none }
}

fn use_oldest_issue(edit payments: List<Payment>, edit oldest_open: Size) {
  proved require oldest_open < payments.size and payments[oldest_open].remaining >= 1

  payments[oldest_open].deliver_one()
  if payments[oldest_open].remaining == 0 { oldest_open += 1 }
}

// However often a subscriber pays and cancels, the publisher never hands back more than it took.
pub proof fn refunds_never_exceed_payments(account: Account) {
  claim account.refunds.sum(refund => refund.amount.units)
    <= account.payments.sum(payment => payment.paid.units)
}
