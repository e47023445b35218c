// The days that a ledger covers.
import time

// Both days are included.
pub data Period { from: time.Date, through: time.Date } where from <= through

// The day before the period, unless it begins on the first date that there is.
pub fn Period.eve(self) -> time.Date? { @from.plus_days(-1) }

// The part of the period in each calendar month that it touches, in order.
pub fn Period.months(self) -> List<Period> {
  @from.year_month().through(@through.year_month()).map(month => Period {
    from: max(@from, month.first_day()),
    through: min(@through, month.last_day()),
  })
}
