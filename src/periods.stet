// The days that a ledger covers.
import time

// Both days are included.
pub data Period { from: time.Date, through: time.Date } where from <= through

// The day before the period, unless it begins on the first date that there is.
pub fn Period.eve(self) -> time.Date? { @from.plus_days(-1) }
