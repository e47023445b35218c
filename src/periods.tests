import ./fixtures { day }

fn months_of(from: Str, through: Str) -> Text {
  period = Period { from: day(from), through: day(through) }
  period.months().map(month => "{month.from} {month.through}").join(", ")
}

test months_of {
  "2027-04-10", "2027-04-10" => "2027-04-10 2027-04-10"
  "2027-12-31", "2028-01-01" => "2027-12-31 2027-12-31, 2028-01-01 2028-01-01"
  "2100-02-01", "2100-03-31" => "2100-02-01 2100-02-28, 2100-03-01 2100-03-31"
  "0000-01-01", "0000-02-29" => "0000-01-01 0000-01-31, 0000-02-01 0000-02-29"
  "9999-11-30", "9999-12-31" => "9999-11-30 9999-11-30, 9999-12-01 9999-12-31"
}
