test "a term is counted at 365 days to the year, and a twelfth of that to the month" {
  expect Period { years: 2, months: 3, days: 4 }.twelfths() == 825 * 12 + 3
  expect Period { months: 12 }.twelfths() == Period { days: 365 }.twelfths()
  expect describe_lengths() == "A year is 365 days and a month is exactly one twelfth of a year."
}

test "a term keeps the judgment's wording" {
  expect Period { months: 18 }.describe() == "18 months"
  expect Period { years: 1, months: 1, days: 1 }.describe() == "1 year, 1 month, 1 day"
  expect Period { years: 1200, days: 400 }.describe() == "1,200 years, 400 days"
  expect Period {}.describe() == "0 days"
}

test "a term's short form leaves out the parts that are 0" {
  expect Period { years: 1, months: 2, days: 3 }.abbreviate() == "1y 2m 3d"
  expect Period { months: 18 }.abbreviate() == "18m" and Period {}.abbreviate() == "0d"
}

fn total_of(length: Period) -> Text { Total {}.plus(:fixed(length)).describe_with_days() }

test "a total is given in years, months and days, and in days alone" {
  expect total_of(Period {}) == "0 days"
  expect total_of(Period { days: 29 }) == "29 days"
  expect total_of(Period { days: 30 }) == "30 days"
  expect total_of(Period { days: 364 }) == "364 days"
  expect total_of(Period { days: 365 }) == "365 days"
  expect total_of(Period { months: 1 }) == "1 month (30 days)"
  expect total_of(Period { months: 11, days: 31 }) == "11 months, 31 days (365 days)"
  expect total_of(Period { months: 12 }) == "1 year (365 days)"
  expect total_of(Period { months: 18, days: 1 }) == "1 year, 6 months, 1 day (548 days)"
}

test "a total may be too large for 64 bits" {
  expect Total { years: 1_000_000_000_000_000_000 }.describe_with_days()
    == "1,000,000,000,000,000,000 years (365,000,000,000,000,000,000 days)"
}

test "a total with life has no days in parentheses, and leaves out a rest of 0" {
  expect Term.life.describe() == "life" and Term.life.abbreviate() == "life"
  expect Total { lives: 1 }.describe_with_days() == "life"
  expect Total { lives: 1, years: 10 }.describe_with_days() == "life plus 10 years"
  expect Total { lives: 1, days: 1 }.describe_with_days() == "life plus 1 day"
  expect Total { lives: 2 }.describe_with_days() == "2 life terms"
  expect Total { lives: 2 }.plus(:fixed(Period { months: 18 })).describe_with_days()
    == "2 life terms plus 1 year, 6 months"
}
