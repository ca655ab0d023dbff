test "a term is counted at 365 days to the year and 30 to the month" {
  expect Term { years: 2, months: 3, days: 4 }.in_days() == 824
  expect Term { months: 12 }.in_days() == 360
  expect describe_lengths() == "A year is 365 days and a month is 30 days."
}

test "a term keeps the judgment's wording" {
  expect Term { months: 18 }.describe() == "18 months"
  expect Term { years: 1, months: 1, days: 1 }.describe() == "1 year, 1 month, 1 day"
  expect Term { years: 1200, days: 400 }.describe() == "1,200 years, 400 days"
  expect Term {}.describe() == "0 days"
}

test "a term's short form leaves out the parts that are 0" {
  expect Term { years: 1, months: 2, days: 3 }.abbreviate() == "1y 2m 3d"
  expect Term { months: 18 }.abbreviate() == "18m" and Term {}.abbreviate() == "0d"
}

test "a total is given in years, months and days, and in days alone" {
  expect describe_total(0) == "0 days"
  expect describe_total(29) == "29 days"
  expect describe_total(30) == "1 month (30 days)"
  expect describe_total(364) == "12 months, 4 days (364 days)"
  expect describe_total(365) == "1 year (365 days)"
  expect describe_total(540) == "1 year, 5 months, 25 days (540 days)"
}

test "a total may be too large for 64 bits" {
  expect describe_total(i128(365) * 1_000_000_000_000_000_000)
    == "1,000,000,000,000,000,000 years (365,000,000,000,000,000,000 days)"
}
