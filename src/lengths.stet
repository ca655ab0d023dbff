// What the length of a term or a total means, in twelfths of a day. This is for claims alone, and
// shares nothing with the arithmetic in term.stet, which it checks.
must only panic explicitly

import ./term { Term, Total }

// A year is 365 days, and a month is a twelfth of a year.
pub spec fn period_length(years: Int, months: Int, days: Int) -> Int {
  12 * 365 * years + 365 * months + 12 * days
}

// Life counts as more than the years, months and days of any total can come to. So of two lengths,
// the greater has more life terms, or else as many and a longer rest. The code never uses this.
pub spec fn life_length() -> Int { 1 << 128 }

pub spec fn term_length(given: Term) -> Int {
  :fixed(length) = given else return life_length()
  period_length(length.years, length.months, length.days)
}

pub spec fn rest_length(total: Total) -> Int {
  period_length(total.years, total.months, total.days)
}

pub spec fn total_length(total: Total) -> Int { total.lives * life_length() + rest_length(total) }

pub proof fn life_outlasts_any_years(a: Total, b: Total) {
  claim (total_length(a) < total_length(b))
    == (a.lives < b.lives or a.lives == b.lives and rest_length(a) < rest_length(b))
}
