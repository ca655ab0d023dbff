// Terms in years, months and days, and the arithmetic on them, which is all done in days.
must only panic explicitly

pub const days_in_year = 365
pub const days_in_month = 30

// The number of years, months or days in one count's term.
pub type Amount = u32

// A sum of terms. It's wide enough for the longest term on every count that memory could hold.
pub type Days = i128 where it >= 0

// A term as the judgment words it, so 18 months isn't turned into a year and some months.
pub data Term { years: Amount = 0, months: Amount = 0, days: Amount = 0 }

pub fn Term.in_days(self) -> Int {
  // A year is 365 days, and a month is exactly one twelfth of a year.
  claim 12 * result == 365 * (12 * @years + @months) + 12 * @days

  Int(@years) * days_in_year + Int(@months) * days_in_month + @days
}

pub fn Term.describe(self) -> Text { in_words(@years, @months, @days) }

pub fn Term.abbreviate(self) -> Text {
  parts = [(@years, "y"), (@months, "m"), (@days, "d")].filter(((amount, _)) => amount > 0)
  if parts.is_empty() { "0d" } else { parts.map(((amount, unit)) => "{amount}{unit}").join(" ") }
}

pub fn total_in_words(total: Days) -> Text {
  (years, months, days) = split(total)
  in_words(years, months, days)
}

// Words a total, as in "2 years, 1 month (760 days)".
pub fn describe_total(total: Days) -> Text {
  words = total_in_words(total)
  if total < days_in_month { words } else { "{words} ({describe_days(total)})" }
}

pub fn describe_days(total: Days) -> Text { with_unit(total, "day") }

pub fn describe_lengths() -> Text {
  "A year is {days_in_year} days and a month is {days_in_month} days."
}

// Returns as many whole years as fit, then as many whole months, and the days that are left.
fn split(total: Days) -> (Days, Days, Days) {
  claim 365 * result.0 + 30 * result.1 + result.2 == total
  claim 30 * result.1 + result.2 < 365 and result.2 < 30

  rest = total % days_in_year
  (total / days_in_year, rest / days_in_month, rest % days_in_month)
}

fn in_words(years: Days, months: Days, days: Days) -> Text {
  var parts = List<Text>()
  if years > 0 { parts.push(with_unit(years, "year")) }
  if months > 0 { parts.push(with_unit(months, "month")) }
  if days > 0 or parts.is_empty() { parts.push(with_unit(days, "day")) }
  parts.join(", ")
}

fn with_unit(number: Days, unit: Str) -> Text {
  if number == 1 { "1 {unit}" } else { "{number.text().with_commas()} {unit}s" }
}
