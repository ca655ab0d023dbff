// Terms, for life or in years, months and days, and the exact arithmetic on them.
must only panic explicitly

const days_in_year = 365
const months_in_year = 12

// The number of years, months or days in one count's term.
pub type Amount = u32

// A sum of amounts. It's wide enough for the longest term on every count that memory could hold.
type Sum = i128 where 0 <= it <= 1 << 110

// A time as the judgment words it, so 18 months isn't turned into a year and some months.
pub data Period { years: Amount = 0, months: Amount = 0, days: Amount = 0 }

pub type Term = fixed(Period) | life

// A term that's imposed. If it has a part to serve, the rest of it is suspended.
pub data Penalty { term: Term, part_to_serve: Period? = none }
  where if part_to_serve is some(served) { served.is_shorter_than(term) } else { true }

// A sum of terms, as it's worded: some life terms, and the rest. Every 12 months have become a
// year, and days have stayed days.
pub data Total { lives: Sum = 0, years: Sum = 0, months: Sum = 0, days: Sum = 0 }
  where months < months_in_year

// Returns the exact length in twelfths of a day, since a month isn't a whole number of days.
pub fn Period.twelfths(self) -> Int {
  claim result == 365 * (12 * @years + @months) + 12 * @days

  Int(Total {}.plus(:fixed(self)).twelfths())
}

// This leaves out the life terms, so compare totals by `rank`.
pub fn Total.twelfths(self) -> i128 {
  // A year is 365 days, and a month is exactly one twelfth of a year.
  claim result == 365 * (12 * @years + @months) + 12 * @days

  (@years * months_in_year + @months) * days_in_year + @days * months_in_year
}

// Any part of a day is dropped. Life has no length in days.
pub fn Total.whole_days(self) -> i128? {
  if @lives > 0 { none } else { @twelfths() / 12 }
}

// A key for sorting with the longest first, so the longer total has the lesser rank. That's the one
// with more life terms, or else the longer rest.
pub fn Total.rank(self) -> (i128, i128) { (-@lives, -@twelfths()) }

pub fn Total.is_longer_than(self, other: Total) -> Bool { @rank() < other.rank() }

pub fn Term.rank(self) -> (i128, i128) { Total {}.plus(self).rank() }

pub fn Period.is_shorter_than(self, other: Term) -> Bool {
  :fixed(length) = other else return true
  @twelfths() < length.twelfths()
}

pub fn Penalty.served(self) -> Term {
  if @part_to_serve is some(served) { :fixed(served) } else { @term }
}

pub fn Total.plus(self, added: Term) -> Total {
  require @twelfths() <= 1 << 109 and @lives <= 1 << 109
  claim match added {
    :life => result == Total { ..self, lives: result.lives } and result.lives == @lives + 1
    :fixed(length) => 12 * result.years + result.months
        == 12 * (@years + length.years) + @months + length.months
      and result.months < 12
      and result.days == @days + length.days
      and result.lives == @lives
  }

  :fixed(length) = added else return Total { ..self, lives: @lives + 1 }
  months = @months + length.months
  Total {
    lives: @lives,
    years: @years + length.years + months / months_in_year,
    months: months % months_in_year,
    days: @days + length.days,
  }
}

pub fn Period.describe(self) -> Text {
  claim result == in_words_spec(@years, @months, @days)

  in_words(@years, @months, @days)
}

pub fn Period.abbreviate(self) -> Text {
  parts = [(@years, "y"), (@months, "m"), (@days, "d")].filter(((amount, _)) => amount > 0)
  if parts.is_empty() { "0d" } else { parts.map(((amount, unit)) => "{amount}{unit}").join(" ") }
}

pub spec fn Term.describe_spec(self) -> [u8] {
  :fixed(length) = self else return "life"
  in_words_spec(length.years, length.months, length.days)
}

pub fn Term.describe(self) -> Text {
  claim result == @describe_spec()

  if self is :fixed(length) { length.describe() } else { "life" }
}

pub fn Term.abbreviate(self) -> Text {
  if self is :fixed(length) { length.abbreviate() } else { @describe() }
}

pub fn Penalty.abbreviate(self) -> Text {
  served = @part_to_serve else return @term.abbreviate()
  "{served.abbreviate()} of {@term.abbreviate()}"
}

pub spec fn Total.describe_spec(self) -> [u8] {
  if @lives == 0 { return in_words_spec(@years, @months, @days) }
  lives = if @lives == 1 { "life".bytes } else { decimal_with_commas(@lives) + " life terms" }
  if @years == 0 and @months == 0 and @days == 0 { return lives }
  lives + " plus " + in_words_spec(@years, @months, @days)
}

pub fn Total.describe(self) -> Text {
  claim result == @describe_spec()

  rest = in_words(@years, @months, @days)
  if @lives == 0 { return rest }
  lives = if @lives == 1 { "life" } else { with_unit(@lives, "life term") }
  if @twelfths() == 0 { lives } else { "{lives} plus {rest}" }
}

pub spec fn Total.describe_with_days_spec(self) -> [u8] {
  if @lives > 0 or @years == 0 and @months == 0 { return @describe_spec() }
  @describe_spec() + " (" + with_unit_spec(365 * @years + 365 * @months / 12 + @days, "day") + ")"
}

// Adds the length in whole days, as in "2 years, 1 month (760 days)". Life has no such length.
pub fn Total.describe_with_days(self) -> Text {
  claim result == @describe_with_days_spec()

  if @lives > 0 or @years == 0 and @months == 0 { return @describe() }
  "{@describe()} ({with_unit(@twelfths() / 12, "day")})"
}

pub fn describe_lengths() -> Text {
  "A year is {days_in_year} days and a month is exactly one twelfth of a year."
}

// Each amount that isn't 0 is written out with its own unit.
pub spec fn in_words_spec(years: Int, months: Int, days: Int) -> [u8] {
  if years == 0 and months == 0 { return with_unit_spec(days, "day") }
  last = if days == 0 { "".bytes } else { ", " + with_unit_spec(days, "day") }
  if months == 0 { return with_unit_spec(years, "year") + last }
  if years == 0 { return with_unit_spec(months, "month") + last }
  with_unit_spec(years, "year") + ", " + with_unit_spec(months, "month") + last
}

fn in_words(years: Sum, months: Sum, days: Sum) -> Text {
  claim result == in_words_spec(years, months, days)

  var parts = List<Text>()
  if years > 0 { parts.push(with_unit(years, "year")) }
  if months > 0 { parts.push(with_unit(months, "month")) }
  if days > 0 or parts.is_empty() { parts.push(with_unit(days, "day")) }
  parts.join(", ")
}

pub spec fn with_unit_spec(number: Int, unit: [u8]) -> [u8] {
  decimal_with_commas(number) + " " + unit + if number == 1 { "" } else { "s" }
}

pub fn with_unit(number: i128, unit: Str) -> Text {
  proved require number >= 0
  claim result == with_unit_spec(number, unit)

  if number == 1 { "1 {unit}" } else { "{number.text().with_commas()} {unit}s" }
}
