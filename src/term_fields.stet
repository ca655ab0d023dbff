// Reads a term from the years, months and days that the clerk has typed.
import ./term { Amount, Period, Term }

pub data TermFields { years: Text = "", months: Text = "", days: Text = "" }

pub type AmountProblem = not_a_number(title: Text) | too_large(title: Text)
pub type TermProblem = missing | life_and_more

pub fn TermFields.of(given: Term) -> TermFields {
  :fixed(Period { years, months, days }) = given else return TermFields { years: "life" }
  TermFields {
    years: blank_if_zero(years),
    months: blank_if_zero(months),
    days: if years == 0 and months == 0 { "{days}" } else { blank_if_zero(days) },
  }
}

pub fn TermFields.is_blank(self) -> Bool {
  @years.is_blank() and @months.is_blank() and @days.is_blank()
}

pub fn TermFields.says_life(self) -> Bool { @years.trim().equals_no_case_ascii("life") }

pub fn TermFields.term(self) -> Term {
  claim succeeds == @has_term()
  claim if succeeds { @gives(result) }

  // A term that was forgotten mustn't pass for a term of 0 days.
  if @is_blank() { fail TermProblem.missing }
  if @says_life() {
    if not (@months.is_blank() and @days.is_blank()) { fail TermProblem.life_and_more }
    return :life
  }

  :fixed(Period {
    years: parse_amount(@years, "Years"),
    months: parse_amount(@months, "Months"),
    days: parse_amount(@days, "Days"),
  })
}

pub spec fn TermFields.has_term(self) -> Bool {
  if @says_life() { return @months.is_blank() and @days.is_blank() }
  not (@years.is_blank() and @months.is_blank() and @days.is_blank())
    and is_amount(@years)
    and is_amount(@months)
    and is_amount(@days)
}

pub spec fn TermFields.gives(self, given: Term) -> Bool {
  :fixed(length) = given else return @says_life()
  not @says_life()
    and amount_in(@years) == Int(length.years)
    and amount_in(@months) == Int(length.months)
    and amount_in(@days) == Int(length.days)
}

spec fn is_amount(typed: Str) -> Bool {
  (every byte in typed.trim() { '0' <= byte <= '9' })
    and amount_in(typed) is some(amount)
    and amount <= 4_294_967_295
}

spec fn amount_in(typed: Str) -> Int? {
  if typed.trim().size == 0 { 0 } else { parsed_int(typed.trim()) }
}

fn parse_amount(typed: Str, title: Str) -> Amount {
  claim succeeds == is_amount(typed)
  claim if succeeds { amount_in(typed) == Int(result) }

  digits = typed.trim()
  if digits.is_empty() { return 0 }
  if not digits.bytes.all(byte => byte.is_digit()) { fail AmountProblem.not_a_number(title) }
  number = digits.to_int() else fail AmountProblem.too_large(title)
  Amount.of(number) else fail AmountProblem.too_large(title)
}

fn blank_if_zero(amount: Amount) -> Text {
  if amount == 0 { "" } else { "{amount}" }
}

pub fn AmountProblem.explain(self) -> Text {
  match self {
    :not_a_number(title) => "{title} must be a whole number, in digits alone."
    :too_large(title) => "{title} can't be more than {Int(Amount.max_value()).with_commas()}."
  }
}

pub fn TermProblem.explain(self) -> Text {
  match self {
    :missing => "Enter the term, or mark the count as not imposed."
    :life_and_more => "Months and Days must be blank for a life term."
  }
}
