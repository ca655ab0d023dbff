// Reads a term, or the part of it to serve, from the years, months and days that the clerk has
// typed.
import ./amount_field { amount_in, blank_if_zero, is_amount, parse_amount }
import ./lengths { period_length }
import ./term { Penalty, Period, Term }

pub data TermFields { years: Text = "", months: Text = "", days: Text = "" }

pub type TermProblem = missing | life_and_more | life_to_serve | nothing_suspended

pub fn TermFields.of(given: Term) -> TermFields {
  :fixed(Period { years, months, days }) = given else return TermFields { years: "life" }
  TermFields {
    years: blank_if_zero(years),
    months: blank_if_zero(months),
    days: if years == 0 and months == 0 { "{days}" } else { blank_if_zero(days) },
  }
}

pub fn TermFields.is_blank(self) -> Bool {
  @years.is_blank() and @months.is_blank() and @days.is_blank()
}

fn TermFields.says_life(self) -> Bool {
  claim result == (@years.trim().lower_ascii() == "life")

  @years.trim().equals_no_case_ascii("life")
}

fn TermFields.term(self) -> Term {
  claim succeeds == @has_term()
  claim if succeeds { @gives(result) }

  // A term that was forgotten mustn't pass for a term of 0 days.
  if @is_blank() { fail TermProblem.missing }
  if @says_life() {
    if not (@months.is_blank() and @days.is_blank()) { fail TermProblem.life_and_more }
    return :life
  }

  :fixed(@period(suffix: ""))
}

// If `to_serve` is blank, the whole term is served.
pub fn penalty(whole: TermFields, to_serve: TermFields) -> Penalty {
  claim succeeds == (whole.has_term() and to_serve.fits_in(whole))
  claim if succeeds {
    whole.gives(result.term) and to_serve.gives_part(result.part_to_serve)
  }

  imposed = whole.term()
  if to_serve.is_blank() { return Penalty { term: imposed } }
  if to_serve.says_life() { fail TermProblem.life_to_serve }
  served = to_serve.period(suffix: " to serve")
  if not served.is_shorter_than(imposed) { fail TermProblem.nothing_suspended }
  Penalty { term: imposed, part_to_serve: served }
}

// `suffix` ends the title of a field that's refused.
fn TermFields.period(self, suffix: Str) -> Period {
  claim succeeds == @has_amounts()
  claim if succeeds { @gives_period(result) }

  Period {
    years: parse_amount(@years, "Years{suffix}"),
    months: parse_amount(@months, "Months{suffix}"),
    days: parse_amount(@days, "Days{suffix}"),
  }
}

pub spec fn TermFields.has_term(self) -> Bool {
  if @says_life() { return @months.is_blank() and @days.is_blank() }
  not (@years.is_blank() and @months.is_blank() and @days.is_blank()) and @has_amounts()
}

// True if these fields are blank, or come to less than the whole term's do, compared exactly.
pub spec fn TermFields.fits_in(self, whole: TermFields) -> Bool {
  @is_blank() or @has_period() and (whole.says_life() or @typed_length() < whole.typed_length())
}

spec fn TermFields.has_period(self) -> Bool { not @says_life() and @has_amounts() }

spec fn TermFields.typed_length(self) -> Int {
  period_length(amount_in(@years) else 0, amount_in(@months) else 0, amount_in(@days) else 0)
}

spec fn TermFields.has_amounts(self) -> Bool {
  is_amount(@years) and is_amount(@months) and is_amount(@days)
}

pub spec fn TermFields.gives(self, given: Term) -> Bool {
  :fixed(length) = given else return @says_life()
  not @says_life() and @gives_period(length)
}

pub spec fn TermFields.gives_part(self, part_to_serve: Period?) -> Bool {
  served = part_to_serve else return @is_blank()
  not @is_blank() and @gives_period(served)
}

spec fn TermFields.gives_period(self, length: Period) -> Bool {
  amount_in(@years) == Int(length.years)
    and amount_in(@months) == Int(length.months)
    and amount_in(@days) == Int(length.days)
}

pub fn TermProblem.explain(self) -> Text {
  match self {
    :missing => "Enter the term, or mark the count as not imposed."
    :life_and_more => "Months and Days must be blank for a life term."
    :life_to_serve => "The part to serve can't be life. Leave it blank to serve it all."
    :nothing_suspended => "The part to serve must be less than the term, or left blank."
  }
}
