// The form in which the clerk enters a count or amends one.
import unicode
import ./judgment { Count, CountId, CountRefusal, Judgment, Sentence }
import ./term { Amount, Period }

pub data CountForm {
  amending: CountId? = none,
  name: Text = "",
  years: Text = "",
  months: Text = "",
  days: Text = "",
  is_not_imposed: Bool = false,
  problem: Text? = none,
}

type TermProblem = missing | not_a_number(unit: Text) | too_large(unit: Text)

pub fn CountForm.to_amend(id: CountId, count: Count) -> CountForm {
  form = CountForm { amending: id, name: count.name }
  match count.sentence {
    :not_imposed => CountForm { ..form, is_not_imposed: true }
    :imposed(Period { years, months, days }) => CountForm {
      ..form,
      years: blank_if_zero(years),
      months: blank_if_zero(months),
      days: if years == 0 and months == 0 { "{days}" } else { blank_if_zero(days) },
    }
  }
}

// Puts the count in the judgment and returns its id, or else says in `problem` why it can't.
pub fn CountForm.submit(edit self, edit case: Judgment) -> CountId? {
  claim (result is not none) == (old self).can_save(old case)
  claim if result is some(id) {
    (old self).was_saved(old case, case, id)
  } else {
    identical(case, old case) and @problem is not none
  }

  claim self == CountForm { ..old self, problem: @problem }

  @save(edit case) catch e {
    @problem = match e {
      TermProblem(problem) => explain_term(problem)
      CountRefusal(refusal) => explain_count(refusal)
    }

    return none
  }
}

// A form is refused only for its name, its term, or taking the sentence from a linked count.
pub spec fn CountForm.can_save(self, case: Judgment) -> Bool {
  case.allows_name(unicode.trim(@name), owner: @amending)
    and if @is_not_imposed {
      not (@amending is some(id) and case.links.touch(id))
    } else {
      @has_term()
    }
}

spec fn CountForm.has_term(self) -> Bool {
  not (@years.is_blank() and @months.is_blank() and @days.is_blank())
    and is_amount(@years)
    and is_amount(@months)
    and is_amount(@days)
}

spec fn is_amount(typed: Str) -> Bool {
  (every byte in typed.trim() { '0' <= byte <= '9' })
    and amount_in(typed) is some(amount)
    and amount <= 4_294_967_295
}

spec fn amount_in(typed: Str) -> Int? {
  if typed.trim().size == 0 { 0 } else { parsed_int(typed.trim()) }
}

// True if the count `id` now has what's in the form, and nothing else has changed.
pub spec fn CountForm.was_saved(self, before: Judgment, after: Judgment, id: CountId) -> Bool {
  count = after.counts.get(id) else return false
  count.name == unicode.trim(@name)
    and @gives(count.sentence)
    and if @amending is some(amended) {
      id == amended and after.has_amended(before, id)
    } else {
      after.has_added(before, id)
    }
}

spec fn CountForm.gives(self, sentence: Sentence) -> Bool {
  :imposed(length) = sentence else return @is_not_imposed
  not @is_not_imposed
    and amount_in(@years) == Int(length.years)
    and amount_in(@months) == Int(length.months)
    and amount_in(@days) == Int(length.days)
}

fn CountForm.save(self, edit case: Judgment) -> CountId {
  count = Count { name: unicode.trim(@name), sentence: @sentence() }
  id = @amending else return case.add(count)
  case.amend(id, count)
  id
}

fn CountForm.sentence(self) -> Sentence {
  claim succeeds == (@is_not_imposed or @has_term())
  claim if succeeds { @gives(result) }

  if @is_not_imposed { return :not_imposed }

  // A term that was forgotten mustn't pass for a term of 0 days.
  if @years.is_blank() and @months.is_blank() and @days.is_blank() { fail TermProblem.missing }
  :imposed(Period {
    years: parse_amount(@years, "Years"),
    months: parse_amount(@months, "Months"),
    days: parse_amount(@days, "Days"),
  })
}

fn parse_amount(typed: Str, unit: Str) -> Amount {
  claim succeeds == is_amount(typed)
  claim if succeeds { amount_in(typed) == Int(result) }

  digits = typed.trim()
  if digits.is_empty() { return 0 }
  if not digits.bytes.all(byte => byte.is_digit()) { fail TermProblem.not_a_number(unit) }
  number = digits.to_int() else fail TermProblem.too_large(unit)
  Amount.of(number) else fail TermProblem.too_large(unit)
}

fn blank_if_zero(amount: Amount) -> Text {
  if amount == 0 { "" } else { "{amount}" }
}

fn explain_term(problem: TermProblem) -> Text {
  match problem {
    :missing => "Enter the term, or mark the count as not imposed."
    :not_a_number(unit) => "{unit} must be a whole number, in digits alone."
    :too_large(unit) => "{unit} can't be more than {Int(Amount.max_value()).with_commas()}."
  }
}

fn explain_count(refusal: CountRefusal) -> Text {
  match refusal {
    :blank_name => "Enter the count's name."
    :unprintable_name => "The name has a character that can't be printed."
    :name_taken => "Another count has that name. Add the count's number to tell them apart."
    :still_linked => "A count that isn't imposed can't be linked. Remove its links first."
  }
}
