// The form in which the clerk enters a count or amends one.
import unicode
import ./judgment { Count, CountId, CountRefusal, Judgment, Sentence }
import ./term { Amount, Term }

pub data CountForm {
  amending: CountId? = none,
  name: Text = "",
  years: Text = "",
  months: Text = "",
  days: Text = "",
  is_not_imposed: Bool = false,
  problem: Text? = none,
}

type TermProblem = missing | not_a_number(unit: Text) | too_large(unit: Text)

pub fn CountForm.to_amend(id: CountId, count: Count) -> CountForm {
  form = CountForm { amending: id, name: count.name }
  match count.sentence {
    :not_imposed => CountForm { ..form, is_not_imposed: true }
    :imposed(Term { years, months, days }) => CountForm {
      ..form,
      years: blank_if_zero(years),
      months: blank_if_zero(months),
      days: if years == 0 and months == 0 { "{days}" } else { blank_if_zero(days) },
    }
  }
}

// Puts the count in the judgment and returns its id, or else says in `problem` why it can't.
pub fn CountForm.submit(edit self, edit case: Judgment) -> CountId? {
  @save(edit case) catch e {
    @problem = match e {
      TermProblem(problem) => explain_term(problem)
      CountRefusal(refusal) => explain_count(refusal)
    }

    return none
  }
}

fn CountForm.save(self, edit case: Judgment) -> CountId {
  count = Count { name: unicode.trim(@name), sentence: @sentence() }
  id = @amending else return case.add(count)
  case.amend(id, count)
  id
}

fn CountForm.sentence(self) -> Sentence {
  if @is_not_imposed { return :not_imposed }

  // A term that was forgotten mustn't pass for a term of 0 days.
  if @years.is_blank() and @months.is_blank() and @days.is_blank() { fail TermProblem.missing }
  :imposed(Term {
    years: parse_amount(@years, "Years"),
    months: parse_amount(@months, "Months"),
    days: parse_amount(@days, "Days"),
  })
}

fn parse_amount(typed: Str, unit: Str) -> Amount {
  digits = typed.trim()
  if digits.is_empty() { return 0 }
  if not digits.bytes.all(byte => byte.is_digit()) { fail TermProblem.not_a_number(unit) }
  number = digits.to_int() else fail TermProblem.too_large(unit)
  Amount.of(number) else fail TermProblem.too_large(unit)
}

fn blank_if_zero(amount: Amount) -> Text {
  if amount == 0 { "" } else { "{amount}" }
}

fn explain_term(problem: TermProblem) -> Text {
  match problem {
    :missing => "Enter the term, or mark the count as not imposed."
    :not_a_number(unit) => "{unit} must be a whole number, in digits alone."
    :too_large(unit) => "{unit} can't be more than {Int(Amount.max_value()).with_commas()}."
  }
}

fn explain_count(refusal: CountRefusal) -> Text {
  match refusal {
    :blank_name => "Enter the count's name."
    :unprintable_name => "The name has a character that can't be printed."
    :name_taken => "Another count has that name. Add the count's number to tell them apart."
    :still_linked => "A count that isn't imposed can't be linked. Remove its links first."
  }
}
