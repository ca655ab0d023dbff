// Returns the sentence that the form enters, or the reason that it doesn't.
fn outcome(take form: CountForm) -> Text {
  var case = Judgment.new()
  id = form.submit(edit case) else return form.problem else panic("a refusal has a reason")
  case.count(id).sentence.describe()
}

fn outcome_of(typed: TermFields) -> Text { outcome(CountForm { name: "A", term: typed }) }

test "a part of the term that's left blank is 0, but one part has to be given" {
  expect outcome_of(TermFields { years: " 2 ", days: "010" }) == "2 years, 10 days"
  expect outcome_of(TermFields { days: "0" }) == "0 days"
  expect outcome_of(TermFields { months: " " })
    == "Enter the term, or mark the count as not imposed."
}

test "a count that's marked as not imposed has no term" {
  expect outcome(CountForm { name: "A", term: TermFields { years: "2" }, is_not_imposed: true })
    == "not imposed"
}

test "anything but digits is refused" {
  expect outcome_of(TermFields { months: each("-1", "+1", "1.5", "1 0", "six", "1,000") })
    == "Months must be a whole number, in digits alone."
}

test "a number that's too large is refused, and doesn't wrap" {
  expect outcome_of(TermFields { years: "4294967295" }) == "4,294,967,295 years"
  expect outcome_of(TermFields { years: each("4294967296", "99999999999999999999999") })
    == "Years can't be more than 4,294,967,295."
}

test "life is typed in Years, in any case, and alone" {
  expect outcome_of(TermFields { years: each("life", "Life", " LIFE "), days: " " }) == "life"
  expect outcome_of(TermFields { years: "life", months: each("6", "0") })
    == "Months and Days must be blank for a life term."
  expect outcome_of(TermFields { years: "life", days: "1" })
    == "Months and Days must be blank for a life term."
  expect outcome_of(TermFields { years: each("25 to life", "life 25", "lif") })
    == "Years must be a whole number, in digits alone."
  expect outcome_of(TermFields { months: "life" })
    == "Months must be a whole number, in digits alone."
}

test "a count that's opened and saved again is the same" (sentence: Sentence) {
  count = Count { name: "A", sentence }
  var case = Judgment.new()
  id = case.add(count)
  var form = CountForm.to_amend(id, count)
  expect form.submit(edit case) == id and case.count(id) == count
}
