// Returns the sentence that the form enters, or the reason that it doesn't.
fn outcome(take form: CountForm) -> Text {
  var case = Judgment.new()
  id = form.submit(edit case) else return form.problem else panic("a refusal has a reason")
  case.count(id).sentence.describe()
}

test "a part of the term that's left blank is 0, but one part has to be given" {
  expect outcome(CountForm { name: "A", years: " 2 ", days: "010" }) == "2 years, 10 days"
  expect outcome(CountForm { name: "A", days: "0" }) == "0 days"
  expect outcome(CountForm { name: "A", months: " " })
    == "Enter the term, or mark the count as not imposed."
}

test "a count that's marked as not imposed has no term" {
  expect outcome(CountForm { name: "A", years: "2", is_not_imposed: true }) == "not imposed"
}

test "anything but digits is refused" {
  expect outcome(CountForm { name: "A", months: each("-1", "+1", "1.5", "1 0", "six", "1,000") })
    == "Months must be a whole number, in digits alone."
}

test "a number that's too large is refused, and doesn't wrap" {
  expect outcome(CountForm { name: "A", years: "4294967295" }) == "4,294,967,295 years"
  expect outcome(CountForm { name: "A", years: each("4294967296", "99999999999999999999999") })
    == "Years can't be more than 4,294,967,295."
}

test "a count that's opened and saved again is the same" (sentence: Sentence) {
  count = Count { name: "A", sentence }
  var case = Judgment.new()
  id = case.add(count)
  var form = CountForm.to_amend(id, count)
  expect form.submit(edit case) == id and case.count(id) == count
}
