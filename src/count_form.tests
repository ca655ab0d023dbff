// Returns the sentence that the form enters, or the reason that it doesn't.
fn outcome(take form: CountForm) -> Text {
  var case = Judgment.new()
  id = form.submit(edit case) else return form.problem else panic("a refusal has a reason")
  case.count(id).sentence.describe()
}

fn outcome_of(typed: TermFields) -> Text { outcome(CountForm { name: "A", term: typed }) }

test "a part of the term that's left blank is 0, but one part has to be given" {
  expect outcome_of(TermFields { years: " 2 ", days: "010" }) == "2 years, 10 days"
  expect outcome_of(TermFields { days: "0" }) == "0 days"
  expect outcome_of(TermFields { months: " " })
    == "Enter the term, or mark the count as not imposed."
}

test "a count that's marked as not imposed has no term" {
  expect outcome(CountForm { name: "A", term: TermFields { years: "2" }, is_not_imposed: true })
    == "not imposed"
}

test "anything but digits is refused" {
  expect outcome_of(TermFields { months: each("-1", "+1", "1.5", "1 0", "six", "1,000") })
    == "Months must be a whole number, in digits alone."
}

test "a number that's too large is refused, and doesn't wrap" {
  expect outcome_of(TermFields { years: "4294967295" }) == "4,294,967,295 years"
  expect outcome_of(TermFields { years: each("4294967296", "99999999999999999999999") })
    == "Years can't be more than 4,294,967,295."
}

test "life is typed in Years, in any case, and alone" {
  expect outcome_of(TermFields { years: each("life", "Life", " LIFE "), days: " " }) == "life"
  expect outcome_of(TermFields { years: "life", months: each("6", "0") })
    == "Months and Days must be blank for a life term."
  expect outcome_of(TermFields { years: "life", days: "1" })
    == "Months and Days must be blank for a life term."
  expect outcome_of(TermFields { years: each("25 to life", "life 25", "lif") })
    == "Years must be a whole number, in digits alone."
  expect outcome_of(TermFields { months: "life" })
    == "Months must be a whole number, in digits alone."
}

// Returns the sentence as the list of counts has it, or the reason that it's refused.
fn listed(whole: TermFields, to_serve: TermFields) -> Text {
  var case = Judgment.new(), form = CountForm { name: "A", term: whole, to_serve }
  id = form.submit(edit case) else return form.problem else panic("a refusal has a reason")
  case.count(id).sentence.abbreviate()
}

const too_long = "The part to serve must be less than the term, or left blank."

test "a part to serve has to be less than the term, compared exactly" {
  (year, month) = (TermFields { years: "1" }, TermFields { months: "1" })
  expect listed(year, TermFields { months: "12" }) == too_long
  expect listed(year, TermFields { days: "365" }) == too_long
  expect listed(year, TermFields { years: "2" }) == too_long
  expect listed(year, TermFields { days: "364" }) == "364d of 1y"
  expect listed(month, TermFields { days: "31" }) == too_long
  expect listed(month, TermFields { days: "30" }) == "30d of 1m"
  expect listed(TermFields { days: "0" }, TermFields { days: "0" }) == too_long
}

test "a part to serve of 0 isn't the same as a blank one" {
  expect listed(TermFields { years: "2" }, TermFields { days: "0" }) == "0d of 2y"
  expect listed(TermFields { years: "2" }, TermFields { days: " " }) == "2y"
}

test "a part to serve is read as a term is, but can't be life" {
  life = TermFields { years: "life" }
  expect listed(life, TermFields { years: "4294967295" }) == "4294967295y of life"
  expect listed(each(life, TermFields { years: "9" }), TermFields { years: "Life" })
    == "The part to serve can't be life. Leave it blank to serve it all."
  expect listed(life, TermFields { months: "-1" })
    == "Months to serve must be a whole number, in digits alone."
  expect listed(life, TermFields { days: "4294967296" })
    == "Days to serve can't be more than 4,294,967,295."
  expect listed(TermFields {}, TermFields { years: "1" })
    == "Enter the term, or mark the count as not imposed."
}

test "a count that isn't imposed ignores its part to serve" {
  expect outcome(CountForm { name: "A", is_not_imposed: true, to_serve: TermFields { years: "x" } })
    == "not imposed"
}

test "a count that's opened and saved again is the same" (sentence: Sentence) {
  count = Count { name: "A", sentence }
  var case = Judgment.new()
  id = case.add(count)
  var form = CountForm.to_amend(id, count)
  expect form.submit(edit case) == id and case.count(id) == count
}
