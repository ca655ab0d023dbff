import ./judgment { Count }
import ./testing/samples { days, life, linked, months, not_imposed, serving, years }

fn with_credit(credit: Amount, counts: [Count], links: [Str] = []) -> List<Text> {
  var case = linked(counts, links)
  case.set_credit(credit)
  lines(case, Timeline.of(case))
}

test "there are no lines without suspended time or credit" {
  expect with_credit(0, [years("A", 1), life("B")]).is_empty()
}

test "credit comes off once, however many counts and chains there are" {
  expect with_credit(100, [years("A", 1), years("B", 2), years("C", 2)], ["B after A"])
    == ["Credit for time served: 100 days", "Left to serve: 995 days"]
}

test "credit comes off the whole days, and never leaves less than 0" {
  expect with_credit(29, [months("A", 1)])[1] == "Left to serve: 1 day"
  expect with_credit(each(30, 31, Amount.max_value()), [months("A", 1)])[1]
    == "Left to serve: 0 days"
  expect with_credit(1, [days("A", 0)])[1] == "Left to serve: 0 days"
}

test "credit comes off the time to serve, and not the term with nothing suspended" {
  expect with_credit(1, [serving(life("A"), 10)]) == [
    "With nothing suspended: life",
    "Credit for time served: 1 day",
    "Left to serve: 3,649 days",
  ]
}

test "nothing is said to be left of life, or if there's no controlling term" {
  expect with_credit(1000, [life("A"), years("B", 9)], ["B after A"])
    == ["Credit for time served: 1,000 days"]
  expect with_credit(1000, [not_imposed("A")]) == ["Credit for time served: 1,000 days"]
}
