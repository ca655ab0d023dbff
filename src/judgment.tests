import ./samples { id_of, judgment_of, names_of, not_imposed, years }

test "counts stay in the order they were entered, even after a removal" {
  var case = judgment_of([years("A", 1), not_imposed("B"), years("C", 3), years("D", 4)])
  case.remove(id_of(case, "A"))
  _ = case.add(years("E", 5))
  expect names_of(case, case.order) == ["B", "C", "D", "E"]
}

test "a name has to be readable, and differ from the others by more than case" {
  var case = judgment_of([years("Theft", 1)])
  expect case.add(years(" ", 1)) fails :blank_name
  expect case.add(years("Arson\x1b[2J", 1)) fails :unprintable_name
  expect case.add(years("THEFT ", 1)) fails :name_taken
  expect case.order.size == 1
}

test "an amended count may keep its own name, but not take another's" {
  var case = judgment_of([years("Theft", 1), years("Arson", 2)])
  theft = id_of(case, "Theft")
  case.amend(theft, not_imposed("theft"))
  expect case.count(theft) == not_imposed("theft")
  expect case.amend(theft, years("Arson", 1)) fails :name_taken
}
