import ./samples { judgment_of, names_of, years }

// Returns the names that are offered for what's typed, with the best first.
fn offered(names: [Text], typed: Str) -> List<Text> {
  case = judgment_of(names.map(name => years(name, 1)))
  names_of(case, Picker { relation: :consecutive, typed }.matches(case))
}

test "a count's own number finds it, ahead of a statute that has that number" {
  names: List<Text> = ["Count 1 Theft (PC 487(d)(2))", "Count 2 Assault (PC 245(a)(1))"]
  expect offered(names, "2") == [names[1], names[0]]
  expect offered(names, "487") == [names[0]]
}

test "a Roman numeral finds its own count, ahead of one whose numeral only contains it" {
  names: List<Text> = [
    "Count I Kidnapping",
    "Count II Arson",
    "Count III Theft",
    "Count IV Fraud",
    "Count V Robbery",
    "Count VI Arson",
  ]
  (typed, index) = each(("count i", 0), ("II", 1), ("v", 4), ("count v", 4))
  expect offered(names, typed)[0] == names[index]
}
