import ./testing/samples {
  days, four_counts, id_of, link_of, linked, months, names_of, not_imposed, years,
}

// Groups the counts with A, and expects these links to be added to those that were there.
fn check_grouping(take case: Judgment, made: [Str], left_out: [Text]) {
  before = case.link_list()
  foreseen = preview(case, id_of(case, "A"))
  done = group(edit case, id_of(case, "A"))
  expect done == foreseen
  expect done.made == made.map(words => link_of(case, words))
  expect names_of(case, done.left_out.map(it => it.0)) == left_out
  expect Set.of(case.link_list()) == Set.of(before + done.made)
}

test "each other count gets a link, with the target second" {
  check_grouping(linked(four_counts(), []), ["B with A", "C with A", "D with A"], [])
}

test "a link that's already there stays the way round that it was" {
  check_grouping(linked(four_counts(), ["A with B", "C with A"]), ["D with A"], [])
}

test "a count that's only concurrent through another gets its own link" {
  check_grouping(linked(four_counts(), ["B with A", "C with B"]), ["C with A", "D with A"], [])
}

test "a count that isn't imposed is left out" {
  check_grouping(linked([years("A", 1), not_imposed("B"), years("C", 0)], []), ["C with A"], ["B"])
}

test "nothing is linked to a target that isn't imposed" {
  check_grouping(linked([not_imposed("A"), years("B", 1)], []), [], ["B"])
}

test "a count that's served before or after the target is left out, with its group" {
  counts = [years("A", 4), years("B", 3), years("C", 2), years("D", 1)]
  case = linked(counts, [each("B after A", "A after B"), "C with B"])
  check_grouping(case, ["D with A"], ["B", "C"])
}

test "of another chain, only the first count that adds no time is linked" {
  (after, rest) = (each("C after B", "B after C"), [years("B", 2), years("C", 3)])
  check_grouping(linked([years("A", 2)] + rest, [after]), ["B with A"], ["C"])
  check_grouping(linked([years("A", 3)] + rest, [after]), ["C with A"], ["B"])
  check_grouping(linked([years("A", 4)] + rest, [after]), [], ["B", "C"])
}

test "two links that would add time together count as one" {
  case = linked(four_counts(), ["C after B"])
  check_grouping(case, ["B with A"], ["C", "D"])  // D would be linked if B weren't.
}

test "a chain may grow as far as the controlling term, but not by part of a day more" {
  counts = [days("A", 0), days("B", 30), months("C", 1), days("D", 30), days("E", 60)]
  check_grouping(linked(counts, ["B after A"]), ["D with A"], ["B", "C", "E"])
}
