import ./testing/samples {
  four_counts, id_of, judgment_of, link_of, linked, names_of, not_imposed, pasted, years,
}

test "counts stay in the order they were entered, even after a removal" {
  var case = judgment_of([years("A", 1), not_imposed("B"), years("C", 3), years("D", 4)])
  case.remove(id_of(case, "A"))
  _ = case.add(years("E", 5))
  expect names_of(case, case.order) == ["B", "C", "D", "E"]
}

test "a name has to be readable, and differ from the others by more than case" {
  var case = judgment_of([years("Theft", 1)])
  expect case.add(years(" ", 1)) fails :blank_name
  expect case.add(years("Arson\x1b[2J", 1)) fails :unprintable_name
  expect case.add(years("THEFT ", 1)) fails :name_taken
  expect case.order.size == 1
}

test "a name that looks blank is refused" {
  var case = Judgment.new()
  expect case.add(years(each("\u{200b}", "\u{ad}", "\u{feff} \u{2060}"), 1)) fails :blank_name
}

test "a name that looks like another is refused" {
  var case = judgment_of([years("Count 1 Theft", 1)])
  name = each("Count\u{a0}1 Theft", "Count 1 Theft\u{200b}", "Count 1  Theft")
  expect case.add(years(name, 2)) fails :name_taken
}

const distinct_names: List<Text> = ["Count 1 2 cafe", "Count 12 cafe", "Count 12 café"]

test "a name is taken just if another reads the same" (first: [u8; 14], second: [u8; 14]) {
  for taken in distinct_names {
    for wanted in distinct_names {
      var case = judgment_of([years(pasted(taken, first), 1)])
      count = years(pasted(wanted, second), 2)
      if wanted == taken {
        expect case.add(count) fails :name_taken
      } else {
        expect case.count(case.add(count)) == count
      }
    }
  }
}

test "an amended count may keep its own name, but not take another's" {
  var case = judgment_of([years("Theft", 1), years("Arson", 2)])
  theft = id_of(case, "Theft")
  case.amend(theft, not_imposed("theft"))
  expect case.count(theft) == not_imposed("theft")
  expect case.amend(theft, years("Arson", 1)) fails :name_taken
}

test "a link is refused if either of its counts isn't imposed" {
  var case = judgment_of([years("A", 1), not_imposed("B")])
  link = link_of(case, each("A after B", "B after A", "A with B", "B with A"))
  expect case.refusal(link) == :not_imposed(id_of(case, "B"))
  expect case.link(link) fails :not_imposed(_)
  expect case.link_list().is_empty()
}

test "a count isn't linked to itself, and a link isn't made twice" {
  var case = linked(four_counts(), ["A with B", "C after B"])
  expect case.link(link_of(case, each("A after A", "A with A"))) fails :same_count
  expect case.link(link_of(case, each("A with B", "B with A", "C after B"))) fails :already_linked
}

test "a count can't be changed to not imposed until its links are removed" {
  words = each("A after B", "B after A", "A with B", "B with A")
  var case = linked(four_counts(), [words])
  expect case.amend(id_of(case, "A"), not_imposed("A")) fails :still_linked
  case.unlink(link_of(case, words))
  case.amend(id_of(case, "A"), not_imposed("A"))
  expect case.count(id_of(case, "A")).sentence is :not_imposed
}

test "removing a count removes its links, and a new count doesn't inherit them" {
  var case = linked(four_counts(), ["B after A", "C after B", "D with C"])
  case.remove(id_of(case, "B"))
  _ = case.add(years("B", 2))
  expect case.link_list() == [link_of(case, "D with C")]
}

test "a link that closes a cycle is refused, with the links that make the cycle" {
  var case = linked(four_counts(), ["B after A", "C with B", "D after C"])
  steps = ["A after D", "D after C", "C with B", "B after A"].map(words => link_of(case, words))
  expect case.refusal(steps[0]) == :makes_cycle(steps)
  expect case.link(steps[0]) fails :makes_cycle(_)
  expect case.link_list().size == 3
}

test "two counts can't be both concurrent and consecutive, even through others" {
  var chain = linked(four_counts(), ["B after A", "C after B"])
  expect chain.link(link_of(chain, each("A with B", "A with C", "C with A"))) fails :makes_cycle(_)

  var group = linked(four_counts(), ["B with A", "C with B"])
  expect group.link(link_of(group, each("A after B", "A after C", "C after A"))) fails :makes_cycle(
    _
  )
}

test "two groups can't each wait for the other" {
  var case = linked(four_counts(), ["B after A", "D after C", "A with D"])
  expect case.link(link_of(case, "B with C")) fails :makes_cycle(_)
}

test "terms of 0 days can't make a cycle either" {
  var case = linked([years("A", 0), years("B", 0)], ["B after A"])
  expect case.link(link_of(case, "A after B")) fails :makes_cycle(_)
}

test "a ring of concurrent links is no cycle, and nor are two chains that meet again" {
  expect linked(four_counts(), ["A with B", "B with C", "C with A"]).link_list().size == 3
  expect linked(four_counts(), ["B after A", "C after A", "D after B", "D after C", "B with C"])
      .link_list().size
    == 5
}
