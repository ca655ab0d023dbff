import ./testing/samples { days, judgment_of, life, linked, months, not_imposed, serving, years }

fn drawn(case: Judgment) -> List<Text> {
  lines(case, Timeline.of(case)).map(line => "{line.text} {line.term}".trim())
}

test "with no imposed sentence there are no chains, and the term isn't given as 0" {
  case = judgment_of([not_imposed("A")])
  expect drawn(case) == ["Not imposed", "- A"]
  expect headline(Timeline.of(case)) == "No controlling term: no sentence is imposed."
}

test "the controlling chain is first, and a group's longest term leads it" {
  counts = [years("A", 6), years("B", 2), years("C", 5), years("D", 3)]
  expect drawn(linked(counts, ["B with C", "D after B"])) == [
    "Chain 1 controls: 8 years (2,920 days)",
    "● C 5 years",
    "│   with B (2 years)",
    "● then D 3 years",
    "Chain 2: 6 years (2,190 days)",
    "● A 6 years",
  ]
}

test "a chain that branches from another says where" {
  counts = [years("A", 1), years("B", 2), years("C", 3), years("D", 4)]
  expect drawn(linked(counts, ["B after A", "C after B", "D after B"])) == [
    "Chain 1 controls: 7 years (2,555 days)",
    "● A 1 year",
    "● then B 2 years",
    "● then D 4 years",
    "Chain 2: 6 years (2,190 days)",
    "○ chain 1 through B 3 years",
    "● then C 3 years",
  ]
}

// Random judgments seldom have a branch off any chain but the first.
test "a branch names the chain that its count is drawn in, which needn't be the first" {
  counts = [
    years("A", 1),
    years("B", 5),
    years("C", 2),
    years("D", 2),
    years("E", 1),
    years("F", 9),
  ]
  expect drawn(linked(counts, ["B after A", "C after A", "D after C", "E after C"]))[2..] == [
    "Chain 2: 6 years (2,190 days)",
    "● A 1 year",
    "● then B 5 years",
    "Chain 3: 5 years (1,825 days)",
    "○ chain 2 through A 1 year",
    "● then C 2 years",
    "● then D 2 years",
    "Chain 4: 4 years (1,460 days)",
    "○ chain 3 through C 3 years",
    "● then E 1 year",
  ]
}

test "a count that follows two others is drawn after the one that ends last" {
  expect drawn(linked([years("A", 1), years("B", 2), years("C", 3)], ["C after A", "C after B"]))
    == [
      "Chain 1 controls: 5 years (1,825 days)",
      "● B 2 years",
      "● then C 3 years",
      "Chain 2: 1 year (365 days)",
      "● A 1 year",
    ]
}

test "a tie leaves the counts in order, and a term of 0 days stays in its chain" {
  expect drawn(linked([years("A", 1), years("B", 0), years("C", 1)], ["B after A"])) == [
    "Chain 1 controls: 1 year (365 days)",
    "● A 1 year",
    "● then B 0 days",
    "Chain 2: 1 year (365 days)",
    "● C 1 year",
  ]
}

test "the line where a chain branches off is worded as a total" {
  counts = [months("A", 9), months("B", 9), days("C", 400), days("D", 40)]
  expect drawn(linked(counts, ["B after A", "C after B", "D after B"]))[4..] == [
    "Chain 2: 1 year, 6 months, 40 days (587 days)",
    "○ chain 1 through B 1 year, 6 months",
    "● then D 40 days",
  ]
}

test "of equal terms in a group, the first entered leads and words the total" {
  // The group is reached through C, which A follows.
  counts = [days("A", 1), days("B", 365), years("C", 1)]
  expect drawn(linked(counts, ["C with B", "A after C"]))
    == ["Chain 1 controls: 366 days", "● B 365 days", "│   with C (1 year)", "● then A 1 day"]
}

test "if chains tie in different words, the controlling term has those of the one that's marked" {
  case = linked([years("A", 1), days("B", 365), days("C", 0)], ["C after A"])
  expect drawn(case)[0] == "Chain 1 controls: 365 days"
  expect headline(Timeline.of(case)) == "Controlling term: 365 days"
}

test "the rows, the lead of a group and the chain that controls go by time to serve" {
  counts = [
    serving(years("A", 10), 3),
    years("B", 5),
    serving(life("C"), 4),
    serving(years("D", 9), 0),
  ]
  expect drawn(linked(counts, ["B with A", "D after A"])) == [
    "Chain 1 controls: 5 years (1,825 days)",
    "● B 5 years",
    "│   with A (3 years)",
    "● then D 0 days",
    "Chain 2: 4 years (1,460 days)",
    "● C 4 years",
  ]
}
